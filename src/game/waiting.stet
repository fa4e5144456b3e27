// The waits between rounds.
part of game

// A countdown lasts five whole beats. So it starts to run on a beat: the one that calls for it, or
// else the next.
type Countdown { beats_left: Size = 5, is_running: Bool = false }

// Counts down to the next round, or waits for more players or for START, and tells the table which.
fn Game.rest(edit self) {
  claim every reader: Player {
    sent_to(reader, @mail)
      == sent_to(reader, old @mail) + if @seating.has(reader) { [@situation(reader)] } else { [] }
  }

  @phase = if @seating.present().size < min_players {
    :gathering
  } else if @needs_start() {
    :waiting
  } else {
    :resting(Countdown {})
  }

  @mail.append(to_each(@seating.everyone(), player => @situation(player)))
}

// This comes last in a beat, so that it finds any countdown that the beat has called for.
fn Game.count_down(edit self) {
  proved require @is_settled()

  :resting(countdown) = edit @phase else return
  if not countdown.is_running {
    countdown.is_running = true
  } else if countdown.beats_left > 1 {
    countdown.beats_left -= 1
  } else {
    @deal()
  }
}

// What's going on, and what this player should do about it.
fn Game.situation(self, player: Player) -> Text {
  match @phase {
    :gathering => @shortage()
    :waiting => wording.waiting_for_start(@party?.host else panic("the common table is waiting"))
    :resting(countdown) => wording.countdown(@pace * countdown.beats_left)
    :writing(draft) if draft.writer == player and draft.star is not none => wording.already_wound
    :writing(draft) if draft.writer == player => {
      wording.assignment(draft.word, @pace * draft.beats_left)
    }
    :writing(draft) => wording.writer_at_work(draft.writer)
    :falling(round) => wording.role(round, player)
  }
}

fn Game.shortage(self) -> Text {
  wording.waiting_for_players(min_players - @seating.present().size)
}

fn Game.tell_situation(edit self, player: Player) {
  // If their coming back has made three, the table is about to settle, and tell everyone.
  if @phase is :gathering and @seating.present().size >= min_players { return }
  @tell(player, @situation(player))
}
