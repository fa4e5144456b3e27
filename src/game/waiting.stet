// The waits between rounds.
part of game

const rest_beats = 5
const longest_rest = rest_beats + 1  // A countdown that begins between beats counts from the next.

// Counts down to the next round, or waits for more players or for START, and tells the table which.
fn Game.rest(edit self) {
  claim every reader: Player {
    sent_to(reader, @mail)
      == sent_to(reader, old @mail) + if @seating.has(reader) { [@situation(reader)] } else { [] }
  }

  @phase = if @seating.present().size < min_players {
    :gathering
  } else if @needs_start() {
    :waiting
  } else {
    :resting(longest_rest)
  }

  @mail.append(to_each(@seating.everyone(), player => @situation(player)))
}

// What's going on, and what this player should do about it.
fn Game.situation(self, player: Player) -> Text {
  match @phase {
    :gathering => @shortage()
    :waiting => wording.waiting_for_start(@party?.host else panic("the common table is waiting"))
    :resting(beats) => wording.countdown(@pace * min(beats, rest_beats))
    :writing(draft) if draft.writer == player and draft.star is not none => wording.already_wound
    :writing(draft) if draft.writer == player => {
      wording.assignment(draft.word, @pace * draft.beats_left)
    }
    :writing(draft) => wording.writer_at_work(draft.writer)
    :falling(round) => wording.role(round, player)
  }
}

fn Game.shortage(self) -> Text {
  wording.waiting_for_players(min_players - @seating.present().size)
}

fn Game.tell_situation(edit self, player: Player) {
  // If their coming back has made three, the table is about to settle, and tell everyone.
  if @phase is :gathering and @seating.present().size >= min_players { return }
  @tell(player, @situation(player))
}
