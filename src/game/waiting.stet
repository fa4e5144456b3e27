// The waits between rounds: which one a table is in, how long a countdown is, and when the table
// says what it's waiting for.
part of game

// A countdown lasts five whole beats. So it starts to run on a beat: the one that calls for it, or
// else the next.
type Countdown { beats_left: Size = 5, is_running: Bool = false }

// What a table is waiting for. With `then_start`, a break at a short table counts as a new wait.
type Wait = players(then_start: Bool) | start(host: Text) | countdown

// What an event was, so far as that decides who is told what's going on.
type Occasion = arrival(Player) | departure | question(Player) | other

fn is_short(seating: Seating) -> Bool { seating.present_count() < min_players }

// Puts a table that has no round in play into the wait that suits it, or leaves it there. Every
// round ends here, however it ends, so a break that was asked for always comes.
fn Game.choose_wait(edit self) {
  @begin_due_break()
  if is_short(@seating) {
    @phase = :gathering
  } else if @needs_start() {
    @phase = :waiting
  } else if @phase is not :resting(_) {
    @phase = :resting(Countdown {})
  }
}

// This comes last in a beat, so that it finds any countdown that the beat has called for.
fn Game.count_down(edit self) {
  proved require @is_settled()
  claim @is_settled()
  claim if old @phase is not :resting(_) { identical(self, old self) }
  claim never panics

  :resting(countdown) = edit @phase else return
  if not countdown.is_running {
    countdown.is_running = true
  } else if countdown.beats_left > 1 {
    countdown.beats_left -= 1
  } else {
    @deal()
  }
}

// This is none while a round is in play.
fn Game.current_wait(self) -> Wait? {
  proved require @is_settled()
  claim never panics

  match @phase {
    :gathering => :players(then_start: @needs_start())
    :waiting => :start(@awaited_host())
    :resting(_) => :countdown
    :writing(_) | :falling(_) => none
  }
}

fn Game.awaited_host(self) -> Str { @party?.host else panic("the common table is waiting") }

// Says what the table is waiting for. Each event calls this once the table has settled, and
// `before` is the wait that the event found.
// - Everyone hears of a wait that has begun or changed.
// - Everyone at a short table hears the count as someone sits down or leaves, but not as an away
//   player comes back.
// - Otherwise a newcomer, or a player who typed WHO, is told alone what's going on.
// The only other mention of a wait is the reply to a ready guest's second START.
fn Game.report(edit self, before: Wait?, occasion: Occasion) {
  proved require @is_settled()
  claim never panics
  claim identical(self, Game { ..old self, mail: @mail })
  claim if @current_wait() is some(wait) and wait != before {
    @has_sent(old self, reader => [@situation(reader)])
  }

  claim if @phase is :writing(_) | :falling(_) {
    @has_sent(old self, reader => if occasion == :arrival(reader) or occasion == :question(reader) {
      [@situation(reader)]
    } else {
      []
    })
  }

  wait = @current_wait()
  is_new = wait is not none and wait != before
  is_recounted = wait is some(:players(_)) and occasion is :arrival(_) | :departure
  if is_new or is_recounted {
    @tell_situations()
  } else if occasion is :arrival(player) | :question(player) {
    @tell(player, @situation(player))
  }
}

fn Game.tell_situations(edit self) {
  claim @sends(old self, reader => [@situation(reader)])

  @mail.append(to_each(@seating.everyone(), player => @situation(player)))
}

// What's going on, and what this player should do about it.
fn Game.situation(self, player: Player) -> Text {
  match @phase {
    :gathering => wording.waiting_for_players(min_players - @seating.present_count())
    :waiting => wording.waiting_for_start(@awaited_host())
    :resting(countdown) => wording.countdown(@pace * countdown.beats_left)
    :writing(draft) if draft.writer == player and draft.star is not none => wording.already_wound
    :writing(draft) if draft.writer == player => {
      wording.assignment(draft.word, @pace * draft.beats_left)
    }
    :writing(draft) => wording.writer_at_work(draft.writer)
    :falling(round) => wording.role(round, player)
  }
}
