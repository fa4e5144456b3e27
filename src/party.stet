// What a private table has that the common one doesn't: a code, a host, and a say in when it plays.
import clock { random_id }
import ./player { Player }

const code_size = 6
const code_letters = "23456789ABCDEFGHJKLMNPQRSTUVWXYZ"  // 0, O, 1 and I are too easily misread.

// Two guests are enough to start, so only one can be ready.
pub type Status = waiting(ready: Player?) | going | break_due(caller: Text)

// The host goes by name, as points do.
pub type Party {
  pub readonly code: Text,
  pub readonly host: Text,
  pub readonly status: Status = :waiting(none),
}

pub type StartOutcome = begins | now_ready | already_ready

// The code is all that keeps a stranger out, so it doesn't come from a game's seeded numbers.
pub fn random_code() -> Text {
  var code = ""
  for _ in 0..code_size { code.push(code_letters[random_id(code_letters.size)]) }
  code
}

pub fn Party.new(code: Str, host: Str) -> Party { Party { code, host } }

pub fn Party.is_waiting(self) -> Bool { @status is :waiting(_) }

pub fn Party.start(edit self, player: Player) -> StartOutcome {
  proved require @is_waiting()
  claim (result is :begins)
    == (player.name == @host or (old @status is :waiting(some(other)) and other != player))
  claim (result is :already_ready) == (player.name != @host and old @status == :waiting(player))
  claim @status == if result is :begins { Status.going } else { Status.waiting(player) }

  :waiting(ready) = copy @status else panic("the party isn't waiting")
  if player.name == @host or (ready is some(other) and other != player) {
    @status = :going
    return :begins
  }

  @status = :waiting(player)
  if ready is none { :now_ready } else { :already_ready }
}

pub fn Party.leave(edit self, player: Player) {
  if @status is :waiting(some(ready)) and ready == player { @status = :waiting(none) }
}

pub fn Party.ask_for_break(edit self) { @status = :break_due(@host) }

// Begins the break if one is due, and returns the name of the host who asked for it.
pub fn Party.begin_break(edit self) -> Text? {
  :break_due(caller) = copy @status else return none
  @status = :waiting(none)
  caller
}

// The wait before the next game takes the place of any break that's due.
pub fn Party.end_game(edit self) { @status = :waiting(none) }

pub fn Party.hand_over(edit self, heir: Player) { @host = heir.name }
