// What a private table has that the common one doesn't: a code, a host, and a say in when it plays.
import ./player { Player }

// Two guests are enough to start, so only one can be ready.
pub type Status = waiting(ready: Player?) | going

// The host goes by name, as points do.
pub type Party {
  pub readonly code: Text,
  pub readonly host: Text,
  pub readonly status: Status = :waiting(none),
}

pub type StartOutcome = begins | now_ready | already_ready

pub fn Party.new(code: Str, host: Str) -> Party { Party { code, host } }

pub fn Party.is_waiting(self) -> Bool { @status is :waiting(_) }

pub fn Party.start(edit self, player: Player) -> StartOutcome {
  :waiting(ready) = copy @status else panic("the party isn't waiting")
  if player.name == @host or (ready is some(other) and other != player) {
    @status = :going
    return :begins
  }

  @status = :waiting(player)
  if ready is none { :now_ready } else { :already_ready }
}

pub fn Party.leave(edit self, player: Player) {
  if @status is :waiting(some(ready)) and ready == player { @status = :waiting(none) }
}

pub fn Party.end_game(edit self) { @status = :waiting(none) }

pub fn Party.hand_over(edit self, heir: Player) { @host = heir.name }
