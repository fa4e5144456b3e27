// The table: who sits at it, and what each of them is told. It uses no ports, and leaves what it
// has to say in its mail.
import ./command { Command }
import ./player { Player }
import ./seating { JoinRefusal, Seating }
import ./wording

pub data Mail { to: Player, text: Text }

pub type Game { seating: Seating = Seating(), mail: List<Mail> = [] }

pub fn Game.new() -> Game { Game {} }

pub fn Game.take_mail(edit self) -> List<Mail> { replace(edit @mail, []) }

pub fn Game.join(edit self, name: Str) -> Player fails JoinRefusal {
  player = @seating.join(name)
  @tell_others(player, "{name} sits down.")
  @tell(player, "Welcome, {name}.\n\n{wording.help}\n")
  @tell(player, @who_is_here())
  player
}

pub fn Game.leave(edit self, player: Player) {
  @seating.leave(player)
  @tell_everyone("{player.name} has left.")
}

pub fn Game.obey(edit self, player: Player, command: Command) {
  match command {
    :who => @tell(player, @who_is_here())
    :help => @tell(player, wording.help)
    :unknown => @tell(player, "That isn't a command. HELP lists them.")
    :blank | :quit => {}  // The connection ends itself after QUIT, and then calls `leave`.
  }
}

fn Game.who_is_here(self) -> Text {
  "At the table: {@seating.everyone().map(player => player.name).join(", ")}."
}

fn Game.tell(edit self, player: Player, text: Str) {
  if @seating.has(player) { @mail.push(Mail { to: player, text }) }
}

fn Game.tell_everyone(edit self, text: Str) {
  for player in @seating.everyone() { @mail.push(Mail { to: player, text }) }
}

fn Game.tell_others(edit self, except: Player, text: Str) {
  for player in @seating.everyone() {
    if player != except { @mail.push(Mail { to: player, text }) }
  }
}
