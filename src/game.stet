// The table: who sits at it, and what each of them is told. It uses no ports, and leaves what it
// has to say in its mail.
import ./command { Command }
import ./player { Player }
import ./wording

const max_players = 100

pub data Mail { to: Player, text: Text }
pub type JoinRefusal = name_taken | table_full

type Seat { player: Player }

pub type Game { seats: List<Seat> = [], next_id: Int = 0, mail: List<Mail> = [] }

pub fn Game.new() -> Game { Game {} }

pub fn Game.take_mail(edit self) -> List<Mail> { replace(edit @mail, []) }

pub fn Game.join(edit self, name: Str) -> Player fails JoinRefusal {
  if @seats.any(seat => seat.player.name == name) { fail :name_taken }
  if @seats.size >= max_players { fail :table_full }
  player = Player { id: @next_id, name }
  @next_id += 1
  @tell_everyone("{name} sits down.")
  @seats.push(Seat { player })
  @tell(player, "Welcome, {name}.\n\n{wording.help}\n")
  @tell(player, @who_is_here())
  player
}

pub fn Game.leave(edit self, player: Player) {
  @seats.retain(seat => seat.player != player)
  @tell_everyone("{player.name} has left.")
}

pub fn Game.obey(edit self, player: Player, command: Command) {
  match command {
    :who => @tell(player, @who_is_here())
    :help => @tell(player, wording.help)
    :unknown => @tell(player, "That isn't a command. HELP lists them.")
    :blank | :quit => {}  // The connection ends itself after QUIT, and then calls `leave`.
  }
}

fn Game.who_is_here(self) -> Text {
  "At the table: {@seats.map(seat => seat.player.name).join(", ")}."
}

fn Game.tell(edit self, player: Player, text: Str) {
  if @seats.any(seat => seat.player == player) { @mail.push(Mail { to: player, text }) }
}

fn Game.tell_everyone(edit self, text: Str) {
  for seat in @seats { @mail.push(Mail { to: seat.player, text }) }
}
