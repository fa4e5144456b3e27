// Who is at the table, in the order in which they'll write.
import ./player { Player }

pub const max_players = 100
const overdue_laps = 2

// Someone who let their turn to write run out is away, and gets no role until they type again.
// `stars_waited` counts the stars that were lit since they sat down or were last the black hole.
type Seat { player: Player, is_away: Bool = false, stars_waited: Int = 0 }

pub type Seating { seats: List<Seat> = [], next_id: Int = 0 }

pub type JoinRefusal = name_taken | table_full

pub fn Seating.new() -> Seating { Seating {} }

pub fn Seating.join(edit self, name: Str) -> Player fails JoinRefusal {
  if @seats.any(seat => seat.player.name == name) { fail :name_taken }
  if @seats.size >= max_players { fail :table_full }
  player = Player { id: @next_id, name }
  @next_id += 1
  @seats.push(Seat { player })
  player
}

pub fn Seating.leave(edit self, player: Player) { @seats.retain(seat => seat.player != player) }

pub fn Seating.has(self, player: Player) -> Bool { @seats.any(seat => seat.player == player) }

pub fn Seating.everyone(self) -> List<Player> { @seats.map(seat => seat.player) }

// Those who can be given a role.
pub fn Seating.present(self) -> List<Player> {
  @seats.filter(seat => not seat.is_away).map(seat => seat.player)
}

pub fn Seating.is_away(self, player: Player) -> Bool { @seats[@position(player)].is_away }

pub fn Seating.set_away(edit self, player: Player, is_away: Bool) {
  @seats[@position(player)].is_away = is_away
}

// Picks whoever is first in line, and sends them to the back.
pub fn Seating.pick_writer(edit self) -> Player {
  writer = @present().first() else panic("nobody is present")
  seat = @seats.remove(@position(writer))
  @seats.push(seat)
  writer
}

// The black hole is whoever will write next, so one line shares out both roles. But that skips a
// player each time that the one before them doesn't write, so someone who is overdue goes first.
// One missed turn isn't made up, since that would make another player miss one, and so on forever.
pub fn Seating.pick_hole(edit self, writer: Player) -> Player {
  candidates = @seats.filter(seat => not seat.is_away and seat.player != writer)
  longest = candidates.max_by(seat => seat.stars_waited) else panic("the writer is alone")
  is_overdue = longest.stars_waited >= overdue_laps * @seats.size
  hole = if is_overdue { longest.player } else { candidates[0].player }
  for edit seat in @seats {
    seat.stars_waited = if seat.player == hole { 0 } else { seat.stars_waited + 1 }
  }

  hole
}

fn Seating.position(self, player: Player) -> Int {
  @seats.find_where(seat => seat.player == player) else panic("the player isn't seated")
}
