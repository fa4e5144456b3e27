// Who is at the table, in the order in which they'll write.
import ./player { Player }

pub const max_players = 100
const overdue_laps = 2

// Someone who let their turn to write run out is away, and gets no role until they type again.
// `stars_waited` counts the stars that were lit since they sat down or were last the black hole.
type Seat { player: Player, is_away: Bool = false, stars_waited: Int = 0 }

pub type Seating { seats: List<Seat> = [], next_id: Int = 0 }
  claim @seats.size <= max_players
  claim every seat in @seats { seat.player.id < @next_id and seat.stars_waited >= 0 }
  // Mail goes by id and points go by name, so no two players share either.
  claim every i, one in @seats {
    every j, other in @seats {
      i == j or (one.player.id != other.player.id and one.player.name != other.player.name)
    }
  }
  // Only their own turn sends a player back in line, whoever comes, goes or sits out.
  claim every pub method except [end_turn] { keeps_places(old self, self) }
  claim every pub method except [pick_hole] { keeps_waits(old self, self) }
  claim every pub method except [join] { @next_id == old @next_id }

pub type JoinRefusal = name_taken | table_full

pub fn Seating.new() -> Seating { Seating {} }

pub fn Seating.join(edit self, name: Str) -> Player fails JoinRefusal {
  claim succeeds == old (@seats.size < max_players and @seats.all(seat => seat.player.name != name))
  claim if fails { identical(self, old self) }
  claim @differs_only_in(name, old self)

  // A newcomer goes to the back, with an id that nobody has had.
  claim if succeeds {
    result == Player { id: old @next_id, name }
      and @next_id > old @next_id
      and @seats == old @seats + [Seat { player: result }]
  }

  if @has_name(name) { fail :name_taken }
  if @seats.size >= max_players { fail :table_full }
  player = Player { id: @next_id, name }
  @next_id += 1
  @seats.push(Seat { player })
  player
}

pub fn Seating.leave(edit self, player: Player) {
  claim @seats == (old @seats).filter(seat => seat.player != player)
  claim @differs_only_in(player.name, old self)
  claim @present().size <= old @present().size

  spec before = @seats
  @seats.retain(seat => seat.player != player)
  prove if before.find_where(seat => seat.player == player) is some(at) {
    @seats == before.without(at)
  } else {
    @seats == before
  }
}

pub fn Seating.has(self, player: Player) -> Bool { @seats.any(seat => seat.player == player) }

pub fn Seating.has_name(self, name: Str) -> Bool { @seats.any(seat => seat.player.name == name) }

pub fn Seating.everyone(self) -> List<Player> {
  claim every player in result { result.count_of(player) == 1 }
  claim every player: Player { result.has(player) == @has(player) }

  @seats.map(seat => seat.player)
}

// Those who can be given a role.
pub fn Seating.present(self) -> List<Player> {
  claim every player in result { result.count_of(player) == 1 }

  @seats.filter(seat => not seat.is_away).map(seat => seat.player)
}

// Most events ask this, so it doesn't build the list.
pub fn Seating.present_count(self) -> Int {
  claim result == @present().size

  @seats.count(seat => not seat.is_away)
}

// Ids are given out in order, and the line isn't in that order once it has moved.
pub fn Seating.longest_seated(self) -> Player? {
  claim (result is none) == @seats.is_empty()
  claim if result is some(first) {
    @has(first) and every seat in @seats { first.id <= seat.player.id }
  }

  @seats.min_by(seat => seat.player.id).map(seat => seat.player)
}

pub fn Seating.ahead_of(self, player: Player) -> List<Player> {
  proved require @has(player)
  claim never panics

  @seats[..@position(player)].map(seat => seat.player)
}

// The line, as WHO lists it.
pub fn Seating.labels(self) -> List<Text> { @seats.map(seat => seat.label()) }

// The same, with the black hole just behind those who were `ahead` of it, whoever has its name now.
pub fn Seating.labels_around(self, hole: Player, ahead: [Player]) -> List<Text> {
  others = @seats_except(hole.name)
  front = others.filter(seat => ahead.has(seat.player)).map(seat => seat.label())
  back = others.filter(seat => not ahead.has(seat.player)).map(seat => seat.label())
  front + [hole.name] + back
}

fn Seating.seats_except(self, name: Str) -> List<Seat> {
  @seats.filter(seat => seat.player.name != name)
}

fn Seat.label(self) -> Text {
  if @is_away { "{@player.name} (away)" } else { @player.name }
}

pub fn Seating.is_away(self, player: Player) -> Bool { @seats[@position(player)].is_away }

pub fn Seating.set_away(edit self, player: Player, is_away: Bool) {
  claim @seats
    == (old @seats).map(seat => if seat.player == player { Seat { ..seat, is_away } } else { seat })

  @seats[@position(player)].is_away = is_away
}

// The first present player in line. They stay there until `end_turn`, so a round that's called off
// doesn't cost them their turn.
pub fn Seating.next_writer(self) -> Player {
  claim @seats.find_where(seat => not seat.is_away) is some(at) and result == @seats[at].player

  @present().first() else panic("nobody is present")
}

// Sends a writer to the back of the line.
pub fn Seating.end_turn(edit self, writer: Player) {
  proved require @has(writer)
  claim never panics
  claim @has_sent_back(old self, writer)
  claim @seats == old (@seats.without(@place_in_line(writer)) + [@seats[@place_in_line(writer)]])
  claim @present().size == old @present().size
  claim every player: Player { @has(player) == old @has(player) }
  claim every name: Text { @has_name(name) == old @has_name(name) }

  // Everyone who was behind them moves up, so their turn comes.
  claim every player in old @everyone() {
    if old (@place_in_line(player) > @place_in_line(writer)) {
      @place_in_line(player) == old @place_in_line(player) - 1
    }
  }

  seat = @seats.remove(@position(writer))
  @seats.push(seat)
}

// The black hole is whoever will write next, so one line shares out both roles. But that skips a
// player each time that the one before them doesn't write, so someone who is overdue goes first.
// One missed turn isn't made up, since that would make another player miss one, and so on forever.
pub fn Seating.pick_hole(edit self, writer: Player) -> Player {
  proved require @present().any(player => player != writer)
  claim result != writer and old @present().has(result) and @present() == old @present()
  claim @seats == (old @seats).map(seat => Seat {
    ..seat,
    stars_waited: if seat.player == result { 0 } else { seat.stars_waited + 1 },
  })

  // Someone who has waited two laps is only passed over for a player who has waited as long, and
  // then has fewer of those left to wait for.
  claim every seat in old @seats {
    if not seat.is_away and seat.player != writer and seat.stars_waited >= 2 * @seats.size {
      seat.player == result
        or @waited_at_least(seat.stars_waited + 1) < old @waited_at_least(seat.stars_waited)
    }
  }

  candidates = @seats.filter(seat => not seat.is_away and seat.player != writer)
  longest = candidates.max_by(seat => seat.stars_waited) else panic("the writer is alone")
  is_overdue = longest.stars_waited >= overdue_laps * @seats.size
  hole = if is_overdue { longest.player } else { candidates[0].player }
  for edit seat in @seats {
    seat.stars_waited = if seat.player == hole { 0 } else { one_more(seat.stars_waited) }
  }

  hole
}

// This stands apart so that `Game.beat` can let off its overflow, and no other panic in pick_hole.
fn one_more(stars: Int) -> Int { stars + 1 }

fn Seating.position(self, player: Player) -> Int {
  @seats.find_where(seat => seat.player == player) else panic("the player isn't seated")
}

// How many are ahead of a player in the line to write.
spec fn Seating.place_in_line(self, player: Player) -> Int {
  @seats.find_where(seat => seat.player == player) else @seats.size
}

spec fn Seating.waited_at_least(self, stars: Int) -> Int {
  @seats.count(seat => seat.stars_waited >= stars)
}

// Whether the player has gone to the back of the line, and the rest have closed up.
pub spec fn Seating.has_sent_back(self, before: Seating, player: Player) -> Bool {
  before.has(player)
    and @everyone() == before.everyone().without(before.place_in_line(player)) + [player]
}

pub spec fn Seating.differs_only_in(self, name: Str, other: Seating) -> Bool {
  @seats_except(name) == other.seats_except(name)
}

pub spec fn keeps_places(before: Seating, after: Seating) -> Bool {
  every seat in before.seats {
    if after.has(seat.player) {
      after.place_in_line(seat.player) <= before.place_in_line(seat.player)
    }
  }
}

// Nobody's wait for the black hole is forgotten, and nobody new gets ahead of them.
spec fn keeps_waits(before: Seating, after: Seating) -> Bool {
  is_kept = every was in before.seats {
    every now in after.seats {
      now.player != was.player or now.stars_waited == was.stars_waited
    }
  }

  is_kept and every stars: Size {
    stars == 0 or after.waited_at_least(stars) <= before.waited_at_least(stars)
  }
}

pub proof fn labels_hide_the_hole(one: Seating, other: Seating, hole: Player, ahead: [Player]) {
  require one.differs_only_in(hole.name, other)
  claim one.labels_around(hole, ahead) == other.labels_around(hole, ahead)
}

// So a round always starts with a watcher.
pub proof fn has_a_third(seating: Seating, writer: Player, hole: Player) {
  require seating.present().size >= 3
  claim any player in seating.present() { player != writer and player != hole }

  present = seating.present()
  prove present[0] != present[1] and present[0] != present[2] and present[1] != present[2]
}

// The table waits only while too few are present, so this is what keeps it from waiting needlessly.
pub proof fn is_present_unless_away(seating: Seating, player: Player) {
  claim seating.present().has(player) == (seating.has(player) and not seating.is_away(player))
}
