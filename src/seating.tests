fn seating_of(count: Int) -> Seating {
  var seating = Seating()
  for i in 0..count { _ = seating.join("p{i}") }
  seating
}

fn Seating.take_turn(edit self) -> Player {
  writer = @next_writer()
  @end_turn(writer)
  writer
}

test "in each lap, everyone writes once and is the black hole once" {
  count = each(3, 4, 7, max_players)
  var seating = seating_of(count)
  for _ in 0..2 {
    var writers = Set<Player>(), holes = Set<Player>()
    for _ in 0..count {
      writer = seating.take_turn()
      hole = seating.pick_hole(writer)
      expect hole != writer and writers.add(writer) and holes.add(hole)
    }
  }
}

test "reconnecting doesn't jump the line" {
  var seating = seating_of(3)
  first = seating.take_turn()
  seating.leave(first)
  expect seating.join(first.name) != first
  expect List.filled_by(3, _ => seating.take_turn().name) == ["p1", "p2", "p0"]
}

test "someone who is away is passed over, and keeps their place" {
  var seating = seating_of(4)
  sleeper = seating.everyone()[0]
  seating.set_away(sleeper, true)
  writer = seating.take_turn()
  expect writer.name == "p1" and seating.pick_hole(writer).name == "p2"
  seating.set_away(sleeper, false)
  expect seating.take_turn() == sleeper
}

test "a name is used once, and the table has a size" {
  var seating = seating_of(max_players)
  expect seating.join("p7") fails :name_taken
  expect seating.join("late") fails :table_full
}

test "one turn that runs out doesn't upset the order of later ones" {
  count = each(3, 4, 7)
  var seating = seating_of(count)
  run_out = each(0..2 * count)
  for turn in 0..6 * count {
    writer = seating.take_turn()
    if turn != run_out { expect seating.pick_hole(writer) == seating.present()[0] }
  }
}

type Name = a | b | c | d | e
type Step = round | turn_runs_out | comes_or_goes(Name) | dozes_or_wakes(Name) | rejoins(Name)

fn Seating.named(self, name: Name) -> Player? {
  @everyone().first_where(player => player.name == name.name)
}

// Counts another turn that `players` were there for and didn't get, and returns the most of those.
fn pass_over(edit missed: Map<Player, Int>, players: [Player], chosen: Player) -> Int {
  for player in players { missed.increment(player) }
  missed[chosen] = 0
  missed.values().max() else 0
}

// The steps are repeated, since it takes a habit to keep someone from a role for good.
test "whoever comes, goes or sits out, everyone who stays gets both roles" (habits: List<Step>) {
  var seating = Seating(), not_writer = Map<Player, Int>(), not_hole = Map<Player, Int>()
  for name in Name.all { _ = seating.join(name.name) }
  for _ in 0..30 {
    for step in habits {
      match step {
        :round | :turn_runs_out => {
          present = seating.present()
          if present.size < 3 { continue }
          writer = seating.take_turn()
          expect present.has(writer) and pass_over(edit not_writer, present, writer) < 5
          if step is :turn_runs_out { continue }
          others = present.filter(player => player != writer)
          hole = seating.pick_hole(writer)
          expect others.has(hole) and pass_over(edit not_hole, others, hole) < 3 * 5
        }
        :comes_or_goes(name) => match seating.named(name) {
          some(player) => seating.leave(player)
          none => _ = seating.join(name.name)
        }
        :dozes_or_wakes(name) => if seating.named(name) is some(player) {
          seating.set_away(player, not seating.is_away(player))
        }
        :rejoins(name) => if seating.named(name) is some(player) {
          seating.leave(player)
          _ = seating.join(name.name)
        }
      }
    }
  }
}
