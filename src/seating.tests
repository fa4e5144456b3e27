fn seating_of(count: Int) -> Seating {
  var seating = Seating()
  for i in 0..count { _ = seating.join("p{i}") }
  seating
}

test "in each lap, everyone writes once and is the black hole once" {
  count = each(3, 4, 7, max_players)
  var seating = seating_of(count)
  for _ in 0..2 {
    var writers = Set<Player>(), holes = Set<Player>()
    for _ in 0..count {
      writer = seating.pick_writer()
      hole = seating.hole_for(writer)
      expect hole != writer and writers.add(writer) and holes.add(hole)
    }
  }
}

test "reconnecting doesn't jump the line" {
  var seating = seating_of(3)
  first = seating.pick_writer()
  seating.leave(first)
  expect seating.join(first.name) != first
  expect List.filled_by(3, _ => seating.pick_writer().name) == ["p1", "p2", "p0"]
}

test "someone who is away is passed over, and keeps their place" {
  var seating = seating_of(4)
  sleeper = seating.everyone()[0]
  seating.set_away(sleeper, true)
  writer = seating.pick_writer()
  expect writer.name == "p1" and seating.hole_for(writer).name == "p2"
  seating.set_away(sleeper, false)
  expect seating.pick_writer() == sleeper
}

test "a name is used once, and the table has a size" {
  var seating = seating_of(max_players)
  expect seating.join("p7") fails :name_taken
  expect seating.join("late") fails :table_full
}
