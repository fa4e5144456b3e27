fn payout(id: Int, name: Str, points: Int) -> (Player, Int) { (Player { id, name }, points) }

expect [3, 4, 5, 9].map(players => Scores(Size(players)).rounds) == [6, 8, 5, 9]

test "points add up by name, and a tie is shared" {
  var scores = Scores(3)
  scores.add_round([payout(0, "cy", 0), payout(1, "bob", 0)])
  expect scores.leaders().is_empty()
  scores.add_round([payout(0, "cy", 30), payout(1, "bob", 10), payout(2, "ann", 20)])
  expect scores.leaders() == ["cy"]
  scores.add_round([payout(7, "bob", 20)])
  expect scores.standings() == [("bob", 30), ("cy", 30), ("ann", 20)]
  expect scores.leaders() == ["bob", "cy"]
}
