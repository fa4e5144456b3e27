import ./star { spell }

const writer: Player = Player { id: 0, name: "wren" }
const hole: Player = Player { id: 1, name: "hal" }
const ann: Player = Player { id: 2, name: "ann" }
const bob: Player = Player { id: 3, name: "bob" }
const stranger: Player = Player { id: 4, name: "ann" }

// The clue has ten letters, so each one is worth nine points.
fn new_round() -> Round {
  Round(writer, hole, [writer, hole, ann, bob], ahead_of_hole: [], "apple", Star("cider fruit"))
}

// Letters fall from left to right.
fn Round.beats(edit self, count: Int) {
  for _ in 0..count { @beat(0) }
}

fn Round.answer(edit self, player: Player, guess: Str) -> Int {
  _ = @look(player)
  @guess(player, guess).points()
}

expect pay(0, each(10, 40)) == 10
expect pay(20, 40) == 55
expect pay(40, 40) == 100

test "a watcher gets one look, and then one guess" {
  var round = new_round()
  round.beats(3)
  expect round.guess(ann, "apple") fails :look_first
  expect spell(round.look(ann)) == "···ER FRUIT"
  expect round.look(ann) fails :already_looked
  expect not round.guess(ann, "pear").is_right
  expect round.guess(ann, "apple") fails :already_guessed
  expect round.look(ann) fails :already_looked
}

test "only a watcher may look" {
  var round = new_round()
  expect round.look(each(writer, hole, stranger)) fails :not_watching
}

test "the pay is fixed at the look, however long the guess takes" {
  var round = new_round()
  round.beats(2)
  _ = round.look(ann)
  round.beats(7)
  expect round.guess(ann, "apple").points() == 28
}

test "the writer scores with the boldest watcher who is right" {
  var round = new_round()
  round.beats(2)
  expect round.answer(bob, "apple") == 28
  round.beats(3)
  (guess, points) = each(("apple", 55), ("pear", 28))
  _ = round.answer(ann, guess)
  expect round.is_over() and round.writer_points() == points
}

test "a round that nobody answers ends after its last call" {
  var round = new_round()
  round.beats(10 + 4)
  expect spell(round.look(ann)) == "····· ·····"
  round.beats(1)
  expect round.is_over() and round.writer_points() == 0
  expect round.guess(ann, "apple") fails :round_is_over
}

test "nobody waits for a watcher who has left, but their answer stands" {
  var round = new_round()
  expect round.answer(ann, "apple") == 10
  round.leave(ann)
  expect not round.is_over()
  round.leave(bob)
  expect round.is_over() and round.writer_points() == 10
}

test "only the black hole reads what has fallen" {
  var round = new_round()
  round.beats(3)
  expect spell(round.swallowed_for(hole) else []) == "CID·· ·····"
  expect round.swallowed_for(each(writer, ann, stranger)) is none
}

test "the black hole's hit takes everyone who is still waiting, even after their look" {
  var round = new_round()
  round.beats(2)
  expect round.answer(ann, "apple") == 28
  round.beats(2)
  if each(true, false) { _ = round.look(bob) }
  expect round.guess_as_hole(hole, "apples").is_right
  expect round.look(bob) fails :round_is_over
  expect round.guess(bob, "apple") fails :round_is_over
  expect round.payouts() == [(writer, 28), (hole, 64), (ann, 28), (bob, 0)]
}

test "the black hole has one guess, and its miss doesn't hurry the round" {
  var round = new_round()
  expect round.guess_as_hole(each(writer, ann, stranger), "apple") fails :not_the_hole
  expect not round.guess_as_hole(hole, "pear").is_right
  expect round.guess_as_hole(hole, "apple") fails :already_guessed
  expect round.beats_left() == 15 and not round.is_over()
}

test "the table hears of one lean a beat" {
  var round = new_round()
  expect round.lean(ann) fails :not_the_hole
  expect round.lean(hole)
  expect not round.lean(hole)
  round.beats(1)
  expect round.lean(hole)
}

test "the word and the clue are revealed at the end, to those who played" {
  var round = new_round()
  expect round.reveal_for(each(hole, ann)) is none
  round.beats(15)
  expect round.reveal_for(ann) == Reveal { word: "apple", clue: "CIDER FRUIT", hole_answer: none }
  expect round.reveal_for(stranger) is none
}
