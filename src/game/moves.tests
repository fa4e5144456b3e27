// Clues.

test "only the writer sets the clue, and may try again after a bad one" {
  var game = dealt_game()
  expect game.say(ann, "clue cider fruit") == "It isn't your turn to write."
  expect game.say(wren, "clue").contains("at least 10 letters")
  expect game.say(wren, "clue pine-APP LE without pine").contains("has the word in it")
  expect game.say(wren, "clue cider fruit") == "wren winds the clue into a star..."
  expect game.say(wren, "clue second thoughts") == "Your clue is already wound."
}

test "a clue can't spell a plural that would be a right guess" {
  (word, clue) = each(("witch", "three witches"), ("cherry", "red cherries"))
  var game = dealt_game(word)
  expect game.say(wren, "clue {clue}").contains("has the word in it")
}

test "a clue can't spell an irregular plural" {
  var game = dealt_game("snowman")
  clue = each("one of the snowmen", "three snow-men stand", "read back nemwons")
  expect game.say(wren, "CLUE {clue}") == "That clue has the word in it. Try another."
  expect game.say(wren, "CLUE carrot nose") == "wren winds the clue into a star..."
}

// Looks and guesses.

test "a look shows just the letters that the black hole lacks" {
  var game = lit_game()
  game.beats(4)
  inside = game.heard(hal).lines().last_items(2)[0].char_list()
  outside = game.say(ann, "look").lines()[1].char_list()
  expect inside.count(c => c == '·') == 6 and outside.count(c => c == '·') == 4
  merged = List.filled_by(inside.size, i => if inside[i] == '·' { outside[i] } else { inside[i] })
  expect merged == "  CIDER FRUIT".char_list()
  expect game.heard(hal) == "ann looks, for 46 points."
  game.beat()
  expect game.heard(ann) == "5 of 10 letters left, 2 still waiting. GUESS for 46."
}

test "a refused command costs nothing, and the table doesn't hear of it" {
  var game = lit_game()
  _ = game.heard(bob)
  expect game.say(ann, "guess apple") == "LOOK first, and then GUESS."
  expect game.say(hal, "look") == "You aren't one of this round's watchers."
  expect game.say(wren, "guess apple") == "You aren't one of this round's watchers."
  expect game.say(ann, "lean") == "Only the black hole can do that."
  expect game.say(hal, "guess") == "Type GUESS and then one word."
  expect game.heard(bob) == ""
  _ = game.say(ann, "look")
  expect game.say(ann, "guess Apple!") == "Right! Your 10 points are safe."
}

test "a watcher may guess an irregular plural, but not add an ending to it" {
  var game = dealt_game("snowman")
  cy = game.join("cy")
  _ = game.say(wren, "CLUE carrot nose")
  game.beat()
  for watcher in [ann, bob, cy] { _ = game.say(watcher, "LOOK") }
  expect game.say(ann, "GUESS Snow-men!").starts_with("Right!")
  expect game.say(bob, "GUESS snowmans").starts_with("Right!")
  expect game.say(cy, "GUESS snowmens").starts_with("That isn't the word.")
}

test "the black hole wins with a plural of the word, and with no other" {
  (word, guess, is_right) = each(
    ("cactus", "cacti", true),
    ("oasis", "oases", true),
    ("octopus", "octopi", true),
    ("octopus", "octopuses", true),
    ("circus", "circi", false),
    ("oasis", "cacti", false),
  )
  var game = lit_game(word)
  expect game.say(hal, "GUESS {guess}").contains("THE BLACK HOLE HAS THE WORD.") == is_right
}

test "the black hole's hit swallows whoever is still waiting" {
  var game = lit_game()
  game.beats(2)
  _ = game.say(ann, "look")
  _ = game.say(ann, "guess apple")
  game.beats(3)
  _ = game.say(bob, "look")
  expect game.say(hal, "guess apple").starts_with("""

    THE BLACK HOLE HAS THE WORD.
    The word was APPLE, and the clue was: CIDER FRUIT
       +28  wren wrote it
       +55  hal was the black hole, and guessed APPLE
       +28  ann guessed APPLE
        +0  bob was swallowed
    """)
  expect game.say(bob, "guess apple") == "No star is lit just now."
}

test "until the round ends, only a watcher who guesses is told whether they were right" (
  steps: List<Step>,
) {
  var right = Table { game: lit_game() }
  right.game.beats(each(0, 5, 12))
  var wrong = copy right
  var seen = right.take_step(:answers(:ann, true)), other = wrong.take_step(:answers(:ann, false))
  for step in steps + [Step.types(:bob, :who), :comes_or_goes(:cy)] {
    for act in right.game.acts_for(step) {
      expect seen.filter(mail => mail.to != ann) == other.filter(mail => mail.to != ann)
      seen = right.act(act)
      other = wrong.act(act)
      if right.game.phase is not :falling(_) { return }
    }
  }

  expect seen.filter(mail => mail.to != ann) == other.filter(mail => mail.to != ann)
}

// The black hole's miss, which looks like a lean.

test "the table can't tell the black hole's miss from a lean" {
  var missed = lit_game(), leaned = lit_game()
  if each(true, false) {
    _ = missed.say(hal, "lean")
    _ = leaned.say(hal, "lean")
  }

  _ = missed.say(hal, "guess pear")
  _ = leaned.say(hal, "lean")
  missed.beats(14)
  leaned.beats(14)
  for player in [wren, ann] {
    heard = missed.heard(player)
    expect heard.count("The black hole has leaned closer.") == 1
    expect heard == leaned.heard(player)
    expect missed.say(player, "who") == leaned.say(player, "who")
  }
}

fn Step.is_holes_guess(self) -> Bool {
  self is :types(:hal, :right_guess | :wrong_guess)
    | :hole_types(:right_guess | :wrong_guess)
    | :answers(:hal, _)
}

test "whenever the black hole misses, the others see just what they would of a lean" (
  before: List<Step>,
  after: List<Step>,
) {
  var missed = Table { game: lit_game() }
  missed.game.beats(each(0, 4, 10, 14))
  for step in before.first_items(3) {
    if not step.is_holes_guess() { _ = missed.take_step(step) }
  }

  :falling(round) = copy missed.game.phase else return
  if round.hole != hal or not missed.game.seating.has(hal) { return }
  var leaned = copy missed
  var seen = missed.act(:types(hal, :wrong_guess)), expected = leaned.act(:types(hal, :lean))
  for step in after.filter(step => not step.is_holes_guess()) + [Step.until_dealt] {
    seen.append(missed.take_step(step))
    expected.append(leaned.take_step(step))
  }

  // Only the reveal says which it was.
  hals = "hal was the black hole, and"
  unrevealed = seen.filter(mail => mail.to != hal).map(mail => {
    Mail { ..mail, text: mail.text.replace("{hals} guessed PEAR", "{hals} never guessed") }
  })

  expect unrevealed == expected.filter(mail => mail.to != hal)
}

// The moves that WHO offers.

test "WHO doesn't tell a black hole that has missed that it has a guess" {
  var game = lit_game()
  _ = game.say(hal, "guess pear")
  expect not game.say(hal, "who").contains("You have one GUESS.")
}

// Whether typing these lines would make a move.
fn Table.would_take(self, player: Player, lines: [Line]) -> Bool {
  var tried = copy self
  for line in lines { _ = tried.act(:types(player, line)) }
  tried.game.phase != @game.phase
}

test "WHO offers each player just the moves that they have left" (steps: List<Step>) {
  var table = Table { game: each(dealt_game(), lit_game(), dealt_game(is_private: true)) }
  for step in steps {
    _ = table.take_step(step)
    for player in table.game.seating.present() {
      advice = table.game.say(player, "who")
      expect advice.contains("CLUE") == table.would_take(player, [:clue])
      expect advice.contains("LOOK") == table.would_take(player, [:look])
      expect advice.contains("GUESS") == table.would_take(player, [:look, :wrong_guess])
    }
  }
}
