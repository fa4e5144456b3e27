const wren: Player = Player { id: 0, name: "wren" }  // writes first
const hal: Player = Player { id: 1, name: "hal" }    // is the first black hole
const ann: Player = Player { id: 2, name: "ann" }
const bob: Player = Player { id: 3, name: "bob" }

fn Game.beats(edit self, count: Int) {
  for _ in 0..count { @beat() }
}

// Returns what a player has been sent since this was last called for them.
fn Game.heard(edit self, player: Player) -> Text {
  text = @mail.filter(mail => mail.to == player).map(mail => mail.text).join("\n")
  @mail.retain(mail => mail.to != player)
  text
}

// Types a line, and returns what its player is told because of it.
fn Game.say(edit self, player: Player, line: Str) -> Text {
  _ = @heard(player)
  @obey(player, command.parse(line))
  @heard(player)
}

// Four players, of whom wren has just been dealt `word`.
fn dealt_game(word: Str = "apple") -> Game {
  var game = Game(3s, seed: 1)
  for player in [wren, hal, ann, bob] { expect game.join(player.name) == player }
  game.beats(rest_beats)
  game.phase = :writing(Draft { writer: wren, word })
  game.mail.clear()
  game
}

// The clue has ten letters, so each one is worth nine points.
fn lit_game(word: Str = "apple", clue: Str = "cider fruit") -> Game {
  var game = dealt_game(word)
  _ = game.say(wren, "clue {clue}")
  game.beat()
  game
}

test "a round is dealt once three players are there, and only its writer is sent the word" {
  var game = Game(3s, seed: 1)
  for player in [wren, hal] { _ = game.join(player.name) }
  game.beats(100)
  expect game.heard(wren).ends_with("hal sits down.\nWaiting for 1 more player.")
  _ = game.join("ann")
  expect game.heard(wren) == "ann sits down.\nThe next round begins in 15s."
  game.beats(5)
  :writing(draft) = copy game.phase else panic("nothing was dealt")
  expect game.heard(wren).contains("The secret word is {draft.word.upper_ascii()}.")
  expect game.heard(hal).ends_with("===\nwren has the word, and is writing a clue.")
}

test "only the writer sets the clue, and may try again after a bad one" {
  var game = dealt_game()
  expect game.say(ann, "clue cider fruit") == "It isn't your turn to write."
  expect game.say(wren, "clue").contains("at least 10 letters")
  expect game.say(wren, "clue pine-APP LE without pine").contains("has the word in it")
  expect game.say(wren, "clue cider fruit") == "wren winds the clue into a star..."
  expect game.say(wren, "clue second thoughts") == "Your clue is already wound."
}

test "the black hole reads the falling letters, while everyone else sees the disk" {
  var game = lit_game()
  expect game.heard(hal).contains("\n  ····· ·····\n10 of 10 letters left")
  game.beats(10)
  expect game.heard(hal).contains("\n  CIDER FRUIT\nThe star is gone. 15s left")
  outside = game.heard(each(wren, ann))
  expect outside.contains("█") and not outside.contains("·") and not outside.contains("CIDER")
}

test "the ending reveals the word to those who played, and not to a latecomer" {
  var game = lit_game()
  late = game.join("late")
  game.beats(15)
  expect game.heard(ann).contains("The word was APPLE, and the clue was: CIDER FRUIT")
  expect not game.heard(late).contains("APPLE")
  game.beats(5)
  expect game.heard(hal).contains("You are the WRITER.")
}

test "a silent writer is warned, and then sits out until they type" {
  var game = dealt_game()
  game.beats(29)
  expect game.heard(wren) == "21s left for your CLUE."
  game.beat()
  expect game.heard(ann).starts_with("wren wrote nothing")
  expect game.seating.present() == [hal, ann, bob]
  expect game.say(wren, "") == "wren is back."
}

test "a round is called off at once if it loses its writer, or has too few players" {
  var game = dealt_game()
  game.leave(wren)
  expect game.heard(ann).ends_with("called off.\nThe next round begins in 15s.")
  game.beats(5)
  game.leave(bob)
  expect game.heard(ann).ends_with("called off.\nWaiting for 1 more player.")
}

test "if the next black hole leaves during the writing, someone else takes the role" {
  var game = dealt_game()
  game.leave(hal)
  _ = game.say(wren, "clue cider fruit")
  game.beat()
  expect game.heard(ann).contains("You are the BLACK HOLE.")
}
