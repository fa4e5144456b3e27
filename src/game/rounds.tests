// The writer's turn.

test "a silent writer is warned, and then sits out until they type" {
  var game = dealt_game()
  game.beats(29)
  expect game.heard(wren) == "21s left for your CLUE."
  game.beat()
  expect game.heard(ann).starts_with("wren wrote nothing")
  expect game.seating.present() == [hal, ann, bob]
  expect game.say(wren, "") == "wren is back."
}

test "a round is called off at once if it loses its writer, or has too few players" {
  var game = dealt_game()
  game.leave(wren)
  expect game.heard(ann).ends_with("called off.\nThe next round begins in 15s.")
  game.beats(6)
  game.leave(bob)
  expect game.heard(ann).ends_with("called off.\nWaiting for 1 more player.")
}

test "a writer whose round is called off by someone else's drop still gets their turn" {
  var game = dealt_game()
  if each(true, false) { _ = game.say(wren, "clue cider fruit") }
  for player in [ann, bob] { game.leave(player) }
  expect game.heard(wren).contains("The round is called off.")
  _ = game.join("ann")
  game.beats(longest_countdown)
  expect game.heard(wren).contains("You are the WRITER.")
}

// The black hole's turn.

test "if the next black hole leaves during the writing, someone else takes the role" {
  var game = dealt_game()
  game.leave(hal)
  _ = game.say(wren, "clue cider fruit")
  game.beat()
  expect game.heard(ann).contains("You are the BLACK HOLE,")
}

// The black hole is normally whoever writes next, so hal's turn comes only when wren writes.
test "a player still gets to be the black hole if the one before them never writes" {
  does_drop = each(true, false)
  var game = dealt_game(), holes = Set<Text>()
  for _ in 0..16 {
    while game.phase is not :writing(_) { game.beat() }
    :writing(draft) = copy game.phase else panic("nothing was dealt")
    if draft.writer.name != "wren" {
      game.obey(draft.writer, :clue("0123456789"))
      game.beat()
      if game.phase is :falling(round) { holes.add(round.hole.name) }
    } else if does_drop {
      game.leave(draft.writer)
      _ = game.join("wren")
    } else {
      game.beats(writing_beats)
      game.obey(draft.writer, :blank)
    }
  }

  expect holes.has("hal") and holes.has("ann") and holes.has("bob")
}
