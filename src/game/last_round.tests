const no_round = "There's no round to show."
const first_headline = "Round 1 of 8 ended like this:\nTHE BLACK HOLE HAS THE WORD."
const first_recap = """
  {first_headline}
  The word was APPLE, and the clue was: CIDER FRUIT
      +0  wren wrote it
    +100  hal was the black hole, and guessed APPLE
      +0  ann was swallowed
      +0  bob was swallowed
  """

test "LAST shows a round only once it has finished, and only to the player who asks" {
  var game = lit_game()
  asker = each(wren, hal, ann)
  expect game.say(asker, "last") == no_round
  _ = game.say(hal, "guess apple")
  game.mail.clear()
  expect game.say(asker, "last") == first_recap
  expect game.mail.is_empty()
}

test "LAST gives just the headline to anyone who didn't play, even under a player's name" {
  var game = dealt_game()
  sleeper = game.join("cy")
  game.seating.set_away(sleeper, true)
  _ = game.say(wren, "clue cider fruit")
  game.beat()
  during = game.join("dee")
  _ = game.say(hal, "guess apple")
  after = game.join("eve")
  game.leave(ann)
  again = game.join("ann")
  for player in [sleeper, during, after, again] {
    news = if player == sleeper { "cy is back.\n" } else { "" }
    expect game.say(player, "last") == news + first_headline
  }

  expect game.say(bob, "last") == first_recap
}

test "a table keeps its last round until its last player leaves" {
  var game = lit_game()
  _ = game.say(hal, "guess apple")
  for player in [wren, hal, ann] { game.leave(player) }
  expect game.say(bob, "last") == first_recap
  game.leave(bob)
  expect game.say(game.join("bob"), "last") == no_round
}

test "a round that ends because the table empties isn't kept" {
  var game = lit_game()
  for player in [wren, hal, ann, bob] { game.leave(player) }
  expect game.say(game.join("bob"), "last") == no_round
}

// What LAST should say, worked out from what the players were sent.
type Memory {
  heading: Text = "",                 // of the latest deal, as in "Round 2 of 8"
  recaps: Map<Player, Text> = Map(),  // for those who were seated as the last round ended
  for_newcomers: Text = no_round,
}

const headlines: List<Str> = ["THE BLACK HOLE HAS", "Nobody is left waiting", "The star has gone"]

fn Memory.note(edit self, mail: [Mail]) {
  for item in mail {
    if item.text.starts_with("\n=== Round ") {
      @heading = item.text.trim_prefix("\n=== ").trim_suffix(" ===")
    } else if headlines.any(headline => item.text.starts_with("\n{headline}")) {
      @recaps[item.to] = "{@heading} ended like this:{item.text}"
      @for_newcomers = @recaps[item.to].lines()[..2].join("\n")
    }
  }
}

test "over whole games, LAST repeats what its player was sent, and does nothing else" (
  turns: Turns,
) {
  var table = Table { game: new_game(each(false, true)) }, memory = Memory {}
  for step in [turns, turns, turns, turns].flat_map(lap => steps_of(lap)) {
    for act in table.game.acts_for(step) {
      memory.note(table.act(act))
      if table.game.seating.everyone().is_empty() { memory = Memory {} }
    }

    for player in table.game.seating.everyone() {
      answer = Mail { to: player, text: memory.recaps.get(player) else memory.for_newcomers }

      // But for its answer, it does just what pressing Enter does.
      var asked = copy table.game, entered = copy table.game
      asked.obey(player, :last)
      entered.obey(player, :blank)
      expect asked.mail.count(item => item == answer) == 1
      asked.mail.retain(item => item != answer)
      expect asked.mail == entered.mail and asked.phase == entered.phase
      expect asked.scores == table.game.scores and asked.seating == entered.seating
    }
  }
}
