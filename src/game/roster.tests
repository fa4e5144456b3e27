// Coming and going.

test "a dropped watcher isn't waited for, and can't come back for a second look" {
  var game = lit_game()
  _ = game.say(ann, "look")
  game.leave(ann)
  again = game.join("ann")
  expect game.say(again, "look") == "You aren't one of this round's watchers."
  _ = game.say(bob, "look")
  expect game.say(bob, "guess pear").contains("Nobody is left waiting")
}

test "the round goes on without its writer or its black hole, and nobody inherits the hole" {
  var game = lit_game()
  game.leave(wren)
  game.leave(hal)
  impostor = game.join("hal")
  game.beats(5)
  expect not game.heard(impostor).contains("·")
  expect game.say(impostor, "guess apple") == "You aren't one of this round's watchers."
  _ = game.say(ann, "look")
  expect game.say(ann, "guess apple") == "Right! Your 55 points are safe."
}

fn names_in(who: Str) -> List<Text> {
  list = who.lines()[0].trim_prefix("At the table: ").trim_suffix(".").replace(" (away)", "")
  list.split_text(", ").map(name => Text(name))
}

// Each player keeps a list of who is there, from the one that they're given and from the news.
test "over whole games, the news of who comes and goes adds up to what WHO says" (turns: Turns) {
  var table = Table { game: new_game(each(false, true)) }, lists = Map<Player, List<Text>>()
  for step in [turns, turns, turns].flat_map(lap => steps_of(lap)) {
    for act in table.game.acts_for(step) {
      for item in table.act(act) {
        if item.text.strip_suffix(" sits down.") is some(name) {
          lists[item.to].push(name)
        } else if item.text.strip_suffix(" has left.") is some(name) {
          expect lists[item.to].has(name)
          lists[item.to].retain(listed => listed != name)
        } else if item.text.starts_with("At the table: ") and not lists.has(item.to) {
          lists[item.to] = names_in(item.text)
        }
      }

      listed = names_in(table.game.who_is_here()).sorted()
      for player in table.game.seating.everyone() { expect lists[player].sorted() == listed }
    }
  }
}

// The black hole's leaving, which is kept quiet until its round ends.

test "the table hears that the black hole has left only after the reveal" {
  var game = lit_game(), silent = lit_game()
  game.beat()
  game.leave(hal)
  game.beats(2)
  var asked = copy game
  expect asked.say(ann, "who").starts_with("At the table: hal, ann, bob, wren.\n")
  game.beats(12)
  silent.beats(15)
  scores = "Scores: ann 0, bob 0, hal 0, wren 0."
  for player in game.seating.everyone() {
    (until_scores, _) = silent.heard(player).cut_text(scores)
    expect game.heard(player)
      == "{until_scores}hal has left.\n{scores}\nThe next round begins in 15s."
  }

  game.beats(5)
  expect game.heard(ann).contains("You are the WRITER.")
}

test "a black hole that drops, comes back and drops again is announced once, at the end" {
  var game = lit_game()
  game.mail.clear()
  game.leave(hal)
  again = game.join("hal")
  game.leave(again)
  expect game.mail.all(mail => mail.to == again)
  game.beats(15)
  for player in game.seating.everyone() { expect game.heard(player).count("hal has left.") == 1 }
}

test "everyone else's coming and going is announced while the black hole's is kept quiet" {
  var game = lit_game()
  game.mail.clear()
  game.leave(hal)
  eve = game.join("eve")
  for player in [wren, ann, bob] { expect game.heard(player) == "eve sits down." }
  expect game.heard(eve).contains("\nAt the table: hal, ann, bob, wren, eve.\n")
  game.leave(bob)
  for player in [wren, ann, eve] { expect game.heard(player) == "bob has left." }
}

test "a black hole that has left isn't counted once the round is over" {
  var game = lit_game()
  for player in [hal, bob] { game.leave(player) }
  game.beats(5)
  _ = game.say(ann, "look")
  expect game.say(ann, "guess apple").ends_with("""
        +0  bob left
    hal has left.
    Scores: ann 55, wren 55, bob 0, hal 0.
    Waiting for 1 more player.
    """)
}

test "in a game's last round, the black hole's leaving is announced before the result" {
  var game = dealt_game()
  for _ in 0..7 { game.play_round(ann) }
  game.obey(bob, :clue("0123456789"))
  game.beat()
  game.leave(wren)
  game.beats(15)
  heard = game.heard(hal)
  expect heard.count("wren has left.") == 1
  expect heard.contains("waited too long\nwren has left.\n\n=== Game over: ")
}

test "the black hole's name is announced at once before its star is lit, and after its round" {
  var game = dealt_game()
  _ = game.say(wren, "clue cider fruit")
  if each(true, false) { game.beats(1 + 15) }
  game.mail.clear()
  game.leave(hal)
  _ = game.join("hal")
  expect game.heard(ann) == "hal has left.\nhal sits down."
}

// A star whose black hole is hal at the front of the line, bob behind two who are away, or ann, who
// is overdue, behind one who isn't. In the last, it's hal as a private table's host.
fn lit_games() -> List<Game> {
  var behind_sleepers = dealt_game(), overdue = dealt_game()
  for name in ["cy", "dee"] { _ = behind_sleepers.join(name) }
  for player in [hal, ann] { behind_sleepers.seating.set_away(player, true) }
  _ = overdue.join("cy")
  for turn in 0..10 { _ = overdue.seating.pick_hole([wren, hal][turn % 2]) }
  var hosted = dealt_game(is_private: true)
  if edit hosted.party is some(party) { party.hand_over(hal) }
  var games: List<Game> = [dealt_game(), behind_sleepers, overdue, hosted]
  for edit game in games {
    game.obey(wren, :clue("01234 56789"))
    game.beat()
    game.mail.clear()
  }

  games
}

expect lit_games().map(game => if game.phase is :falling(round) { round.hole.name } else { "" })
  == ["hal", "bob", "ann", "hal"]

test "a black hole that has left stays behind those who were ahead of it in WHO's list" {
  var game = copy lit_games()[1]
  game.leave(bob)
  expect game.say(wren, "who")
    .starts_with("At the table: hal (away), ann (away), bob, cy, dee, wren.\n")
  game.leave(hal)
  _ = game.join("hal")
  expect game.say(wren, "who").starts_with("At the table: ann (away), bob, cy, dee, wren, hal.\n")
}

// What's done under the black hole's name, just before a step that the whole table takes.
type Stir = nothing | comes_or_goes | stand_in_types(Line)

// The mail is the same up to the scores, but for the news at its end if the black hole's name is
// free. From then on, WHO lists just those who are seated.
fn expect_same_ending(game: Game, hole: Player, seen: [Mail], expected: [Mail]) {
  names = game.seating.everyone().map(player => player.name)
  var news = if names.has(hole.name) { "" } else { "{hole.name} has left.\n" }
  if game.party is some(party) and not names.has(hole.name) {
    news.add("{party.host} is now the host.\n")
  }

  expect game.who_is_here().lines()[0].replace(" (away)", "") == "At the table: {names.join(", ")}."
  for name in names {
    (heard, rest) = texts_for(name, seen).join("\n").cut_text("Scores: ")
    expect rest is some(after) and not after.contains("has left.")
    if name == hole.name {
      expect not heard.contains("{name} has left.")
      expect heard.contains("The word was") == game.seating.has(hole)
    } else {
      expect heard == texts_for(name, expected).join("\n").cut_text("Scores: ").0 + news
    }
  }
}

// At one table the black hole sits silent. At the other it comes and goes, and whoever has taken
// its name types anything.
test "until the round ends, the others are sent the same whatever becomes of the black hole" (
  steps: List<(Stir, Step)>,
) {
  var silent = Table { game: lit_games()[each(0..4)] }
  var restless = copy silent
  :falling(round) = copy silent.game.phase else panic("no star is lit")
  hole = round.hole
  name = Name.from_name(hole.name) else panic("no step can name the black hole")
  for (stir, step) in steps + [(Stir.nothing, Step.until_dealt)] {
    stirred = match stir {
      :comes_or_goes => restless.take_step(:comes_or_goes(name))
      :stand_in_types(line) if not restless.game.seating.has(hole) =>
        restless.take_step(:types(name, line))
      :stand_in_types(_) | :nothing => []
    }

    expect stirred.all(item => item.to.name == hole.name)

    // Everyone who might ask is shown the line as it would have stood.
    line = silent.game.seating.everyone().map(player => player.name).join(", ")
    for player in restless.game.seating.present() {
      expect restless.game.say(player, "who").lines()[0].replace(" (away)", "")
        == "At the table: {line}."
    }

    acts = silent.game.acts_for(step)
    if acts.any(act => act.is_by(hole.name)) { continue }
    for at, act in restless.game.acts_for(step) {
      expected = silent.act(acts[at])
      seen = restless.act(act)
      if silent.game.phase is not :falling(_) {
        return expect_same_ending(restless.game, hole, seen, expected)
      }

      expect restless.game.phase == silent.game.phase
      for reader in silent.game.seating.everyone().filter(player => player != hole) {
        expect texts_for(reader.name, seen) == texts_for(reader.name, expected)
      }
    }
  }

  panic("the round never ended")
}
