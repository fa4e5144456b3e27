test "a round is dealt once three players are there, and only its writer is sent the word" {
  var game = Game(3s, seed: 1)
  for player in [wren, hal] { _ = game.join(player.name) }
  game.beats(100)
  expect game.heard(wren).ends_with("hal sits down.\nWaiting for 1 more player.")
  _ = game.join("ann")
  expect game.heard(wren) == "ann sits down.\nThe next round begins in 15s."
  game.beats(6)
  :writing(draft) = copy game.phase else panic("nothing was dealt")
  expect game.heard(wren).contains("The secret word is {draft.word.upper_ascii()}.")
  expect game.heard(hal).ends_with("===\nwren has the word, and is writing a clue.")
}

test "whoever comes, goes or falls silent, the table moves on" (steps: List<Step>) {
  var table = Table { game: each(Game(3s, seed: 1), dealt_game(), lit_game()) }
  table.game.mail.clear()
  for step in steps {
    mail = table.take_step(step)
    game = table.game
    expect mail.all(item => game.seating.has(item.to))
    if game.phase is :gathering { expect game.seating.present().size < 3 }
    if game.phase is :falling(round) {
      for watcher, watch in round.watchers {
        expect game.seating.has(watcher) or not watch.is_waiting()
      }
    }
  }

  // From here on nobody types, and the longest wait is a silent writer's and then a rest.
  table.game.beats(30 + 5)
  is_dealt = table.game.mail.any(mail => mail.text.contains("=== Round"))
  expect is_dealt or table.game.seating.present().size < 3
}

// Countdowns.

// The seconds that a piece of mail says are left until the next round.
fn seconds_promised(item: Mail) -> Int? {
  rest = try item.text.cut_text("The next round begins in ").1
  rest.trim_suffix("s.").to_int() else panic("the time isn't in seconds")
}

// Beats are three seconds apart, and all else happens `lag` after the latest.
test "over whole games, a countdown lasts as long as anyone is told, to within a beat" (
  turns: Turns,
) {
  lag = each(1ms, 2999ms)
  var table = Table { game: new_game(each(false, true)) }, latest_beat = 0s
  var promises = List<(Duration, Duration)>()  // when each was made, and what it said was left
  for step in steps_of(turns) + [Step.until_dealt, :two_start] {
    for act in table.game.acts_for(step) {
      if act is :beat { latest_beat += 3s }
      now = if act is :beat { latest_beat } else { latest_beat + lag }
      var mail = table.act(act)
      if table.game.seating.present().first() is some(asker) {
        mail.append(table.act(:types(asker, :who)))
      }

      for seconds in mail.filter_map(item => seconds_promised(item)) {
        promises.push((now, Duration.from_seconds(seconds)))
      }

      if mail.any(item => item.text.starts_with("\n=== Round ")) {
        (began, announced) = promises[0]
        expect announced == 15s and 15s <= now - began < 18s
        for (made, left) in promises { expect left <= 15s and -3s < now - made - left < 3s }
      }

      if table.game.phase is not :resting(_) { promises.clear() }
    }
  }
}

// What a table says that it's waiting for.

test "a waiting table says once what it's waiting for after its host leaves" {
  var game = seated_game(4, is_private: true)
  game.leave(wren)
  expect game.heard(bob) == "wren has left.\nhal is now the host.\nWaiting for hal to type START."
  game.leave(hal)
  expect game.heard(bob) == "hal has left.\nann is now the host.\nWaiting for 1 more player."
}

fn counts_in(texts: [Text]) -> List<Text> {
  texts.join("\n").lines().filter(line => line.contains(" more player")).map(line => Text(line))
}

// Makes one call, and checks each count of missing players that it sends.
fn Table.check_counts(edit self, act: Act) {
  was_short = @game.phase is :gathering
  mail = @act(act)
  due: List<Text> = match @game.seating.present().size {
    0 => ["Waiting for 3 more players."]
    1 => ["Waiting for 2 more players."]
    2 => ["Waiting for 1 more player."]
    else => []
  }

  for player in @game.seating.everyone() {
    texts = texts_for(player.name, mail)
    counts = counts_in(texts)
    expect counts.is_empty() or counts == due
    if was_short and act is :leaves(_) { expect counts == due and texts.last() == due[0] }
  }
}

test "every count of missing players is true, and is given once whenever someone leaves the wait" (
  steps: List<Step>,
) {
  var table = Table {
    game: each(new_game(false), new_game(true), dealt_game(), dealt_game(is_private: true)),
  }

  table.game.mail.clear()
  for step in steps + List.filled(3, Step.until_dealt) {
    for act in table.game.acts_for(step) { table.check_counts(act) }

    // From here, anyone might leave or type anything.
    for player in table.game.seating.everyone() {
      for act in [Act.leaves(player)] + Line.all.map(line => Act.types(player, line)) {
        var tried = copy table
        tried.check_counts(act)
      }
    }
  }
}
