// LAST, which shows a table's last finished round again.
import tasks
import server/scenarios { close }
import ../main {
  as_sent, await_text, await_word, catch_up, countdown, four, light_a_star, open_table,
  play_a_round, receive, send, sit_down, waiting_for_ann, with_server,
}

with scenarios

const no_round = "There's no round to show.\r\n"

// Returns all that comes back for a LAST, without what was sent before it.
fn ask_last(connection: Str) -> Text {
  catch_up([connection])
  send(connection, "LAST\n")
}

test "before any round LAST has nothing to show, and HELP lists it" {
  with_server(() => {
    sit_down(four)
    catch_up(four)
    expect send("ann", "LAST\n") == no_round
    expect send("bob", "last\n") == no_round
    expect send("cat", "LAST 2\n") == "That isn't a command. HELP lists them.\r\n"
    expect send("dan", "HELP\n").contains("  LAST  ")
  })
}

// Seats four at the common table, plays a round, and returns what LAST should say of it.
fn play_first_round() -> Text {
  sit_down(four)
  word = light_a_star("ann")
  _ = await_text("cat", "6 of 10 letters left")
  _ = send("cat", "LOOK\nGUESS {word}\n")
  _ = send("dan", "LOOK\nGUESS pear\n")
  as_sent("""
    Round 1 of 8 ended like this:
    Nobody is left waiting, and the black hole goes hungry.
    The word was {word}, and the clue was: 01234 56789
       +46  ann wrote it
        +0  bob was the black hole, and never guessed
       +46  cat guessed {word}
        +0  dan guessed PEAR
    """)
}

test "LAST repeats the reveal as often as it's typed, and nobody else is sent anything" {
  with_server(() => {
    recap = play_first_round()
    catch_up(four)
    for _ in 0..2 { expect send("dan", "LAST\n") == recap }
    for name in four { expect receive(name) == "" }
  })
}

test "LAST shows the earlier round until another has finished, and brings back someone away" {
  with_server(() => {
    first = play_first_round()
    word = await_word("bob")
    _ = send("bob", "CLUE 98765 43210\n")
    _ = await_text("dan", "8 of 10 letters left")
    _ = send("dan", "LOOK\n")
    expect send("dan", "LAST\n") == first
    expect send("dan", "GUESS {word}\n") == "Right! Your 28 points are safe.\r\n"
    _ = await_text("cat", "5 of 10 letters left")
    _ = send("cat", "GUESS {word}\n")
    second = as_sent("""
      Round 2 of 8 ended like this:
      THE BLACK HOLE HAS THE WORD.
      The word was {word}, and the clue was: 98765 43210
         +28  bob wrote it
         +55  cat was the black hole, and guessed {word}
         +28  dan guessed {word}
          +0  ann was swallowed
      """)
    expect ask_last("ann") == second

    _ = await_word("cat")
    _ = send("cat", "QUIT\n")
    _ = await_text("ann", "The round is called off.")
    expect ask_last("ann") == second

    _ = await_text("dan", "Waiting for 1 more player.")
    catch_up(["ann", "bob"])
    expect send("dan", "LAST\n") == "dan is back.\r\n{second}{countdown}"
    for name in ["ann", "bob"] { expect receive(name) == "dan is back.\r\n{countdown}" }
  })
}

// The black hole ends a lit round. Returns the reveal, which is all that it's sent until `next`.
fn swallow(hole: Str, word: Str, next: Str) -> Text {
  catch_up([hole])
  (ending, rest) = send(hole, "GUESS {word}\n").cut_text(next)
  expect ending.contains("The word was {word}") and rest is not none
  ending
}

test "a game's final round is shown until the next game's first has finished" {
  with_server(() => {
    names = four[..3]
    _ = open_table(names)
    _ = send("ann", "START\n")
    for at in 0..5 { play_a_round(names[at % 3], names[(at + 1) % 3]) }
    final = swallow("ann", light_a_star("cat"), "\r\n=== Game over")
    expect ask_last("bob") == "Round 6 of 6 ended like this:{final}"

    _ = send("ann", "START\n")
    word = light_a_star("ann")
    expect ask_last("bob") == "Round 6 of 6 ended like this:{final}"
    _ = send("ann", "PAUSE\n")
    first = swallow("bob", word, "Scores: ")
    expect receive("cat").ends_with("ann calls a break.\r\n{waiting_for_ann}")
    expect ask_last("bob") == "Round 1 of 6 ended like this:{first}"
  })
}

test "a round isn't shown at another table, or once its own has emptied" {
  with_server(() => {
    _ = open_table(["ann-2"])
    sit_down(four[..3])
    play_a_round("ann", "bob")
    expect ask_last("ann-2") == no_round
    for name in four[..3] { _ = send(name, "QUIT\n") }
    close("ann")
    sit_down(["ann"])
    expect ask_last("ann") == no_round
  })
}

test "a LAST that races the end of a round shows it only after its reveal" {
  with_server(() => {
    sit_down(four)
    word = light_a_star("ann")
    replies = simulate(only: [], () => tasks.map(["cat", "dan", "bob"], name => {
      send(name, if name == "bob" { "GUESS {word}\n" } else { "LAST\n" })
    }))

    for at, name in ["cat", "dan"] {
      (before, after) = (replies[at] + receive(name)).cut_text("THE BLACK HOLE HAS THE WORD.")
      expect not before.contains("The word was")
      expect after?.contains("Round 1 of 8 ended like this:") == (not before.contains(no_round))
    }
  })
}
