// These tests run the real main on a simulated network and clock.
import tasks
import server/scenarios { checkpoint, close, send_sigterm, wait, write_bytes, write_bytes_until }

with scenarios

// Seated in this order, ann writes first, and bob is the first black hole.
pub const four: List<Str> = ["ann", "bob", "cat", "dan"]

pub const countdown = "The next round begins in 15s.\r\n"
pub const waiting_for_ann = "Waiting for ann to type START.\r\n"
pub const no_such_code = "No table has that code.\r\nWhat's your name?\r\n"
pub const name_is_taken = "Someone here has that name. Another?\r\n"

pub fn with_server(scenario: fn()) {
  scenarios.run(main, settings: ["--listen", "127.0.0.1:8090"], scenario)
}

// Sending and reading.

// Sends text on the named connection, which stays open, and returns what has arrived by then.
pub fn send(connection: Str, text: Str) -> Text {
  write_bytes(connection, text, 200ms).bytes().utf8_lossy()
}

pub fn receive(connection: Str) -> Text { send(connection, "") }

// Discards what has arrived so far, so that a test can check all that comes next.
pub fn catch_up(connections: [Str]) {
  for connection in connections { _ = receive(connection) }
}

// Reads on until `text` arrives, and returns all that was read.
pub fn await_text(connection: Str, text: Str) -> Text {
  var heard = ""
  for _ in 0..1000 {
    heard.add(receive(connection))
    if heard.contains(text) { return heard }
  }

  panic("the text never came")
}

// Reads on until a writer is dealt their word, and returns it.
pub fn await_word(connection: Str) -> Text {
  (_, rest) = await_text(connection, "The secret word is ").cut_text("The secret word is ")
  (word, _) = (rest else "").cut('.')
  word
}

// The lines as they arrive, each ended by CR LF.
pub fn as_sent(lines: Str) -> Text { "{lines}\n".replace("\n", "\r\n") }

// Sitting down.

// Seats them at the common table.
pub fn sit_down(names: [Str]) {
  for name in names { expect send(name, "{name}\n").contains("Welcome, {name}.") }
}

// A connection such as "ann-2" is for a second player called ann.
fn name_of(connection: Str) -> Str { connection.cut('-').0 }

pub fn code_in(welcome: Str) -> Text {
  (_, rest) = welcome.cut_text("This table's code is ")
  (rest else panic("no code was given")).cut(',').0
}

pub fn sit_at(code: Str, connections: [Str]) {
  for connection in connections {
    name = name_of(connection)
    welcome = send(connection, "{name} {code}\n")
    expect welcome.contains("Welcome, {name}.") and code_in(welcome) == code.upper_ascii()
  }
}

// The first of them opens a table, and the rest sit there. Returns its code.
pub fn open_table(connections: [Str]) -> Text {
  host = name_of(connections[0])
  welcome = send(connections[0], "{host} new\n")
  code = code_in(welcome)
  expect welcome.contains("Welcome, {host}.")
  expect welcome.contains("This table's code is {code}, and {host} is the host.\r\n")
  sit_at(code, connections[1..])
  code
}

// Playing.

// Waits for the writer's word, lights their star, and returns the word.
pub fn light_a_star(writer: Str) -> Text {
  word = await_word(writer)
  _ = send(writer, "CLUE 01234 56789\n")
  _ = await_text(writer, "star is lit")
  word
}

// The black hole ends the round at once. Only the writer's mail has been read by then.
pub fn play_a_round(writer: Str, hole: Str) {
  word = light_a_star(writer)
  expect send(hole, "GUESS {word}\n").contains("THE BLACK HOLE HAS THE WORD.")
}

test "a shutdown says goodbye, and doesn't wait for anyone" {
  with_server(() => {
    sit_down(["ann"])
    since = checkpoint()
    send_sigterm()
    expect receive("ann") == "The server is shutting down.\r\n"
    close("ann")
    expect since.exit_codes() == [0]
  })
}

// Private tables.

// Sends a line that begins a countdown, and returns how long that takes.
fn time_countdown(connection: Str, line: Str) -> Duration {
  expect write_bytes_until(connection, line, 1s, reply => reply.contains(countdown))
    .contains(countdown)
  began = Clock.monotonic()
  _ = write_bytes_until(connection, "", 1m, reply => reply.contains("=== Round "))
  Clock.monotonic() - began
}

test "a countdown takes 15 to 18 seconds, wherever between two letters it begins" {
  delay = each(0ms, 1.4s, 2.5s, 2.75s)
  with_server(() => {
    sit_down(["ann", "bob"])
    wait(delay)
    expect 15s <= time_countdown("cat", "cat\n") <= 18s

    word = light_a_star("ann")
    wait(delay)
    expect 15s <= time_countdown("bob", "GUESS {word}\n") <= 18s

    _ = open_table(["ann-2", "bob-2", "cat-2"])
    wait(delay)
    expect 15s <= time_countdown("ann-2", "START\n") <= 18s
  })
}

test "an away player whose WHO makes three is told of the countdown, once" {
  with_server(() => {
    sit_down(four[..3])
    wait(2m)
    catch_up(four[..3])
    expect send("ann", "WHO\n") == "ann is back.\r\nAt the table: bob, cat, ann.\r\n{countdown}"
    expect receive("bob") == "ann is back.\r\n{countdown}"
  })
}

test "an away player whose WHO makes three in a break is told of the wait for START, once" {
  with_server(() => {
    code = open_table(four[..3])
    _ = send("ann", "START\n")
    _ = await_word("ann")
    _ = send("ann", "PAUSE\n")
    wait(2m)
    catch_up(four[..3])
    expect send("ann", "WHO\n")
      == "ann is back.\r\nAt the table: bob, cat, ann.\r\n"
        + "This table's code is {code}, and ann is the host.\r\n{waiting_for_ann}"
    expect receive("bob") == "ann is back.\r\n{waiting_for_ann}"
  })
}

// Someone quits, and this returns what another player is sent because of it.
fn news_of_quitting(leaver: Str, listener: Str) -> Text {
  catch_up([listener])
  _ = send(leaver, "QUIT\n")
  receive(listener)
}

test "when someone leaves a table that's short of players, the rest are told how many it lacks" {
  with_server(() => {
    code = open_table(["ann", "bob"])
    expect news_of_quitting("ann", "bob")
      == as_sent("ann has left.\nbob is now the host.\nWaiting for 2 more players.")
    sit_at(code, ["cat", "dan"])
    expect news_of_quitting("bob", "cat")
      == as_sent("bob has left.\ncat is now the host.\nWaiting for 1 more player.")
    sit_down(["sam", "eve"])
    expect news_of_quitting("sam", "eve") == as_sent("sam has left.\nWaiting for 2 more players.")
  })
}

// The last round.

const no_round = "There's no round to show.\r\n"

// Returns all that comes back for a LAST, without what was sent before it.
fn ask_last(connection: Str) -> Text {
  catch_up([connection])
  send(connection, "LAST\n")
}

test "before any round LAST has nothing to show, and HELP lists it" {
  with_server(() => {
    sit_down(four)
    catch_up(four)
    expect send("ann", "LAST\n") == no_round
    expect send("bob", "last\n") == no_round
    expect send("cat", "LAST 2\n") == "That isn't a command. HELP lists them.\r\n"
    expect send("dan", "HELP\n").contains("  LAST  ")
  })
}

// Seats four at the common table, plays a round, and returns what LAST should say of it.
fn play_first_round() -> Text {
  sit_down(four)
  word = light_a_star("ann")
  _ = await_text("cat", "6 of 10 letters left")
  _ = send("cat", "LOOK\nGUESS {word}\n")
  _ = send("dan", "LOOK\nGUESS pear\n")
  as_sent("""
    Round 1 of 8 ended like this:
    Nobody is left waiting, and the black hole goes hungry.
    The word was {word}, and the clue was: 01234 56789
       +46  ann wrote it
        +0  bob was the black hole, and never guessed
       +46  cat guessed {word}
        +0  dan guessed PEAR
    """)
}

test "LAST repeats the reveal as often as it's typed, and nobody else is sent anything" {
  with_server(() => {
    recap = play_first_round()
    catch_up(four)
    for _ in 0..2 { expect send("dan", "LAST\n") == recap }
    for name in four { expect receive(name) == "" }
  })
}

test "LAST shows the earlier round until another has finished, and brings back someone away" {
  with_server(() => {
    first = play_first_round()
    word = await_word("bob")
    _ = send("bob", "CLUE 98765 43210\n")
    _ = await_text("dan", "8 of 10 letters left")
    _ = send("dan", "LOOK\n")
    expect send("dan", "LAST\n") == first
    expect send("dan", "GUESS {word}\n") == "Right! Your 28 points are safe.\r\n"
    _ = await_text("cat", "5 of 10 letters left")
    _ = send("cat", "GUESS {word}\n")
    second = as_sent("""
      Round 2 of 8 ended like this:
      THE BLACK HOLE HAS THE WORD.
      The word was {word}, and the clue was: 98765 43210
         +28  bob wrote it
         +55  cat was the black hole, and guessed {word}
         +28  dan guessed {word}
          +0  ann was swallowed
      """)
    expect ask_last("ann") == second

    _ = await_word("cat")
    _ = send("cat", "QUIT\n")
    _ = await_text("ann", "The round is called off.")
    expect ask_last("ann") == second

    _ = await_text("dan", "Waiting for 1 more player.")
    catch_up(["ann", "bob"])
    expect send("dan", "LAST\n") == "dan is back.\r\n{second}{countdown}"
    for name in ["ann", "bob"] { expect receive(name) == "dan is back.\r\n{countdown}" }
  })
}

// The black hole ends a lit round. Returns the reveal, which is all that it's sent until `next`.
fn swallow(hole: Str, word: Str, next: Str) -> Text {
  catch_up([hole])
  (ending, rest) = send(hole, "GUESS {word}\n").cut_text(next)
  expect ending.contains("The word was {word}") and rest is not none
  ending
}

test "a game's final round is shown until the next game's first has finished" {
  with_server(() => {
    names = four[..3]
    _ = open_table(names)
    _ = send("ann", "START\n")
    for at in 0..5 { play_a_round(names[at % 3], names[(at + 1) % 3]) }
    final = swallow("ann", light_a_star("cat"), "\r\n=== Game over")
    expect ask_last("bob") == "Round 6 of 6 ended like this:{final}"

    _ = send("ann", "START\n")
    word = light_a_star("ann")
    expect ask_last("bob") == "Round 6 of 6 ended like this:{final}"
    _ = send("ann", "PAUSE\n")
    first = swallow("bob", word, "Scores: ")
    expect receive("cat").ends_with("ann calls a break.\r\n{waiting_for_ann}")
    expect ask_last("bob") == "Round 1 of 6 ended like this:{first}"
  })
}

test "a round isn't shown at another table, or once its own has emptied" {
  with_server(() => {
    _ = open_table(["ann-2"])
    sit_down(four[..3])
    play_a_round("ann", "bob")
    expect ask_last("ann-2") == no_round
    for name in four[..3] { _ = send(name, "QUIT\n") }
    close("ann")
    sit_down(["ann"])
    expect ask_last("ann") == no_round
  })
}

test "a LAST that races the end of a round shows it only after its reveal" {
  with_server(() => {
    sit_down(four)
    word = light_a_star("ann")
    replies = simulate(only: [], () => tasks.map(["cat", "dan", "bob"], name => {
      send(name, if name == "bob" { "GUESS {word}\n" } else { "LAST\n" })
    }))

    for at, name in ["cat", "dan"] {
      (before, after) = (replies[at] + receive(name)).cut_text("THE BLACK HOLE HAS THE WORD.")
      expect not before.contains("The word was")
      expect after?.contains("Round 1 of 8 ended like this:") == (not before.contains(no_round))
    }
  })
}
