// A scene is a test that runs the real main on a simulated network and clock. This file has the
// helpers that the scenes in scenes/ share, and then the scenes about the process itself.
import server/scenarios { checkpoint, close, run_command, send_sigterm, write_bytes }

with scenarios

// Seated in this order, ann writes first, and bob is the first black hole.
pub const four: List<Str> = ["ann", "bob", "cat", "dan"]

pub const countdown = "The next round begins in 15s.\r\n"
pub const waiting_for_ann = "Waiting for ann to type START.\r\n"
pub const no_such_code = "No table has that code.\r\nWhat's your name?\r\n"
pub const name_is_taken = "Someone here has that name. Another?\r\n"

pub fn with_server(scenario: fn()) {
  scenarios.run(main, settings: ["--listen", "127.0.0.1:8090"], scenario)
}

// Sending and reading.

// Sends text on the named connection, which stays open, and returns what has arrived by then.
pub fn send(connection: Str, text: Str) -> Text {
  write_bytes(connection, text, 200ms).bytes().utf8_lossy()
}

pub fn receive(connection: Str) -> Text { send(connection, "") }

// Discards what has arrived so far, so that a test can check all that comes next.
pub fn catch_up(connections: [Str]) {
  for connection in connections { _ = receive(connection) }
}

// Reads on until `text` arrives, and returns all that was read.
pub fn await_text(connection: Str, text: Str) -> Text {
  var heard = ""
  for _ in 0..1000 {
    heard.add(receive(connection))
    if heard.contains(text) { return heard }
  }

  panic("the text never came")
}

// Reads on until a writer is dealt their word, and returns it.
pub fn await_word(connection: Str) -> Text {
  (_, rest) = await_text(connection, "The secret word is ").cut_text("The secret word is ")
  (word, _) = (rest else "").cut('.')
  word
}

// The lines as they arrive, each ended by CR LF.
pub fn as_sent(lines: Str) -> Text { "{lines}\n".replace("\n", "\r\n") }

// Sitting down.

// Seats them at the common table.
pub fn sit_down(names: [Str]) {
  for name in names { expect send(name, "{name}\n").contains("Welcome, {name}.") }
}

// A connection such as "ann-2" is for a second player called ann.
fn name_of(connection: Str) -> Str { connection.cut('-').0 }

pub fn code_in(welcome: Str) -> Text {
  (_, rest) = welcome.cut_text("This table's code is ")
  (rest else panic("no code was given")).cut(',').0
}

pub fn sit_at(code: Str, connections: [Str]) {
  for connection in connections {
    name = name_of(connection)
    welcome = send(connection, "{name} {code}\n")
    expect welcome.contains("Welcome, {name}.") and code_in(welcome) == code.upper_ascii()
  }
}

// The first of them opens a table, and the rest sit there. Returns its code.
pub fn open_table(connections: [Str]) -> Text {
  host = name_of(connections[0])
  welcome = send(connections[0], "{host} new\n")
  code = code_in(welcome)
  expect welcome.contains("Welcome, {host}.")
  expect welcome.contains("This table's code is {code}, and {host} is the host.\r\n")
  sit_at(code, connections[1..])
  code
}

// Playing.

// Waits for the writer's word, lights their star, and returns the word.
pub fn light_a_star(writer: Str) -> Text {
  word = await_word(writer)
  _ = send(writer, "CLUE 01234 56789\n")
  _ = await_text(writer, "star is lit")
  word
}

// The black hole ends the round at once. Only the writer's mail has been read by then.
pub fn play_a_round(writer: Str, hole: Str) {
  word = light_a_star(writer)
  expect send(hole, "GUESS {word}\n").contains("THE BLACK HOLE HAS THE WORD.")
}

// The process itself.

test "a pace that's out of range is refused" {
  pace = each("9ms", "61s")
  scenarios.run(main, autostart: false, () => {
    outcome = run_command("--listen 127.0.0.1:8090 --pace {pace}")
    expect outcome.exit_code == 2 and outcome.stderr.contains("--pace must be 10ms to 1m")
  })
}

test "the pace scales the times that players are told" {
  scenarios.run(main, settings: ["--listen", "127.0.0.1:8090", "--pace", "1s"], () => {
    sit_down(four[..3])
    heard = await_text("ann", "The secret word is ")
    expect heard.contains("The next round begins in 5s.")
    expect heard.contains("You have 30s to type CLUE and then a clue of 10 to 40 letters.")
  })
}

test "a shutdown says goodbye, and doesn't wait for anyone" {
  with_server(() => {
    sit_down(["ann"])
    since = checkpoint()
    send_sigterm()
    expect receive("ann") == "The server is shutting down.\r\n"
    close("ann")
    expect since.exit_codes() == [0]
  })
}
