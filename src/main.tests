// These tests run the real main on a simulated network and clock.
import tasks
import server/scenarios { checkpoint, close, send_sigterm, write_bytes }

with scenarios

fn with_server(scenario: fn()) {
  scenarios.run(main, settings: ["--listen", "127.0.0.1:8090"], scenario)
}

// Sends text on the named connection, which stays open, and returns what has arrived by then.
fn send(connection: Str, text: Str) -> Text {
  write_bytes(connection, text, 200ms).bytes().utf8_lossy()
}

fn receive(connection: Str) -> Text { send(connection, "") }

fn sit_down(names: [Str]) {
  for name in names { expect send(name, "{name}\n").contains("Welcome, {name}.") }
}

test "players are asked for a name until they give a free one" {
  with_server(() => {
    expect receive("ann").ends_with("What's your name?\r\n")
    sit_down(["ann"])
    expect send("bob", "b o b\n").contains("A name is 1 to 16 letters")
    expect send("bob", "ANN\r\n") == "Someone here has that name. Another?\r\n"
    sit_down(["bob"])
    expect receive("ann").starts_with("bob sits down.\r\n")
  })
}

test "only one of several who ask for a name at once gets it" {
  with_server(() => {
    replies = simulate(only: [], () => tasks.map_index(3, i => send("client-{i}", "ann\n")))
    expect replies.count(reply => reply.contains("Welcome")) == 1
  })
}

test "quitting or dropping frees the name" {
  with_server(() => {
    sit_down(["ann", "bob"])
    reply = write_bytes("bob", "QUIT\n", 1s)
    expect reply.bytes() == "Goodbye.\r\n" and reply.is_closed()
    expect receive("ann").contains("bob has left.")
    close("ann")
    close("bob")
    sit_down(["bob", "ann"])
  })
}

test "a typo, junk or a huge line doesn't cost a player their seat" {
  with_server(() => {
    sit_down(["ann"])
    expect send("ann", "lok\n") == "That isn't a command. HELP lists them.\r\n"
    expect write_bytes("ann", [255, 0, 27, 10], 1s).bytes().starts_with("That isn't a command.")
    expect send("ann", "{"x".repeat(5000)}\n") == "That line is too long.\r\n"
    expect send("ann", "who\n").contains("ann")
  })
}

test "a shutdown says goodbye, and doesn't wait for anyone" {
  with_server(() => {
    sit_down(["ann"])
    since = checkpoint()
    send_sigterm()
    expect receive("ann") == "The server is shutting down.\r\n"
    close("ann")
    expect since.exit_codes() == [0]
  })
}
