// Countdowns, and what a table says that it's waiting for.
import server/scenarios { wait, write_bytes_until }
import ../main {
  as_sent, await_text, await_word, catch_up, countdown, four, light_a_star, open_table, receive,
  send, sit_at, sit_down, waiting_for_ann, with_server,
}

with scenarios

// Countdowns.

// Sends a line that begins a countdown, and returns how long that takes.
fn time_countdown(connection: Str, line: Str) -> Duration {
  expect write_bytes_until(connection, line, 1s, reply => reply.contains(countdown))
    .contains(countdown)
  began = Clock.monotonic()
  _ = write_bytes_until(connection, "", 1m, reply => reply.contains("=== Round "))
  Clock.monotonic() - began
}

test "a countdown takes 15 to 18 seconds, wherever between two letters it begins" {
  delay = each(0ms, 1.4s, 2.5s, 2.75s)
  with_server(() => {
    sit_down(["ann", "bob"])
    wait(delay)
    expect 15s <= time_countdown("cat", "cat\n") <= 18s

    word = light_a_star("ann")
    wait(delay)
    expect 15s <= time_countdown("bob", "GUESS {word}\n") <= 18s

    _ = open_table(["ann-2", "bob-2", "cat-2"])
    wait(delay)
    expect 15s <= time_countdown("ann-2", "START\n") <= 18s
  })
}

// Counts of missing players.

// Someone quits, and this returns what another player is sent because of it.
fn news_of_quitting(leaver: Str, listener: Str) -> Text {
  catch_up([listener])
  _ = send(leaver, "QUIT\n")
  receive(listener)
}

test "when someone leaves a table that's short of players, the rest are told how many it lacks" {
  with_server(() => {
    code = open_table(["ann", "bob"])
    expect news_of_quitting("ann", "bob")
      == as_sent("ann has left.\nbob is now the host.\nWaiting for 2 more players.")
    sit_at(code, ["cat", "dan"])
    expect news_of_quitting("bob", "cat")
      == as_sent("bob has left.\ncat is now the host.\nWaiting for 1 more player.")
    sit_down(["sam", "eve"])
    expect news_of_quitting("sam", "eve") == as_sent("sam has left.\nWaiting for 2 more players.")
  })
}

test "no new count is sent when an away player comes back and the table is still short" {
  with_server(() => {
    sit_down(four[..3])
    _ = await_text("ann", "Time is up. You'll sit out until you press Enter.")
    expect news_of_quitting("cat", "bob") == as_sent("cat has left.\nWaiting for 2 more players.")
    catch_up(["ann"])
    expect send("ann", "\n") == as_sent("ann is back.")
    expect receive("bob") == as_sent("ann is back.")
    expect send("bob", "WHO\n") == as_sent("At the table: bob, ann.\nWaiting for 1 more player.")
  })
}

test "an away player whose WHO makes three is told of the countdown, once" {
  with_server(() => {
    sit_down(four[..3])
    wait(2m)
    catch_up(four[..3])
    expect send("ann", "WHO\n") == "ann is back.\r\nAt the table: bob, cat, ann.\r\n{countdown}"
    expect receive("bob") == "ann is back.\r\n{countdown}"
  })
}

test "an away player whose WHO makes three in a break is told of the wait for START, once" {
  with_server(() => {
    code = open_table(four[..3])
    _ = send("ann", "START\n")
    _ = await_word("ann")
    _ = send("ann", "PAUSE\n")
    wait(2m)
    catch_up(four[..3])
    expect send("ann", "WHO\n")
      == "ann is back.\r\nAt the table: bob, cat, ann.\r\n"
        + "This table's code is {code}, and ann is the host.\r\n{waiting_for_ann}"
    expect receive("bob") == "ann is back.\r\n{waiting_for_ann}"
  })
}
