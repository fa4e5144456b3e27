// Opening and closing private tables, and keeping them apart.
import tasks
import server/scenarios
import ../main {
  catch_up, code_in, name_is_taken, no_such_code, open_table, play_a_round, receive, send, sit_down,
  waiting_for_ann, with_server,
}

with scenarios

const no_more_tables = "No more tables can be opened just now.\r\nWhat's your name?\r\n"

test "the common table has no code, host, START or PAUSE, and `new` is just a name there" {
  with_server(() => {
    sit_down(["ann"])
    for line in ["START\n", "PAUSE\n"] {
      expect send("ann", line) == "That's only for a private table.\r\n"
    }

    expect send("ann", "WHO\n") == "At the table: ann.\r\nWaiting for 2 more players.\r\n"
    sit_down(["bob", "cat", "new"])
    expect receive("ann").ends_with("The next round begins in 15s.\r\nnew sits down.\r\n")
  })
}

test "fifty private tables can be open at once, and one that closes makes room" {
  with_server(() => {
    codes = List.filled_by(50, i => open_table(["host-{i}"]))
    expect Set.of(codes).size == 50
    _ = receive("zed")
    for _ in 0..4 { expect send("zed", "zed new\n") == no_more_tables }
    _ = send("host-7", "QUIT\n")
    expect send("zed", "zed {codes[7]}\n") == no_such_code
    _ = open_table(["zed"])
  })
}

test "only one of several who ask for the last table at once gets it" {
  with_server(() => {
    for i in 0..49 { _ = open_table(["host-{i}"]) }
    replies = simulate(only: [], () => tasks.map_index(3, i => send("zed-{i}", "zed new\n")))
    expect replies.count(reply => reply.contains("Welcome")) == 1
    expect replies.count(reply => reply.ends_with(no_more_tables)) == 2
  })
}

test "a guest who races the last player's leaving is the host, or finds the table gone" {
  with_server(() => {
    code = open_table(["ann"])
    _ = receive("bob")
    replies = simulate(only: [], () => tasks.map(["ann", "bob"], name => {
      send(name, if name == "ann" { "QUIT\n" } else { "bob {code}\n" })
    }))

    heard = replies[1] + receive("bob")
    news = "ann has left.\r\nbob is now the host.\r\nWaiting for 2 more players.\r\n"
    expect heard == no_such_code or heard.ends_with(news)
  })
}

test "three tables have the same names, and one is sent nothing while the others play" {
  with_server(() => {
    _ = open_table(["ann-1", "bob-1", "cat-1"])
    idle = ["ann-2", "bob-2", "cat-2"]
    code = open_table(idle)
    catch_up(idle)
    sit_down(["ann", "bob", "cat"])
    _ = send("ann-1", "START\n")
    play_a_round("ann", "bob")
    play_a_round("ann-1", "bob-1")
    for watcher in ["cat", "cat-1"] { expect receive(watcher).count("The word was") == 1 }
    for connection in idle { expect receive(connection) == "" }
    expect send("cat-2", "WHO\n")
      == "At the table: ann, bob, cat.\r\n"
        + "This table's code is {code}, and ann is the host.\r\n{waiting_for_ann}"
    expect send("rob", "bob {code}\n").ends_with(name_is_taken)
    expect code_in(send("rob", "rob\n")) == code
    expect receive("ann-2") == "rob sits down.\r\n"
  })
}
