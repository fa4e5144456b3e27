// A private table's START, its breaks and its host.
import tasks
import server/scenarios { close, wait }
import ../main {
  await_text, catch_up, countdown, four, light_a_star, open_table, play_a_round, receive, send,
  sit_at, waiting_for_ann, with_server,
}

with scenarios

// Starting.

test "a party of eight starts when its host is ready, each writes once, and then it waits again" {
  with_server(() => {
    names = ["ann", "bob", "cat", "dan", "eve", "fay", "gus", "hal"]
    code = open_table(["ann"])
    sit_at(code.lower_ascii(), ["bob"])
    expect send("cat", "CAT {code}\n").ends_with(waiting_for_ann)
    for name in ["ann", "bob"] { expect receive(name).ends_with(waiting_for_ann) }
    wait(10m)
    for name in names[..3] { expect receive(name) == "" }

    sit_at(code, names[3..])
    catch_up(names)
    expect send("ann", "START\n") == countdown
    for name in names[1..] { expect receive(name) == countdown }
    wait(15s)
    for name in names[1..] {
      expect receive(name).contains("=== Round 1 of 8 ===\r\nann has the word")
    }

    for at, writer in names { play_a_round(writer, names[(at + 1) % 8]) }
    wait(10m)
    heard = receive("hal")
    expect heard.contains("=== Game over: ") and heard.ends_with(waiting_for_ann)
    expect send("ann", "START\n") == countdown
    expect await_text("bob", "=== Round 1 of 8 ===").contains(countdown)
    expect not send("bob", "WHO\n").contains("Scores")
  })
}

test "two guests can start without a silent host" {
  with_server(() => {
    code = open_table(["ann", "bob"])
    catch_up(["ann"])
    for name in ["ann", "bob"] {
      expect send(name, "START\n") == "It takes three to play.\r\n"
    }

    sit_at(code, ["cat", "dan"])
    catch_up(four)
    expect send("bob", "START\nSTART\n") == "bob is ready.\r\n{waiting_for_ann}"
    wait(1m)
    _ = send("bob", "QUIT\n")
    expect send("cat", "START\n") == "bob is ready.\r\nbob has left.\r\ncat is ready.\r\n"
    wait(1m)
    expect receive("dan") == "bob is ready.\r\nbob has left.\r\ncat is ready.\r\n"
    expect send("dan", "START\n") == countdown
    expect send("cat", "START\n") == "{countdown}The game is already going.\r\n"
  })
}

test "when everyone types START at once, there's one countdown" {
  with_server(() => {
    _ = open_table(four)
    catch_up(four)
    replies = simulate(only: [], () => tasks.map(four, name => send(name, "START\n")))
    for at, name in four { expect (replies[at] + receive(name)).count(countdown) == 1 }
  })
}

// Breaks.

test "a break that's asked for in a round comes after its scores, and keeps them" {
  with_server(() => {
    _ = open_table(four)
    _ = send("ann", "START\n")
    word = light_a_star("ann")
    catch_up(four)
    expect send("cat", "PAUSE\n") == "Only the host can do that.\r\n"
    expect send("ann", "PAUSE\n") == "There'll be a break after this round.\r\n"
    for name in four { expect receive(name) == "" }

    _ = await_text("cat", "6 of 10 letters left")
    _ = send("cat", "LOOK\nGUESS {word}\n")
    scores = "Scores: ann 46, cat 46, bob 0, dan 0.\r\n"
    ending = "dan guessed ZZZ\r\n{scores}ann calls a break.\r\n{waiting_for_ann}"
    expect send("dan", "LOOK\nGUESS zzz\n").ends_with(ending)
    wait(10m)
    for name in four[..3] { expect receive(name).ends_with(ending) }

    expect send("ann", "PAUSE\n") == "The table is already waiting.\r\n"
    expect send("ann", "START\n") == countdown
    _ = await_text("cat", "=== Round 2 of 8 ===\r\nbob has the word")
    expect send("cat", "WHO\n").contains(scores)
  })
}

// A new host.

test "a host who quits between rounds is replaced at once, and comes back as a guest" {
  with_server(() => {
    code = open_table(four)
    _ = send("ann", "START\n")
    play_a_round("ann", "bob")
    play_a_round("bob", "cat")
    catch_up(four)
    _ = send("ann", "QUIT\n")
    for name in four[1..] {
      expect receive(name) == "ann has left.\r\nbob is now the host.\r\n"
    }

    expect send("ann-2", "ann {code}\n").contains("and bob is the host.")
    expect send("ann-2", "PAUSE\n") == "Only the host can do that.\r\n"
    expect send("cat", "WHO\n").contains("The next round begins in ")
    _ = send("bob", "PAUSE\n")
    wait(10m)
    expect receive("cat") == "bob calls a break.\r\nWaiting for bob to type START.\r\n"
  })
}

test "a host who drops as the black hole is replaced after the reveal, unless she's back" {
  is_back = each(true, false)
  with_server(() => {
    code = open_table(four)
    _ = send("ann", "START\n")
    for at in 0..3 { play_a_round(four[at], four[at + 1]) }
    _ = light_a_star("dan")
    catch_up(four)
    close("ann")
    for name in four[1..] { expect receive(name) == "" }
    expect send("bob", "WHO\n").contains("and ann is the host.")
    if is_back { sit_at(code, ["ann"]) }
    news = if is_back { "" } else { "ann has left.\r\nbob is now the host.\r\n" }
    for name in four[1..] {
      (round, _) = await_text(name, "Scores: ").cut_text("{news}Scores: ")
      expect round.contains("The word was") and round.ends_with("cat waited too long\r\n")
      expect not ["has left.", "sits down.", "host"].any(text => round.contains(text))
    }

    expect send("bob", "WHO\n").contains("and {if is_back { "ann" } else { "bob" }} is the host.")
  })
}

test "a ready guest's START doesn't begin the countdown when he becomes the host" {
  with_server(() => {
    _ = open_table(four)
    _ = send("bob", "START\n")
    catch_up(four)
    _ = send("ann", "QUIT\n")
    wait(1m)
    for name in four[1..] {
      expect receive(name)
        == "ann has left.\r\nbob is now the host.\r\nWaiting for bob to type START.\r\n"
    }

    expect send("cat", "START\n") == countdown
  })
}
