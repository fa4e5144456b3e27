// Rounds as their players' connections see them: the moves, the secrets and the turns.
import tasks
import server/scenarios { close, wait }
import ../main {
  as_sent, await_text, await_word, catch_up, four, light_a_star, receive, send, sit_down,
  with_server,
}

with scenarios

test "a round is played over the network, a letter every three seconds" {
  with_server(() => {
    sit_down(four)
    word = light_a_star("ann")
    wait(15s)
    expect receive("cat").contains("You are a WATCHER.")
    expect receive("bob").ends_with("5 of 10 letters left, 2 still waiting. GUESS now for 55.\r\n")
    expect send("cat", "LOOK\r\n").ends_with("You have one GUESS, for 55 points.\r\n")
    expect send("cat", "GUESS {word}\r\n").starts_with("Right!")
    expect not receive("dan").contains(word)
    close("dan")
    expect receive("ann").contains("Scores: ann 55, cat 55, bob 0, dan 0.")
    _ = await_text("bob", "You are the WRITER.")
  })
}

test "a watcher who races the black hole is either safe or swallowed, and is told which" {
  with_server(() => {
    sit_down(four)
    word = light_a_star("ann")
    _ = send("cat", "LOOK\n")
    replies = simulate(only: [], () => tasks.map(["cat", "bob"], name => {
      send(name, "GUESS {word}\nGUESS {word}\n")
    }))

    ending = receive("ann")
    expect ending.count("THE BLACK HOLE HAS THE WORD.") == 1
    is_safe = replies[0].contains("Right!")
    expect ending.contains(if is_safe { "+10  cat guessed" } else { "+0  cat was swallowed" })
  })
}

test "a clue that's odd or too long is refused in private, and one of forty letters is lit" {
  with_server(() => {
    sit_down(four[..3])
    _ = await_word("ann")
    catch_up(["bob"])
    expect send("ann", "CLUE a nice café here\n")
      == as_sent("A clue can have only A to Z, digits and plain punctuation. Try another.")
    expect send("ann", "CLUE {"7".repeat(41)}\n")
      == as_sent("A clue can have at most 40 letters. Try another.")
    expect receive("bob") == ""

    expect send("ann", "CLUE {"7".repeat(40)}\n") == as_sent("ann winds the clue into a star...")
    expect await_text("ann", "40 of 40 letters left").starts_with(as_sent("""

      ann's star is lit, and bob is the black hole.
      All that you can do now is hope.
      """))
  })
}

test "a second look, guess or lean is refused, and the table hears only of the first" {
  with_server(() => {
    sit_down(four)
    _ = light_a_star("ann")
    catch_up(["cat", "dan"])
    _ = send("cat", "LOOK\n")
    expect send("cat", "LOOK\n") == as_sent("You've had your one look.")
    expect send("cat", "GUESS zzz\n") == as_sent("That isn't the word.")
    expect send("cat", "GUESS zzz\n") == as_sent("You've had your one guess.")

    catch_up(["bob"])
    expect send("bob", "GUESS zzz\n") == as_sent("""
      That isn't the word. Nobody else knows that, and you can still LEAN.
      The black hole has leaned closer.
      """)
    expect send("bob", "GUESS zzz\n") == as_sent("You've had your one guess.")
    expect send("bob", "LEAN\n") == as_sent("You can't lean any closer just yet.")
    expect receive("dan")
      == as_sent("cat looks, for 10 points.\ncat has answered.\nThe black hole has leaned closer.")
  })
}

test "the table hears one lean in each letter's time, even after the last letter" {
  with_server(() => {
    sit_down(four[..3])
    _ = light_a_star("ann")
    var heard = ""
    while not heard.contains("The star has gone out.") {
      heard = if heard.contains("still waiting") {
        send("bob", "LEAN\nLEAN\n")
      } else {
        receive("bob")
      }
    }

    (round, rest) = receive("cat").cut_text("The star has gone out.")
    expect round.count("The black hole has leaned closer.") == 15
    expect rest?.contains("leaned") == false
  })
}

// Secrets.

// Every letter of the clue is a `$`, which nothing else that the server says has.
test "each connection is sent only its own secrets" {
  with_server(() => {
    sit_down(four)
    _ = receive("nameless")
    word = await_word("ann")
    _ = send("ann", "CLUE $$$$$ $$$$$\n")
    inside = await_text("bob", "6 of 10 letters left")
    expect inside.count("$") == 1 + 2 + 3 + 4
    looked = send("cat", "LOOK\n")
    expect looked.count("$") == 6
    expect not "{inside}{looked}".contains(word)

    // Whoever takes the black hole's name gets neither its letters nor the reveal.
    close("bob")
    sit_down(["bob"])
    close("cat")
    expect send("dan", "LOOK\n").count("$") == 6
    expect send("dan", "GUESS {word}\n").contains("The word was {word}")
    outside = await_text("bob", "Scores:")
    expect not outside.contains("$") and not outside.contains(word)
    expect receive("nameless") == ""
  })
}

// The black hole's leaving.

test "a black hole that quits and comes back sits out, unannounced, at the back of the line" {
  with_server(() => {
    sit_down(four)
    word = await_word("ann")
    _ = send("ann", "CLUE $$$$$ $$$$$\n")
    _ = await_text("bob", "9 of 10 letters left")
    expect send("bob", "QUIT\n") == "Goodbye.\r\n"
    close("bob")
    wait(3s)
    welcome = send("bob", "bob\n")
    expect welcome.contains("At the table: bob, cat, dan, ann.")
    expect welcome.ends_with("You sit this one out.\r\n")
    expect send("bob", "GUESS {word}\n") == "You aren't one of this round's watchers.\r\n"
    asked = send("cat", "WHO\n")
    expect asked.contains("At the table: bob, cat, dan, ann.")
    outside = await_text("bob", "Scores:")
    expect outside.contains("█") and not outside.contains("$") and not outside.contains(word)
    for name in ["ann", "cat", "dan"] {
      heard = (if name == "cat" { asked } else { "" }) + receive(name)
      expect not heard.contains("bob has left.") and not heard.contains("bob sits down.")
    }

    expect send("cat", "WHO\n").starts_with("At the table: cat, dan, ann, bob.")
    _ = await_text("cat", "You are the WRITER.")
  })
}

test "a black hole that quits as the round ends is announced once, and never before the reveal" {
  with_server(() => {
    sit_down(four)
    word = light_a_star("ann")
    close("dan")
    _ = send("cat", "LOOK\n")
    _ = simulate(only: [], () => tasks.map(["cat", "bob"], name => {
      send(name, if name == "bob" { "QUIT\n" } else { "GUESS {word}\n" })
    }))

    (before, after) = receive("ann").cut_text("The word was")
    expect not before.contains("bob has left.") and after?.count("bob has left.") == 1
  })
}

// Turns and scores.

test "the writer's dropped connection passes the turn on" {
  with_server(() => {
    sit_down(four)
    _ = await_text("ann", "You are the WRITER.")
    close("ann")
    wait(18s)
    expect receive("bob").contains("You are the WRITER.")
  })
}

test "silent players keep their seats, and their turns run out one after another" {
  with_server(() => {
    sit_down(four)
    wait(10m)
    expect receive("dan").count("wrote nothing") == 2
    _ = send("ann", "\n")
    _ = await_text("cat", "You are the WRITER.")
  })
}

test "a game in which nobody scores is won by the dark" {
  with_server(() => {
    names = four[..3]
    sit_down(names)
    var last_watcher_heard = ""
    for round in 0..6 {
      _ = light_a_star(names[round % 3])
      last_watcher_heard = send(names[(round + 2) % 3], "LOOK\nGUESS zzz\n")
    }

    result = "=== Game over: Nobody scored, so the dark wins. ===\nScores: ann 0, bob 0, cat 0."
    for heard in [receive("ann"), last_watcher_heard, receive("cat")] {
      expect heard.contains(as_sent(result))
    }
  })
}
