// A seated player's connection: odd lines, drops and slow readers.
import server/scenarios { close, wait, write_bytes }
import ../main { await_text, four, light_a_star, receive, send, sit_down, with_server }

with scenarios

// Odd lines.

test "a typo, junk or a huge line doesn't cost a player their seat" {
  with_server(() => {
    sit_down(["ann"])
    expect send("ann", "lok\n") == "That isn't a command. HELP lists them.\r\n"
    expect write_bytes("ann", [255, 0, 27, 10], 1s).bytes().starts_with("That isn't a command.")
    expect send("ann", "{"x".repeat(5000)}\n") == "That line is too long.\r\n"
    expect send("ann", "who\n").contains("ann")
  })
}

test "a player still hears the table partway through a huge line" {
  with_server(() => {
    sit_down(["ann"])
    _ = send("ann", "x".repeat(2000))
    sit_down(["bob"])
    expect receive("ann").starts_with("bob sits down.")
  })
}

type Padding = Int where 0 <= it <= 4000

test "wherever a line is split, mail flows, and the line is answered once" (extra: Padding) {
  with_server(() => {
    sit_down(["ann"])
    for size in [3, 1024, 1025, 1027, 2048, 2049, 3 + extra] {
      line = "WHO".pad_start(size) + "\r\n"
      for split in [extra % size, size, size + 1] {
        expect send("ann", line[..split]) == ""
        _ = send("bob", "bob\nQUIT\n")
        close("bob")
        expect receive("ann").ends_with("bob has left.\r\nWaiting for 2 more players.\r\n")
        expect send("ann", line[split..])
          == if size > 1024 {
            "That line is too long.\r\n"
          } else {
            "At the table: ann.\r\nWaiting for 2 more players.\r\n"
          }
      }
    }
  })
}

// Drops and slow readers.

test "quitting or dropping frees the name" {
  with_server(() => {
    sit_down(["ann", "bob"])
    reply = write_bytes("bob", "QUIT\n", 1s)
    expect reply.bytes() == "Goodbye.\r\n" and reply.is_closed()
    expect receive("ann").contains("bob has left.")
    close("ann")
    close("bob")
    sit_down(["bob", "ann"])
  })
}

test "a player who stops reading delays nobody, and loses their seat" {
  with_server(() => {
    sit_down(four)
    _ = light_a_star("ann")
    _ = write_bytes("dan", "HELP\n".repeat(1000), 0s)
    wait(15s)
    expect receive("bob").contains("5 of 10 letters left")
    _ = await_text("cat", "dan has left.")
  })
}

// Its own HELPs fill the slow player's socket, and then the news of a visitor fills its outbox.
test "a player who falls too far behind is told so and cut off" {
  with_server(() => {
    sit_down(["slow"])
    _ = write_bytes("slow", "HELP\n".repeat(150), 0s)
    for _ in 0..3500 {
      _ = write_bytes("visitor", "averylongvisitor\nQUIT\n", 5ms)
      close("visitor")
    }

    _ = await_text("slow", "You fell too far behind.")
    close("slow")
    sit_down(["slow"])
  })
}
