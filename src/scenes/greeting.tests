// The greeting: who gets a seat, at which table, and how long they have to ask.
import tasks
import server/scenarios { close, wait, write_bytes }
import ../main {
  catch_up, code_in, name_is_taken, no_such_code, open_table, receive, send, sit_down, with_server,
}

with scenarios

const thats_the_code = "That's the table's code. Your name?\r\n"
const rule_for_names = "A name is 1 to 16 letters (A to Z) or digits. Yours?\r\n"

test "the greeting explains the three answers, and HELP lists START and PAUSE" {
  with_server(() => {
    greeting = receive("ann")
    expect ["<name>  ", "<name> NEW", "<name> <code>"].all(form => greeting.contains(form))
    sit_down(["ann"])
    help = send("ann", "HELP\n")
    expect help.contains("  START  ") and help.contains("  PAUSE  ")
  })
}

test "players are asked for a name until they give a free one" {
  with_server(() => {
    expect receive("ann").ends_with("What's your name?\r\n")
    sit_down(["ann"])
    expect send("bob", "b.o.b\n").contains("A name is 1 to 16 letters")
    expect send("bob", "ANN\r\n") == "Someone here has that name. Another?\r\n"
    sit_down(["bob"])
    expect receive("ann").starts_with("bob sits down.\r\n")
  })
}

test "only one of several who ask for a name at once gets it" {
  with_server(() => {
    replies = simulate(only: [], () => tasks.map_index(3, i => send("client-{i}", "ann\n")))
    expect replies.count(reply => reply.contains("Welcome")) == 1
  })
}

// The listener ends a connection that begins as an HTTP request does.
test "a name that's also an HTTP method can open a table or give a code" {
  with_server(() => {
    code = code_in(send("get", "GET NEW\r\n"))
    for name in ["POST", "PUT", "HEAD", "OPTIONS", "CONNECT"] {
      expect code_in(send(name, "{name} {code}\r\n")) == code
    }
  })
}

test "asking for a seat at a full table ends the connection" {
  with_server(() => {
    for i in 0..100 { _ = send("player{i}", "player{i}\n") }
    catch_up(["late"])
    reply = write_bytes("late", "late\n", 1s)
    expect reply.bytes() == "The table is full.\r\n" and reply.is_closed()
  })
}

// Codes and NEW.

test "the third unknown code ends the connection, whatever came between them" {
  with_server(() => {
    sit_down(["ann"])
    _ = receive("bob")
    for _ in 0..2 {
      expect send("bob", "bob QQQQQQ\n") == no_such_code
      expect send("bob", "ann\n") == name_is_taken
    }

    reply = write_bytes("bob", "bob QQQQQQ\nbob\n", 1s)
    expect reply.bytes() == "No table has that code.\r\n" and reply.is_closed()
    expect receive("ann") == ""
  })
}

test "after a taken name, a bare one tries the same table until the question is asked again" {
  with_server(() => {
    code = open_table(["ann", "bob"])
    for connection in ["rob", "sam", "tom"] {
      expect send(connection, "bob {code}\n").ends_with(name_is_taken)
    }

    expect send("rob", "ann\n") == name_is_taken
    expect send("rob", "r*b\n").starts_with("A name is")
    expect code_in(send("rob", "rob\n")) == code

    expect send("sam", "sam QQQQQQ\n") == no_such_code
    expect send("sam", "sam\n").contains("At the table: sam.\r\nWaiting for 2")

    for name in ["ann", "bob", "rob"] { close(name) }
    expect send("tom", "tom\n") == no_such_code
    expect send("tom", "tom\n").contains("At the table: sam, tom.\r\nWaiting for 1")
  })
}

test "a code by itself seats nobody, and a name then sits at that table" {
  with_server(() => {
    sit_down(["sam"])
    code = open_table(["ann"])
    catch_up(["bob", "cat"])
    expect send("bob", "{code.lower_ascii()}\n") == thats_the_code
    for name in ["sam", "ann"] { expect receive(name) == "" }
    expect send("bob", "ann\n") == name_is_taken
    expect code_in(send("bob", "bob\n")) == code
    expect receive("sam") == ""

    expect send("cat", "{code}\n") == thats_the_code
    for name in ["ann", "bob"] { _ = send(name, "QUIT\n") }
    expect send("cat", "cat\n") == no_such_code
    expect send("cat", "cat\n").contains("At the table: sam, cat.")
  })
}

test "a guest whose name is refused still gets to the table that they asked for" {
  with_server(() => {
    code = open_table(["ann"])
    catch_up(["1", "2", "3", "4", "5", "6"])
    for (guest, name) in [("1", "José"), ("2", "mary-jo"), ("3", "Mary Jo")] {
      expect send(guest, "{name} {code}\n") == rule_for_names
    }

    expect send("1", "José\n") == rule_for_names
    for (guest, name) in [("1", "jose"), ("2", "maryjo"), ("3", "mary")] {
      expect code_in(send(guest, "{name}\n")) == code
    }

    for guest in ["4", "5"] { expect send(guest, "José NEW\n") == rule_for_names }
    welcome = send("4", "jose\n")
    expect code_in(welcome) != code and welcome.contains("and jose is the host.")
    expect code_in(send("5", "pepe {code}\n")) == code
    expect send("6", "José\n") == rule_for_names
    expect send("6", "jose\n").ends_with("At the table: jose.\r\nWaiting for 2 more players.\r\n")
  })
}

test "a code that follows a refused name isn't checked or counted until a name is accepted" {
  with_server(() => {
    code = open_table(["ann"])
    catch_up(["jose"])
    expect send("jose", "José {code}\n") == rule_for_names
    for _ in 0..4 { expect send("jose", "José ZZZZZZ\n") == rule_for_names }
    for line in ["jose\n", "jose ZZZZZZ\n"] { expect send("jose", line) == no_such_code }
    expect code_in(send("jose", "jose {code}\n")) == code
  })
}

// Generated answers.

table Opening | typed: Str {
  nothing     | ""
  free_name   | "bob"
  taken_name  | "Ann"
  bad_name    | "José"
  two_names   | "Mary Jo"
}

table Ending | typed: Str {
  nothing    | ""
  code       | "<CODE>"
  lower_code | "<code>"
  wrong_code | "ZZZZZZ"
  odd_word   | "¿qué?"
  new        | "New"
}

// A few answers to the greeting. ann's table closes before the one at `closes_at`, if there is one.
type Visit { answers: [(Opening, Ending); 4], closes_at: u8 }

// It ends with a name that's free everywhere.
fn Visit.lines(self, code: Str) -> List<Text> {
  typed = @answers.map(((opening, ending)) => "{opening.typed} {ending.typed}") + ["zed", "zed"]
  typed.map(line => line.replace("<CODE>", code).replace("<code>", code.lower_ascii()))
}

// Someone called ann sits at the common table, and another hosts a private one. Returns its code.
fn seat_two_anns() -> Text {
  sit_down(["ann"])
  catch_up(["guest"])
  open_table(["ann-2"])
}

test "nobody who asks for a private table ends up among strangers unawares, or tells them its code" (
  visit: Visit,
) {
  with_server(() => {
    code = seat_two_anns()
    var has_asked = false
    for at, line in visit.lines(code) {
      if at == visit.closes_at { _ = send("ann-2", "QUIT\n") }
      is_open = at < visit.closes_at
      if line.words().count() > 1 or (is_open and line.upper_ascii().contains(code)) {
        has_asked = true
      }

      reply = send("guest", "{line}\n")
      overheard = receive("ann")
      if has_asked { expect overheard == "" }
      if reply == no_such_code { has_asked = false }
      if reply.contains("Welcome") or reply == "No table has that code.\r\n" { return }
    }

    panic("the guest never got a seat")
  })
}

// A plain model of the greeting, which follows "Holding a private party" in README.md and "Sitting
// down" in NOTES.md. It shares no code with the server, so that one slip can't be in both.
// `word` is the code or NEW that it remembers.
type Doorkeeper { word: Text = "", wrong_codes: Int = 0 }

// Returns the whole reply, or if the guest gets a seat, its line that says where.
fn Doorkeeper.hear(edit self, line: Str, open_code: Str?) -> Text {
  words = line.words().map(word => word.upper_ascii())
  if words.size == 1 and words[0] == open_code {
    @word = words[0]
    return thats_the_code
  }

  if words.size > 1 { @word = words[words.size - 1] }
  if words.size is not 1 | 2 or not words[0].bytes.is_ascii() { return rule_for_names }
  name = words[0].lower_ascii()
  if @word == "NEW" { return ", and {name} is the host." }
  if @word == "" or @word == open_code {
    if name == "ann" { return name_is_taken }
    return "At the table: ann, {name}.\r\n{if @word == "" { "Wait" } else { "This table" }}"
  }

  @word = ""
  @wrong_codes += 1
  if @wrong_codes < 3 { no_such_code } else { "No table has that code.\r\n" }
}

test "each answer to the greeting gets the reply that a plain doorkeeper gives" (visit: Visit) {
  with_server(() => {
    code = seat_two_anns()
    var keeper = Doorkeeper {}
    for at, line in visit.lines(code) {
      if at == visit.closes_at { _ = send("ann-2", "QUIT\n") }
      due = keeper.hear(line, if at < visit.closes_at { code[..] } else { none })
      reply = write_bytes("guest", "{line}\n", 200ms)
      heard = reply.bytes().utf8_lossy()
      if heard.starts_with("Welcome") {
        expect heard.contains(due)
        return
      }

      expect heard == due and reply.is_closed() == (keeper.wrong_codes == 3)
      if reply.is_closed() { return }
    }
  })
}

// The time to sit down.

test "a connection with no name is ended by QUIT, a huge line or five minutes of silence" {
  with_server(() => {
    sit_down(["ann"])
    expect write_bytes("quitter", "QUIT\n", 1s).is_closed()
    flood = write_bytes("flooder", "{"x".repeat(5000)}\n", 1s)
    expect flood.bytes().ends_with("That line is too long.\r\n") and flood.is_closed()
    _ = receive("silent")
    wait(5m)
    expect receive("silent") == "Come back when you've thought of a name.\r\n"
    expect send("ann", "WHO\n").starts_with("At the table: ann.")
  })
}

test "pressing Enter or giving a wrong code doesn't buy more time to sit down" {
  typed = each("\n", "a b\n")
  with_server(() => {
    _ = receive("loiterer")
    wait(4m)
    _ = send("loiterer", typed)
    wait(1m)
    expect receive("loiterer") == "Come back when you've thought of a name.\r\n"
  })
}

table Stall      | typed: Str {
  silence        | ""
  blank_line     | "\n"
  bad_name       | "a*b\n"
  taken_name     | "ann\n"
  part_of_a_line | "?"
}

test "whatever it sends, a connection has just five minutes to sit down" (stalls: [Stall; 3]) {
  with_server(() => {
    sit_down(["ann"])
    for stall in stalls {
      _ = send("loiterer", stall.typed)
      wait(99s)
    }

    expect not write_bytes("loiterer", "", 200ms).is_closed()
    wait(3s)
    reply = write_bytes("loiterer", "", 200ms)
    expect reply.bytes() == "Come back when you've thought of a name.\r\n" and reply.is_closed()
    expect send("ann", "WHO\n").starts_with("At the table: ann.")
  })
}
