// Helpers for a table that's crowded with players who read nothing. flood.stet and
// slow/slow_readers.stet share them.
import net
import tasks
import ./harness { Client, join }

// Returns ann, and the code of her table.
pub fn seat_ann(port: net.Port, is_private: Bool) -> (Client, Text) {
  if not is_private { return (join(port, "ann", "Welcome"), "") }
  var ann = join(port, "ann new", "This table's code is ")
  code = ann.read_until(",")
  (ann, code)
}

// `code` is empty for the common table.
pub fn seat_slow_readers(port: net.Port, count: Size, code: Str) -> List<Client> {
  List.filled_by(count, i => join(port, "slow{i} {code}", "Welcome"))
}

// Their own HELPs fill their sockets, and then the news of a visitor piles up in their outboxes.
pub fn flood(port: net.Port, readers: [Client], helps: Size, code: Str) {
  for reader in readers { reader.socket.add("help\n".repeat(helps).bytes) }
  for _ in 0..3000 {
    var visitor = join(port, "sixteenletternam {code}", "Welcome")
    visitor.say("QUIT")
    _ = visitor.read_until("Goodbye.")
    while visitor.socket.next() is not none {}
  }
}

// Call this once every connection has closed.
pub fn expect_empty(port: net.Port, code: Str) {
  _ = tasks.sleep(2s)
  if code != "" { _ = join(port, "eve {code}", "No table has that code.") }
  _ann = join(port, "ann", "At the table: ann.")
  _slow = join(port, "slow3", "At the table: ann, slow3.")
  _ = join(port, "eve", "At the table: ann, slow3, eve.")
}
