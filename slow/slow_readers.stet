// Keeps slow readers at a table for long enough to be disconnected, while others play or visit.
// It takes about twelve minutes, so the gate doesn't run it:
//
//     stet build && PROGRAM=tmp/main PORT=7777 stet run slow/slow_readers.stet
import net
import tasks
import /test/harness { Client, join, with_server }
import /test/slow_crowd { expect_empty, flood, seat_ann, seat_slow_readers }

const playing_time = 150s

// Reads everything, and writes the longest clue whenever it's dealt a word.
fn keep_playing(edit player: Client) {
  began = Clock.monotonic()
  var dealt = began
  while Clock.monotonic() - began < playing_time {
    line = player.read_until("\r\n")
    if line.contains("The secret word is ") { player.say("CLUE {"0123456789".repeat(4)}") }
    if line.ends_with("to type START.") { player.say("START") }
    if line.starts_with("=== Round ") { dealt = Clock.monotonic() }
    if Clock.monotonic() - dealt > 10s { panic("the rounds stopped coming") }
  }
}

fn keep_visiting(port: net.Port, code: Str) {
  for _ in 0..10 {
    _ = tasks.sleep(playing_time / 10)
    var eve = join(port, "eve {code}", "At the table: ")
    eve.say("WHO")
    _ = eve.read_until("At the table: ")
  }
}

// Returns the table's code.
fn play_among_slow_readers(port: net.Port, count: Size, is_private: Bool) -> Text {
  (ann, code) = seat_ann(port, is_private)
  var players: List<Client> = [ann]
  for name in ["bob", "cat"] { players.push(join(port, "{name} {code}", "Welcome")) }
  _ = tasks.all(
    () => tasks.each(edit players, (_, player) => keep_playing(edit player)),
    () => {
      _readers = seat_slow_readers(port, count, code)
      keep_visiting(port, code)
    },
  )

  code
}

fn outlast_a_flood(port: net.Port) {
  readers = seat_slow_readers(port, 70, "")
  flood(port, readers, helps: 9000, "")
  _ = tasks.sleep(65s)
  _ = join(port, "eve", "At the table: eve.")
  _ = seat_slow_readers(port, readers.size, "")
}

fn main() {
  with_server(3s, outlast_a_flood)
  for count in [70, 96] {
    for is_private in [false, true] {
      with_server(10ms, port => {
        expect_empty(port, play_among_slow_readers(port, count, is_private))
      })
    }
  }
}
