// Plays a round on the built server over real sockets, with a full table and the longest clue.
// The black hole quits partway through, and someone else takes its seat. Then fifty full
// private tables each play a round at once, and take a break in which everyone types LAST.
import net
import ./harness { Client, join, with_server }

const table_size = 100
const private_tables = 50
const clue = "0 1 2 3 4 5 6 7 8 9 0 1 2 3 4 5 6 7 8 9 0 1 2 3 4 5 6 7 8 9 0 1 2 3 4 5 6 7 8 9"

fn play_round(port: net.Port) {
  var players = List<Client>()
  for i in 0..table_size { players.push(join(port, "player{i}", "Welcome")) }
  _ = join(port, "extra", "The table is full.")

  _ = players[0].read_until("The secret word is ")
  word = players[0].read_until(".")
  players[0].say("CLUE {clue}")
  _ = players[1].read_until("39 of 40 letters left")
  players[1].say("QUIT")
  while players[1].socket.next() is not none {}
  _ = players.remove(1)
  names = List.filled_by(table_size, i => "player{(i + 1) % table_size}").join(", ")
  _late = join(port, "late", "At the table: {names}, late.")

  for watcher in players[1..] { watcher.say("LOOK\r\nGUESS {word}") }
  for edit watcher in players[1..] {
    heard = watcher.read_until("Right!")
    if heard.contains(word) { panic("a watcher was sent the word") }
    if heard.contains("has left.") { panic("a watcher was told that the black hole had left") }
  }

  for edit player in players {
    heard = player.read_until("The word was {word}, and the clue was: {clue}")
    if heard.contains("has left.") { panic("the black hole's leaving was announced early") }
    _ = player.read_until("player1 has left.\r\nScores:")
  }

  _ = players[1].read_until("You are the WRITER.")
}

// Returns its players, with the host first.
fn fill_private_table(port: net.Port) -> List<Client> {
  var players: List<Client> = [join(port, "player0 new", "This table's code is ")]
  code = players[0].read_until(",")
  for i in 1..table_size {
    players.push(join(port, "player{i} {code}", "code is {code},"))
  }

  _ = join(port, "extra {code}", "The table is full.")
  players
}

fn play_parties(port: net.Port) {
  var tables = List.filled_by(private_tables, _ => fill_private_table(port))
  _ = join(port, "extra new", "No more tables can be opened just now.")
  for players in tables { players[0].say("START") }

  var words = List<Text>()
  for at, edit players in tables {
    _ = players[0].read_until("The secret word is ")
    words.push(players[0].read_until("."))
    players[0].say("PAUSE\r\nCLUE {clue[4..]} {at.zero_pad(2)}")
  }

  for at, edit players in tables {
    _ = players[1].read_until("39 of 40 letters left")
    for watcher in players[2..] { watcher.say("LOOK\r\nGUESS {words[at]}") }
  }

  for at, edit players in tables {
    for edit player in players {
      heard = player.read_until("player0 calls a break.\r\nWaiting for player0 to type START.")
      own_reveal = "The word was {words[at]}, and the clue was: {clue[4..]} {at.zero_pad(2)}"
      if heard.count("The word was") != 1 or not heard.contains(own_reveal) {
        panic("a player wasn't sent just their own table's reveal")
      }

      player.say("LAST\r\nWHO")
      between = player.read_until("Round 1 of {table_size} ended like this:")
      recap = player.read_until("At the table: ")
      if not between.is_blank() { panic("a player was sent something for another's LAST") }
      if not recap.contains(own_reveal) or not heard.contains("\r\n{recap}Scores: ") {
        panic("LAST didn't repeat the reveal")
      }
    }
  }
}

fn main() {
  with_server(400ms, port => {
    play_round(port)
    play_parties(port)
  })
}
