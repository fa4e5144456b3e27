// Plays a round on the built server over real sockets, with a full table and the longest clue.
import exec
import net
import settings

const table_size = 100
const clue = "0 1 2 3 4 5 6 7 8 9 0 1 2 3 4 5 6 7 8 9 0 1 2 3 4 5 6 7 8 9 0 1 2 3 4 5 6 7 8 9"

unique type Client { socket: net.Conn, unread: List<u8> = [] }

fn Client.say(self, line: Str) { @socket.add("{line}\r\n".bytes) }

// Reads past the next `text`, and returns what came before it.
fn Client.read_until(edit self, text: Str) -> Text {
  loop {
    if @unread.find_bytes(text) is some(at) {
      before = @unread[..at].utf8_lossy()
      @unread.remove_range(0, at + text.size)
      return before
    }

    @unread.extend(@socket.next() else panic("the server hung up early"))
  }
}

fn join(port: net.Port, name: Str, expected: Str) -> Client {
  var client = Client { socket: net.connect("127.0.0.1", port) }
  client.say(name)
  _ = client.read_until(expected)
  client
}

fn play_round(port: net.Port) {
  var players = List<Client>()
  for i in 0..table_size { players.push(join(port, "player{i}", "Welcome")) }
  _ = join(port, "extra", "The table is full.")

  _ = players[0].read_until("The secret word is ")
  word = players[0].read_until(".")
  players[0].say("CLUE {clue}")
  _ = players[1].read_until("39 of 40 letters left")
  for watcher in players[2..] { watcher.say("LOOK\r\nGUESS {word}") }
  for edit watcher in players[2..] {
    if watcher.read_until("Right!").contains(word) { panic("a watcher was sent the word") }
  }

  for edit player in players {
    _ = player.read_until("The word was {word}, and the clue was: {clue}")
  }

  _ = players[1].read_until("You are the WRITER.")
}

fn main() {
  program = Env.get("PROGRAM") else panic("PROGRAM isn't set")
  port = settings.port("PORT") else panic("PORT isn't set")
  command = exec.any_program(program, ["--listen", "127.0.0.1:{port}", "--pace", "400ms"])
  :started(server) = exec.start(command, exec.Start { output: :pipe, error: :inherit })
    else panic("the server didn't start")
  if Exec.stream(server, :output)?.next() is none { panic("the server didn't start") }

  play_round(port)
  if exec.stop(server, :term, 10s) is not :exited(0) { panic("the server didn't stop cleanly") }
}
