// What the scripts share: a way to run the built server, and a client for it.
import exec
import net
import settings
import tasks

const patience = 1m  // A script fails if the server is silent for this long.

pub unique type Client { pub socket: net.Conn, unread: List<u8> = [] }

pub fn Client.say(self, line: Str) { @socket.add("{line}\r\n".bytes) }

// Reads past the next `text`, and returns what came before it.
pub fn Client.read_until(edit self, text: Str) -> Text {
  loop {
    if @unread.find_bytes(text) is some(at) {
      before = @unread[..at].utf8_lossy()
      @unread.remove_range(0, at + text.size)
      return before
    }

    more = tasks.limit_waits(patience, () => @socket.next())
    @unread.extend(more else panic("the server hung up early"))
  }
}

// Connects, gives `answer` to the greeting, such as "ann" or "bob KXQ7PM", and reads past
// `expected`.
pub fn join(port: net.Port, answer: Str, expected: Str) -> Client {
  var client = Client { socket: net.connect("127.0.0.1", port) }
  client.say(answer)
  _ = client.read_until(expected)
  client
}

pub fn with_server<E>(pace: Duration, script: fn(net.Port) fails E) {
  program = Env.get("PROGRAM") else panic("PROGRAM isn't set")
  port = settings.port("PORT") else panic("PORT isn't set")
  command = exec.any_program(program, ["--listen", "127.0.0.1:{port}", "--pace", "{pace}"])
  :started(server) = exec.start(command, exec.Start { output: :pipe, error: :inherit })
    else panic("the server didn't start")
  if Exec.stream(server, :output)?.next() is none { panic("the server didn't start") }

  script(port)
  if exec.stop(server, :term, 10s) is not :exited(0) { panic("the server didn't stop cleanly") }
}
