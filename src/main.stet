// Serves What the Star Has Left, a party game for three or more players, to line-by-line clients.

import cli
import net
import tasks
import server/listener
import ./state { Shared }
import ./talk

type Pace = Duration where 10ms <= it <= 1m

data Options is cli.Cli {
  listen: net.Address,  // where players connect
  pace: Pace = 3s,      // how long each letter takes to fall, which scales every other wait too
}

// The exit code is 2 for a bad option, and 1 for any other failure.
fn main() {
  Options { listen: address, pace } = cli.read<Options>("star")
  with Shared = state.new(pace) {
    has_listened = listener.serve(
      address.host,
      address.port,
      talk.options,
      port => Console.line("listening on {address.line_with_port(port)}"),
      connection => talk.handle_connection(edit connection),
      talk.send_goodbye,
      background: () => keep_time(pace),
    )
    if not has_listened { tasks.quit(1) }
  }
}

fn keep_time(pace: Duration) {
  while tasks.sleep(pace) is :woke { state.beat() }
}
