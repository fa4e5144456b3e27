// Handles one connection: it seats a player, and then passes lines to their game and mail back.
import net
import tasks
import server/listener
import ./arrival { Newcomer }
import ./command
import ./seating { JoinRefusal }
import ./state { Occupant, TableRefusal }
import ./wording

const max_line_size = 1024
const naming_time = 5m

// There's no cap on memory. A connection's changes send the whole table's mail, so a cap would end
// it, or keep it from freeing its seat, for what others had done. Its lines and outbox have limits.
pub const options: listener.Options = listener.Options {
  idle_timeout: naming_time,
  shutdown_timeout: 4s,
  limits: tasks.Limits { cpu: :per_slice(10s) },
}

// However the connection ends, even in a panic, this is dropped, and that frees the seat.
unique type Seated { occupant: Occupant } cleanup state.leave(occupant)

pub fn handle_connection(edit connection: listener.Connection) {
  say(edit connection, wording.banner)
  seated = tasks.limit_waits(naming_time, () => take_seat(edit connection)) else return
  connection.idle_timeout = forever  // A player may only watch. TCP keepalive drops a dead one.
  play(edit connection, seated.occupant)
}

// Asks until it gets a free name at a table. Returns none if the connection should end.
fn take_seat(edit connection: listener.Connection) -> Seated? {
  var newcomer = Newcomer()
  loop {
    line = connection.read_line(max_line_size).utf8_lossy()
    if command.parse(line) is :quit { return none }
    seated = seat(edit newcomer, line) catch refusal {
      sequel = newcomer.refuse(refusal)
      say(edit connection, wording.not_seated(refusal))
      match sequel {
        :ask_for_name => {}  // The refusal itself does that.
        :ask_afresh => say(edit connection, wording.question)
        :hang_up => return none
      }

      continue
    }

    return seated
  }
}

// Seats a newcomer where their answers so far ask.
fn seat(edit newcomer: Newcomer, line: Str) -> Seated fails arrival.Refusal {
  (name, wish) = newcomer.hear(line, code => state.is_open(code))
  occupant = match wish {
    :unsaid => state.join(:common, name)
    :new_table => state.open(name)
    :code(code) => state.join(:private(code), name)
  } catch refusal {
    match refusal {
      JoinRefusal.name_taken => fail :name_taken
      JoinRefusal.table_full => fail :table_full
      TableRefusal.unknown_code => fail :unknown_code
      TableRefusal.too_many_tables => fail :too_many_tables
    }
  }

  Seated { occupant }
}

fn play(edit connection: listener.Connection, occupant: Occupant) {
  var is_in_long_line = false
  loop {
    outbox = state.take_outbox(occupant)
    send(edit connection, outbox.text())
    if outbox.has_overflowed { return say(edit connection, wording.too_far_behind) }

    input = connection.read_line_or(
      max_line_size,
      state.mail_signal(occupant.table, occupant.player),
      () => state.has_mail(occupant),
    ) catch :too_long {
      // It's dropped a piece at a time, since skip_line would hold up the mail until it ended.
      connection.skip(max_line_size)
      is_in_long_line = true
      continue
    }

    line = input else continue
    if replace(edit is_in_long_line, false) {
      say(edit connection, wording.line_too_long)
      continue
    }

    typed = command.parse(line.utf8_lossy())
    if typed is :quit { return say(edit connection, wording.goodbye) }
    state.obey(occupant, typed)
  }
}

fn say(edit connection: listener.Connection, text: Str) { send(edit connection, "{text}\n") }

// Lines end with CR LF, which every kind of client shows properly.
fn send(edit connection: listener.Connection, lines: Str) {
  connection.send(lines.replace("\n", "\r\n"))
  connection.mark_idle()
}

// The listener calls this whenever a connection ends, unless handle_connection returned normally.
pub fn send_goodbye(socket: net.Conn, reason: listener.EndReason) {
  last_words = match reason {
    :full => wording.server_full
    :draining => wording.shutting_down
    :idle => wording.too_slow_to_sit
    :too_long => wording.line_too_long
    :stopped(_) | :closed | :aborted => return
  }

  _ = Net.write(socket, "{last_words}\r\n")
}
