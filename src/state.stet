// What all connections share: each table's game, and an outbox for each of its players. A game
// never waits for a socket, so a slow player delays nobody else.
import shared_state { SharedState, Table, Tx, Visitor }
import tasks
import ./command { Command }
import ./game { Game, Mail }
import ./outbox { Outbox }
import ./party { Party }
import ./player { Player }

const max_private_tables = 50
const mail_arrived = tasks.Notify.new()

pub shared port Shared = SharedState<State>

pub type TableId = common | private(code: Text)

// A player and their table, since names and ids only tell players apart at one table.
pub data Occupant { table: TableId, player: Player }

pub type TableRefusal = unknown_code | too_many_tables

// All that belongs to one table. Its mail has no way to reach another's outboxes.
type Room { game: Game, outboxes: Table<Int, Outbox> = Table() }
  claim @game.is_settled()

pub type State { pace: Duration, rooms: Table<TableId, Room> = Table() }

fn Room.visit_tables(edit self, edit visitor: Visitor) { @outboxes.visit(edit visitor) }

fn State.visit_tables(edit self, edit visitor: Visitor) {
  @rooms.visit_with_rows(edit visitor, Room.visit_tables)
}

pub fn new(pace: Duration) -> SharedState<State> {
  shared_state.new(State(pace), State.visit_tables)
}

fn State.new(pace: Duration) -> State {
  var state = State { pace }
  state.add_room(:common, none)
  state
}

fn State.add_room(edit self, table: TableId, party: Party?) {
  proved require party is none or party?.status is some(:waiting(_))

  @rooms.put(table, Room { game: Game(@pace, seed: Random.below(Int.max_value()), party) })
}

fn State.open(edit self, edit tx: Tx, host: Str) -> Occupant {
  claim fails == (old @rooms.size() > 50)
  claim if succeeds {
    not (old @rooms).has(result.table) and @only_changes(result.table, old self)
  }

  // One of the rooms is the common table's.
  if @rooms.size() - 1 >= max_private_tables { fail TableRefusal.too_many_tables }
  var code = party.random_code()
  while @rooms.has(:private(code)) { code = party.random_code() }
  @add_room(:private(code), Party(code, host))
  @join(edit tx, :private(code), host) catch _ { panic("a new table refused its host") }
}

fn State.join(edit self, edit tx: Tx, table: TableId, name: Str) -> Occupant {
  claim @only_changes(table, old self)
  claim if succeeds { result.table == table and (old @rooms).has(table) }

  edit room = @rooms.get_to_edit(table) else fail TableRefusal.unknown_code
  player = room.game.join(name)
  room.outboxes.put(player.id, Outbox())
  room.deliver_mail(edit tx, table)
  Occupant { table, player }
}

fn State.leave(edit self, edit tx: Tx, occupant: Occupant) {
  claim @only_changes(occupant.table, old self)

  edit room = @rooms.at_to_edit(occupant.table)
  room.game.leave(occupant.player)
  room.deliver_mail(edit tx, occupant.table)
  room.outboxes.remove(occupant.player.id)
  if occupant.table is :private(_) and room.outboxes.is_empty() { @rooms.remove(occupant.table) }
}

fn State.obey(edit self, edit tx: Tx, occupant: Occupant, command: Command) {
  claim @only_changes(occupant.table, old self)

  edit room = @rooms.at_to_edit(occupant.table)
  room.game.obey(occupant.player, command)
  room.deliver_mail(edit tx, occupant.table)
}

fn State.beat(edit self, edit tx: Tx) {
  for table in @rooms.keys() {
    edit room = @rooms.at_to_edit(table)
    room.game.beat()
    room.deliver_mail(edit tx, table)
  }
}

fn State.take_outbox(edit self, occupant: Occupant) -> Outbox {
  claim @only_changes(occupant.table, old self)
  claim (old @rooms).get(occupant.table)?.outboxes.get(occupant.player.id) == result

  replace(edit @rooms.at_to_edit(occupant.table).outboxes.at_to_edit(occupant.player.id), Outbox())
}

// Whether every other table's game and outboxes are just as they were.
spec fn State.only_changes(self, table: TableId, before: State) -> Bool {
  every other: TableId {
    other == table or identical(@rooms.get(other), before.rooms.get(other))
  }
}

fn Room.deliver_mail(edit self, edit tx: Tx, table: TableId) {
  // An outbox gains its own player's mail, in order, and nothing else. It gains all of that mail
  // unless it overflows.
  claim every id: Int { @has_delivered(old self, id, old @game.unsent()) }
  claim @game.unsent().is_empty()

  unsent = @game.take_mail()
  for at, mail in unsent {
    invariant every id: Int { @has_delivered(old self, id, unsent[..at]) }

    @outboxes.at_to_edit(mail.to.id).add_line(mail.text)
    tx.wake_all(mail_signal(table, mail.to))
  }
}

spec fn Room.has_delivered(self, before: Room, id: Int, unsent: [Mail]) -> Bool {
  some(was) = before.outboxes.get(id) else return not @outboxes.has(id)
  due = was.contents() + unsent.filter(mail => mail.to.id == id).flat_map(mail => mail.text + "\n")
  @outboxes.get(id) is some(now)
    and if now.has_overflowed { now.contents().is_prefix_of(due) } else { now.contents() == due }
}

// Opens a private table, and seats its host there.
pub fn open(host: Str) -> Occupant {
  shared_state.change(Shared, (state, tx) => state.open(edit tx, host))
}

pub fn is_open(code: Str) -> Bool {
  shared_state.read(Shared, state => state.rooms.has(:private(code)))
}

pub fn join(table: TableId, name: Str) -> Occupant {
  shared_state.change(Shared, (state, tx) => state.join(edit tx, table, name))
}

pub fn leave(occupant: Occupant) {
  shared_state.change(Shared, (state, tx) => state.leave(edit tx, occupant))
}

pub fn obey(occupant: Occupant, command: Command) {
  shared_state.change(Shared, (state, tx) => state.obey(edit tx, occupant, command))
}

pub fn beat() {
  shared_state.change(Shared, (state, tx) => state.beat(edit tx))
}

pub fn mail_signal(table: TableId, player: Player) -> tasks.Notify {
  var signal = mail_arrived.derive(player.id)
  if table is :private(code) {
    for byte in code.bytes { signal = signal.derive(byte) }
  }

  signal
}

pub fn has_mail(occupant: Occupant) -> Bool {
  shared_state.read(Shared, state => {
    state.rooms.at(occupant.table).outboxes.at(occupant.player.id) != Outbox()
  })
}

pub fn take_outbox(occupant: Occupant) -> Outbox {
  shared_state.change(Shared, (state, _) => state.take_outbox(occupant))
}
