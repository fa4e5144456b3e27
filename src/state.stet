// What all connections share: the game, and an outbox for each player. The game never waits for a
// socket, so a slow player delays nobody else.
import shared_state { SharedState, Table, Tx, Visitor }
import tasks
import ./command { Command }
import ./game { Game, Mail }
import ./player { Player }

const max_outbox_size = 256 << 10  // A player who falls further behind than this is disconnected.
const mail_arrived = tasks.Notify.new()

// What a player has yet to be sent. If it has overflowed, their connection ends after that.
pub data Outbox { text: Text = "", has_overflowed: Bool = false }

pub shared port Shared = SharedState<State>

pub type State { game: Game, outboxes: Table<Int, Outbox> = Table() }
  claim @game.is_settled()

fn State.visit_tables(edit self, edit visitor: Visitor) { @outboxes.visit(edit visitor) }

pub fn new(take game: Game) -> SharedState<State> {
  proved require game.is_settled()

  shared_state.new(State { game }, State.visit_tables)
}

fn State.deliver_mail(edit self, edit tx: Tx) {
  // An outbox gains its own player's mail, in order, and nothing else. It gains all of that mail
  // unless it overflows.
  claim every id: Int { @has_delivered(old self, id, old @game.unsent()) }
  claim @game.unsent().is_empty()

  unsent = @game.take_mail()
  for at, mail in unsent {
    invariant every id: Int { @has_delivered(old self, id, unsent[..at]) }

    edit outbox = @outboxes.at_to_edit(mail.to.id)
    if outbox.text.size + mail.text.size >= max_outbox_size { outbox.has_overflowed = true }
    if not outbox.has_overflowed { outbox.text.add("{mail.text}\n") }
    tx.wake_all(mail_signal(mail.to))
  }
}

spec fn State.has_delivered(self, before: State, id: Int, unsent: [Mail]) -> Bool {
  some(was) = before.outboxes.get(id) else return not @outboxes.has(id)
  due = was.text + unsent.filter(mail => mail.to.id == id).flat_map(mail => mail.text + "\n")
  @outboxes.get(id) is some(now)
    and if now.has_overflowed { now.text.is_prefix_of(due) } else { now.text == due }
}

pub fn join(name: Str) -> Player {
  shared_state.change(Shared, (state, tx) => {
    player = state.game.join(name)
    state.outboxes.put(player.id, Outbox {})
    state.deliver_mail(edit tx)
    player
  })
}

pub fn leave(player: Player) {
  shared_state.change(Shared, (state, tx) => {
    state.game.leave(player)
    state.deliver_mail(edit tx)
    state.outboxes.remove(player.id)
  })
}

pub fn obey(player: Player, command: Command) {
  shared_state.change(Shared, (state, tx) => {
    state.game.obey(player, command)
    state.deliver_mail(edit tx)
  })
}

pub fn beat() {
  shared_state.change(Shared, (state, tx) => {
    state.game.beat()
    state.deliver_mail(edit tx)
  })
}

pub fn mail_signal(player: Player) -> tasks.Notify { mail_arrived.derive(player.id) }

pub fn has_mail(player: Player) -> Bool {
  shared_state.read(Shared, state => state.outboxes.at(player.id) != Outbox {})
}

pub fn take_outbox(player: Player) -> Outbox {
  shared_state.change(Shared, (state, _) => {
    replace(edit state.outboxes.at_to_edit(player.id), Outbox {})
  })
}
