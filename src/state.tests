import ./talk

test "an outbox stops growing at its limit, and other players still get their mail" {
  var room = Room { game: Game(3s, seed: 1) }, tx = Tx.for_test()
  slow = room.game.join("slow")
  quick = room.game.join("quick")
  for player in [slow, quick] { room.outboxes.put(player.id, Outbox()) }
  for _ in 0..1000 {
    room.game.obey(slow, :help)
    room.deliver_mail(edit tx, :common)
  }

  _ = room.game.join("late")
  room.outboxes.put(2, Outbox())
  room.deliver_mail(edit tx, :common)
  outbox = room.outboxes.at(slow.id)
  expect outbox.has_overflowed and outbox.text().size <= 256 << 10
  expect not outbox.text().contains("late sits down.")
  expect room.outboxes.at(quick.id).text().contains("late sits down.")
}

type Change = beat | visits | slow_reader_leaves | types(Command) | collects

// Each change runs in the task of the connection that makes it, and holds up every other.
test "however far behind its players are, a change to a table takes little memory" (
  changes: [Change; 8],
) {
  crowd = each(20, 98)
  helps = each(100, 400)  // An outbox overflows at about 300.
  var state = State(3s), tx = Tx.for_test()
  var seated = List.filled_by(1 + crowd, i => state.join(edit tx, :common, "player{i}"))
  for slow in seated[1..] {
    for _ in 0..helps { state.obey(edit tx, slow, :help) }
  }

  with Shared = shared_state.new(state, State.visit_tables) {
    for change in changes {
      slow = if change is :slow_reader_leaves and seated.size > 1 { seated.pop() } else { none }
      tasks.isolated(limits: tasks.Limits { memory: 2 << 20 }, () => match change {
        :beat => beat()
        :visits => leave(join(:common, "visitor"))
        :slow_reader_leaves => if slow is some(occupant) { leave(occupant) }
        :types(command) => obey(seated[0], command)
        :collects => _ = take_outbox(seated[0])
      })
    }
  }
}

// The scores list every name that has played, so a round's end can send a great deal at once.
test "a connection can afford to end a round at a table that thousands have played at" {
  set_time_limit(120s)
  var state = State(3s), tx = Tx.for_test()
  var seated = List<Occupant>()
  for round in 0..40 {
    while seated.size < 100 {
      name = "round{round.zero_pad(3)}seat{seated.size.zero_pad(4)}"
      seated.push(state.join(edit tx, :common, name))
    }

    for _ in 0..6 { state.beat(edit tx) }
    for occupant in seated { state.obey(edit tx, occupant, :clue("0123456789")) }
    state.beat(edit tx)
    if round == 39 { break }
    while seated.size > 1 { state.leave(edit tx, seated.remove(1)) }
    _ = state.take_outbox(seated[0])
  }

  for occupant in seated { state.obey(edit tx, occupant, :look) }
  with Shared = shared_state.new(state, State.visit_tables) {
    for occupant in seated {
      tasks.isolated(limits: talk.options.limits, () => obey(occupant, :guess("zzz")))
    }

    expect take_outbox(seated[0]).text().count(" 0, ") > 3800
  }
}

fn code_of(occupant: Occupant) -> Text {
  :private(code) = occupant.table else panic("that's the common table")
  code
}

test "a code is six letters or digits, drawn from all but 0, O, 1 and I" {
  codes = List.filled_by(500, _ => party.random_code())
  expect codes.all(code => code.size == 6)
  expect Set.of(codes.join("").bytes) == Set.of("ABCDEFGHJKLMNPQRSTUVWXYZ23456789".bytes)
}

test "a code that's in use is drawn again" {
  var state = State(3s), tx = Tx.for_test()
  for _ in 0..6 { Random.bytes.answer_next(List.filled(8, u8(7))) }
  first = state.open(edit tx, "ann")
  for _ in 0..6 { Random.bytes.answer_next(List.filled(8, u8(7))) }
  second = state.open(edit tx, "bob")
  expect Random.bytes.calls.size == 18 and first.table != second.table
  expect state.take_outbox(first).text().contains("is {code_of(first)}, and ann is the host.")
  expect state.take_outbox(second).text().contains("is {code_of(second)}, and bob is the host.")
}

test "a private table closes when its last player leaves, and the common one never does" {
  var state = State(3s), tx = Tx.for_test()
  ann = state.open(edit tx, "ann")
  bob = state.join(edit tx, ann.table, "bob")
  state.leave(edit tx, ann)
  cat = state.join(edit tx, ann.table, "cat")
  dan = state.join(edit tx, :common, "dan")
  for occupant in [bob, cat, dan] { state.leave(edit tx, occupant) }
  expect state.join(edit tx, ann.table, "ann") fails :unknown_code
  expect state.rooms.keys() == [TableId.common]
}

test "each table shuffles a deck of its own" {
  var state = State(3s), tx = Tx.for_test()
  hosts = List.filled_by(10, _ => state.open(edit tx, "ann"))
  for host in hosts {
    for name in ["bob", "cat"] { _ = state.join(edit tx, host.table, name) }
    state.obey(edit tx, host, :start)
  }

  for _ in 0..6 { state.beat(edit tx) }
  dealt = hosts.filter_map(host => {
    state.take_outbox(host).text().cut_text("The secret word is ").1.map(rest => Text(rest))
  })

  expect dealt.size == 10 and Set.of(dealt).size > 5
}

type Spot = Int where 0 <= it <= 2
type Name = ann | bob | cat | dan

type Step = beat | comes_or_goes(Spot, Name) | types(Spot, Name, Command) | all_type(Spot, Command)

// Beside each table is a game that's alone in the world, and only gets that table's own events.
test "each table's players are sent just what they would be if there were no other" (
  steps: List<Step>,
) {
  var state = State(3s), tx = Tx.for_test()
  _ = state.join(edit tx, :common, "keeper")
  tables = [TableId.common] + List.filled_by(2, _ => state.open(edit tx, "keeper").table)
  var alone = tables.map(table => copy state.rooms.at(table).game)
  var seated = Map<(Int, Name), Player>()
  arrivals = Name.all.flat_map(name => [0, 1, 2].map(spot => Step.comes_or_goes(spot, name)))
  opening = arrivals + [Step.all_type(1, :start)] + List.filled(6, Step.beat)
  for number, step in opening + steps {
    match step {
      :beat => {
        state.beat(edit tx)
        for edit game in alone { game.beat() }
      }
      :comes_or_goes(spot, name) => if seated.swap_remove((spot, name)) is some(player) {
        state.leave(edit tx, Occupant { table: tables[spot], player })
        alone[spot].leave(player)
      } else {
        seated[(spot, name)] = alone[spot].join(name.name)
        _ = state.join(edit tx, tables[spot], name.name)
      }
      :types(spot, _, command) | :all_type(spot, command) => for (at, name), player in seated {
        if at != spot or (step is :types(_, typist, _) and typist != name) { continue }
        state.obey(edit tx, Occupant { table: tables[spot], player }, command)
        alone[spot].obey(player, command)
      }
    }

    mail = List.filled_by(3, spot => alone[spot].take_mail())

    // The opening ends as two of the tables deal a word, while the third still waits for START.
    if number == opening.size - 1 {
      has_dealt = mail.map(items => items.any(item => item.text.contains("The secret word is ")))
      expect has_dealt == [true, true, false]
    }

    for (spot, _), player in seated {
      due = mail[spot].filter(item => item.to == player).map(item => "{item.text}\n").join("")
      expect state.take_outbox(Occupant { table: tables[spot], player }).text() == due
    }
  }
}
