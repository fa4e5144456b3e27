test "an outbox stops growing at its limit, and other players still get their mail" {
  var state = State { game: Game(3s, seed: 1) }, tx = Tx.for_test()
  slow = state.game.join("slow")
  quick = state.game.join("quick")
  for player in [slow, quick] { state.outboxes.put(player.id, Outbox {}) }
  for _ in 0..1000 {
    state.game.obey(slow, :help)
    state.deliver_mail(edit tx)
  }

  _ = state.game.join("late")
  state.outboxes.put(2, Outbox {})
  state.deliver_mail(edit tx)
  outbox = state.outboxes.at(slow.id)
  expect outbox.has_overflowed and outbox.text.size <= max_outbox_size
  expect not outbox.text.contains("late sits down.")
  expect state.outboxes.at(quick.id).text.contains("late sits down.")
}
