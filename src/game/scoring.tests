test "four players play eight rounds, the best one wins, and the next game starts from nothing" {
  var game = dealt_game()
  for _ in 0..8 { game.play_round(ann) }

  // In each lap, ann wins 55 as the black hole, and as a watcher when wren and bob write.
  expect game.heard(hal).contains("""
    === Game over: ann wins! ===
    Scores: ann 330, bob 110, wren 110, hal 0.

    The next round begins in 15s.

    === Round 1 of 8 ===
    """)
  expect not game.say(hal, "who").contains("Scores")
}

test "those who tie for the most points share the win" {
  var game = dealt_game()
  for turn in 0..8 {
    game.play_round(if turn < 4 { ann } else { wren })
  }

  expect game.heard(hal).contains("=== Game over: ann and wren share the win! ===")
}

test "a player who drops keeps their points, unless the table empties" {
  var game = dealt_game()
  game.play_round(ann)
  game.leave(ann)
  again = game.join("ann")
  expect game.heard(again).contains("Scores: ann 55, wren 55, bob 0, hal 0.")
  for player in [wren, hal, again, bob] { game.leave(player) }
  newcomer = game.join("ann")
  expect not game.heard(newcomer).contains("Scores")
}

// A plain scorekeeper, written from README.md, for clues of ten letters.
type Ledger {
  totals: Map<Text, Int> = Map(),
  rounds_left: Int = 0,
  fallen: Int = 0,
  won: Map<Player, Int> = Map(),  // in this round, by each player with a role
  stakes: Map<Player, Int> = Map(),
  has_guessed: Set<Player> = Set(),
}

fn Ledger.note(edit self, act: Act, writer: Player, hole: Player) {
  if act is :beat { @fallen = min(@fallen + 1, 10) }
  :types(player, line) = act else return
  if player == writer or not @won.has(player) { return }
  if line is :look and player != hole { _ = @stakes.get_or_insert(player, 10 + 9 * @fallen) }
  if line is not :right_guess | :wrong_guess { return }
  stake = if player == hole { 100 - 9 * @fallen } else { @stakes.get(player) else return }
  if not @has_guessed.add(player) or line is :wrong_guess { return }
  @won[player] = stake
  if player != hole { @won[writer] = max(@won[writer], stake) }
}

// Adds up a finished round, and returns the scores as the table should announce them.
fn Ledger.close_round(edit self) -> Text {
  for player, points in @won { @totals.get_or_insert(player.name, 0) += points }
  self = Ledger { totals: @totals, rounds_left: @rounds_left - 1 }
  best_first = @totals.keys().sorted().sorted_by(name => -@totals[name])
  "Scores: {best_first.map(name => "{name} {@totals[name]}").join(", ")}."
}

test "over whole games, the announced scores are what a plain scorekeeper gets" (turns: Turns) {
  var table = Table { game: new_game(each(false, true)) }, ledger = Ledger {}
  for step in [turns, turns, turns, turns].flat_map(lap => steps_of(lap)) {
    for act in table.game.acts_for(step) {
      before = copy table.game.phase
      mail = table.act(act)
      present = table.game.seating.present()
      match (before, table.game.phase) {
        (:resting(_), :writing(_)) => if ledger.rounds_left == 0 {
          ledger = Ledger { rounds_left: present.size * if present.size < 5 { 2 } else { 1 } }
        }
        (:writing(_), :falling(_)) => ledger.won = Map.of(present, player => (player, 0))
        (:falling(round), after) => {
          ledger.note(act, round.writer, round.hole)
          if after is not :falling(_) {
            scores = ledger.close_round()
            for player in table.game.seating.everyone() {
              heard = mail.filter(item => item.to == player).map(item => item.text).join("\n")
              expect heard.lines().has(scores)
              expect heard.contains("Game over") == (ledger.rounds_left == 0)
            }
          }
        }
        else => {}
      }

      if table.game.seating.everyone().is_empty() { ledger = Ledger {} }
    }
  }
}
