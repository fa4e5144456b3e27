// LAST, which shows the table's last finished round again.
part of game

// A round as it ended, which was `number` of its game's `rounds`.
type Finished { round: Round, number: Size, rounds: Size }

// Call this once the round has been scored, since that's what counts it.
fn Game.keep_for_last(edit self, round: Round) {
  scores = @current_scores()
  @last_round = Frozen.of(Finished { round, number: scores.played, rounds: scores.rounds })
}

// The last round's ending, which holds its secrets only if this player had a role in it.
fn Game.recap(self, player: Player) -> Text {
  last = @last_round else return wording.no_last_round
  wording.recap(last.round, last.number, last.rounds, player)
}
