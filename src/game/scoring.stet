// A game's scores, and its end.
part of game

// Counts a finished round in the scores, and keeps it for LAST.
fn Game.score(edit self, round: Round) {
  proved require round.is_over()

  edit scores = @scores else panic("a round was dealt without a score")
  scores.add_round(round.payouts())
  @last_round = Frozen.of(Finished { round, number: scores.played, rounds: scores.rounds })
  if scores.is_final() {
    @tell_everyone(wording.game_over(scores))
    @scores = none
    if edit @party is some(party) { party.end_game() }
  } else {
    @tell_everyone(wording.standings(scores))
  }

  @break_or_rest()
}
