// A game's scores, and its end.
part of game

// The first deal of a game begins its scores, so every round has some.
fn Game.current_scores(self) -> edit Scores {
  @scores else panic("a round was dealt without a score")
}

fn Game.score(edit self, round: Round) {
  proved require round.is_over()

  @current_scores().add_round(round.payouts())
}

fn Game.tell_standings(edit self) { @tell_everyone(wording.standings(@current_scores())) }

fn Game.end_game(edit self) {
  @tell_everyone(wording.game_over(@current_scores()))
  @scores = none
  if edit @party is some(party) { party.end_game() }
}
