// The players' moves: the writer's clue, a watcher's look and guess, and the black hole's guess
// and lean.
part of game

fn Game.write_clue(edit self, player: Player, text: Str) {
  claim if (old self).is_sound() { @is_in_step_with(old self) }

  :writing(draft) = @phase else return @tell(player, wording.not_writing)
  if draft.writer != player { return @tell(player, wording.not_writing) }
  if draft.star is not none { return @tell(player, wording.already_wound) }
  star = Star(text) catch fault { return @tell(player, wording.clue_fault(fault)) }
  if words.gives_away(text, draft.word) { return @tell(player, wording.clue_spells_word) }
  @phase = :writing(Draft { ..draft, star })
  @tell_everyone(wording.winding(player))
}

fn Game.look(edit self, player: Player) fails Refusal {
  claim if (old self).is_sound() { @is_in_step_with(old self) }

  :falling(round) = edit @phase else fail :round_is_over
  remains = round.look(player)
  stake = round.watcher_stake()
  @tell_apart(player, wording.look(remains, stake), wording.looked(player, stake))
}

fn Game.guess(edit self, player: Player, text: Str) fails Refusal {
  claim if (old self).is_sound() { @is_in_step_with(old self) }
  claim if fails { identical(self, old self) }

  // Only a watcher who guesses learns whether they were right.
  claim if (old self).verdict(player, text) is some(is_right)
      and @phase is :falling(round)
      and player != round.hole
      and succeeds {
    round.watchers.get(player) is some(:answered(answer))
      and answer.is_right == is_right
      and @has_sent(old self, reader => {
        if reader == player { [wording.verdict(answer)] } else { ["{player.name} has answered."] }
      })
  }

  :falling(round) = edit @phase else fail :round_is_over
  guess = words.parse_guess(text) else return @tell(player, wording.not_one_word)
  if player == round.hole {
    // The table sees a miss only as a lean.
    if not round.guess_as_hole(player, guess).is_right {
      @tell(player, wording.hole_missed)
      @lean(player)
    }
  } else {
    answer = round.guess(player, guess)
    @tell_apart(player, wording.verdict(answer), wording.answered(player))
  }
}

fn Game.lean(edit self, player: Player) fails Refusal {
  claim if (old self).is_sound() { @is_in_step_with(old self) }

  :falling(round) = edit @phase else fail :round_is_over
  if round.lean(player) {
    @tell_everyone(wording.leaned)
  } else {
    @tell(player, wording.lean_too_soon)
  }
}
