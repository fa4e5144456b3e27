// The lemmas for secrecy.stet, one for each of Game's steps. Nothing here runs.
part of game

// What's put into words.

proof fn situation_hides(one: Game, other: Game, reader: Player) {
  require one.looks_like(other), one.on_show_to(reader) == other.on_show_to(reader)
  claim one.situation(reader) == other.situation(reader)
}

proof fn current_wait_hides(one: Game, other: Game) {
  require one.is_settled(), other.is_settled(), one.looks_like(other)
  claim identical(one.current_wait(), other.current_wait())
}

proof fn who_hides(one: Game, other: Game) {
  require one.looks_like(other)
  claim one.who_is_here() == other.who_is_here()
}

proof fn role_hides(one: Round, other: Round, reader: Player) {
  require one.looks_like(other)
  require one.may_guess_as_hole(reader) == other.may_guess_as_hole(reader)
  claim wording.role(one, reader) == wording.role(other, reader)
}

proof fn screen_hides(one: Round, other: Round, reader: Player, pace: Duration) {
  require one.looks_like(other)
  require reader != one.hole
    or (one.swallowed() == other.swallowed()
      and one.may_guess_as_hole(reader) == other.may_guess_as_hole(reader))
  claim wording.screen(one, reader, pace) == wording.screen(other, reader, pace)

  alike_rounds_end_alike(one, other)
}

proof fn ending_hides(one: Round, other: Round, reader: Player) {
  require one.looks_like(other), not one.has_role(reader)
  claim wording.ending(one, reader) == wording.ending(other, reader)

  alike_rounds_end_alike(one, other)
}

// The end of a phase.

proof fn score_hides(one: Game, other: Game, round: Round, other_round: Round, reader: Player) {
  require one.looks_like(other), round.looks_like(other_round)
  require round.is_over(), other_round.is_over()
  claim if one.scored(round) returns a and other.scored(other_round) returns b {
    hides(one, other, a, b, reader, true)
  }

  alike_rounds_end_alike(round, other_round)
}

proof fn keep_hides(one: Game, other: Game, round: Round, other_round: Round, reader: Player) {
  require one.looks_like(other), round.looks_like(other_round)
  claim if one.kept_for_last(round) returns a and other.kept_for_last(other_round) returns b {
    hides(one, other, a, b, reader, true)
  }
}

proof fn result_hides(one: Game, other: Game, reader: Player) {
  require one.looks_like(other)
  claim if one.told_result() returns a and other.told_result() returns b {
    hides(one, other, a, b, reader, true)
  }
}

proof fn new_host_hides(one: Game, other: Game, reader: Player) {
  require one.looks_like(other)
  claim if one.hosted() returns a and other.hosted() returns b {
    hides(one, other, a, b, reader, true)
  }
}

proof fn finish_hides(one: Game, other: Game, round: Round, other_round: Round, reader: Player) {
  require one.scores is not none
  require one.looks_like(other),
    round.looks_like(other_round),
    round.is_over(),
    other_round.is_over()
  claim if one.finished(round) returns a and other.finished(other_round) returns b {
    hides(one, other, a, b, reader, not round.has_role(reader))
  }

  alike_rounds_end_alike(round, other_round)
  if not round.has_role(reader) { ending_hides(round, other_round, reader) }

  told = one.told_ending(round)
  other_told = other.told_ending(other_round)
  prove hides(one, other, told, other_told, reader, not round.has_role(reader))
  new_host_hides(told, other_told, reader)
  score_hides(told.hosted(), other_told.hosted(), round, other_round, reader)
  scored = told.hosted().scored(round)
  other_scored = other_told.hosted().scored(other_round)
  keep_hides(scored, other_scored, round, other_round, reader)
  result_hides(scored.kept_for_last(round), other_scored.kept_for_last(other_round), reader)
}

proof fn settle_hides(one: Game, other: Game, reader: Player) {
  require one.looks_like(other), one.is_sound(), other.is_sound()
  claim if one.settled() returns a and other.settled() returns b {
    hides(one, other, a, b, reader, not has_played_out(one, a, reader))
  }

  if one.phase is :falling(round) and other.phase is :falling(other_round) {
    alike_rounds_end_alike(round, other_round)
    if round.is_over() { finish_hides(one, other, round, other_round, reader) }
  }
}

// A wait holds no secrets. Only a player who is told alone can be told of a round.
proof fn report_hides(one: Game, other: Game, before: Wait?, occasion: Occasion, reader: Player) {
  require one.is_settled(), other.is_settled(), one.looks_like(other)
  claim if one.reported(before, occasion) returns a and other.reported(before, occasion) returns b {
    is_told_alone = occasion is :arrival(_) | :question(_)
    hides(
      one,
      other,
      a,
      b,
      reader,
      not is_told_alone or one.on_show_to(reader) == other.on_show_to(reader),
    )
  }

  if one.on_show_to(reader) == other.on_show_to(reader) { situation_hides(one, other, reader) }
}

// Coming and going.

proof fn seat_hides(one: Game, other: Game, name: Text, reader: Player) {
  require one.looks_like(other)
  claim if one.seated(name) returns (a, player) and other.seated(name) returns (b, other_player) {
    player == other_player and hides(one, other, a, b, reader, true)
  }

  if one.seated(name) returns (a, _) and other.seated(name) returns (b, _) {
    prove a.looks_like(b)
    who_hides(a, b)
  }
}

proof fn join_hides(one: Game, other: Game, name: Text, reader: Player) {
  require one.is_settled(), other.is_settled(), one.looks_like(other)
  claim if one.after(:joins(name)) returns a and other.after(:joins(name)) returns b {
    hides(one, other, a, b, reader, one.on_show_to(reader) == other.on_show_to(reader))
  }

  current_wait_hides(one, other)
  seat_hides(one, other, name, reader)
  if one.seated(name) returns (a, player) and other.seated(name) returns (b, _) {
    settle_hides(a, b, reader)
    prove a.settled().on_show_to(reader) == one.on_show_to(reader)
    prove b.settled().on_show_to(reader) == other.on_show_to(reader)
    prove not has_played_out(a, a.settled(), reader)
    report_hides(a.settled(), b.settled(), one.current_wait(), :arrival(player), reader)
  }
}

proof fn unseat_hides(one: Game, other: Game, player: Player, reader: Player) {
  require one.looks_like(other)
  claim if one.unseated(player) returns a and other.unseated(player) returns b {
    hides(one, other, a, b, reader, true)
  }
}

proof fn leave_hides(one: Game, other: Game, player: Player, reader: Player) {
  require one.is_settled(), other.is_settled(), one.looks_like(other)
  claim if one.after(:leaves(player)) returns a and other.after(:leaves(player)) returns b {
    hides(one, other, a, b, reader, not has_played_out(one, a, reader))
  }

  current_wait_hides(one, other)
  unseat_hides(one, other, player, reader)
  a = one.unseated(player)
  b = other.unseated(player)
  settle_hides(a, b, reader)
  report_hides(a.settled(), b.settled(), one.current_wait(), :departure, reader)
}

// Commands.

proof fn wake_hides(one: Game, other: Game, player: Player, reader: Player) {
  require one.looks_like(other)
  claim if one.woken(player) returns a and other.woken(player) returns b {
    hides(one, other, a, b, reader, true)
      and identical(a.phase, one.phase)
      and identical(b.phase, other.phase)
  }
}

proof fn look_hides(one: Game, other: Game, player: Player, reader: Player) {
  require one.looks_like(other)
  claim if one.carried_out(player, :look) returns a and other.carried_out(player, :look) returns b {
    hides(
      one,
      other,
      a,
      b,
      reader,
      one.look_by(reader, :types(player, :look)) == other.look_by(reader, :types(player, :look)),
    )
  } by {
    cases reader == player, one.look_by(player, :types(player, :look)) is none
  }

  if one.phase is :falling(round) and other.phase is :falling(other_round) {
    alike_rounds_end_alike(round, other_round)
    prove round.watcher_stake() == other_round.watcher_stake()
  }
}

proof fn hole_guess_hides(
  one: Game,
  other: Game,
  player: Player,
  text: Text,
  other_text: Text,
  reader: Player,
) {
  require one.looks_like(other)
  require commands_look_alike(one, other, player, :guess(text), :guess(other_text), reader)
  require one.phase is :falling(round) and player == round.hole
  claim if one.carried_out(player, :guess(text)) returns a
      and other.carried_out(player, :guess(other_text)) returns b {
    hides(one, other, a, b, reader, one.on_show_to(reader) == other.on_show_to(reader))
  } by {
    cases reader == player, one.verdict(player, text) is none
  }

  if one.phase is :falling(round) and other.phase is :falling(other_round) {
    alike_rounds_end_alike(round, other_round)
  }
}

proof fn miss_hides(game: Game, hole: Player, guess: Text, reader: Player) {
  require game.phase is :falling(round) and hole == round.hole and not round.is_over()
  require game.verdict(hole, guess) == false
  claim if game.carried_out(hole, :guess(guess)) returns a
      and game.carried_out(hole, :lean) returns b {
    hides(game, game, a, b, reader, reader != hole)
      and a.phase is :falling(round)
      and not round.is_over()
  }
}

proof fn watcher_guess_hides(
  one: Game,
  other: Game,
  player: Player,
  text: Text,
  other_text: Text,
  reader: Player,
) {
  require one.looks_like(other)
  require commands_look_alike(one, other, player, :guess(text), :guess(other_text), reader)
  require one.phase is :falling(round) and player != round.hole
  claim if one.carried_out(player, :guess(text)) returns a
      and other.carried_out(player, :guess(other_text)) returns b {
    hides(one, other, a, b, reader, true)
  } by {
    cases reader == player, one.verdict(player, text) is none
  }

  if one.phase is :falling(round) and other.phase is :falling(other_round) {
    alike_rounds_end_alike(round, other_round)
    if reader == player and one.verdict(player, text) is not none {
      guess = words.parse_guess(text) else ""
      prove round.is_word(guess) == other_round.is_word(guess)
      prove round.watchers.get(player) == other_round.watchers.get(player)
      prove round.watchers.get(player) is some(:looked(_))
    }
  }
}

proof fn last_hides(one: Game, other: Game, player: Player, reader: Player) {
  require one.looks_like(other)
  claim if one.carried_out(player, :last) returns a and other.carried_out(player, :last) returns b {
    hides(
      one,
      other,
      a,
      b,
      reader,
      identical(
        one.recalled_by(reader, :types(player, :last)),
        other.recalled_by(reader, :types(player, :last)),
      ),
    )
  }

  if one.last_round is some(last)
      and other.last_round is some(other_last)
      and not last.round.has_role(player) {
    ending_hides(last.round, other_last.round, player)
  }
}

proof fn carry_out_hides(
  one: Game,
  other: Game,
  player: Player,
  command: Command,
  other_command: Command,
  reader: Player,
) {
  require one.looks_like(other),
    commands_look_alike(one, other, player, command, other_command, reader)
  claim if one.carried_out(player, command) returns a
      and other.carried_out(player, other_command) returns b {
    hides(one, other, a, b, reader, earns_same_by(one, other, :types(player, command), reader))
  } by {
    cases command
  }

  if one.phase is :falling(round) and other.phase is :falling(other_round) {
    alike_rounds_end_alike(round, other_round)
  }

  if command is :look { look_hides(one, other, player, reader) }
  if command is :last { last_hides(one, other, player, reader) }
  if command is :guess(text)
      and other_command is :guess(other_text)
      and one.phase is :falling(round) {
    if player == round.hole {
      hole_guess_hides(one, other, player, text, other_text, reader)
    } else {
      watcher_guess_hides(one, other, player, text, other_text, reader)
    }
  }
}

proof fn obey_hides(
  one: Game,
  other: Game,
  player: Player,
  command: Command,
  other_command: Command,
  reader: Player,
) {
  require one.is_settled(),
    other.is_settled(),
    one.looks_like(other),
    commands_look_alike(one, other, player, command, other_command, reader)
  claim if one.after(:types(player, command)) returns a
      and other.after(:types(player, other_command)) returns b {
    earns_same = earns_same_by(one, other, :types(player, command), reader)
    hides(one, other, a, b, reader, earns_same and not has_played_out(one, a, reader))
  }

  current_wait_hides(one, other)
  wake_hides(one, other, player, reader)
  carry_out_hides(one.woken(player), other.woken(player), player, command, other_command, reader)
  a = one.woken(player).carried_out(player, command)
  b = other.woken(player).carried_out(player, other_command)
  settle_hides(a, b, reader)
  occasion: Occasion = if command is :who { :question(player) } else { :other }
  report_hides(a.settled(), b.settled(), one.current_wait(), occasion, reader)
}

// Beats.

proof fn wait_hides(one: Game, other: Game, draft: Draft, other_draft: Draft, reader: Player) {
  require one.is_settled(), other.is_settled(), one.looks_like(other)
  require one.phase == :writing(draft), other.phase == :writing(other_draft), draft.star is none
  claim if one.waited_on(draft) returns a and other.waited_on(other_draft) returns b {
    hides(one, other, a, b, reader, true)
  }
}

proof fn light_hides(one: Game, other: Game, reader: Player) {
  require one.is_settled(), other.is_settled(), one.looks_like(other)
  require one.phase is :writing(draft) and draft.star is not none
  claim if one.lit() returns a and other.lit() returns b {
    hides(one, other, a, b, reader, a.on_show_to(reader) == b.on_show_to(reader))
  }

  if one.lit() returns a and other.lit() returns b {
    prove a.looks_like(b)
    if a.phase is :falling(round)
        and b.phase is :falling(other_round)
        and a.on_show_to(reader) == b.on_show_to(reader) {
      role_hides(round, other_round, reader)
      screen_hides(round, other_round, reader, one.pace)
      if a.seating.has(reader) {
        prove a.can_show(round) and b.can_show(other_round)
        prove a.seating.everyone().has(reader) and b.seating.everyone().has(reader)
        prove a.pace == one.pace and b.pace == one.pace
        prove wording.screen(round, reader, a.pace) returns _
        prove wording.screen(other_round, reader, b.pace) returns _
        prove wording.role(round, reader) returns _
        prove wording.role(other_round, reader) returns _
      }
    }
  }
}

proof fn writing_hides(one: Game, other: Game, reader: Player) {
  require one.is_settled(), other.is_settled(), one.looks_like(other), one.phase is :writing(_)
  claim if one.advanced() returns a and other.advanced() returns b {
    hides(one, other, a, b, reader, a.on_show_to(reader) == b.on_show_to(reader))
  }

  if one.phase is :writing(draft) and other.phase is :writing(other_draft) {
    if draft.star is none {
      wait_hides(one, other, draft, other_draft, reader)
    } else {
      light_hides(one, other, reader)
    }
  }
}

proof fn fall_hides(one: Game, other: Game, reader: Player) {
  require one.is_settled(), other.is_settled(), one.looks_like(other), one.phase is :falling(_)
  claim if one.advanced() returns a and other.advanced() returns b {
    hides(one, other, a, b, reader, a.on_show_to(reader) == b.on_show_to(reader))
  }

  if one.advanced() returns a and other.advanced() returns b {
    prove a.looks_like(b)
    if a.phase is :falling(round) and b.phase is :falling(other_round) {
      alike_rounds_end_alike(round, other_round)
      if a.on_show_to(reader) == b.on_show_to(reader) {
        screen_hides(round, other_round, reader, one.pace)
      }
    }
  }
}

proof fn advance_hides(one: Game, other: Game, reader: Player) {
  require one.is_settled(), other.is_settled(), one.looks_like(other)
  claim if one.advanced() returns a and other.advanced() returns b {
    hides(one, other, a, b, reader, a.on_show_to(reader) == b.on_show_to(reader))
  }

  match one.phase {
    :gathering | :waiting | :resting(_) => {}
    :writing(_) => writing_hides(one, other, reader)
    :falling(_) => fall_hides(one, other, reader)
  }
}

proof fn count_down_hides(one: Game, other: Game, reader: Player) {
  require one.is_settled(), other.is_settled(), one.looks_like(other)
  claim if one.counted_down() returns a and other.counted_down() returns b {
    hides(one, other, a, b, reader, a.on_show_to(reader) == b.on_show_to(reader))
  }

  if one.counted_down() returns a and other.counted_down() returns b {
    prove a.looks_like(b)
    if a.on_show_to(reader) == b.on_show_to(reader) { situation_hides(a, b, reader) }
  }
}

proof fn beat_hides(one: Game, other: Game, reader: Player) {
  require one.is_settled(), other.is_settled(), one.looks_like(other)
  claim if one.after(:beat) returns a and other.after(:beat) returns b {
    hides(
      one,
      other,
      a,
      b,
      reader,
      a.on_show_to(reader) == b.on_show_to(reader) and not has_played_out(one, a, reader),
    )
  }

  current_wait_hides(one, other)
  advance_hides(one, other, reader)
  settle_hides(one.advanced(), other.advanced(), reader)
  a = one.advanced().settled()
  b = other.advanced().settled()
  before = one.current_wait()
  report_hides(a, b, before, :other, reader)
  count_down_hides(a.reported(before, :other), b.reported(before, :other), reader)
}
