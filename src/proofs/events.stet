// What the proofs share. A claim can't call a method that edits, so each of Game's events and steps
// has a version here that returns the changed Game. Nothing here runs.
part of game

// Every way to change a Game, but for taking its mail. Add a case for each new one.
pub type Event = joins(name: Text) | leaves(Player) | types(Player, Command) | beat

fn Game.after(take self, event: Event) -> Game {
  proved require @is_settled()

  match event {
    :joins(name) => _ = @join(name) catch _ {}
    :leaves(player) => @leave(player)
    :types(player, command) => @obey(player, command)
    :beat => @beat()
  }

  self
}

// The steps that events are made of.

fn Game.seated(take self, name: Text) -> (Game, Player) fails JoinRefusal {
  player = @seat(name)
  (self, player)
}

fn Game.unseated(take self, player: Player) -> Game {
  @unseat(player)
  self
}

fn Game.woken(take self, player: Player) -> Game {
  @wake(player)
  self
}

fn Game.carried_out(take self, player: Player, command: Command) -> Game {
  @carry_out(player, command)
  self
}

fn Game.advanced(take self) -> Game {
  proved require @is_settled()

  @advance()
  self
}

fn Game.waited_on(take self, draft: Draft) -> Game {
  proved require @is_settled() and @phase == :writing(draft) and draft.star is none

  @wait_on(draft)
  self
}

fn Game.lit(take self) -> Game {
  proved require @is_settled()

  if copy @phase is :writing(draft) and draft.star is some(star) { @light(draft, star) }
  self
}

fn Game.settled(take self) -> Game {
  proved require @is_sound()

  @settle()
  self
}

fn Game.reported(take self, before: Wait?, occasion: Occasion) -> Game {
  proved require @is_settled()

  @report(before, occasion)
  self
}

fn Game.counted_down(take self) -> Game {
  proved require @is_settled()

  @count_down()
  self
}

fn Game.finished(take self, round: Round) -> Game {
  proved require round.is_over() and @scores is not none

  @finish(round)
  self
}

fn Game.told_ending(take self, round: Round) -> Game {
  @tell_ending(round)
  @tell_if_gone(round.hole)
  self
}

fn Game.hosted(take self) -> Game {
  @replace_absent_host()
  self
}

fn Game.scored(take self, round: Round) -> Game {
  proved require round.is_over()

  @score(round)
  self
}

fn Game.kept_for_last(take self, round: Round) -> Game {
  @keep_for_last(round)
  self
}

fn Game.told_result(take self) -> Game {
  if @current_scores().is_final() { @end_game() } else { @tell_standings() }
  self
}
