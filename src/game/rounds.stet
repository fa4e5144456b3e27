// The course of a round: dealing its word, waiting for the clue, lighting the star, letting its
// letters fall, and finishing it.
part of game

const writing_beats = 30
const hurry_beats = 7  // The writer is warned when this many are left.

// A star that's ready is lit on the next beat, so that its first letter takes as long as the rest.
type Draft { writer: Player, word: Text, beats_left: Size = writing_beats, star: Star? = none }

fn Game.deal(edit self) {
  proved require @is_settled() and @phase is :resting(_)
  claim @is_settled() and @keeps_scores_of(old self)
  claim @phase is :writing(draft) and draft.writer == old @seating.present()[0]
  claim @seating == old @seating
  claim never panics
  claim @scores is some(scores)
    and @has_sent(old self, reader => [wording.heading(scores), @situation(reader)])

  writer = @seating.next_writer()
  word = @deck.draw(edit @rng)
  @phase = :writing(Draft { writer, word })
  scores = @scores else Scores(@seating.present().size)
  @tell_everyone(wording.heading(scores))
  @scores = scores
  @tell_situations()
}

fn Game.wait_on(edit self, draft: Draft) {
  proved require @is_settled() and @phase == :writing(draft) and draft.star is none
  claim @is_sound() and @beats_to_deal() < old @beats_to_deal()
  claim @phase is not :falling(_) and (@phase is not :gathering or @is_settled())
  claim identical(@scores, old @scores) and @seating.everyone() == old @seating.everyone()
  claim never panics

  beats_left = draft.beats_left - 1
  if beats_left == 0 {
    @seating.set_away(draft.writer, true)
    @tell_apart(draft.writer, wording.time_is_up, wording.wrote_nothing(draft.writer))
    return @choose_wait()
  }

  if beats_left == hurry_beats { @tell(draft.writer, wording.hurry(@pace * beats_left)) }
  @phase = :writing(Draft { ..draft, beats_left })
}

// The other roles are only given now, so someone who came or went during the writing is no trouble.
fn Game.light(edit self, draft: Draft, star: Star) {
  proved require @is_settled() and @phase == :writing(draft) and draft.star == star
  claim @is_settled() and @beats_to_deal() < old @beats_to_deal()
  claim identical(@scores, old @scores) and @seating.everyone() == old @seating.everyone()
  claim @phase is :falling(round) and @can_show(round) and @has_sent(old self, reader => [
    "\n{wording.role(round, reader)}",
    wording.screen(round, reader, @pace),
  ])
  claim @phase is :falling(round)
    and every reader in @seating.everyone() { wording.role(round, reader) returns _ }

  // Everyone who is present gets a role, and the line picks the black hole.
  claim @phase is :falling(round)
    and round.writer == draft.writer
    and Seating.pick_hole returned round.hole
    and every player in @seating.present() { round.has_role(player) }

  // The round is played for the word that was dealt, with the star that was wound.
  claim @phase is :falling(round)
    and round.remains() == star.remains()
    and every guess: Text { round.is_word(guess) == words.is_match(guess, draft.word) }

  hole = @seating.pick_hole(draft.writer)

  // The writer is about to go to the back of the line.
  ahead_of_hole = @seating.ahead_of(hole).filter(player => player != draft.writer)
  round = Round(draft.writer, hole, @seating.present(), ahead_of_hole, draft.word, star)
  proof seating.has_a_third(@seating, draft.writer, hole)
  prove not round.is_over()
  prove every watcher, _ in round.watchers { @seating.has(watcher) }
  @phase = :falling(round)
  @tell_roles(round)
}

fn Game.tell_roles(edit self, round: Round) {
  claim @can_show(round) and @sends(old self, reader => [
    "\n{wording.role(round, reader)}",
    wording.screen(round, reader, @pace),
  ])
  claim every reader in @seating.everyone() { wording.role(round, reader) returns _ }

  @mail.append(to_each(@seating.everyone(), player => "\n{wording.role(round, player)}"))
  @mail.append(to_each(@seating.everyone(), player => wording.screen(round, player, @pace)))
}

fn Game.let_fall(edit self) {
  proved require @is_settled() and @phase is :falling(_)
  claim @is_sound() and @phase is :falling(_) and @beats_to_deal() < old @beats_to_deal()
  claim @phase is :falling(round)
    and if round.is_over() {
      @mail == old @mail
    } else {
      @can_show(round) and @has_sent(old self, reader => [wording.screen(round, reader, @pace)])
    }

  :falling(round) = edit @phase else panic("no star is lit")

  // allow(slow-guard): it counts one clue's letters and one table's watchers, once a beat.
  round.beat(@rng.below(1 << 40))
  if round.is_over() { return }
  @mail.append(to_each(@seating.everyone(), player => wording.screen(round, player, @pace)))
}

fn Game.finish(edit self, round: Round) {
  proved require round.is_over() and @scores is not none
  claim never panics except [Scores.add_round, Scores.standings]

  @tell_ending(round)
  @tell_if_gone(round.hole)
  @replace_absent_host()
  @score(round)
  @keep_for_last(round)
  if @current_scores().is_final() { @end_game() } else { @tell_standings() }
}

fn Game.tell_ending(edit self, round: Round) {
  claim @sends(old self, reader => [wording.ending(round, reader)])
  claim every reader in @seating.everyone() { wording.ending(round, reader) returns _ }

  @mail.append(to_each(@seating.everyone(), player => wording.ending(round, player)))
}
