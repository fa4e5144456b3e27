// One round, from the moment that the star is lit. The word and the star are private to this
// module, so a player can only read them through a method that checks who is asking.
import ./player { Player }
import ./star { Mark, Star }
import ./words

pub const min_pay = 10
pub const max_pay = 100

// How long the round goes on after the last letter has fallen.
pub const last_call_beats = 5

// `stake` is what the guess pays if it's right.
pub data Answer { guess: Text, stake: Int, is_right: Bool }

pub type Watch = holding | looked(stake: Int) | answered(Answer) | gone

pub type Refusal =
  | round_is_over
  | not_watching
  | not_the_hole
  | already_looked
  | look_first
  | already_guessed

// What a finished round shows to those who played it.
pub data Reveal { word: Text, clue: Text, hole_answer: Answer? }

pub type Round {
  pub readonly writer: Player,
  pub readonly hole: Player,
  pub readonly watchers: Map<Player, Watch>,
  // Those who stood before the black hole in the line to write. WHO goes on listing it behind them
  // if it gives up its seat, since nobody may learn of that until the round ends.
  pub readonly ahead_of_hole: List<Player>,
  word: Text,
  star: Star,
  last_call: Size = last_call_beats,
  hole_answer: Answer? = none,
  has_leaned: Bool = false,  // since the last beat
}
  // Nobody has two roles, so nobody reads both sides of the clue.
  claim @writer != @hole and not @watchers.has(@writer) and not @watchers.has(@hole)

// Each of `players` who has no other role watches.
pub fn Round.new(
  writer: Player,
  hole: Player,
  players: [Player],
  take ahead_of_hole: List<Player>,
  word: Str,
  star: Star,
) -> Round {
  require writer != hole
  claim result.writer == writer and result.hole == hole and result.ahead_of_hole == ahead_of_hole
  claim result.word == word and identical(result.star, star)

  // Every other player has their look and their guess to come, and nobody else has a role.
  claim every player: Player {
    if players.has(player) and player != writer and player != hole {
      result.watchers.get(player) == Watch.holding
    } else {
      not result.watchers.has(player)
    }
  }

  claim if players.all(player => players.count_of(player) == 1) {
    result.watchers.keys() == players.filter(player => player != writer and player != hole)
  }

  claim result.hole_answer is none and not result.has_leaned
  claim result.beats_left() == star.left() + last_call_beats

  var watchers = Map<Player, Watch>()
  for player in players {
    if player != writer and player != hole { watchers[player] = :holding }
  }

  Round { writer, hole, watchers, ahead_of_hole, word, star }
}

// A right answer is paid for the share of the clue that its player did without.
pub fn pay(unseen: Int, letters: Int) -> Int {
  require 0 <= unseen <= letters and star.min_letters <= letters <= star.max_letters
  claim min_pay <= result <= max_pay

  min_pay + (max_pay - min_pay) * unseen / letters
}

pub proof fn holding_off_pays_more(sooner: Int, later: Int, letters: Int) {
  require 0 <= sooner < later <= letters and star.min_letters <= letters <= star.max_letters

  claim pay(sooner, letters) < pay(later, letters)
}

pub fn Watch.is_waiting(self) -> Bool { self is :holding | :looked(_) }

pub fn Answer.points(self) -> Int {
  if @is_right { @stake } else { 0 }
}

pub fn Watch.points(self) -> Int {
  if self is :answered(answer) { answer.points() } else { 0 }
}

pub fn Round.letters(self) -> Int { @star.size() }

pub fn Round.letters_left(self) -> Int { @star.left() }

pub fn Round.beats_left(self) -> Int { @star.left() + @last_call }

pub fn Round.waiting(self) -> Int { @watchers.count((_, watch) => watch.is_waiting()) }

pub fn Round.has_hole_won(self) -> Bool { @hole_answer is some(answer) and answer.is_right }

// A miss by the black hole mustn't shorten the last call, since that would give the miss away.
pub fn Round.is_over(self) -> Bool {
  claim result
    == ((@hole_answer is some(answer) and answer.is_right)
      or (@star.left() == 0 and @last_call == 0)
      or every _, watch in @watchers { watch is :answered(_) | :gone })

  @has_hole_won() or @beats_left() == 0 or @waiting() == 0
}

pub fn Round.has_role(self, player: Player) -> Bool {
  player == @writer or player == @hole or @watchers.has(player)
}

// What a watcher who looked now would be playing for.
pub fn Round.watcher_stake(self) -> Int { pay(@star.fallen(), @star.size()) }

// What the black hole would be playing for if it guessed now.
pub fn Round.hole_stake(self) -> Int { pay(@star.left(), @star.size()) }

// The fallen letters, which are for the black hole alone.
pub fn Round.swallowed_for(self, player: Player) -> List<Mark>? {
  claim if player == @hole { result == @star.swallowed() } else { result is none }

  if player == @hole { @star.swallowed() } else { none }
}

pub fn Round.reveal_for(self, player: Player) -> Reveal? {
  claim (result is not none)
    == (@is_over() and (player == @writer or player == @hole or @watchers.has(player)))
  claim if result is some(shown) {
    shown.word == @word and shown.clue == @star.clue and shown.hole_answer == @hole_answer
  }

  if not @is_over() or not @has_role(player) { return none }
  Reveal { word: @word, clue: @star.clue, hole_answer: @hole_answer }
}

// A letter falls, or the last call runs down.
pub fn Round.beat(edit self, dice: Size) {
  require not @is_over()
  claim @beats_left() == old @beats_left() - 1
  claim if old @star.left() > 0 { @watcher_stake() > old @watcher_stake() }
  claim @star.follows(old @star) and @star.left() == max(old @star.left() - 1, 0)
  claim identical(self, Round { ..old self, star: @star, last_call: @last_call, has_leaned: false })

  @has_leaned = false
  if @star.left() > 0 { @star.peel(dice) } else { @last_call -= 1 }
}

// Spends a watcher's look, which fixes their stake.
pub fn Round.look(edit self, player: Player) -> List<Mark> fails Refusal {
  claim succeeds == old (not @is_over() and @watchers.get(player) is some(:holding))
  claim if fails { identical(self, old self) }
  claim if fails why {
    why
      == if @is_over() {
        :round_is_over
      } else if @watchers.has(player) {
        :already_looked
      } else {
        :not_watching
      }
  }

  claim if succeeds { result == @star.remains() }
  claim if succeeds { @watchers.get(player) == Watch.looked(@watcher_stake()) }
  claim only_changes_watcher(old self, self, player)

  if @is_over() { fail :round_is_over }
  watch = @watchers.get(player) else fail :not_watching
  if watch is not :holding { fail :already_looked }
  @watchers[player] = :looked(@watcher_stake())
  @star.remains()
}

// Spends a watcher's guess.
pub fn Round.guess(edit self, player: Player, guess: Str) -> Answer fails Refusal {
  claim succeeds == old (not @is_over() and @watchers.get(player) is some(:looked(_)))
  claim if fails { identical(self, old self) }
  claim if fails why {
    why == match @watchers.get(player) {
      _ if @is_over() => :round_is_over
      some(:holding) => :look_first
      some(:answered(_)) => :already_guessed
      else => :not_watching
    }
  }

  claim if succeeds {
    result.is_right == words.is_match(guess, @word)
      and old @watchers.get(player) == Watch.looked(result.stake)
      and @watchers.get(player) == Watch.answered(result)
  }

  claim only_changes_watcher(old self, self, player)

  if @is_over() { fail :round_is_over }
  stake = match @watchers.get(player) else fail :not_watching {
    :looked(stake) => stake
    :holding => fail :look_first
    :answered(_) => fail :already_guessed
    :gone => fail :not_watching
  }

  answer = Answer { guess, stake, is_right: words.is_match(guess, @word) }
  @watchers[player] = :answered(answer)
  answer
}

pub fn Round.may_guess_as_hole(self, player: Player) -> Bool {
  player == @hole and @hole_answer is none
}

// Spends the black hole's guess.
pub fn Round.guess_as_hole(edit self, player: Player, guess: Str) -> Answer fails Refusal {
  claim succeeds == old (not @is_over() and player == @hole and @hole_answer is none)
  claim if fails { identical(self, old self) }
  claim if fails why {
    why
      == if @is_over() {
        :round_is_over
      } else if player == @hole {
        :already_guessed
      } else {
        :not_the_hole
      }
  }

  claim if succeeds {
    result.is_right == words.is_match(guess, @word) and result.stake == @hole_stake()
  }

  // No watcher's answer is touched. A hit ends the round, so those still waiting can't give one.
  claim if succeeds { identical(self, Round { ..old self, hole_answer: result }) }
  claim if succeeds { @is_over() == result.is_right }

  if @is_over() { fail :round_is_over }
  if player != @hole { fail :not_the_hole }
  if @hole_answer is not none { fail :already_guessed }
  answer = Answer { guess, stake: @hole_stake(), is_right: words.is_match(guess, @word) }
  @hole_answer = answer
  answer
}

// Returns whether the table should be told, which it is once a beat at most.
pub fn Round.lean(edit self, player: Player) -> Bool fails Refusal {
  claim succeeds == (player == @hole)
  claim if succeeds { result != old @has_leaned and @has_leaned }
  claim identical(self, Round { ..old self, has_leaned: @has_leaned })

  if player != @hole { fail :not_the_hole }
  not replace(edit @has_leaned, true)
}

// Stops waiting for a player. An answer that they've given still counts.
pub fn Round.leave(edit self, player: Player) {
  claim @watchers.get(player) == match old @watchers.get(player) {
    some(:holding) | some(:looked(_)) => Watch.gone
    else => old @watchers.get(player)
  }

  claim only_changes_watcher(old self, self, player)

  if @watchers.get(player) is some(watch) and watch.is_waiting() { @watchers[player] = :gone }
}

spec fn only_changes_watcher(before: Round, after: Round, player: Player) -> Bool {
  identical(after, Round { ..before, watchers: after.watchers })
    and after.watchers.keys() == before.watchers.keys()
    and every other: Player {
      if other != player { after.watchers.get(other) == before.watchers.get(other) }
    }
}

// The writer scores what the boldest successful watcher does.
pub fn Round.writer_points(self) -> Int {
  claim result >= 0 and every _, watch in @watchers { watch.points() <= result }
  claim result == 0 or any _, watch in @watchers {
    watch is :answered(answer) and answer.is_right and answer.stake == result
  }

  var best = 0
  for _, watch in @watchers { best = max(best, watch.points()) }
  best
}

// What each player with a role has won. Ask only at the end, since it shows who was right.
pub fn Round.payouts(self) -> List<(Player, Int)> {
  require @is_over()
  claim result.size == 2 + @watchers.size
  claim result[0] == (@writer, @writer_points())
  claim result[1] == (@hole, if @hole_answer is some(hit) and hit.is_right { hit.stake } else { 0 })

  // A right answer is paid its stake, whatever happened later, and no other watcher gets anything.
  claim every payout in result[2..] {
    @watchers.get(payout.0) is some(watch)
      and payout.1 == if watch is :answered(answer) and answer.is_right { answer.stake } else { 0 }
  }

  claim every watcher, watch in @watchers { result.has((watcher, watch.points())) }
  claim result[2..].map(payout => payout.0) == @watchers.keys()

  hole_points = @hole_answer?.points() else 0
  var payouts: List<(Player, Int)> = [(@writer, @writer_points()), (@hole, hole_points)]
  for watcher, watch in @watchers { payouts.push((watcher, watch.points())) }
  payouts
}

// Whether two rounds differ only in their secrets: the word, the clue, which of its letters have
// fallen, what anyone guessed, and whether the black hole has missed.
pub spec fn Round.looks_like(self, other: Round) -> Bool {
  @writer == other.writer
    and @hole == other.hole
    and @ahead_of_hole == other.ahead_of_hole
    and @star.looks_like(other.star)
    and @last_call == other.last_call
    and @has_leaned == other.has_leaned
    and @hit() == other.hit()
    and @watchers.keys() == other.watchers.keys()
    and every player: Player { @unworded(player) == other.unworded(player) }
}

spec fn Round.hit(self) -> Int? {
  if @hole_answer is some(answer) and answer.is_right { answer.stake } else { none }
}

// A watcher's progress, without the word that they guessed.
spec fn Round.unworded(self, player: Player) -> Watch? {
  watch = @watchers.get(player)
  if watch is some(:answered(answer)) {
    Watch.answered(Answer { ..answer, guess: "" })
  } else {
    watch
  }
}

// These let a claim in another module name the secrets. Code can't call them.
pub spec fn Round.is_word(self, guess: Str) -> Bool { words.is_match(guess, @word) }

pub spec fn Round.remains(self) -> [Mark] { @star.remains() }

pub spec fn Round.swallowed(self) -> [Mark] { @star.swallowed() }

pub proof fn alike_rounds_end_alike(one: Round, other: Round) {
  require one.looks_like(other)
  claim every player: Player {
    one.watchers.get(player) is some(:answered(_))
      or one.watchers.get(player) == other.watchers.get(player)
  }

  claim one.waiting() == other.waiting()
  claim one.is_over() == other.is_over()
  claim one.writer_points() == other.writer_points()
  claim if one.is_over() { one.payouts() == other.payouts() }

  prove every player, watch in one.watchers {
    other.watchers.get(player)?.points() == watch.points()
  }

  prove every player, watch in other.watchers {
    one.watchers.get(player)?.points() == watch.points()
  }
}
