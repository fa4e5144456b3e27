// One round, from the moment that the star is lit. The word and the star are private to this
// module, so a player can only read them through a method that checks who is asking.
import ./player { Player }
import ./star { Mark, Star }
import ./words

pub const min_pay = 10
pub const max_pay = 100

// How long the round goes on after the last letter has fallen.
pub const last_call_beats = 5

// `stake` is what the guess pays if it's right.
pub data Answer { guess: Text, stake: Int, is_right: Bool }

pub type Watch = holding | looked(stake: Int) | answered(Answer) | gone

pub type Refusal = round_is_over | not_watching | already_looked | look_first | already_guessed

pub type Round {
  pub readonly writer: Player,
  pub readonly hole: Player,
  pub readonly watchers: Map<Player, Watch>,
  word: Text,
  star: Star,
  last_call: Size = last_call_beats,
}
  // Nobody has two roles, so nobody reads both sides of the clue.
  claim @writer != @hole and not @watchers.has(@writer) and not @watchers.has(@hole)

// Each of `players` who has no other role watches.
pub fn Round.new(writer: Player, hole: Player, players: [Player], word: Str, star: Star) -> Round {
  require writer != hole

  var watchers = Map<Player, Watch>()
  for player in players {
    if player != writer and player != hole { watchers[player] = :holding }
  }

  Round { writer, hole, watchers, word, star }
}

// A right answer is paid for the share of the clue that its player did without.
pub fn pay(unseen: Int, letters: Int) -> Int {
  require 0 <= unseen <= letters and star.min_letters <= letters <= star.max_letters
  claim min_pay <= result <= max_pay

  min_pay + (max_pay - min_pay) * unseen / letters
}

pub proof fn holding_off_pays_more(sooner: Int, later: Int, letters: Int) {
  require 0 <= sooner < later <= letters and star.min_letters <= letters <= star.max_letters

  claim pay(sooner, letters) < pay(later, letters)
}

pub fn Watch.is_waiting(self) -> Bool { self is :holding | :looked(_) }

pub fn Answer.points(self) -> Int {
  if @is_right { @stake } else { 0 }
}

pub fn Watch.points(self) -> Int {
  if self is :answered(answer) { answer.points() } else { 0 }
}

pub fn Round.letters(self) -> Int { @star.size() }

pub fn Round.letters_left(self) -> Int { @star.left() }

pub fn Round.beats_left(self) -> Int { @star.left() + @last_call }

pub fn Round.waiting(self) -> Int { @watchers.count((_, watch) => watch.is_waiting()) }

pub fn Round.is_over(self) -> Bool { @beats_left() == 0 or @waiting() == 0 }

// What a watcher who looked now would be playing for.
pub fn Round.watcher_stake(self) -> Int { pay(@star.fallen(), @star.size()) }

// A letter falls, or the last call runs down.
pub fn Round.beat(edit self, dice: Size) {
  require not @is_over()
  claim @beats_left() == old @beats_left() - 1
  claim if old @star.left() > 0 { @watcher_stake() > old @watcher_stake() }
  claim identical(self, Round { ..old self, star: @star, last_call: @last_call })

  if @star.left() > 0 { @star.peel(dice) } else { @last_call -= 1 }
}

// Spends a watcher's look, which fixes their stake.
pub fn Round.look(edit self, player: Player) -> List<Mark> fails Refusal {
  claim succeeds == old (not @is_over() and @watchers.get(player) is some(:holding))
  claim if fails { identical(self, old self) }
  claim if succeeds { result == @star.remains() }
  claim if succeeds { @watchers.get(player) == Watch.looked(@watcher_stake()) }
  claim only_changes_watcher(old self, self, player)

  if @is_over() { fail :round_is_over }
  watch = @watchers.get(player) else fail :not_watching
  if watch is not :holding { fail :already_looked }
  @watchers[player] = :looked(@watcher_stake())
  @star.remains()
}

// Spends a watcher's guess.
pub fn Round.guess(edit self, player: Player, guess: Str) -> Answer fails Refusal {
  claim succeeds == old (not @is_over() and @watchers.get(player) is some(:looked(_)))
  claim if fails { identical(self, old self) }
  claim if succeeds {
    result.is_right == words.is_match(guess, @word)
      and old @watchers.get(player) == Watch.looked(result.stake)
      and @watchers.get(player) == Watch.answered(result)
  }

  claim only_changes_watcher(old self, self, player)

  if @is_over() { fail :round_is_over }
  stake = match @watchers.get(player) else fail :not_watching {
    :looked(stake) => stake
    :holding => fail :look_first
    :answered(_) => fail :already_guessed
    :gone => fail :not_watching
  }

  answer = Answer { guess, stake, is_right: words.is_match(guess, @word) }
  @watchers[player] = :answered(answer)
  answer
}

// Stops waiting for a player. An answer that they've given still counts.
pub fn Round.leave(edit self, player: Player) {
  claim @watchers.get(player) == match old @watchers.get(player) {
    some(:holding) | some(:looked(_)) => Watch.gone
    else => old @watchers.get(player)
  }

  claim only_changes_watcher(old self, self, player)

  if @watchers.get(player) is some(watch) and watch.is_waiting() { @watchers[player] = :gone }
}

spec fn only_changes_watcher(before: Round, after: Round, player: Player) -> Bool {
  identical(after, Round { ..before, watchers: after.watchers }) and every other: Player {
    if other != player { after.watchers.get(other) == before.watchers.get(other) }
  }
}

// The writer scores what the boldest successful watcher does.
pub fn Round.writer_points(self) -> Int {
  claim every _, watch in @watchers { watch.points() <= result }
  claim result == 0 or any _, watch in @watchers {
    watch is :answered(answer) and answer.is_right and answer.stake == result
  }

  var best = 0
  for _, watch in @watchers { best = max(best, watch.points()) }
  best
}
