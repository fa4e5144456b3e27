// The table: it deals rounds, runs them, and decides what each player is told. It has no clock and
// no sockets. Time comes in as calls of `beat`, and what it has to say is left in its mail.
part game/roster, game/waiting, game/hosting
part game/rounds, game/moves, game/scoring, game/last_round, game/mail

// Nothing in these parts runs.
part proofs/terms, proofs/events
part proofs/secrecy, proofs/secrecy_lemmas, proofs/starting, proofs/recalling

import random
import ./command { Command }
import ./party { Party, Status }
import ./player { Player }
import ./round { Refusal, Round, alike_rounds_end_alike }
import ./scores { Scores }
import ./seating { JoinRefusal, Seating }
import ./star { Mark, Star }
import ./wording
import ./words { Deck }

const min_players = 3  // a writer, a black hole and a watcher

// A table is `gathering` while it's short of players, and a private one with enough is `waiting`
// until it's started. Each other phase runs out by itself, so nobody can hold up the table.
type Phase = gathering | waiting | resting(Countdown) | writing(Draft) | falling(Round)

pub type Game {
  pace: Duration,  // how long a beat is, for telling players their time
  rng: random.Rng,
  party: Party?,  // none at the common table
  deck: Deck = Deck(),
  seating: Seating = Seating(),
  scores: Scores? = none,  // none between games
  phase: Phase = :gathering,
  last_round: Frozen<Finished>? = none,  // frozen, since every change to a table copies its Game
  mail: List<Mail> = [],
}
  claim every pub method { @is_settled() }
  // Nothing that a player does, or fails to do, puts off the next deal, unless the table stops.
  claim every pub method except [beat] {
    old @phase is :gathering | :waiting or @beats_to_deal() <= old @beats_to_deal()
  }
  // Nor does it shorten a countdown, and one that it begins has five whole beats after the next.
  claim every pub method except [beat] {
    if @countdown() is some(beats) { beats == (old @countdown() else 6) }
  }
  // Nobody's coming, going or typing moves a player back in the line to write.
  claim every pub method except [beat] { seating.keeps_places(old @seating, @seating) }
  claim every pub method { @gives_no_move_back(old self) }
  // Points change only as a round ends. `settle` says by how much.
  claim every pub method {
    (old @phase is :falling(_) and @phase is not :falling(_)) or @keeps_scores_of(old self)
  }
  // The last round is replaced only as a lit one ends, and `settle` says by what.
  claim every pub method {
    (old @phase is :falling(_) and @phase is not :falling(_)) or @keeps_last_round_of(old self)
  }
  // The common table never gets a party, so it never waits for START.
  claim every pub method { @party?.code == old @party?.code }
  // But for what's typed, only a game's end stops a party, and nothing starts one.
  claim every pub method except [obey] { @keeps_status_of(old self) }
  claim every pub method { @keeps_host_of(old self) }
  claim every pub method except [join] {
    if old @has_host() { @has_host() }
  }

pub fn Game.new(pace: Duration, seed: Int, take party: Party? = none) -> Game {
  proved require party is none or party?.status is some(:waiting(_))
  claim result.is_settled()

  Game { pace, rng: random.new(seed), party }
}

pub fn Game.take_mail(edit self) -> List<Mail> {
  proved require @is_settled()
  claim result == old @mail and identical(self, Game { ..old self, mail: [] })

  replace(edit @mail, [])
}

pub fn Game.join(edit self, name: Str) -> Player fails JoinRefusal {
  proved require @is_settled()
  claim if fails { identical(self, old self) }
  claim if succeeds {
    @has_sent(old self, reader => if reader == result {
      [wording.welcome(name), @who_is_here(), @situation(reader)]
    } else if @is_kept_quiet(name) {
      []
    } else {
      ["{name} sits down."] + if old @phase is :gathering { [@situation(reader)] } else { [] }
    })
  }

  before = @current_wait()
  player = @seat(name)
  @settle()
  @report(before, :arrival(player))
  player
}

pub fn Game.leave(edit self, player: Player) {
  proved require @is_settled()
  claim if @seating.everyone().is_empty() { @last_round is none }

  // At a table that was already short, the last thing that each player hears is what it lacks now.
  claim if old @phase is :gathering { @has_told_shortage() }

  // A panic here would keep the seat taken for good.
  claim never panics except [Scores.add_round, Scores.standings]
  claim terminates

  before = @current_wait()
  @unseat(player)
  @settle()
  @report(before, :departure)

  // The next party starts afresh.
  if @seating.everyone().is_empty() {
    @scores = none
    @last_round = none
  }
}

pub fn Game.obey(edit self, player: Player, command: Command) {
  proved require @is_settled()

  // A look or a guess that earns anything is spent.
  claim @look_by(player, :types(player, command)) is none
  claim if command is :guess(text) { @verdict(player, text) is none }

  // Only START ends a wait, and only the host's PAUSE calls a break.
  claim command is :start
    or (command is :pause and player.name == old @party?.host)
    or @keeps_status_of(old self)
  claim if command is :start and not old @needs_start() { @party == old @party }
  claim if command is :pause and player.name == old @party?.host {
    @party?.status is some(:waiting(_) | :break_due(_))
  }

  // One guest can't end a wait alone.
  claim if old @party is some(party) and party.status is :waiting(ready) {
    player.name == party.host or (ready is some(other) and other != player) or @needs_start()
  }

  // Neither touches a round that has been dealt.
  claim if command is :start | :pause and old @phase is :writing(_) | :falling(_) {
    identical(@phase, old @phase) and identical(@scores, old @scores)
  }

  // LAST spends no look or guess and changes no score, even if it brings its player back.
  claim if command is :last {
    identical(@scores, old @scores) and (old @phase is :gathering or identical(@phase, old @phase))
  }

  before = @current_wait()
  @wake(player)
  @carry_out(player, command)
  @settle()
  @report(before, if command is :who { :question(player) } else { :other })
}

pub fn Game.beat(edit self) {
  proved require @is_settled()

  // A panic here would end the server. All that's let off is a count that passes 2^63.
  claim never panics except [Scores.add_round, Scores.standings, seating.one_more]
  claim terminates
  claim match old @phase {
    :gathering | :waiting => true
    :resting(_) if old @countdown() == 1 => @phase is :writing(_)
    else => @beats_to_deal() < old @beats_to_deal()
  }

  // A countdown that a beat begins has five to go, and no word is dealt until one has run out.
  claim if @countdown() is some(beats) {
    beats == if old @countdown() is some(was) { was - 1 } else { 5 }
  }

  claim if @phase is :writing(_) { old @phase is :writing(_) or old @countdown() == 1 }

  // The line moves only once its writer has had their turn: their star is lit, or their time is up.
  claim if old @phase is :writing(draft) and (draft.star is not none or draft.beats_left == 1) {
    @seating.has_sent_back(old @seating, draft.writer)
  } else {
    @seating.everyone() == old @seating.everyone()
  }

  before = @current_wait()
  @advance()
  @settle()
  @report(before, :other)
  @count_down()
}

fn Game.carry_out(edit self, player: Player, command: Command) {
  claim if (old self).is_sound() {
    if command is :start | :pause { @spares_round_of(old self) } else { @is_in_step_with(old self) }
  }

  match command {
    :clue(text) => @write_clue(player, text)
    :look => @look(player) catch refusal { @tell(player, wording.refusal(refusal)) }
    :guess(text) => @guess(player, text) catch refusal { @tell(player, wording.refusal(refusal)) }
    :lean => @lean(player) catch refusal { @tell(player, wording.refusal(refusal)) }
    :start => @start(player)
    :pause => @pause(player)
    :who => @tell(player, @who_is_here())  // `report` adds what's going on.
    :last => @tell(player, @recap(player))
    :help => @tell(player, wording.help)
    :unknown => @tell(player, wording.unknown_command)
    :blank | :quit => {}  // The connection ends itself after QUIT, and then calls `leave`.
  }
}

// Gives a beat to the round in play, if there is one.
fn Game.advance(edit self) {
  proved require @is_settled()
  claim @is_sound()
  claim if old @has_host() { @has_host() }

  match copy @phase {
    :gathering | :waiting | :resting(_) => {}
    :writing(draft) => {
      if draft.star is some(star) { @light(draft, star) } else { @wait_on(draft) }
      if @phase is not :writing(_) { @seating.end_turn(draft.writer) }
    }
    :falling(_) => @let_fall()
  }
}

// Ends a phase that's finished, or that no longer suits the table's players or its party.
fn Game.settle(edit self) {
  proved require @is_sound()
  claim @is_settled() and @seating == old @seating
  claim if (old self).is_settled() or @phase is :falling(_) { identical(self, old self) }
  claim if old @phase is :gathering { @phase is :gathering | :waiting | :resting(_) }
  claim @party?.code == old @party?.code and @keeps_status_of(old self)
  claim @keeps_host_of(old self) and if old @has_host() { @has_host() }
  claim if old @phase is :falling(round) and round.is_over() {
    @has_paid(old self, round) and @phase is :gathering | :waiting | :resting(_)
  } else {
    identical(@scores, old @scores)
  }

  claim if old @phase is :falling(round) and round.is_over() {
    @has_kept(old self, round)
  } else {
    identical(@last_round, old @last_round)
  }

  claim old @phase is :gathering | :waiting or @beats_to_deal() <= old @beats_to_deal()

  match @phase {
    :gathering | :waiting | :resting(_) => @choose_wait()
    :writing(draft) => if is_short(@seating) or not @seating.has(draft.writer) {
      @tell_everyone(wording.called_off)
      @choose_wait()
    }
    :falling(round) => if round.is_over() {
      @finish(round)
      @choose_wait()
    }
  }
}
