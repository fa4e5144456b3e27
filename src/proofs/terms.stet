// The terms that Game's claims use. Nothing here runs.
part of game

// What's true between any two events: the table doesn't wait in a phase that's finished or can't
// go on. It waits for more players only if it has too few, and for START only if its party does.
pub spec fn Game.is_settled(self) -> Bool {
  has_enough = @seating.present().size >= 3
  @is_sound() and @follows_party() and match @phase {
    :gathering => not has_enough
    :waiting | :resting(_) => has_enough
    :writing(draft) => has_enough and @seating.has(draft.writer)
    :falling(round) => not round.is_over()
  }
}

// What's true even before the table has settled. A round waits for nobody who has left.
spec fn Game.is_sound(self) -> Bool {
  is_between_rounds = @phase is :gathering | :waiting | :resting(_)
  @beats_to_deal() <= 81 and (is_between_rounds or not @needs_start()) and match @phase {
    :gathering | :waiting => true
    :resting(countdown) => if countdown.is_running {
      1 <= countdown.beats_left <= 5
    } else {
      countdown.beats_left == 5
    }
    :writing(draft) => @scores is not none and draft.beats_left >= 1
    :falling(round) => @scores is not none
      and every watcher, watch in round.watchers { @seating.has(watcher) or not watch.is_waiting() }
  }
}

// Only a private table waits for START, and it doesn't count down or play until it has had one.
// A break is put off only while there's a round to finish.
spec fn Game.follows_party(self) -> Bool {
  match @party?.status {
    some(:waiting(_)) => @phase is :gathering | :waiting
    some(:break_due(_)) => @phase is :writing(_) | :falling(_)
    some(:going) | none => @phase is not :waiting
  }
}

// Whether a player's move has left the countdown, the party, the line and the scores alone.
spec fn Game.is_in_step_with(self, before: Game) -> Bool {
  @is_sound()
    and @beats_to_deal() <= before.beats_to_deal()
    and @is_in_phase_of(before)
    and @party == before.party
    and @seating == before.seating
    and identical(@scores, before.scores)
}

// Whether a START or a PAUSE has left the phase, the line and the scores alone.
spec fn Game.spares_round_of(self, before: Game) -> Bool {
  @is_sound()
    and identical(@phase, before.phase)
    and @seating == before.seating
    and identical(@scores, before.scores)
}

spec fn Game.is_in_phase_of(self, before: Game) -> Bool {
  match (@phase, before.phase) {
    (:gathering, :gathering) | (:waiting, :waiting) => true
    (:resting(_), :resting(_)) | (:writing(_), :writing(_)) => true
    (:falling(round), :falling(earlier)) => every player: Player {
      round.has_role(player) == earlier.has_role(player)
    }
    else => false
  }
}

// While a round lasts, nobody regains a look or a guess.
spec fn Game.gives_no_move_back(self, before: Game) -> Bool {
  (:falling(round), :falling(earlier)) = (@phase, before.phase) else return true
  every player: Player {
    (earlier.may_guess_as_hole(player) or not round.may_guess_as_hole(player))
      and match round.watchers.get(player) {
        some(:holding) => earlier.watchers.get(player) is some(:holding)
        some(:looked(_)) => earlier.watchers.get(player) is some(:holding) | some(:looked(_))
        else => true
      }
  }
}

// A party that's waiting goes on waiting, and a break that's due is still due or has begun. One
// that's playing stops only as its game ends.
spec fn Game.keeps_status_of(self, before: Game) -> Bool {
  match (before.party?.status, @party?.status) {
    (none, none) | (some(:going), some(:going)) => true
    (some(:going), some(:waiting(_))) => before.phase is :falling(_) and @scores is none
    (some(:waiting(_)) | some(:break_due(_)), some(:waiting(_))) => true
    (some(:break_due(asked)), some(:break_due(caller))) => caller == asked
    else => false
  }
}

// A host is only replaced when nobody seated has their name, and never while a star is lit.
spec fn Game.keeps_host_of(self, before: Game) -> Bool {
  some(earlier) = before.party else return true
  @party?.host == earlier.host
    or (not @seating.has_name(earlier.host) and @phase is not :falling(_))
}

spec fn Game.has_host(self) -> Bool {
  some(party) = @party else return true
  @seating.has_name(party.host) or @phase is :falling(_) or @seating.everyone().is_empty()
}

// A game starts with no points, and they last until it ends or the table empties.
spec fn Game.keeps_scores_of(self, before: Game) -> Bool {
  identical(@scores, before.scores) or match @scores {
    none => @seating.everyone().is_empty()
    some(scores) => before.scores is none and scores.is_new()
  }
}

// Whether a round's payouts have been added to the scores, or else it was the game's last.
spec fn Game.has_paid(self, before: Game, round: Round) -> Bool {
  round.is_over() and before.scores is some(earlier) and match @scores {
    some(scores) => scores.adds(earlier, round.payouts()) and scores.played < scores.rounds
    none => earlier.played + 1 >= earlier.rounds
  }
}

spec fn Game.keeps_last_round_of(self, before: Game) -> Bool {
  identical(@last_round, before.last_round)
    or (@last_round is none and @seating.everyone().is_empty())
}

// Whether a round has become the last one, under the numbers that its heading had.
spec fn Game.has_kept(self, before: Game, round: Round) -> Bool {
  (some(last), some(earlier)) = (@last_round, before.scores) else return false
  identical(last.round, round)
    and last.number == earlier.played + 1
    and last.rounds == earlier.rounds
}

// The most beats that can pass until a word is dealt, or the table finds that it's short of
// players or has to wait for START.
spec fn Game.beats_to_deal(self) -> Int {
  from_lighting = star.max_letters + round.last_call_beats + 6
  match @phase {
    :gathering | :waiting => 0
    :resting(countdown) => countdown.beats_to_go()
    :writing(draft) => from_lighting + if draft.star is none { draft.beats_left } else { 1 }
    :falling(round) => round.beats_left() + 6
  }
}

// How many more beats a countdown takes, counting the one that deals. It's none if there isn't one.
spec fn Game.countdown(self) -> Int? {
  if @phase is :resting(countdown) { countdown.beats_to_go() } else { none }
}

spec fn Countdown.beats_to_go(self) -> Int {
  if @is_running { @beats_left } else { @beats_left + 1 }
}

pub spec fn Game.unsent(self) -> [Mail] { @mail }

spec fn sent_to(reader: Player, mail: [Mail]) -> [Text] {
  opaque
  mail.filter(item => item.to == reader).map(item => item.text)
}

// Whether each seated player has been sent just these texts, and nobody else anything.
spec fn Game.has_sent(self, before: Game, texts_for: fn(Player) -> [Text]) -> Bool {
  every reader: Player {
    sent_to(reader, @mail)
      == sent_to(reader, before.mail) + if @seating.has(reader) { texts_for(reader) } else { [] }
  }
}

spec fn Game.sends(self, before: Game, texts_for: fn(Player) -> [Text]) -> Bool {
  identical(self, Game { ..before, mail: @mail }) and @has_sent(before, texts_for)
}

spec fn Game.has_told_shortage(self) -> Bool {
  missing = 3 - @seating.present().size
  missing >= 1 and every reader in @seating.everyone() {
    sent_to(reader, @mail).last() == wording.waiting_for_players(missing)
  }
}

// A proof can only compare two screens if it knows that drawing them came to an end.
spec fn Game.can_show(self, round: Round) -> Bool {
  every reader in @seating.everyone() { wording.screen(round, reader, @pace) returns _ }
}
