// Proves that nobody is sent text that they haven't earned. It compares two tables that look alike
// from outside and have different secrets, so a leak in any spelling would make their mail differ.
// Nothing here runs. The lemmas are in secrecy_lemmas.stet.
part of game

// The tables still look alike afterward, so the same goes for the next event, and for every later
// round. A round's own players earn its secrets as it ends, so what they're sent then is left out.
pub proof fn nobody_is_sent_unearned_text(
  one: Game,
  other: Game,
  event: Event,
  other_event: Event,
  reader: Player,
) {
  require one.is_settled(), other.is_settled(), one.looks_like(other)
  require events_look_alike(one, other, event, other_event, reader)

  claim if one.after(event) returns a and other.after(other_event) returns b {
    earns_same =
      earns_same_by(one, other, event, reader) and a.on_show_to(reader) == b.on_show_to(reader)
    hides(one, other, a, b, reader, earns_same and not has_played_out(one, a, reader))
  }

  match event {
    :joins(name) => join_hides(one, other, name, reader)
    :leaves(player) => leave_hides(one, other, player, reader)
    :types(player, command) => if other_event is :types(_, other_command) {
      obey_hides(one, other, player, command, other_command, reader)
    }
    :beat => beat_hides(one, other, reader)
  }
}

// Whether two tables that have become `a` and `b` still look alike, and have sent the reader the
// same if the reader earned the same at both.
spec fn hides(one: Game, other: Game, a: Game, b: Game, reader: Player, earns_same: Bool) -> Bool {
  a.looks_like(b) and if earns_same and one.sent_same(other, reader) { a.sent_same(b, reader) }
}

spec fn Game.sent_same(self, other: Game, reader: Player) -> Bool {
  sent_to(reader, @mail) == sent_to(reader, other.mail)
}

// This leaves out the deck, the random numbers and the secrets of each round, which may all differ.
spec fn Game.looks_like(self, other: Game) -> Bool {
  @pace == other.pace
    and @party == other.party
    and identical(@seating, other.seating)
    and identical(@scores, other.scores)
    and match (@last_round, other.last_round) {
      (some(last), some(other_last)) => last.value.looks_like(other_last.value)
      (none, none) => true
      else => false
    }
    and match (@phase, other.phase) {
      (:gathering, :gathering) | (:waiting, :waiting) => true
      (:resting(countdown), :resting(other_countdown)) => countdown == other_countdown
      (:writing(draft), :writing(other_draft)) => draft.looks_like(other_draft)
      (:falling(round), :falling(other_round)) => round.looks_like(other_round)
      else => false
    }
}

spec fn Draft.looks_like(self, other: Draft) -> Bool {
  @writer == other.writer and @beats_left == other.beats_left and match (@star, other.star) {
    (some(star), some(other_star)) => star.looks_like(other_star)
    (none, none) => true
    else => false
  }
}

spec fn Finished.looks_like(self, other: Finished) -> Bool {
  @number == other.number and @rounds == other.rounds and @round.looks_like(other.round)
}

// Whether the reader has the same on show at both tables, and earns the same by this event.
spec fn earns_same_by(one: Game, other: Game, event: Event, reader: Player) -> Bool {
  one.on_show_to(reader) == other.on_show_to(reader)
    and one.look_by(reader, event) == other.look_by(reader, event)
    and identical(one.recalled_by(reader, event), other.recalled_by(reader, event))
}

// The writer earns the word. The black hole earns the fallen letters, and knows if it has guessed.
spec type OnShow = nothing | word(Text) | swallowed(marks: List<Mark>, has_guess: Bool)

spec fn Game.on_show_to(self, reader: Player) -> OnShow {
  match @phase {
    :writing(draft) if reader == draft.writer => :word(draft.word)
    :falling(round) if reader == round.hole =>
      :swallowed(round.swallowed(), round.may_guess_as_hole(reader))
    else => :nothing
  }
}

// A watcher's one look earns what the star has left just then.
spec fn Game.look_by(self, reader: Player, event: Event) -> [Mark]? {
  :falling(round) = @phase else return none
  is_look = event == :types(reader, :look) and round.watchers.get(reader) is some(:holding)
  if is_look { round.remains() } else { none }
}

// LAST earns all of the last finished round, for someone who had a role in it.
spec fn Game.recalled_by(self, reader: Player, event: Event) -> Round? {
  last = try @last_round
  if event == :types(reader, :last) and last.round.has_role(reader) { last.round } else { none }
}

spec fn has_played_out(before: Game, after: Game, reader: Player) -> Bool {
  before.phase is :falling(round) and round.has_role(reader) and after.phase is not :falling(_)
}

spec fn events_look_alike(
  one: Game,
  other: Game,
  event: Event,
  other_event: Event,
  reader: Player,
) -> Bool {
  match (event, other_event) {
    (:types(player, command), :types(other_player, other_command)) => player == other_player
      and commands_look_alike(one, other, player, command, other_command, reader)
    else => event == other_event
  }
}

// Other players may type different clues and guesses at the two tables, to the same effect.
spec fn commands_look_alike(
  one: Game,
  other: Game,
  player: Player,
  a: Command,
  b: Command,
  reader: Player,
) -> Bool {
  (player != reader or a == b) and match (a, b) {
    (:clue(text), :clue(other_text)) =>
      one.letters_wound(player, text) == other.letters_wound(player, other_text)
    (:guess(text), :guess(other_text)) =>
      one.verdict(player, text) == other.verdict(player, other_text)
    else => a == b
  }
}

// This is none for a clue that's refused. Only the writer's may depend on the word.
spec fn Game.letters_wound(self, player: Player, clue: Text) -> Int? {
  :writing(draft) = @phase else return none
  if player != draft.writer or draft.star is not none or words.gives_away(clue, draft.word) {
    return none
  }

  Star(clue).size() catch _ { none }
}

// This is none unless the player has a guess to spend, so nobody gets a verdict for nothing.
spec fn Game.verdict(self, player: Player, text: Text) -> Bool? {
  :falling(round) = @phase else return none
  has_guess = round.may_guess_as_hole(player) or round.watchers.get(player) is some(:looked(_))
  if has_guess and words.parse_guess(text) is some(guess) { round.is_word(guess) } else { none }
}

// At any point in a round, everyone else is sent the same whether the black hole misses or leans.
// The table then looks alike either way, so nothing later tells them apart until the reveal.
pub proof fn miss_looks_like_lean(game: Game, hole: Player, guess: Text, reader: Player) {
  require game.is_settled(), game.phase is :falling(round) and hole == round.hole
  require game.verdict(hole, guess) == false

  claim if game.after(:types(hole, :guess(guess))) returns missed
      and game.after(:types(hole, :lean)) returns leaned {
    missed.looks_like(leaned) and (reader == hole or missed.sent_same(leaned, reader))
  }

  awake = game.woken(hole)
  miss_hides(awake, hole, guess, reader)
  settle_hides(awake.carried_out(hole, :guess(guess)), awake.carried_out(hole, :lean), reader)
}

// When the black hole leaves, or a latecomer comes or goes under its name, nobody else is sent
// anything, and the round, the scores and what WHO says all stay as they were.
pub proof fn hole_comes_and_goes_unseen(game: Game, round: Round, event: Event, reader: Player) {
  require game.is_settled(), game.phase is :falling(lit) and identical(lit, round)
  require reader.name != round.hole.name
  require match event {
    :joins(name) => name == round.hole.name
    :leaves(player) => player.name == round.hole.name and not round.watchers.has(player)
    :types(_, _) | :beat => false
  }

  claim if game.after(event) returns later {
    later.sent_same(game, reader)
      and identical(later, Game { ..game, seating: later.seating, mail: later.mail })
  }

  claim if game.after(event) returns later { later.who_is_here() == game.who_is_here() }

  if game.after(event) returns later {
    prove later.seating.differs_only_in(round.hole.name, game.seating)
    seating.labels_hide_the_hole(later.seating, game.seating, round.hole, round.ahead_of_hole)
  }
}
