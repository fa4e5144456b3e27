const wren: Player = Player { id: 0, name: "wren" }  // writes first
const hal: Player = Player { id: 1, name: "hal" }    // is the first black hole
const ann: Player = Player { id: 2, name: "ann" }
const bob: Player = Player { id: 3, name: "bob" }

fn Game.beats(edit self, count: Int) {
  for _ in 0..count { @beat() }
}

// Returns what a player has been sent since this was last called for them.
fn Game.heard(edit self, player: Player) -> Text {
  text = @mail.filter(mail => mail.to == player).map(mail => mail.text).join("\n")
  @mail.retain(mail => mail.to != player)
  text
}

// Types a line, and returns what its player is told because of it.
fn Game.say(edit self, player: Player, line: Str) -> Text {
  _ = @heard(player)
  @obey(player, command.parse(line))
  @heard(player)
}

// Four players, of whom wren has just been dealt `word`.
fn dealt_game(word: Str = "apple") -> Game {
  var game = Game(3s, seed: 1)
  for player in [wren, hal, ann, bob] { expect game.join(player.name) == player }
  game.beats(rest_beats)
  game.phase = :writing(Draft { writer: wren, word })
  game.mail.clear()
  game
}

// The clue has ten letters, so each one is worth nine points.
fn lit_game(word: Str = "apple", clue: Str = "cider fruit") -> Game {
  var game = dealt_game(word)
  _ = game.say(wren, "clue {clue}")
  game.beat()
  game
}

test "a round is dealt once three players are there, and only its writer is sent the word" {
  var game = Game(3s, seed: 1)
  for player in [wren, hal] { _ = game.join(player.name) }
  game.beats(100)
  expect game.heard(wren).ends_with("hal sits down.\nWaiting for 1 more player.")
  _ = game.join("ann")
  expect game.heard(wren) == "ann sits down.\nThe next round begins in 15s."
  game.beats(5)
  :writing(draft) = copy game.phase else panic("nothing was dealt")
  expect game.heard(wren).contains("The secret word is {draft.word.upper_ascii()}.")
  expect game.heard(hal).ends_with("===\nwren has the word, and is writing a clue.")
}

test "only the writer sets the clue, and may try again after a bad one" {
  var game = dealt_game()
  expect game.say(ann, "clue cider fruit") == "It isn't your turn to write."
  expect game.say(wren, "clue").contains("at least 10 letters")
  expect game.say(wren, "clue pine-APP LE without pine").contains("has the word in it")
  expect game.say(wren, "clue cider fruit") == "wren winds the clue into a star..."
  expect game.say(wren, "clue second thoughts") == "Your clue is already wound."
}

test "the black hole reads the falling letters, while everyone else sees the disk" {
  var game = lit_game()
  expect game.heard(hal).contains("\n  ····· ·····\n10 of 10 letters left")
  game.beats(10)
  expect game.heard(hal).contains("\n  CIDER FRUIT\nThe star is gone. 15s left")
  outside = game.heard(each(wren, ann))
  expect outside.contains("█") and not outside.contains("·") and not outside.contains("CIDER")
}

test "the ending reveals the word to those who played, and not to a latecomer" {
  var game = lit_game()
  late = game.join("late")
  game.beats(15)
  expect game.heard(ann).contains("The word was APPLE, and the clue was: CIDER FRUIT")
  expect not game.heard(late).contains("APPLE")
  game.beats(5)
  expect game.heard(hal).contains("You are the WRITER.")
}

test "a silent writer is warned, and then sits out until they type" {
  var game = dealt_game()
  game.beats(29)
  expect game.heard(wren) == "21s left for your CLUE."
  game.beat()
  expect game.heard(ann).starts_with("wren wrote nothing")
  expect game.seating.present() == [hal, ann, bob]
  expect game.say(wren, "") == "wren is back."
}

test "a round is called off at once if it loses its writer, or has too few players" {
  var game = dealt_game()
  game.leave(wren)
  expect game.heard(ann).ends_with("called off.\nThe next round begins in 15s.")
  game.beats(5)
  game.leave(bob)
  expect game.heard(ann).ends_with("called off.\nWaiting for 1 more player.")
}

test "if the next black hole leaves during the writing, someone else takes the role" {
  var game = dealt_game()
  game.leave(hal)
  _ = game.say(wren, "clue cider fruit")
  game.beat()
  expect game.heard(ann).contains("You are the BLACK HOLE,")
}

test "a look shows just the letters that the black hole lacks" {
  var game = lit_game()
  game.beats(4)
  inside = game.heard(hal).lines().last_items(2)[0].char_list()
  outside = game.say(ann, "look").lines()[1].char_list()
  expect inside.count(c => c == '·') == 6 and outside.count(c => c == '·') == 4
  merged = List.filled_by(inside.size, i => if inside[i] == '·' { outside[i] } else { inside[i] })
  expect merged == "  CIDER FRUIT".char_list()
  expect game.heard(hal) == "ann looks, for 46 points."
  game.beat()
  expect game.heard(ann) == "5 of 10 letters left, 2 still waiting. GUESS for 46."
}

test "a refused command costs nothing, and the table doesn't hear of it" {
  var game = lit_game()
  _ = game.heard(bob)
  expect game.say(ann, "guess apple") == "LOOK first, and then GUESS."
  expect game.say(hal, "look") == "You aren't one of this round's watchers."
  expect game.say(wren, "guess apple") == "You aren't one of this round's watchers."
  expect game.say(ann, "lean") == "Only the black hole can do that."
  expect game.say(hal, "guess") == "Type GUESS and then one word."
  expect game.heard(bob) == ""
  _ = game.say(ann, "look")
  expect game.say(ann, "guess Apple!") == "Right! Your 10 points are safe."
}

test "the black hole's hit swallows whoever is still waiting" {
  var game = lit_game()
  game.beats(2)
  _ = game.say(ann, "look")
  _ = game.say(ann, "guess apple")
  game.beats(3)
  _ = game.say(bob, "look")
  expect game.say(hal, "guess apple").starts_with("""

    THE BLACK HOLE HAS THE WORD.
    The word was APPLE, and the clue was: CIDER FRUIT
       +28  wren wrote it
       +55  hal was the black hole, and guessed APPLE
       +28  ann guessed APPLE
        +0  bob was swallowed
    """)
  expect game.say(bob, "guess apple") == "No star is lit just now."
}

test "the table can't tell the black hole's miss from a lean" {
  var missed = lit_game(), leaned = lit_game()
  if each(true, false) {
    _ = missed.say(hal, "lean")
    _ = leaned.say(hal, "lean")
  }

  _ = missed.say(hal, "guess pear")
  _ = leaned.say(hal, "lean")
  missed.beats(14)
  leaned.beats(14)
  for player in [wren, ann] {
    heard = missed.heard(player)
    expect heard.count("The black hole has leaned closer.") == 1
    expect heard == leaned.heard(player)
    expect missed.say(player, "who") == leaned.say(player, "who")
  }
}

test "a dropped watcher isn't waited for, and can't come back for a second look" {
  var game = lit_game()
  _ = game.say(ann, "look")
  game.leave(ann)
  again = game.join("ann")
  expect game.say(again, "look") == "You aren't one of this round's watchers."
  _ = game.say(bob, "look")
  expect game.say(bob, "guess pear").contains("Nobody is left waiting")
}

test "the round goes on without its writer or its black hole, and nobody inherits the hole" {
  var game = lit_game()
  game.leave(wren)
  game.leave(hal)
  impostor = game.join("hal")
  game.beats(5)
  expect not game.heard(impostor).contains("·")
  expect game.say(impostor, "guess apple") == "You aren't one of this round's watchers."
  _ = game.say(ann, "look")
  expect game.say(ann, "guess apple") == "Right! Your 55 points are safe."
}

// Plays the round that has been dealt, in which `winner` answers halfway, if their role allows.
fn Game.play_round(edit self, winner: Player) {
  :writing(draft) = copy @phase else panic("nothing was dealt")
  @obey(draft.writer, :clue("0123456789"))
  @beats(1 + 5)
  @obey(winner, :look)
  @obey(winner, :guess(draft.word))
  while @phase is not :writing(_) { @beat() }
}

test "four players play eight rounds, the best one wins, and the next game starts from nothing" {
  var game = dealt_game()
  for _ in 0..8 { game.play_round(ann) }

  // In each lap, ann wins 55 as the black hole, and as a watcher when wren and bob write.
  expect game.heard(hal).contains("""
    === Game over: ann wins! ===
    Scores: ann 330, bob 110, wren 110, hal 0.

    The next round begins in 15s.

    === Round 1 of 8 ===
    """)
  expect not game.say(hal, "who").contains("Scores")
}

test "a player who drops keeps their points, unless the table empties" {
  var game = dealt_game()
  game.play_round(ann)
  game.leave(ann)
  again = game.join("ann")
  expect game.heard(again).contains("Scores: ann 55, wren 55, bob 0, hal 0.")
  for player in [wren, hal, again, bob] { game.leave(player) }
  newcomer = game.join("ann")
  expect not game.heard(newcomer).contains("Scores")
}

// The black hole is normally whoever writes next, so hal's turn comes only when wren writes.
test "a player still gets to be the black hole if the one before them never writes" {
  does_drop = each(true, false)
  var game = dealt_game(), holes = Set<Text>()
  for _ in 0..16 {
    while game.phase is not :writing(_) { game.beat() }
    :writing(draft) = copy game.phase else panic("nothing was dealt")
    if draft.writer.name != "wren" {
      game.obey(draft.writer, :clue("0123456789"))
      game.beat()
      if game.phase is :falling(round) { holes.add(round.hole.name) }
    } else if does_drop {
      game.leave(draft.writer)
      _ = game.join("wren")
    } else {
      game.beats(writing_beats)
      game.obey(draft.writer, :blank)
    }
  }

  expect holes.has("hal") and holes.has("ann") and holes.has("bob")
}

type Name = wren | hal | ann | bob | cy
type Line = look | right_guess | wrong_guess | lean | clue | who | help
type Step = beats(Beats) | types(Name, Line) | comes_or_goes(Name)
type Beats = Int where 1 <= it <= 6

fn Game.take_step(edit self, step: Step, word: Str) {
  match step {
    :beats(count) => @beats(count)
    :comes_or_goes(name) => {
      if @named(name) is some(player) { @leave(player) } else { _ = @join(name.name) }
    }
    :types(name, line) => {
      player = @named(name) else return
      @obey(player, match line {
        :look => :look
        :right_guess => :guess(word)
        :wrong_guess => :guess("nothing")
        :lean => :lean
        :clue => :clue("0123456789")
        :who => :who
        :help => :help
      })
    }
  }
}

fn Game.named(self, name: Name) -> Player? {
  @seating.everyone().first_where(player => player.name == name.name)
}

// Two tables do the same things with different secrets. So a leak of the word, in any spelling,
// makes their mail differ, and each of the clue's letters that is sent can be counted.
test "whatever players do, nobody is sent text that they haven't earned" (steps: List<Step>) {
  var one = lit_game("apple", "$$$$$ $$$$$"), other = lit_game("volcano", "&&&&& &&&&&")
  var fallen = 0, may_look = Set.of([ann, bob])
  expect one.take_mail() == other.take_mail()
  for step in steps {
    for part in if step is :beats(count) { List.filled(count, Step.beats(1)) } else { [step] } {
      one.take_step(part, "apple")
      other.take_step(part, "volcano")
      mail = one.take_mail()
      other_mail = other.take_mail()
      expect mail.size == other_mail.size
      if one.phase is not :falling(_) {
        latecomers = one.seating.everyone().filter(player => player.id > bob.id)
        for at, item in mail {
          if latecomers.has(item.to) { expect item == other_mail[at] }
        }

        return
      }

      if part is :beats(_) { fallen = min(fallen + 1, 10) }
      expect mail.map(item => Mail { ..item, text: item.text.replace("$", "&") }) == other_mail
      for player in one.seating.everyone() {
        is_looking = part is :types(name, :look) and name.name == player.name
        earned = if player == hal and part is :beats(_) {
          fallen
        } else if is_looking and may_look.has(player) {
          may_look.swap_remove(player)
          10 - fallen
        } else {
          0
        }

        expect mail.filter(item => item.to == player).sum(item => item.text.count("$")) == earned
      }
    }
  }
}

test "whoever comes, goes or falls silent, the table moves on" (steps: List<Step>) {
  var game = each(Game(3s, seed: 1), dealt_game(), lit_game())
  for step in steps {
    game.mail.clear()
    game.take_step(step, "apple")
    expect game.mail.all(mail => game.seating.has(mail.to))
    if game.phase is :gathering { expect game.seating.present().size < 3 }
    if game.phase is :falling(round) {
      for watcher, watch in round.watchers {
        expect game.seating.has(watcher) or not watch.is_waiting()
      }
    }
  }

  // From here on nobody types, and the longest wait is a silent writer's and then a rest.
  game.mail.clear()
  game.beats(30 + 5)
  is_dealt = game.mail.any(mail => mail.text.contains("=== Round"))
  expect is_dealt or game.seating.present().size < 3
}

test "whenever the black hole misses, the others see just what they would of a lean" (
  before: List<Step>,
  after: List<Step>,
) {
  var missed = lit_game()
  missed.beats(each(0, 4, 10, 14))
  for step in before.first_items(3) {
    if step is not :types(:hal, :right_guess | :wrong_guess) { missed.take_step(step, "apple") }
  }

  if missed.phase is not :falling(_) or not missed.seating.has(hal) { return }
  var leaned = copy missed
  missed.obey(hal, :guess("pear"))
  leaned.obey(hal, :lean)
  for step in after + [Step.beats(6), :beats(6), :beats(6)] {
    if step is :types(:hal, :right_guess | :wrong_guess) { continue }
    missed.take_step(step, "apple")
    leaned.take_step(step, "apple")
  }

  // Only the reveal says which it was.
  seen = missed.mail.filter(mail => mail.to != hal).map(mail => {
    Mail { ..mail, text: mail.text.replace("hole, and guessed PEAR", "hole, and never guessed") }
  })

  expect seen == leaned.mail.filter(mail => mail.to != hal)
}
