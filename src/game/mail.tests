// Each player is sent what they've earned, and no more.

test "the black hole reads the falling letters, while everyone else sees the disk" {
  var game = lit_game()
  expect game.heard(hal).contains("\n  ····· ·····\n10 of 10 letters left")
  game.beats(10)
  expect game.heard(hal).contains("\n  CIDER FRUIT\nThe star is gone. 15s left")
  outside = game.heard(each(wren, ann))
  expect outside.contains("█") and not outside.contains("·") and not outside.contains("CIDER")
}

test "the ending reveals the word to those who played, and not to a latecomer" {
  var game = lit_game()
  late = game.join("late")
  game.beats(15)
  expect game.heard(ann).contains("The word was APPLE, and the clue was: CIDER FRUIT")
  expect not game.heard(late).contains("APPLE")
  game.beats(5)
  expect game.heard(hal).contains("You are the WRITER.")
}

// What the players of a lit round have earned, worked out from what they did.
type Earnings { hole: Player, players: Set<Player>, may_look: Set<Player>, fallen: Int = 0 }

// Hides the word from its writer's mail, and a round's secrets from the mail that reveals them.
fn Table.masked(self, text: Str, is_writing: Bool, has_played: Bool) -> Text {
  if not has_played {
    assignment = "The secret word is {@word.upper_ascii()}."
    return if is_writing { text.replace(assignment, "(word)") } else { Text(text) }
  }

  word = @revealed_word.upper_ascii()
  text
    .replace("The word was {word}, and the clue was: {@clue}", "(reveal)")
    .replace("guessed {word}", "(hit)")
    .replace("guessed {@miss.upper_ascii()}", "(miss)")
}

// Returns what a player is sent, with each line that shows a side of the clue taken out, and the
// number of letters on each of those.
fn Table.read(self, mail: [Mail], reader: Player, has_played: Bool) -> (List<Text>, List<Int>) {
  is_writing = @game.phase is :writing(draft) and draft.writer == reader
  var lines = List<Text>(), letters = List<Int>()
  for item in mail.filter(item => item.to == reader) {
    for line in @masked(item.text, is_writing, has_played).lines() {
      if line.replace("·", @clue[..1]) == "  {@clue}" {
        letters.push(line.count(@clue[..1]))
      } else {
        lines.push(line)
      }
    }
  }

  (lines, letters)
}

// Two tables do the same things, with different words, guesses, shapes of clue and orders of
// falling. So once what each player has earned is taken out, any leak makes their mail differ.
test "over whole games, each player is sent what they've earned and no more" (turns: Turns) {
  is_private = each(false, true)
  var one = Table { game: new_game(is_private, seed: 1), clue: "$$$$$ $$$$$", miss: "zzz" }
  var other = Table { game: new_game(is_private, seed: 2), clue: "&& &&& &&&&&", miss: "qqqqqq" }
  var earned: Earnings? = none
  var played_last = Set<Player>()
  for step in steps_of(turns) + [Step.until_dealt] {
    for act in one.game.acts_for(step) {
      present = Set.of(one.game.seating.present())
      mail = one.act(act)
      other_mail = other.act(act)
      var played = Set<Player>(), shown = Map<Player, Int>()
      if act is :types(player, :last) and played_last.has(player) { played.add(player) }
      if one.game.phase is not :falling(_) {
        if earned.take() is some(ended) {
          played = copy ended.players
          played_last = ended.players
        }
      } else if edit earned is some(round) {
        if act is :beat {
          round.fallen = min(round.fallen + 1, 10)
          shown[round.hole] = round.fallen
        } else if act is :types(player, :look) and round.may_look.swap_remove(player) {
          shown[player] = 10 - round.fallen
        }
      } else if one.game.phase is :falling(round) {
        may_look = present.difference(Set.of([round.writer, round.hole]))
        earned = Earnings { hole: round.hole, players: present, may_look }
        shown[round.hole] = 0
      }

      expect mail.map(item => item.to) == other_mail.map(item => item.to)
      for reader in one.game.seating.everyone() {
        (lines, letters) = one.read(mail, reader, played.has(reader))
        expect (lines, letters) == other.read(other_mail, reader, played.has(reader))
        expect letters == if shown.get(reader) is some(count) { [count] } else { [] }
        expect lines.has("(reveal)") == played.has(reader)
      }
    }
  }
}
