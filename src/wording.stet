// The longer things that the server says. Whatever is secret in a Round is asked for in the name of
// the player who will read it.
import ./player { Player }
import ./round { Round }
import ./star { ClueFault, max_letters, min_letters, spell }
import ./woodcut

pub const banner = """
    ▟▀▀▙
    ▜▄▄▛~-._.-~( )   WHAT THE STAR HAS LEFT

  What's your name?
  """

pub const help = """
  The writer winds a clue to a secret word into a star. Letter by letter it
  falls into the black hole, where one player sits reading. The rest watch.

    CLUE <text>    the writer: set the clue
    WHO            see who is here, and what's going on
    HELP, QUIT
  """

pub const not_writing = "It isn't your turn to write."
pub const clue_spells_word = "That clue has the word in it. Try another."

pub fn gathering(missing: Int) -> Text {
  "Waiting for {missing.with_noun("more player", "more players")}."
}

pub fn assignment(word: Str, time: Duration) -> Text {
  """
    You are the WRITER. The secret word is {word.upper_ascii()}.
    You have {time} to type CLUE and then a clue of {min_letters} to {max_letters} letters.
    You score with the boldest watcher who gets it.
    """
}

pub fn clue_fault(fault: ClueFault) -> Text {
  match fault {
    :not_plain => "A clue can have only A to Z, digits and plain punctuation. Try another."
    :too_short => "A clue needs at least {min_letters} letters. Try another."
    :too_long => "A clue can have at most {max_letters} letters. Try another."
  }
}

pub fn role(round: Round, player: Player) -> Text {
  if player == round.hole {
    return "You are the BLACK HOLE. Only you see the letters that fall."
  }

  part = if player == round.writer {
    "Your work is done."
  } else if round.has_role(player) {
    "You are a WATCHER."
  } else {
    "You sit this one out."
  }

  "{round.writer.name}'s star is lit, and {round.hole.name} is the black hole. {part}"
}

// What a player is shown on each beat.
pub fn screen(round: Round, player: Player, pace: Duration) -> Text {
  left = round.letters_left()
  status = if left > 0 {
    "{left} of {round.letters()} letters left."
  } else {
    "The star is gone. {pace * round.beats_left()} left."
  }

  if round.swallowed_for(player) is some(marks) { return "\n  {spell(marks)}\n{status}" }
  "\n{woodcut.draw(left, round.letters())}\n{status}"
}

pub fn ending(round: Round, player: Player) -> Text {
  var lines: List<Text> = ["\nThe star has gone out."]
  if round.reveal_for(player) is some(secrets) {
    lines.push("The word was {secrets.word.upper_ascii()}, and the clue was: {secrets.clue}")
  }

  lines.join("\n")
}
