// Every sentence that players are sent. Other modules decide when, and to whom. Whatever is secret
// in a Round is asked for in the name of the player who will read it.
import ./arrival
import ./party { Party }
import ./player { Player, max_name_size }
import ./round { Answer, Refusal, Round, Watch }
import ./scores { Scores }
import ./star { ClueFault, Mark, max_letters, min_letters, spell }
import ./woodcut

// The greeting.

pub const question = "What's your name?"
pub const banner = """
    ▟▀▀▙
    ▜▄▄▛~-._.-~( )   WHAT THE STAR HAS LEFT

    <name>          sit at the common table, with whoever comes
    <name> NEW      open a private table, and be its host
    <name> <code>   sit at the private table that has this code

  {question}
  """

pub fn not_seated(reason: arrival.Refusal) -> Text {
  match reason {
    :bad_name => "A name is 1 to {max_name_size} letters (A to Z) or digits. Yours?"
    :lone_code => "That's the table's code. Your name?"
    :name_taken => "Someone here has that name. Another?"
    :table_full => "The table is full."
    :unknown_code => "No table has that code."
    :too_many_tables => "No more tables can be opened just now."
  }
}

// Coming and going, and WHO.

pub fn welcome(name: Str) -> Text { "Welcome, {name}.\n\n{help}\n" }

pub fn sitting_down(player: Player) -> Text { "{player.name} sits down." }

pub fn departure(player: Player) -> Text { "{player.name} has left." }

pub fn coming_back(player: Player) -> Text { "{player.name} is back." }

pub fn roster(labels: [Text]) -> Text { "At the table: {labels.join(", ")}." }

pub fn code_and_host(party: Party) -> Text {
  "This table's code is {party.code}, and {party.host} is the host."
}

// Waiting between rounds.

pub fn waiting_for_players(missing: Int) -> Text {
  "Waiting for {missing.with_noun("more player", "more players")}."
}

pub fn waiting_for_start(host: Str) -> Text { "Waiting for {host} to type START." }

pub fn countdown(time: Duration) -> Text { "The next round begins in {time}." }

// START, PAUSE and the host.

pub const only_private = "That's only for a private table."
pub const already_going = "The game is already going."
pub const too_few_to_start = "It takes three to play."
pub const only_the_host = "Only the host can do that."
pub const already_waiting = "The table is already waiting."
pub const break_to_come = "There'll be a break after this round."

pub fn ready(player: Player) -> Text { "{player.name} is ready." }

pub fn break_called(caller: Str) -> Text { "{caller} calls a break." }

pub fn new_host(heir: Player) -> Text { "{heir.name} is now the host." }

// Writing the clue.

pub const not_writing = "It isn't your turn to write."
pub const already_wound = "Your clue is already wound."
pub const clue_spells_word = "That clue has the word in it. Try another."
pub const time_is_up = "Time is up. You'll sit out until you press Enter."
pub const called_off = "The round is called off."

pub fn heading(scores: Scores) -> Text { "\n=== Round {scores.played + 1} of {scores.rounds} ===" }

pub fn assignment(word: Str, time: Duration) -> Text {
  """
    You are the WRITER. The secret word is {word.upper_ascii()}.
    You have {time} to type CLUE and then a clue of {min_letters} to {max_letters} letters.
    You score with the boldest watcher who gets it.
    """
}

pub fn writer_at_work(writer: Player) -> Text {
  "{writer.name} has the word, and is writing a clue."
}

pub fn hurry(time: Duration) -> Text { "{time} left for your CLUE." }

pub fn wrote_nothing(writer: Player) -> Text {
  "{writer.name} wrote nothing, and sits out for now."
}

pub fn clue_fault(fault: ClueFault) -> Text {
  match fault {
    :not_plain => "A clue can have only A to Z, digits and plain punctuation. Try another."
    :too_short => "A clue needs at least {min_letters} letters. Try another."
    :too_long => "A clue can have at most {max_letters} letters. Try another."
  }
}

pub fn winding(writer: Player) -> Text { "{writer.name} winds the clue into a star..." }

// While a star is lit.

const has_guess = "You have one GUESS."
pub const not_one_word = "Type GUESS and then one word."
pub const hole_missed = "That isn't the word. Nobody else knows that, and you can still LEAN."
pub const leaned = "The black hole has leaned closer."
pub const lean_too_soon = "You can't lean any closer just yet."

pub table refusal(reason: Refusal) -> Str {
  :round_is_over   => "No star is lit just now."
  :not_watching    => "You aren't one of this round's watchers."
  :not_the_hole    => "Only the black hole can do that."
  :already_looked  => "You've had your one look."
  :look_first      => "LOOK first, and then GUESS."
  :already_guessed => "You've had your one guess."
}

pub fn role(round: Round, player: Player) -> Text {
  if player == round.hole {
    guess = if round.may_guess_as_hole(player) { has_guess } else { refusal(:already_guessed) }
    return """
      You are the BLACK HOLE, and only you see the letters that fall.
      {guess} LEAN whenever you like, to rattle the watchers.
      """
  }

  advice = match round.watchers.get(player) {
    some(:holding) => "You are a WATCHER. Hold off as long as you dare, then LOOK and GUESS."
    some(:looked(_)) => has_guess
    some(:answered(_)) => refusal(:already_guessed)
    none if player == round.writer => "All that you can do now is hope."
    some(:gone) | none => "You sit this one out."
  }

  "{round.writer.name}'s star is lit, and {round.hole.name} is the black hole.\n{advice}"
}

// What a player is shown on each beat.
pub fn screen(round: Round, player: Player, pace: Duration) -> Text {
  left = round.letters_left()
  progress = if left > 0 {
    "{left} of {round.letters()} letters left"
  } else {
    "The star is gone. {pace * round.beats_left()} left"
  }

  status = "{progress}, {round.waiting()} still waiting."
  if round.swallowed_for(player) is some(marks) {
    offer = if round.may_guess_as_hole(player) {
      " GUESS now for {round.hole_stake()}."
    } else {
      ""
    }

    return "\n  {spell(marks)}\n{status}{offer}"
  }

  picture = "\n{woodcut.draw(left, round.letters())}\n"
  match round.watchers.get(player) {
    some(:holding) => "{picture}{status} LOOK now for {round.watcher_stake()}."
    // A picture would scroll away the letters that they're puzzling over.
    some(:looked(stake)) => "{status} GUESS for {stake}."
    some(:answered(_)) | some(:gone) | none => "{picture}{status}"
  }
}

pub fn look(remains: [Mark], stake: Int) -> Text {
  "\n  {spell(remains)}\n\nYou have one GUESS, for {stake} points."
}

pub fn looked(watcher: Player, stake: Int) -> Text { "{watcher.name} looks, for {stake} points." }

pub fn verdict(answer: Answer) -> Text {
  if answer.is_right {
    "Right! Your {answer.stake} points are safe."
  } else {
    "That isn't the word."
  }
}

pub fn answered(watcher: Player) -> Text { "{watcher.name} has answered." }

// The end of a round or a game, and LAST.

pub const no_last_round = "There's no round to show."

pub fn ending(round: Round, player: Player) -> Text {
  headline = if round.has_hole_won() {
    "THE BLACK HOLE HAS THE WORD."
  } else if round.waiting() == 0 {
    "Nobody is left waiting, and the black hole goes hungry."
  } else {
    "The star has gone out."
  }

  secrets = round.reveal_for(player) else return "\n{headline}"
  var lines: List<Text> = [
    "\n{headline}",
    "The word was {secrets.word.upper_ascii()}, and the clue was: {secrets.clue}",
  ]
  for (someone, points) in round.payouts() {
    outcome = if someone == round.writer {
      "wrote it"
    } else if round.watchers.get(someone) is some(watch) {
      watcher_outcome(watch, round.has_hole_won())
    } else {
      "was the black hole, and {secrets.hole_answer.map(a => guessed(a)) else "never guessed"}"
    }

    lines.push("{"+{points}".pad_start(6)}  {someone.name} {outcome}")
  }

  lines.join("\n")
}

fn watcher_outcome(watch: Watch, has_hole_won: Bool) -> Text {
  match watch {
    :answered(answer) => guessed(answer)
    :holding | :looked(_) => if has_hole_won { "was swallowed" } else { "waited too long" }
    :gone => "left"
  }
}

fn guessed(answer: Answer) -> Text { "guessed {answer.guess.upper_ascii()}" }

pub fn standings(scores: Scores) -> Text {
  "Scores: {scores.standings().map(((name, points)) => "{name} {points}").join(", ")}."
}

pub fn game_over(scores: Scores) -> Text {
  result = match scores.leaders() {
    [] => "Nobody scored, so the dark wins."
    [winner] => "{winner} wins!"
    else => "{scores.leaders().join(" and ")} share the win!"
  }

  "\n=== Game over: {result} ===\n{standings(scores)}\n"
}

pub fn recap(round: Round, number: Size, rounds: Size, player: Player) -> Text {
  "Round {number} of {rounds} ended like this:{ending(round, player)}"
}

// Help, and trouble with a connection.

pub const help = """
  The writer winds a clue to a secret word into a star. Letter by letter it
  falls into the black hole, where one player sits reading. The rest watch.
  The later you look, the more a right answer pays. But if the black hole
  gets the word first, everyone who hasn't answered gets nothing.

    CLUE <text>    the writer: set the clue
    LOOK           a watcher, once: read whatever the star has left
    GUESS <word>   a watcher after looking, or the black hole: one try
    LEAN           the black hole: bluff. A wrong guess looks just the same
    WHO            see who is here, the scores, and what's going on
    LAST           see again how the last round ended
    START          at a private table: the host, or any two, begin play
    PAUSE          at a private table: the host calls a break between rounds
    HELP, QUIT
  """

pub const unknown_command = "That isn't a command. HELP lists them."
pub const line_too_long = "That line is too long."
pub const goodbye = "Goodbye."
pub const too_far_behind = "You fell too far behind."
pub const too_slow_to_sit = "Come back when you've thought of a name."
pub const server_full = "The server is full."
pub const shutting_down = "The server is shutting down."
