// The helpers that the game's tests share. The tests themselves are in game/, beside the part that
// has their rule.

const wren: Player = Player { id: 0, name: "wren" }  // writes first
const hal: Player = Player { id: 1, name: "hal" }    // is the first black hole
const ann: Player = Player { id: 2, name: "ann" }
const bob: Player = Player { id: 3, name: "bob" }

const longest_countdown = 6  // in beats, for one that begins between two of them

// Playing by hand.

fn Game.beats(edit self, count: Int) {
  for _ in 0..count { @beat() }
}

// Ids depend on how many have come and gone, so this goes by name.
fn texts_for(name: Str, mail: [Mail]) -> List<Text> {
  mail.filter(item => item.to.name == name).map(item => item.text)
}

// Returns what a player has been sent since this was last called for them.
fn Game.heard(edit self, player: Player) -> Text {
  text = @mail.filter(mail => mail.to == player).map(mail => mail.text).join("\n")
  @mail.retain(mail => mail.to != player)
  text
}

// Types a line, and returns what its player is told because of it.
fn Game.say(edit self, player: Player, line: Str) -> Text {
  _ = @heard(player)
  @obey(player, command.parse(line))
  @heard(player)
}

// The common table, or a private one that wren has just opened.
fn new_game(is_private: Bool, seed: Int = 1) -> Game {
  if not is_private { return Game(3s, seed) }
  var game = Game(3s, seed, Party("KXQ7PM", "wren"))
  _ = game.join("wren")
  game
}

// The first `count` of the cast have sat down, and read their mail.
fn seated_game(count: Size, is_private: Bool = false) -> Game {
  var game = new_game(is_private)
  for player in [wren, hal, ann, bob][..count] {
    if not game.seating.has(player) { expect game.join(player.name) == player }
  }

  game.mail.clear()
  game
}

// All four are seated, and wren has just been dealt `word`.
fn dealt_game(word: Str = "apple", is_private: Bool = false) -> Game {
  var game = seated_game(4, is_private)
  if is_private { game.obey(wren, :start) }
  game.beats(longest_countdown)
  game.phase = :writing(Draft { writer: wren, word })
  game.mail.clear()
  game
}

// wren's star has just been lit. The clue has ten letters, so each one is worth nine points.
fn lit_game(word: Str = "apple", is_private: Bool = false) -> Game {
  var game = dealt_game(word, is_private)
  _ = game.say(wren, "clue cider fruit")
  game.beat()
  game
}

// Plays the round that has been dealt, in which `winner` answers halfway, if their role allows.
fn Game.play_round(edit self, winner: Player) {
  :writing(draft) = copy @phase else panic("nothing was dealt")
  @obey(draft.writer, :clue("0123456789"))
  @beats(1 + 5)
  @obey(winner, :look)
  @obey(winner, :guess(draft.word))
  while @phase is not :writing(_) { @beat() }
}

// Generated play.

type Name = wren | hal | ann | bob | cy

type Line =
  | look
  | right_guess
  | wrong_guess
  | junk_guess
  | lean
  | start
  | pause
  | clue
  | short_clue
  | long_clue
  | odd_clue
  | giveaway_clue
  | who
  | last
  | help
  | junk

type Beats = Int where 1 <= it <= 6

type Step =
  | beats(Beats)
  | types(Name, Line)
  | writer_types(Line)
  | hole_types(Line)
  | answers(Name, is_right: Bool)
  | comes_or_goes(Name)
  | until_dealt
  | host_types(Line)
  | two_start

// Steps alone seldom get past the writing, so these are arranged round by round.
type Turn { writing: List<Step>, skips_clue: Bool, falling: List<Step> }
type Turns = List<Turn> where it.size <= 4

fn steps_of(turns: [Turn]) -> List<Step> {
  turns.flat_map(turn => {
    clue: List<Step> = if turn.skips_clue { [] } else { [:writer_types(:clue), :beats(1)] }
    [Step.until_dealt, :two_start] + turn.writing + clue + turn.falling
  })
}

// One call of the game, in terms that give away no table's secrets.
type Act = beat | joins(Name) | leaves(Player) | types(Player, Line)

fn Act.is_by(self, name: Str) -> Bool {
  match self {
    :beat => false
    :joins(newcomer) => newcomer.name == name
    :leaves(player) | :types(player, _) => player.name == name
  }
}

fn Game.named(self, name: Str) -> Player? {
  @seating.everyone().first_where(player => player.name == name)
}

fn Game.writer(self) -> Player? {
  match @phase {
    :writing(draft) => draft.writer
    :falling(round) => round.writer
    :gathering | :waiting | :resting(_) => none
  }
}

fn Game.typing(self, player: Player?, lines: [Line]) -> List<Act> {
  if player is some(typist) and @seating.has(typist) {
    lines.map(line => Act.types(typist, line))
  } else {
    []
  }
}

fn Game.acts_until_dealt(self) -> List<Act> {
  if @phase is :gathering {
    calls = Name.all.map(name => {
      if @named(name.name) is some(player) { Act.types(player, :who) } else { Act.joins(name) }
    })

    return calls + List.filled(longest_countdown, Act.beat)
  }

  var ahead = copy self, acts = List<Act>()
  while ahead.phase is not :gathering | :waiting {
    was_resting = ahead.phase is :resting(_)
    ahead.beat()
    acts.push(:beat)
    if was_resting and ahead.phase is :writing(_) { break }
  }

  acts
}

fn Game.acts_for(self, step: Step) -> List<Act> {
  match step {
    :beats(count) => List.filled(count, Act.beat)
    :types(name, line) => @typing(@named(name.name), [line])
    :writer_types(line) => @typing(@writer(), [line])
    :hole_types(line) => if @phase is :falling(round) { @typing(round.hole, [line]) } else { [] }
    :answers(name, is_right) =>
      @typing(@named(name.name), [:look, if is_right { :right_guess } else { :wrong_guess }])
    :comes_or_goes(name) => [
      if @named(name.name) is some(player) { :leaves(player) } else { :joins(name) },
    ]
    :until_dealt => @acts_until_dealt()
    :host_types(line) => if @party is some(party) {
      @typing(@named(party.host), [line])
    } else {
      []
    }
    :two_start if @phase is :waiting => {
      starts = @seating.present().last_items(2).map(player => Act.types(player, :start))
      starts + List.filled(longest_countdown, Act.beat)
    }
    :two_start => []
  }
}

// A game, and the secrets that its players type. Every clue has ten letters.
type Table {
  game: Game,
  clue: Text = "01234 56789",
  miss: Text = "pear",
  word: Text = "apple",
  revealed_word: Text = "",  // of the last round that finished
}

fn Table.command_for(self, line: Line) -> Command {
  match line {
    :look => :look
    :right_guess => :guess(@word)
    :wrong_guess => :guess(@miss)
    :junk_guess => :guess("{@word},{@miss}")
    :lean => :lean
    :start => :start
    :pause => :pause
    :clue => :clue(@clue)
    :short_clue => :clue(@clue[..4])
    :long_clue => :clue(@clue.repeat(5))
    :odd_clue => :clue("{@clue} é")
    :giveaway_clue => :clue("{@clue} {@word}")
    :who => :who
    :last => :last
    :help => :help
    :junk => :unknown
  }
}

// Returns the mail that it sends.
fn Table.act(edit self, act: Act) -> List<Mail> {
  was_lit = @game.phase is :falling(_)
  match act {
    :beat => @game.beat()
    :joins(name) => _ = @game.join(name.name)
    :leaves(player) => @game.leave(player)
    :types(player, line) => @game.obey(player, @command_for(line))
  }

  if @game.phase is :writing(draft) { @word = draft.word }
  if was_lit and @game.phase is not :falling(_) { @revealed_word = @word }
  @game.take_mail()
}

fn Table.take_step(edit self, step: Step) -> List<Mail> {
  var mail = List<Mail>()
  for act in @game.acts_for(step) { mail.append(@act(act)) }
  mail
}
