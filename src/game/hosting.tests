test "the common table has no use for START or PAUSE" {
  var game = dealt_game()
  expect game.say(wren, each("start", "pause")) == "That's only for a private table."
  expect game.mail.is_empty()
}

// Starting.

test "a private table gives its code and host, and waits for the host's START" {
  var game = seated_game(2, is_private: true)
  _ = game.join("ann")
  expect game.heard(ann).ends_with("""
    At the table: wren, hal, ann.
    This table's code is KXQ7PM, and wren is the host.
    Waiting for wren to type START.
    """)
  _ = game.join("bob")
  game.beats(200)
  expect game.heard(hal) == "ann sits down.\nWaiting for wren to type START.\nbob sits down."
  expect game.say(hal, "who").contains("This table's code is KXQ7PM, and wren is the host.")
  expect game.say(wren, "start") == "The next round begins in 15s."
  expect game.say(each(wren, hal), "start") == "The game is already going."
  game.beats(longest_countdown)
  expect game.heard(bob).contains("=== Round 1 of 8 ===")
}

test "a START with fewer than three present isn't remembered" {
  var game = seated_game(2, is_private: true)
  expect game.say(each(wren, hal), "start") == "It takes three to play."
  _ = game.join("ann")
  expect game.say(ann, "start") == "ann is ready."
  expect game.phase is :waiting
}

test "a guest is ready once, and stays so while the table is short of players" {
  var game = seated_game(3, is_private: true)
  expect game.say(hal, "start") == "hal is ready."
  expect game.say(hal, "start") == "Waiting for wren to type START."
  game.leave(ann)
  expect game.heard(wren) == "hal is ready.\nann has left.\nWaiting for 1 more player."
  expect game.say(game.join("bob"), "start") == "The next round begins in 15s."
}

test "a guest who drops and comes back doesn't count as two" {
  var game = seated_game(4, is_private: true)
  _ = game.say(hal, "start")
  game.leave(hal)
  expect game.say(game.join("hal"), "start") == "hal is ready."
}

test "a started table that runs short of players resumes by itself" {
  var game = dealt_game(is_private: true)
  for player in [ann, bob] { game.leave(player) }
  expect game.say(wren, "start") == "The game is already going."
  _ = game.join("cy")
  expect game.heard(wren) == "cy sits down.\nThe next round begins in 15s."
}

test "a private table waits again after a game, and nobody is still ready" {
  var game = seated_game(4, is_private: true)
  for guest in [hal, ann] { game.obey(guest, :start) }
  game.beats(longest_countdown)
  for _ in 0..7 { game.play_round(ann) }
  game.obey(bob, :clue("0123456789"))
  game.beats(200)
  expect game.heard(hal).ends_with("wren 110, bob 55, hal 0.\n\nWaiting for wren to type START.")
  expect game.say(each(hal, ann, bob), "start").ends_with(" is ready.")
}

test "a player who wakes to make three can start the table with the same line" {
  var game = dealt_game(is_private: true)
  game.leave(bob)
  _ = game.say(wren, "pause")
  game.beats(writing_beats)
  expect game.say(hal, "start") == "It takes three to play."
  expect game.say(wren, "start") == "wren is back.\nThe next round begins in 15s."
}

test "whatever a party has done, any two of three who are present can have a word dealt" (
  steps: List<Step>,
) {
  var table = Table { game: each(new_game(true), dealt_game(is_private: true)) }
  for step in steps { _ = table.take_step(step) }
  while table.game.writer() is not none { table.game.beat() }
  present = table.game.seating.present()
  if present.size < 3 { return }
  for one in present {
    for other in present.filter(player => player != one) {
      var game = copy table.game
      for player in [one, other] { game.obey(player, :start) }
      game.beats(longest_countdown)
      expect game.phase is :writing(_)
    }
  }
}

// Breaks.

const wrens_break = "wren calls a break.\nWaiting for wren to type START."

test "the host's PAUSE stops a countdown, and a guest's doesn't" {
  var game = seated_game(3, is_private: true)
  _ = game.say(wren, "start")
  game.beats(each(0, longest_countdown - 1))
  expect game.say(hal, "pause") == "Only the host can do that."
  expect game.say(wren, "pause") == wrens_break
  game.beats(200)
  expect game.heard(hal) == wrens_break
  expect game.say(wren, "pause") == "The table is already waiting."
  expect game.say(hal, "pause") == "Only the host can do that."
  expect game.say(hal, "start") == "hal is ready."
  expect game.say(ann, "start") == "The next round begins in 15s."
}

test "the host can call a break at a started table that's short of players" {
  var game = dealt_game(is_private: true)
  for player in [ann, bob] { game.leave(player) }
  expect game.say(wren, "pause") == "wren calls a break.\nWaiting for 1 more player."
  expect game.say(wren, "pause") == "The table is already waiting."
  _ = game.join("cy")
  expect game.heard(wren) == "cy sits down.\nWaiting for wren to type START."
}

test "a break comes when the writer's time runs out, and START doesn't take it back" {
  var game = dealt_game(is_private: true)
  for _ in 0..2 {
    expect game.say(wren, "pause") == "There'll be a break after this round."
  }

  expect game.say(wren, "start") == "The game is already going."
  game.beats(200)
  expect game.heard(ann) == "wren wrote nothing, and sits out for now.\n{wrens_break}"
  expect game.say(wren, "start") == "wren is back.\nThe next round begins in 15s."
}

test "a break comes when the round is called off, even by its caller's leaving" {
  var game = dealt_game(is_private: true)
  _ = game.say(wren, "pause")
  game.leave(wren)
  expect game.heard(ann) == """
    wren has left.
    hal is now the host.
    The round is called off.
    wren calls a break.
    Waiting for hal to type START.
    """
}

test "a break that would follow a game's last round is just the usual wait" {
  var game = dealt_game(is_private: true)
  for _ in 0..7 { game.play_round(ann) }
  _ = game.say(wren, "pause")
  game.obey(bob, :clue("0123456789"))
  game.beats(200)
  heard = game.heard(hal)
  expect not heard.contains("break") and heard.ends_with("\nWaiting for wren to type START.")
  _ = game.say(wren, "start")
  game.beats(longest_countdown)
  game.play_round(ann)
  expect game.heard(hal).contains("=== Round 2 of 8 ===")
}

fn until_rest(mail: [Mail]) -> List<Mail> {
  end = mail.find_where(item => {
    ["calls a break.", "Waiting for ", "The next round"].any(text => item.text.contains(text))
  })

  copy mail[..end else mail.size]
}

test "a break that's asked for changes nothing until the round is over" (
  before: List<Step>,
  after: List<Step>,
) {
  var plain = Table { game: dealt_game(is_private: true) }
  if each(true, false) {
    for step in [Step.writer_types(:clue), :beats(1)] { _ = plain.take_step(step) }
  }

  for step in before.first_items(3) { _ = plain.take_step(step) }
  [:types(host, _)] = plain.game.acts_for(:host_types(:pause)) else return
  if plain.game.writer() is none or plain.game.seating.is_away(host) { return }
  var paused = copy plain
  expect paused.act(:types(host, :pause))
    == [Mail { to: host, text: "There'll be a break after this round." }]
  for step in after + [Step.until_dealt] {
    for act in plain.game.acts_for(step) {
      expected = plain.act(act)
      seen = paused.act(act)
      if plain.game.writer() is none {
        expect paused.game.needs_start() and paused.game.scores == plain.game.scores
        expect paused.game.seating == plain.game.seating
        expect until_rest(seen) == until_rest(expected)
        return
      }

      expect seen == expected and paused.game.phase == plain.game.phase
    }
  }

  panic("the round never ended")
}

// A new host.

test "whoever has been seated longest takes over from the host, wherever they are in the line" {
  var game = dealt_game(is_private: true)
  for _ in 0..2 { game.play_round(ann) }
  game.mail.clear()
  game.leave(wren)
  expect game.heard(bob) == "wren has left.\nhal is now the host."
  again = game.join("wren")
  expect game.heard(again).contains("and hal is the host.")
  game.leave(hal)
  expect game.heard(again) == "hal has left.\nann is now the host."
}

test "a guest who was ready and has become the host needs one more START, from anyone" {
  var game = seated_game(4, is_private: true)
  _ = game.say(hal, "start")
  game.leave(wren)
  expect game.say(each(hal, ann), "start") == "The next round begins in 15s."
}

test "a host who leaves while a star is lit is replaced as the round ends, unless they're back" {
  var game = lit_game(is_private: true)
  game.mail.clear()
  game.leave(wren)
  expect game.heard(ann) == "wren has left."
  expect game.say(ann, "who").contains("and wren is the host.")
  is_back = each(true, false)
  if is_back { _ = game.join("wren") }
  game.beats(15)
  news = if is_back { "" } else { "hal is now the host.\n" }
  expect game.heard(ann).contains("bob waited too long\n{news}Scores: ")
}

test "in a game's last round, the new host is named before the result" {
  var game = dealt_game(is_private: true)
  for _ in 0..7 { game.play_round(ann) }
  game.obey(bob, :clue("0123456789"))
  game.beat()
  game.leave(wren)
  game.beats(15)
  heard = game.heard(ann)
  expect heard.contains("waited too long\nwren has left.\nhal is now the host.\n\n=== Game over: ")
  expect heard.ends_with("\nWaiting for hal to type START.")
}

// All of those together.

// A plain model of START, PAUSE and the host, which follows "Holding a private party" in README.md
// and "Waits, hosts and breaks" in NOTES.md. It doesn't use Party, so one slip can't be in both.
type Steward {
  arrivals: List<Text> = ["wren"],  // those who are seated, longest first
  host: Text = "wren",
  is_waiting: Bool = true,
  ready: Set<Text> = Set(),
  break_caller: Text? = none,
}

// Returns the answer that the player alone gets, and the news for everyone.
fn Steward.hear(edit self, name: Str, line: Line, after: Game, is_dealt: Bool) -> (Text, Text) {
  if line is :start {
    if not @is_waiting { return ("The game is already going.", "") }
    if after.seating.present().size < 3 { return ("It takes three to play.", "") }
    is_new = @ready.add(name)
    if name != @host and @ready.size < 2 {
      return ("", if is_new { "{name} is ready." } else { "" })
    }

    @is_waiting = false
    @ready = Set()
  } else if line is :pause {
    if name != @host { return ("Only the host can do that.", "") }
    if @is_waiting { return ("The table is already waiting.", "") }
    @break_caller = Text(name)
    if is_dealt { return ("There'll be a break after this round.", "") }
  }

  ("", "")
}

// Returns the news of any new host, and of any break.
fn Steward.tidy_up(edit self, after: Game, is_game_over: Bool) -> List<Text> {
  var news = List<Text>()
  if after.phase is not :falling(_) and not @arrivals.has(@host) {
    @host = @arrivals[0]
    news.push("{@host} is now the host.")
  }

  if is_game_over { @is_waiting = true }
  if after.writer() is none and @break_caller.take() is some(caller) {
    if not is_game_over { news.push("{caller} calls a break.") }
    @is_waiting = true
  }

  news
}

const party_endings: List<Str> = [
  " is ready.",
  " is now the host.",
  " calls a break.",
  " is already going.",
  " three to play.",
  " host can do that.",
  " is already waiting.",
  " after this round.",
]

// Steps alone seldom touch a party's rules, so these are only the ones that do.
type PartyMove = starts(Name) | pauses(Name) | host_pauses | comes_or_goes(Name) | writes | waits

fn PartyMove.steps(self) -> List<Step> {
  match self {
    :starts(name) => [:types(name, :start)]
    :pauses(name) => [:types(name, :pause)]
    :host_pauses => [:host_types(:pause)]
    :comes_or_goes(name) => [:comes_or_goes(name)]
    :writes => [:two_start, :writer_types(:clue), :beats(1)]
    :waits => [:until_dealt]
  }
}

test "over whole games, a party starts, breaks and changes host as a plain steward says" (
  moves: List<PartyMove>,
) {
  var table = Table { game: new_game(true) }, steward = Steward {}
  table.game.mail.clear()
  lap = [Step.until_dealt] + moves.flat_map(move => move.steps())
  for step in List.filled(8, lap).flat_map(steps => steps) {
    for act in table.game.acts_for(step) {
      is_dealt = table.game.writer() is not none
      mail = table.act(act)
      game = table.game
      var answer = "", news = ""
      match act {
        :joins(name) => steward.arrivals.push(name.name)
        :leaves(player) => {
          steward.arrivals.retain(name => name != player.name)
          steward.ready.swap_remove(player.name)
        }
        :types(player, line) => {
          heard = steward.hear(player.name, line, game, is_dealt)
          answer = heard.0
          news = heard.1
        }
        :beat => {}
      }

      if steward.arrivals.is_empty() { return }  // The table would close.
      later = steward.tidy_up(game, mail.any(item => item.text.contains("=== Game over")))
      for name in steward.arrivals {
        due = ([if act.is_by(name) { answer } else { "" }, news] + later).filter(text => text != "")
        expect due
          == texts_for(name, mail).filter(text => party_endings.any(end => text.ends_with(end)))
      }

      expect game.who_is_here().contains("and {steward.host} is the host.")
      has_three = game.seating.present().size >= 3
      expect (game.phase is :waiting) == (steward.is_waiting and has_three)
      if steward.is_waiting { expect game.phase is :gathering | :waiting }
    }
  }
}
