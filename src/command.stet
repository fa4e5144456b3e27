// The lines that a seated player can type.

pub type Command =
  | clue(Text)
  | look
  | guess(Text)
  | lean
  | start
  | pause
  | who
  | last
  | help
  | quit
  | blank
  | unknown

pub fn parse(line: Str) -> Command {
  (verb, rest) = line.trim().cut(' ')
  match (verb.lower_ascii()[..], rest) {
    ("clue", _) => :clue(rest else "")
    ("look", none) => :look
    ("guess", _) => :guess(rest else "")
    ("lean", none) => :lean
    ("start", none) => :start
    ("pause", none) => :pause
    ("who", none) => :who
    ("last", none) => :last
    ("help", none) => :help
    ("quit", none) => :quit
    ("", none) => :blank
    else => :unknown
  }
}

expect parse(each("WHO", " who ", "Who")) == :who
expect parse(each("LAST", " last ", "Last")) == :last
expect parse("Clue Who am I?") == :clue("Who am I?")
expect parse("GUESS light house") == :guess("light house")
expect parse("  ") == :blank
expect parse(each("dance", "who is it", "LAST 2")) == :unknown
