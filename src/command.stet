// The lines that a seated player can type.

pub type Command = who | help | quit | blank | unknown

pub fn parse(line: Str) -> Command {
  match line.trim().lower_ascii() {
    "who" => :who
    "help" => :help
    "quit" => :quit
    "" => :blank
    else => :unknown
  }
}

expect parse(each("WHO", " who ", "Who")) == :who
expect parse("  ") == :blank
expect parse(each("dance", "who is it")) == :unknown
