// The answers that a newcomer can give to the greeting.
import ./player { parse_name }

pub type Choice = unsaid | new_table | code(Text)

// `name` is none if it's refused, and the choice counts all the same.
pub data Arrival { name: Text?, choice: Choice }

// The last of two or more words is NEW or else a code, so one that's mistyped is answered like any
// unknown code. A name is just one word.
pub fn parse(line: Str) -> Arrival {
  words = line.words().list()
  if words.size < 2 { return Arrival { name: parse_name(line), choice: :unsaid } }
  last = words[words.size - 1].upper_ascii()
  Arrival {
    name: if words.size == 2 { parse_name(words[0]) } else { none },
    choice: if last == "NEW" { :new_table } else { :code(last) },
  }
}

expect parse(" Ann ") == Arrival { name: "ann", choice: :unsaid }
expect parse("new") == Arrival { name: "new", choice: :unsaid }
expect parse(each("ann new", "ANN  New ")) == Arrival { name: "ann", choice: :new_table }
expect parse("Bob kxQ7pm") == Arrival { name: "bob", choice: :code("KXQ7PM") }
expect parse("bob k0") == Arrival { name: "bob", choice: :code("K0") }
expect parse(each("", "änn")) == Arrival { name: none, choice: :unsaid }
expect parse("änn new") == Arrival { name: none, choice: :new_table }

expect parse(each("b!b KXQ7PM", "ann new KXQ7PM"))
  == Arrival { name: none, choice: :code("KXQ7PM") }
