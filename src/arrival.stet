// The answers that a newcomer can give to the greeting.
import ./player { parse_name }

pub type Choice = unsaid | new_table | code(Text)

pub data Arrival { name: Text, choice: Choice }

// Any second word but NEW is a code, so one that's mistyped is answered like any unknown code.
pub fn parse(line: Str) -> Arrival? {
  match line.words().list() {
    [name] => Arrival { name: try parse_name(name), choice: :unsaid }
    [name, word] => Arrival {
      name: try parse_name(name),
      choice: if word.equals_no_case_ascii("new") { :new_table } else { :code(word.upper_ascii()) },
    }
    else => none
  }
}

expect parse(" Ann ") == Arrival { name: "ann", choice: :unsaid }
expect parse("new") == Arrival { name: "new", choice: :unsaid }
expect parse(each("ann new", "ANN  New ")) == Arrival { name: "ann", choice: :new_table }
expect parse("Bob kxQ7pm") == Arrival { name: "bob", choice: :code("KXQ7PM") }
expect parse("bob k0") == Arrival { name: "bob", choice: :code("K0") }
expect parse(each("", "änn", "änn new", "b!b KXQ7PM", "ann new KXQ7PM")) is none
