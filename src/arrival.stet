// The rules of the greeting: what a newcomer's answers ask for, and what follows each refusal.
import ./player { parse_name }

const max_wrong_codes = 3

pub type Choice = unsaid | new_table | code(Text)

pub type Refusal = bad_name | lone_code | name_taken | table_full | unknown_code | too_many_tables

// What follows a refusal. Only asking afresh forgets the code or NEW that was given.
pub type Sequel = ask_for_name | ask_afresh | hang_up

// Someone who has yet to sit down. `wish` is their latest code or NEW.
pub type Newcomer { wish: Choice = :unsaid, wrong_codes: Int = 0 }

pub fn Newcomer.new() -> Newcomer { Newcomer {} }

// Returns the name and the table that they ask for. `is_open` says whether a table has a code.
pub fn Newcomer.hear(edit self, line: Str, is_open: fn(Str) -> Bool) -> (Text, Choice)
    fails Refusal {
  Arrival { name: given, choice } = parse(line)
  if choice is not :unsaid { @wish = choice }
  name = given else fail :bad_name

  // As a name, a code would be announced to whoever is at the table.
  if choice is :unsaid and is_open(name.upper_ascii()) {
    @wish = :code(name.upper_ascii())
    fail :lone_code
  }

  (name, @wish)
}

pub fn Newcomer.refuse(edit self, refusal: Refusal) -> Sequel {
  if refusal is :unknown_code { @wrong_codes += 1 }
  sequel: Sequel = match refusal {
    :bad_name | :lone_code | :name_taken => :ask_for_name
    :unknown_code if @wrong_codes == max_wrong_codes => :hang_up
    :unknown_code | :too_many_tables => :ask_afresh
    :table_full => :hang_up
  }

  if sequel is :ask_afresh { @wish = :unsaid }
  sequel
}

// `name` is none if it's refused, and the choice counts all the same.
data Arrival { name: Text?, choice: Choice }

// The last of two or more words is NEW or else a code, so one that's mistyped is answered like any
// unknown code. A name is just one word.
fn parse(line: Str) -> Arrival {
  words = line.words().list()
  if words.size < 2 { return Arrival { name: parse_name(line), choice: :unsaid } }
  last = words[words.size - 1].upper_ascii()
  Arrival {
    name: if words.size == 2 { parse_name(words[0]) } else { none },
    choice: if last == "NEW" { :new_table } else { :code(last) },
  }
}

expect parse(" Ann ") == Arrival { name: "ann", choice: :unsaid }
expect parse("new") == Arrival { name: "new", choice: :unsaid }
expect parse(each("ann new", "ANN  New ")) == Arrival { name: "ann", choice: :new_table }
expect parse("Bob kxQ7pm") == Arrival { name: "bob", choice: :code("KXQ7PM") }
expect parse("bob k0") == Arrival { name: "bob", choice: :code("K0") }
expect parse(each("", "änn")) == Arrival { name: none, choice: :unsaid }
expect parse("änn new") == Arrival { name: none, choice: :new_table }

expect parse(each("b!b KXQ7PM", "ann new KXQ7PM"))
  == Arrival { name: none, choice: :code("KXQ7PM") }
