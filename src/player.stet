// Who is at the table.

pub const max_name_size = 16

// Each connection gets a new id, so whoever takes a dropped player's name doesn't get their role.
pub data Player { id: Int, name: Text }

// Everyone sees a name, so it mustn't be able to pass for a message or for another name.
pub fn parse_name(line: Str) -> Text? {
  name = line.trim().lower_ascii()
  is_plain = name.bytes.all(byte => byte.is_letter() or byte.is_digit())
  if is_plain and 1 <= name.size <= max_name_size { name } else { none }
}

expect parse_name(" Ann2 ") == "ann2"
expect parse_name("a".repeat(16)) is not none
expect parse_name(each("", "ann lee", "ann\rbob", "\u{1b}[2J", "änn", "abcdefghijklmnopq")) is none
