// Draws the star from outside. It's given only counts, so the picture can't hint at the clue.
import math { tau }

// A character is twice as tall as it's wide, so lengths are in rows.
const full_radius = 3.5
const hole_column = 24
const thread = "~-._.-"

// Indexed by the inked quarters: 1 and 2 are the top ones, and 4 and 8 the bottom ones.
const blocks: List<Char> = " ▘▝▀▖▌▞▛▗▚▐▜▄▙▟█".char_list()
const solid = 15

// A disk whose area is the share of the letters that are left, with a thread to the hole.
pub fn draw(left: Size, letters: Int) -> Text {
  require 0 <= left <= letters and letters > 0

  radius = full_radius * (F64(left) / F64(letters)).sqrt()
  var rows = List<Text>()
  for row in -3..=3 {
    var line = ""
    for column in -7..7 {
      line.push_char(mark_at((F64(column) + 0.5) / 2.0, F64(row), radius, left))
    }

    disk = line.trim_end()
    if row == 0 {
      rows.push("  {with_thread(disk, left)}( )")
    } else if not disk.is_empty() {
      rows.push("  {disk}")
    }
  }

  rows.join("\n")
}

// The character centered on (x, y). Three spiral grooves are cut in the disk, and turn as it
// unwinds.
fn mark_at(x: F64, y: F64, radius: F64, left: Int) -> Char {
  var inked = 0
  for at, (dx, dy) in [(-0.125, -0.25), (0.125, -0.25), (-0.125, 0.25), (0.125, 0.25)] {
    if (x + dx).hypot(y + dy) <= radius { inked += 1 << at }
  }

  distance = x.hypot(y)
  turns = 3.0 * y.atan2(x) / tau + (distance + F64(left)) / 4.0
  is_groove = inked == solid and distance > 0.8 and turns - turns.floor() < 0.5
  if not is_groove { blocks[inked] } else if x * y >= 0.0 { '▚' } else { '▞' }
}

fn with_thread(disk: Str, left: Size) -> Text {
  if left == 0 { return " ".repeat(hole_column) }
  var line = Text(disk)
  for column in disk.char_count()..hole_column { line.push(thread[(column + left) % thread.size]) }
  line
}
