// A clue wound into a star, whose letters fall one by one into the black hole.

// With at most 90, each letter that falls can add at least a point to the pay.
pub const max_letters = 40
pub const min_letters = 10

// One column of the clue as a player reads it. Both sides see the gaps between its words.
pub type Mark = letter(u8) | blank | gap

// Where one column of the clue is now. A space is on neither side.
type Side = in_star | in_hole | between_words

pub type Star { pub readonly clue: Text, sides: List<Side> }
  claim @sides.size == @clue.size
  claim every at, side in @sides { (side is :between_words) == (@clue[at] == ' ') }
  claim min_letters <= @size() <= max_letters

pub type ClueFault = not_plain | too_short | too_long

// Anything but a space counts as a letter. Only printable ASCII is taken, so that each letter is
// one column wide and can't drive anybody's terminal.
pub fn Star.new(text: Str) -> Star fails ClueFault {
  claim if succeeds { result.fallen() == 0 }

  clue = text.words().list().join(" ").upper_ascii()
  if not clue.bytes.all(byte => byte is ' '..='~') { fail :not_plain }
  sides = clue.bytes.map(byte => if byte == ' ' { Side.between_words } else { Side.in_star })
  size = sides.count(side => side is :in_star)
  if size < min_letters { fail :too_short }
  if size > max_letters { fail :too_long }
  Star { clue, sides }
}

pub fn Star.left(self) -> Int { @sides.count(side => side is :in_star) }

pub fn Star.fallen(self) -> Int { @sides.count(side => side is :in_hole) }

pub fn Star.size(self) -> Int { @left() + @fallen() }

// Whether this is the same clue as before, and nothing has come back out of the hole.
pub spec fn Star.follows(self, before: Star) -> Bool {
  @clue == before.clue and every at, side in before.sides {
    if side is :in_hole { @sides[at] is :in_hole }
  }
}

// From outside, all that shows of a star is how many letters it has, and how many have fallen.
pub spec fn Star.looks_like(self, other: Star) -> Bool {
  @left() == other.left() and @fallen() == other.fallen()
}

// Moves one letter into the hole. `dice` is a random number that picks it.
pub fn Star.peel(edit self, dice: Size) {
  require @left() > 0
  claim @left() == old @left() - 1 and @fallen() == old @fallen() + 1
  claim @follows(old self)

  var to_skip = dice % @left()
  for at in 0..@sides.size {
    invariant 0 <= to_skip < @sides[at..].count(side => side is :in_star)

    if @sides[at] is not :in_star { continue }
    if to_skip == 0 {
      @sides[at] = :in_hole
      return
    }

    to_skip -= 1
  }
}

// What a watcher who looks can read.
pub fn Star.remains(self) -> List<Mark> {
  claim result.count(mark => mark is :letter(_)) == @left()

  @letters_at(:in_star)
}

// What the black hole can read.
pub fn Star.swallowed(self) -> List<Mark> {
  claim result.count(mark => mark is :letter(_)) == @fallen()

  @letters_at(:in_hole)
}

fn Star.letters_at(self, shown: Side) -> List<Mark> {
  List.filled_by(@sides.size, at => {
    side = @sides[at]
    if side is :between_words { :gap } else if side == shown { :letter(@clue[at]) } else { :blank }
  })
}

// Every letter is in the star or the hole, in its proper place, and never in both.
pub proof fn each_letter_is_on_one_side(star: Star, at: Size) {
  require at < star.clue.size

  spec marks = (star.remains()[at], star.swallowed()[at])
  spec letter = Mark.letter(star.clue[at])
  claim star.remains().size == star.clue.size == star.swallowed().size
  claim if star.clue[at] == ' ' {
    marks == (:gap, :gap)
  } else {
    marks == (letter, :blank) or marks == (:blank, letter)
  }
}

pub fn spell(marks: [Mark]) -> Text {
  var text = ""
  for mark in marks {
    match mark {
      :letter(byte) => text.push_char(Char(byte))
      :blank => text.add("·")
      :gap => text.add(" ")
    }
  }

  text
}
