test "a clue is tidied, and starts out wholly in the star" {
  star = Star("  it's a\thoney   bug ")
  expect spell(star.remains()) == "IT'S A HONEY BUG"
  expect spell(star.swallowed()) == "···· · ····· ···"
  expect star.size() == 13
}

test "a letter leaves the star and appears in its proper place" {
  var star = Star("makes honey")
  star.peel(5)
  star.peel(0)
  expect spell(star.remains()) == "·AKES ·ONEY"
  expect spell(star.swallowed()) == "M···· H····"
}

test "in any order, the whole clue ends up in the hole" (dice: [u8; 10]) {
  var star = Star("makes honey")
  for throw in dice {
    star.peel(throw)
    expect star.remains().count(mark => mark is :letter(_)) == star.left()
    expect star.swallowed().count(mark => mark is :letter(_)) == star.fallen()
  }

  expect spell(star.swallowed()) == "MAKES HONEY"
}

test "a clue has 10 to 40 plain letters" {
  expect Star(each("", "a b c d e f g h i")) fails :too_short
  expect Star("a ".repeat(40)).size() == 40
  expect Star("a".repeat(41)) fails :too_long
  expect Star(each("a nice café here", "clear \u{1b}[2J screen")) fails :not_plain
}
