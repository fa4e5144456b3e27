// With a shorter word, too many innocent clues would contain it.
expect all_words.all(word => word.size >= 5 and parse_guess(word) == word)
expect irregular_plurals.all((_, plural) => parse_guess(plural) == plural)

test "no word comes up again until all have been dealt" (seed: u8) {
  var deck = Deck(), rng = random.new(seed), dealt = Set<Text>()
  for _ in 0..all_words.size { expect dealt.add(deck.draw(edit rng)) }
  expect dealt.has(deck.draw(edit rng))
}

expect parse_guess(each("Lighthouse", " light house! ", "LIGHT-HOUSE?")) == "lighthouse"

expect parse_guess(each("", "?", "apple,pear", "\u{1b}[2J", "abcdefghijklmnopqrstuvwxyzabcde"))
  is none

expect is_match(each("witch", "witches"), "witch")
expect is_match(each("cherry", "cherries"), "cherry")
expect not is_match(each("", "witc", "switch", "witchwizard", "wizard"), "witch")

expect gives_away(each("a PineApple", "A-P-P-L-E pie", "elppa backward"), "apple")
expect not gives_away("keeps the doctor away", "apple")

// The English endings whose plural isn't made by adding S or ES.
table Ending | plural: Str {
  man        | "men"
  us         | "i"
  sis        | "ses"
  f          | "ves"
  fe         | "ves"
  ium        | "ia"
  mouse      | "mice"
  goose      | "geese"
  foot       | "feet"
  tooth      | "teeth"
  child      | "children"
}

const regular_after_all: List<Text> = ["circus", "giraffe"]

// This goes through the whole list, so it also catches a word that's added without its plural.
test "each word's English plural is a right guess, and can't be in a clue" {
  var misjudged = List<Text>()
  for word in all_words {
    for ending in Ending.all {
      stem = word.strip_suffix(ending.name) else continue
      plural = stem + ending.plural
      is_real = not regular_after_all.has(word)
      if is_match(plural, word) != is_real or gives_away("two {plural}", word) != is_real {
        misjudged.push(plural)
      }
    }
  }

  expect misjudged == []
}

test "no word that's dealt is a form of another" {
  for word in all_words {
    expect all_words.filter(other => is_match(other, word)) == [word]
  }
}
