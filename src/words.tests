// With a shorter word, too many innocent clues would contain it.
expect all_words.all(word => word.size >= 5 and parse_guess(word) == word)

test "no word comes up again until all have been dealt" (seed: u8) {
  var deck = Deck(), rng = random.new(seed), dealt = Set<Text>()
  for _ in 0..all_words.size { expect dealt.add(deck.draw(edit rng)) }
  expect dealt.has(deck.draw(edit rng))
}

expect parse_guess(each("Lighthouse", " light house! ", "LIGHT-HOUSE?")) == "lighthouse"

expect parse_guess(each("", "?", "apple,pear", "\u{1b}[2J", "abcdefghijklmnopqrstuvwxyzabcde"))
  is none

expect is_match(each("witch", "witches"), "witch")
expect is_match(each("cherry", "cherries"), "cherry")
expect not is_match(each("", "witc", "switch", "witchwizard", "wizard"), "witch")

expect gives_away(each("a PineApple", "A-P-P-L-E pie", "elppa backward"), "apple")
expect not gives_away("keeps the doctor away", "apple")
