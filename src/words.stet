// The secret words, and what counts as saying one.
import random

const word_file: [u8] = embed "words.txt"

// An entry is a word, or a word and its irregular plural, as in `snowman/snowmen`.
const entries: List<Text> = word_file.utf8_lossy().words().map(entry => Text(entry))
const all_words: List<Text> = entries.map(entry => Text(entry.cut('/').0))

const irregular_plurals: Map<Text, Text> = Map.of_pairs(entries.filter_map(entry => {
  (word, plural) = entry.cut('/')
  (Text(word), Text(try plural))
}))

pub const max_guess_size = 30

// Deals every word once before it repeats any.
pub type Deck { undealt: List<Text> = [] }

pub fn Deck.new() -> Deck { Deck {} }

pub fn Deck.draw(edit self, edit rng: random.Rng) -> Text {
  if @undealt.is_empty() {
    @undealt = all_words
    rng.shuffle(edit @undealt)
  }

  @undealt.pop() else panic("words.txt is empty")
}

// Returns the guess in lower case and without spaces or hyphens, or none if it isn't a word.
pub fn parse_guess(text: Str) -> Text? {
  guess = text.trim().trim_chars(ascii_set(".!?")).replace(" ", "").replace("-", "").lower_ascii()
  is_word = 1 <= guess.size <= max_guess_size and guess.bytes.all(byte => byte.is_letter())
  if is_word { guess } else { none }
}

// A plural counts.
pub fn is_match(guess: Str, word: Str) -> Bool {
  claim result == (guess == word or is_plural(guess, word))

  forms(word).any(form => form == guess)
}

// The word, bare and with each plural ending, and any irregular plural.
fn forms(word: Str) -> List<Text> {
  var all: List<Text> = [word, word + "s", word + "es"]
  if word.strip_suffix("y") is some(stem) { all.push(stem + "ies") }
  if irregular_plurals.get(word) is some(plural) { all.push(plural) }
  all
}

spec fn is_plural(guess: Str, word: Str) -> Bool {
  guess == word + "s"
    or guess == word + "es"
    or (word.last() == 'y' and guess == word[..word.size - 1] + "ies")
    or (irregular_plurals.get(word) is some(plural) and guess == plural)
}

// Whether the clue spells anything that would be a right guess.
pub fn gives_away(clue: Str, word: Str) -> Bool {
  claim result == any guess: Text { is_match(guess, word) and spells(clue, guess) }

  forms(word).any(form => spells(clue, form))
}

// Whether the clue has the text in it, forward or backward, however it's spaced or punctuated.
fn spells(clue: Str, text: Str) -> Bool {
  letters = clue.lower_ascii().bytes.filter(byte => byte.is_letter())
  letters.contains(text) or letters.reversed().contains(text)
}
