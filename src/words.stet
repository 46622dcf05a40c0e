// The host's word list, and the steps that lead from one of its words to another.
import graph { Graph }
import random { Rng }
import unicode
import ./links

// A longer word is left out of the list, since it might not fit on a player's line.
pub const max_word_size = 200

// Returns the one spelling under which a word is listed, or none if the text isn't a word.
pub fn normalize(text: Str) -> Text? {
  claim if result is some(word) { links.has_no_gap(word) }

  word = unicode.nfc(unicode.lower(unicode.trim(text)))
  is_word = 1 <= word.size <= max_word_size and word.char_list().all(c => unicode.is_letter(c))
  if is_word { word } else { none }
}

// Counts the places at which two words have different letters. It's none if their lengths differ.
pub fn count_changes(from: Str, to: Str) -> Int? {
  (before, after) = (from.char_list(), to.char_list())
  if before.size != after.size { return none }
  var changes = 0
  for at in 0..before.size {
    invariant 0 <= changes <= at
    invariant (changes == 0) == every i in 0..at { before[i] == after[i] }
    invariant (changes == 1) == differ_in_one_place(before, after, at)

    if before[at] != after[at] { changes += 1 }
  }

  changes
}

pub fn is_one_letter_apart(from: Str, to: Str) -> Bool {
  claim result == changes_one_letter(from, to)

  count_changes(from, to) == 1
}

pub spec fn changes_one_letter(from: Str, to: Str) -> Bool {
  (before, after) = (from.char_list(), to.char_list())
  before.size == after.size and differ_in_one_place(before, after, before.size)
}

// Among the first `size` letters, one differs and all of the others are the same.
pub spec fn differ_in_one_place(before: [Char], after: [Char], size: Int) -> Bool {
  any changed in 0..size {
    every at in 0..size { (before.get(at) != after.get(at)) == (at == changed) }
  }
}

// A word's number is its position in `spellings`, and its node in `steps`.
pub type WordList {
  pub readonly spellings: List<Text>,
  numbers: Map<Text, Size>,
  pub readonly steps: Graph,
  island_sizes: List<Size>,  // For each word, how many can be reached from it, counting itself.
}
  claim every number, word in @spellings { @numbers.get(word) == number }
  claim every word, number in @numbers { number < @spellings.size and @spellings[number] == word }
  claim links.has_just_the_steps(@steps, @spellings)

// No two words of the list are one letter apart, so there's no journey to deal.
pub data NoSteps {}

// Reads a list with a word on each line. Repeats, and lines that aren't words, are left out.
pub fn parse(text: Str) -> WordList fails NoSteps {
  var spellings = text.trim_prefix("\u{feff}").lines().filter_map(line => normalize(line))
  spellings.sort()
  spellings.dedup()
  steps = links.link(spellings)
  if steps.targets.is_empty() { fail NoSteps {} }

  var numbers = Map<Text, Size>()
  for number, word in spellings { numbers[word] = number }

  islands = steps.connected_components()
  island_sizes: List<Size> = islands.labels.map(label => islands.members(label).size)
  WordList { spellings, numbers, steps, island_sizes }
}

pub fn WordList.has(self, word: Str) -> Bool { @numbers.has(word) }

pub fn WordList.number(self, word: Str) -> Size {
  @numbers.get(word) else panic("only a listed word has a number")
}

// Returns the words that are one step from a listed word, in alphabetical order.
pub fn WordList.neighbors(self, word: Str) -> List<Text> {
  claim every other in result { @has(other) and changes_one_letter(word, other) }
  claim every other in @spellings {
    if changes_one_letter(word, other) { result.has(other) }
  }

  @steps.successors(@number(word)).sorted().map(number => @spellings[number])
}

// Chooses a word on an island of at least `size` words, or if there's none, on the largest.
pub fn WordList.random_word(self, size: Size, edit rng: Rng) -> Text {
  claim @has(result)

  enough = min(size, @island_sizes.max() else panic("a list has words"))
  var candidates = List<Size>()
  for number, island_size in @island_sizes {
    if island_size >= enough { candidates.push(number) }
  }

  @spellings[rng.choice(candidates) else panic("the largest island is large enough")]
}
