// The host's word list, and the steps that lead from one of its words to another.
import graph { Graph }
import random { Rng }
import unicode
import ./letters { Letter, letters_of }
import ./links

// A longer word is left out of the list, since it might not fit on a player's line.
pub const max_word_size = 200

// Returns the one spelling under which a word is listed, or none if the text isn't a word.
pub fn normalize(text: Str) -> Text? {
  claim if result is some(word) { links.has_no_gap(word) }

  // `lower` would turn İ into an i with a second dot.
  word = unicode.nfc(unicode.lower(unicode.nfc(unicode.trim(text)).replace("İ", "i")))
  is_word = 1 <= word.size <= max_word_size and letters.split(word).all(letter => is_letter(letter))
  if is_word { word } else { none }
}

// With a mark that can't be seen, two words could look the same.
fn is_letter(letter: Letter) -> Bool {
  unicode.is_letter(letter[0]) and not letter[1..].any(mark => unicode.is_default_ignorable(mark))
}

// Counts the places at which two words have different letters. It's none if their lengths differ.
pub fn count_changes(from: Str, to: Str) -> Int? {
  claim (result is not none) == have_same_length(from, to)
  claim (result == 1) == changes_one_letter(from, to)

  (before, after) = (letters.split(from), letters.split(to))
  if before.size != after.size { return none }
  var changes = 0
  for at in 0..before.size {
    invariant 0 <= changes <= at
    invariant (changes == 0) == every i in 0..at { before[i] == after[i] }
    invariant (changes == 1) == differ_in_one_place(before, after, at)

    if before[at] != after[at] { changes += 1 }
  }

  changes
}

pub fn is_one_letter_apart(from: Str, to: Str) -> Bool {
  claim result == changes_one_letter(from, to)

  count_changes(from, to) == 1
}

pub spec fn have_same_length(a: Str, b: Str) -> Bool { letters_of(a).size == letters_of(b).size }

pub spec fn changes_one_letter(from: Str, to: Str) -> Bool {
  (before, after) = (letters_of(from), letters_of(to))
  before.size == after.size and differ_in_one_place(before, after, before.size)
}

// Among the first `size` letters, one differs and all of the others are the same.
pub spec fn differ_in_one_place(before: [Letter], after: [Letter], size: Int) -> Bool {
  any changed in 0..size {
    every at in 0..size { (before.get(at) != after.get(at)) == (at == changed) }
  }
}

spec fn keeps_a_letter(from: Str, to: Str) -> Bool {
  any at in 0..letters_of(from).size { letters_of(from).get(at) == letters_of(to).get(at) }
}

// A step changes only one of the first two letters.
proof fn a_step_keeps_a_letter(from: Str, to: Str) {
  require letters_of(from).size >= 2, changes_one_letter(from, to)
  claim keeps_a_letter(from, to)

  (before, after) = (letters_of(from), letters_of(to))
  prove before.get(0) == after.get(0) or before.get(1) == after.get(1)
}

// A word that has a step, and how many words can be reached from it, counting itself.
data Linked { number: u32, island_size: u32 }

// A word's number is its position in `spellings`, and its node in `steps`.
pub type WordList {
  pub readonly spellings: List<Text>,
  numbers: Map<Text, Size>,
  pub readonly steps: Graph,
  linked: List<Linked>,
}
  claim every number, word in @spellings { @numbers.get(word) == number }
  claim every word, number in @numbers { number < @spellings.size and @spellings[number] == word }
  claim links.has_just_the_steps(@steps, @spellings)

  // Words are never a step apart just by being short: each step keeps some of the word.
  claim every from in @spellings {
    every to in @spellings {
      if changes_one_letter(from, to) { keeps_a_letter(from, to) }
    }
  }

  claim not @linked.is_empty()
  claim every word in @linked {
    word.number < @steps.node_count and not @steps.successors(word.number).is_empty()
  }

// No two words of the list are one letter apart, so there's no journey to deal.
pub data NoSteps {}

// Reads a list with a word on each line. Repeats, and lines that aren't words, are left out. So are
// words of one letter, which are all a step from each other and make no ladder.
pub fn parse(text: Str) -> WordList fails NoSteps {
  var spellings = text.trim_prefix("\u{feff}").lines().filter_map(line => normalize(line))
  spellings.retain(word => letters.split(word).size >= 2)
  spellings.sort()
  spellings.dedup()
  prove every from in spellings {
    every to in spellings {
      if changes_one_letter(from, to) { keeps_a_letter(from, to) }
    }
  } by {
    a_step_keeps_a_letter(from, to)
  }

  steps = links.link(spellings)
  islands = steps.connected_components()
  var numbers = Map<Text, Size>(), linked = List<Linked>()
  for number, word in spellings {
    numbers[word] = number
    if steps.successors(number).is_empty() { continue }
    island_size = u32(islands.members(islands.labels[number]).size)
    linked.push(Linked { number: u32(number), island_size })
  }

  if linked.is_empty() { fail NoSteps {} }
  WordList { spellings, numbers, steps, linked }
}

pub fn WordList.has(self, word: Str) -> Bool { @numbers.has(word) }

pub fn WordList.number(self, word: Str) -> Size {
  @numbers.get(word) else panic("only a listed word has a number")
}

// Returns the words that are one step from a listed word, in alphabetical order.
pub fn WordList.neighbors(self, word: Str) -> List<Text> {
  require @has(word)
  claim never panics
  claim every other in result { @has(other) and changes_one_letter(word, other) }
  claim every other in @spellings {
    if changes_one_letter(word, other) { result.has(other) }
  }

  nexts = @steps.successors(@number(word))

  // The graph has just the steps from this word.
  prove links.are_neighbors_of(word, nexts, @spellings)

  // Sorting loses none of them.
  prove every to in nexts { nexts.sorted().has(to) }
  nexts.sorted().map(number => @spellings[number])
}

// Chooses a word that has a step, on an island of at least `size` words, or if there's none, on the
// largest.
pub fn WordList.random_word(self, size: Size, edit rng: Rng) -> Text {
  claim never panics
  claim @has(result) and any other in @spellings { changes_one_letter(result, other) }

  largest = @linked.max_by(word => word.island_size) else panic("a list has a step")
  enough = min(size, largest.island_size)
  candidates = @linked.filter(word => word.island_size >= enough)
  @spellings[(rng.choice(candidates) else panic("the largest island is large enough")).number]
}
