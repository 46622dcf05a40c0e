// Splits a word into letters. A letter is a character with any marks that follow it, such as an
// accent, a vowel sign or a tone mark, so both ọ́ and का are one letter.
import unicode

pub type Letter = List<Char>

pub fn is_mark(c: Char) -> Bool {
  c >= '\u{300}' and unicode.category(c) is :nonspacing_mark | :spacing_mark
}

pub fn split(word: Str) -> List<Letter> {
  claim never panics
  claim result == letters_of(word)

  chars = word.char_list()
  var letters = List<Letter>()
  for at, c in chars {
    // The characters so far have been split.
    invariant letters == grouped(chars[..at])

    if at > 0 and is_mark(c) { letters[letters.size - 1].push(c) } else { letters.push([c]) }
  }

  letters
}

pub fn spell(letters: [Letter]) -> Text {
  claim if are_letters(letters) { letters_of(result) == letters }

  var chars = List<Char>()
  for at, letter in letters {
    invariant chars == joined(letters[..at])

    chars.extend(letter)
  }

  proof if are_letters(letters) { grouping_undoes_joining(letters) }
  Text.from_chars(chars)
}

pub spec fn letters_of(word: Str) -> List<Letter> {
  opaque

  claim are_letters(result)

  grouped(word.char_list())
}

// Only at the start of a text can a letter begin with a mark.
pub spec fn are_letters(letters: [Letter]) -> Bool {
  every at, letter in letters {
    letter.size >= 1
      and (at == 0 or not is_mark(letter[0]))
      and every i in 1..letter.size { is_mark(letter[i]) }
  }
}

spec fn grouped(chars: [Char]) -> List<Letter> {
  claim are_letters(result) and joined(result) == chars
  claim result.is_empty() == chars.is_empty()

  last = chars.last() else return []
  before = grouped(chars[..chars.size - 1])
  if before.is_empty() or not is_mark(last) { return before + [[last]] }
  before[..before.size - 1] + [before[before.size - 1] + [last]]
}

spec fn joined(letters: [Letter]) -> List<Char> {
  last = letters.last() else return []
  joined(letters[..letters.size - 1]) + last
}

proof fn grouping_undoes_joining(letters: [Letter]) {
  require are_letters(letters)
  decreases joined(letters).size
  claim grouped(joined(letters)) == letters

  if letters.last() is some(last) {
    rest = letters[..letters.size - 1]
    grouping_undoes_joining(if last.size == 1 { rest } else { rest + [last[..last.size - 1]] })
  }
}

pub proof fn letters_make_the_word(a: Str, b: Str) {
  claim if letters_of(a) == letters_of(b) { a == b }

  // Each is the encoding of its own characters.
  unfold letters_of(a)
  unfold letters_of(b)  // as for a
  unicode.utf8_round_trips_text(a)
  unicode.utf8_round_trips_text(b)  // as for a
}
