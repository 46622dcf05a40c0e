import unicode

// Capitals, letters with special rules for their case, and marks that may or may not join them.
const pieces = "aiEIJSİıÉỊΣẞ\u{212a}\u{212b}한क\u{301}\u{307}\u{30c}\u{323}\u{345}\u{93c}"

// `words.normalize` is how a line of the list is read.
fn expect_read_as_listed(spelling: Str) {
  listed = words.normalize(spelling)
  for form in [copy spelling, unicode.nfc(spelling), unicode.nfd(spelling)] {
    expect words.normalize(form) == listed
    expect parse(form) == listed.map(word => Command.step(word))
    expect parse("/look {form}") == listed.map(word => Command.look(word))
  }
}

test "a word is read alike in the list and when it's typed, composed or apart" (drawn: List<u8>) {
  chars = pieces.char_list()
  spelling = Text.from_chars(drawn.map(piece => chars[Int(piece) % chars.size]))
  expect_read_as_listed("a{spelling}")
}

test "so is each of Unicode's letters that comes apart" {
  for code in 0..0x110000 {
    letter = Char.of(u32(code)) else continue
    if unicode.is_letter(letter) and unicode.nfd("{letter}") != "{letter}" {
      expect_read_as_listed("a{letter}")
    }
  }
}
