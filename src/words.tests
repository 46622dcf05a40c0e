import ./samples { Drawn, list_of }

expect normalize(" Cold\r") == "cold"
expect normalize("E\u{301}TE\u{301}") == "été"
expect normalize(each("", " ", "don't", "c0ld", "co_d", "two words", "a\u{1b}")) is none
expect normalize(each("İl", "I\u{307}L", "il")) == "il"
expect normalize(each("\u{301}", "\u{93e}क", "a\u{fe0f}", "_\u{301}")) is none
expect normalize("a".repeat(200)) is not none and normalize("a".repeat(201)) is none

expect is_one_letter_apart("cold", "cord") and is_one_letter_apart("bar", "bär")
expect not is_one_letter_apart("cold", each("cold", "card", "clod", "col", "colds", "old", ""))

test "a list is read in any case and order, without its repeats and its other lines" {
  words = parse("\u{feff}cord\r\nCOLD\n\ncold\ncold's\n  card \nat")
  expect words.spellings == ["at", "card", "cold", "cord"]
  expect words.has("cord") and not words.has("warm")
  expect words.neighbors("cord") == ["card", "cold"]
  expect words.neighbors("at").is_empty()
}

expect parse(each("", "cold", "cold\nCOLD", "cold\nwarm\ncolds")) fails NoSteps {}

test "a listed word can be typed as it's shown" (text: Text) {
  if normalize(text) is some(word) { expect normalize(word) == word }
}

test "a word's neighbors are just the listed words that are one letter apart" (drawn: List<Drawn>) {
  words = list_of(drawn)
  for word in words.spellings {
    expect words.neighbors(word) == words.spellings.filter(to => is_one_letter_apart(word, to))
  }
}

test "words with vowel signs, tone marks or a dotted capital I are listed" {
  (from, to) = each(("काम", "नाम"), ("กิน", "บิน"), ("கல்", "பல்"), ("bọ́", "bá"), ("al", "İl"))
  list = parse("at\nit\n{from}\n{to}")
  expect list.spellings.size == 4
  expect normalize(to) is some(word) and list.neighbors(from).has(word)
}

test "each of Unicode's letters is a word of one letter" {
  for code in 0..0x110000 {
    letter = Char.of(u32(code)) else continue
    if not unicode.is_letter(letter) { continue }
    expect normalize("{letter}") is some(word) and count_changes(word, "a") is not none
  }
}

// Some share their first character, and some their marks.
const alphabet: List<Text> = ["o", "ọ", "ọ́", "ọ̀", "क", "का", "ना", "कां", "กิ", "ல்"]

type Position = Int where 0 <= it <= 9
type Spelled = List<Position> where 1 <= it.size <= 3

fn spell(word: Spelled) -> Text { word.map(letter => alphabet[letter]).join("") }

test "a step changes one letter as a reader sees it, with all of its marks" (drawn: List<Spelled>) {
  list = parse("at\nit\n{drawn.map(word => spell(word)).join("\n")}")
  for from in drawn {
    is_listed = from.size >= 2
    expect list.has(spell(from)) == is_listed
    neighbors = if is_listed { list.neighbors(spell(from)) } else { [] }
    for to in drawn {
      is_step =
        from.size == to.size and List.filled_by(to.size, i => Int(from[i] != to[i])).sum() == 1
      expect is_one_letter_apart(spell(from), spell(to)) == is_step
      expect neighbors.has(spell(to)) == (is_step and is_listed)
    }
  }
}
