// Word lists for the tests to share.
import ./words { WordList }

// Each is a step from just the words beside it.
pub const five_words: List<Text> = ["cold", "cord", "card", "ward", "warm"]

// The lines of a list that has those five words, and any more.
pub fn five_words_and(more: Str = "") -> Text { "{five_words.join("\n")}\n{more}" }

// With so few letters, generated words are often one step apart.
pub type LetterIndex = Int where 0 <= it <= 2
pub data Drawn { first: LetterIndex, second: LetterIndex, third: LetterIndex, is_long: Bool }

const letters: List<Text> = ["a", "b", "é"]

pub fn Drawn.spell(self) -> Text {
  "{letters[@first]}{letters[@second]}{letters[@third]}{if @is_long { "s" } else { "" }}"
}

// The drawn words, and two more so that the list has a step.
pub fn list_of(drawn: [Drawn]) -> WordList {
  words.parse("aaa\naab\n{drawn.map(word => word.spell()).join("\n")}") catch _ {
    panic("aaa and aab are one step apart")
  }
}
