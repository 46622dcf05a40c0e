// Word lists for the tests to share.
import ./words { WordList }

// With so few letters, generated words are often one step apart.
pub type Letter = Int where 0 <= it <= 2
pub data Drawn { first: Letter, second: Letter, third: Letter, is_long: Bool }

const letters: List<Text> = ["a", "b", "é"]

pub fn Drawn.spell(self) -> Text {
  "{letters[@first]}{letters[@second]}{letters[@third]}{if @is_long { "s" } else { "" }}"
}

// The drawn words, and two more so that the list has a step.
pub fn list_of(drawn: [Drawn]) -> WordList {
  words.parse("aaa\naab\n{drawn.map(word => word.spell()).join("\n")}") catch _ {
    panic("aaa and aab are one step apart")
  }
}
