// Word lists in which every word is a step from all of the others.

// With one more letter, this makes a word of 199 bytes, which is nearly the longest there can be.
pub const long_stem: Text = "𠀀".repeat(49)

// Each word is `stem` and one Chinese character.
pub fn words(stem: Str, count: Size) -> List<Text> {
  List.filled_by(count, i => "{stem}{Char.of(u32(0x4e00 + i)) else panic("it's Chinese")}")
}
