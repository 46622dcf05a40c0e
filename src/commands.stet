// Reads what players type. Commands begin with a slash, since "look" and "help" are words too.
import ./words

pub const max_name_size = 16
const default_room = "main"

// Who a connection is. No two connections have the same name in the same room.
pub data Member { name: Text, room: Text }

pub type Command =
  | step(Text)
  | look(Text?)
  | hint
  | pass
  | scores
  | log(Text?)
  | start
  | help
  | quit

// Reads a connection's first line, which is a name, and may have a room after it.
pub fn parse_member(line: Str) -> Member? {
  match line.words().list() {
    [name, ..] if name.equals_no_case_ascii("you") => none  // As in "bo paid you 3".
    [name] => Member { name: try parse_name(name), room: default_room }
    [name, room] => Member { name: try parse_name(name), room: try parse_name(room) }
    else => none
  }
}

// Everyone in the room sees a name, so it mustn't be able to pass for the server's own words.
fn parse_name(typed: Str) -> Text? {
  is_name = typed.size <= max_name_size and typed.bytes.all(b => b.is_letter() or b.is_digit())
  if is_name { typed.lower_ascii() } else { none }
}

// A word has to reach `words.normalize` as it was typed, just as a line of the list does.
pub fn parse(line: Str) -> Command? {
  typed = line.words().list()
  match line.lower_ascii().words().list() {
    ["/look"] => :look(none)
    ["/look", _] => :look(try words.normalize(typed[1]))
    ["/hint"] => :hint
    ["/pass"] => :pass
    ["/scores"] => :scores
    ["/log"] => :log(none)
    ["/log", name] => :log(name)
    ["/start"] => :start
    ["/help"] => :help
    ["/quit"] => :quit
    [_] => :step(try words.normalize(typed[0]))
    else => none
  }
}

expect parse_member(" Ann ") == Member { name: "ann", room: "main" }
expect parse_member("bo Attic2") == Member { name: "bo", room: "attic2" }

expect parse_member(each("", "You", "a b c", "ann:", "ann a/b", "a\u{1b}", "seventeenletterss"))
  is none

expect parse("/LOOK Cold") == :look("cold") and parse(" Look ") == :step("look")
expect parse(each("/look c0ld", "/look a b", "/dance", "/quit now", "cold cord")) is none
expect parse("/Hint") == :hint and parse("hint") == :step("hint") and parse("/hint cold") is none
expect parse("/Pass") == :pass and parse("pass") == :step("pass") and parse("/pass now") is none
expect parse("/Log") == :log(none) and parse("log") == :step("log")
expect parse("/log ANN") == :log("ann") and parse("/log ann bo") is none
