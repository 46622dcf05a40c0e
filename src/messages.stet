// What the server says to players. Each message is whole lines, without the last line's ending.
import ./commands { max_name_size }

pub const welcome = """
  TOLL ROADS BETWEEN WORDS
  Type your name. To play in a room of your own, add its name, as in: ann attic
  """

pub const bad_name = "A name or a room is 1 to {max_name_size} letters (a-z) or digits. Try again."
pub const bad_command = "That isn't a command. Type /help for the list."
pub const not_listed = "That isn't in the word list."

pub const help = """
  /look WORD  the steps from a word
  /quit       leave
  """

pub fn joined(name: Str, room: Str, names: [Text]) -> Text {
  "{name} joined room {room}. Here now: {names.join(", ")}."
}
