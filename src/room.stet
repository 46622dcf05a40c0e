// A room of players. It uses no ports, and puts what it has to say in a Mail.
import ./commands { Command }
import ./messages
import ./race { max_players }
import ./words { WordList }

pub data Letter { to: Text, text: Text }
pub data Mail { letters: List<Letter> = [] }

pub fn Mail.tell(edit self, name: Str, text: Str) { @letters.push(Letter { to: name, text }) }

fn Mail.tell_all(edit self, names: [Text], text: Str) {
  for name in names { @tell(name, text) }
}

// `names` has those who are connected, in the order that they joined.
pub type Room { pub readonly title: Text, pub readonly names: List<Text> = [] }
  claim @names.size <= max_players

pub fn Room.new(title: Str) -> Room { Room { title } }

pub table JoinRefusal | message: Str {
  name_taken          | "That name is taken in this room. Try another."
  room_full           | "That room is full. Type your name and another room."
}

pub fn Room.join(edit self, edit mail: Mail, name: Str) fails JoinRefusal {
  if @names.size >= max_players { fail :room_full }
  if @names.has(name) { fail :name_taken }
  @names.push(name)
  mail.tell_all(@names, messages.joined(name, @title, @names))
  mail.tell(name, messages.help)
}

pub fn Room.leave(edit self, edit mail: Mail, name: Str) {
  @names.retain(other => other != name)
  mail.tell_all(@names, "{name} left.")
}

pub fn Room.run(self, edit mail: Mail, word_list: WordList, name: Str, command: Command) {
  match command {
    :look(word) if word_list.has(word) => {
      mail.tell(name, "From {word}: {word_list.neighbors(word).join(" ")}")
    }
    :look(_) => mail.tell(name, messages.not_listed)
    :help => mail.tell(name, messages.help)
    :quit => mail.tell(name, "Goodbye.")
  }
}
