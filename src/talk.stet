// Handles one connection: it reads each line, and sends the reply.
import net
import tasks
import server/listener
import ./words { WordList }

const max_line_size = words.max_word_size + 56

pub const options: listener.Options = listener.Options {
  shutdown_timeout: 4s,
  files_per_connection: 0,
  limits: tasks.Limits { cpu: :per_slice(10s), memory: 1 << 20 },
}

pub fn handle_connection(edit connection: listener.Connection, word_list: WordList) {
  loop {
    connection.mark_idle()
    line = connection.read_line(max_line_size).utf8_lossy()
    ["/look", typed] = line.words().list() else return connection.send("Type /look WORD.\n")
    if words.normalize(typed) is some(word) and word_list.has(word) {
      connection.send("From {word}: {word_list.neighbors(word).join(" ")}\n")
    } else {
      connection.send("That isn't in the word list.\n")
    }
  }
}

pub fn send_goodbye(socket: net.Conn, reason: listener.EndReason) {
  goodbye = match reason {
    :full => "The server is full.\n"
    :draining => "The server is shutting down.\n"
    :idle => "You took too long. Goodbye.\n"
    :too_long => "That line is too long. Goodbye.\n"
    :stopped(_) | :closed | :aborted => return
  }

  _ = Net.write(socket, goodbye)
}
