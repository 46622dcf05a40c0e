// Runs the built server for a script, and plays on real sockets. The program's path is in PROGRAM,
// and a free port is in PORT.
import exec
import io
import net
import settings

pub type Server { process: exec.Child, port: net.Port }

// Returns once the server is listening.
pub fn start(word_list: [Text], options: [Text] = [], variables: List<exec.EnvVar> = []) -> Server {
  program = Env.get("PROGRAM") else panic("PROGRAM isn't set")
  port = settings.port("PORT") else panic("PORT isn't set")
  io.save("words.txt", word_list.join("\n"))
  usual: List<Text> = ["--listen", "127.0.0.1:{port}", "--words", "words.txt"]
  setup = exec.Start { output: :pipe, error: :inherit, settings: variables }
  :started(process) = exec.start(exec.any_program(program, usual + options), setup)
    else panic("the server didn't start")
  if Exec.stream(process, :output)?.next() is none { panic("the server didn't start") }
  Server { process, port }
}

// Has players named p0, p1 and so on join the main room in turn, and read the help.
pub fn Server.gather(self, count: Size) -> List<Player> {
  var players = List<Player>()
  for seat in 0..count {
    var player = Player { socket: net.connect("127.0.0.1", @port) }
    player.send("p{seat}")
    _ = player.hear("/quit")
    players.push(player)
  }

  players
}

pub fn Server.stop(take self) {
  if exec.stop(@process, :term, 10s) is not :exited(0) { panic("the server didn't stop cleanly") }
}

// A connection, and what has arrived on it but is yet to be looked at.
pub type Player { socket: net.Conn, unread: List<u8> = [] }

pub fn Player.send(self, lines: Str) { @socket.add("{lines}\n".bytes) }

// Waits for the next `mark`, and returns what the player was told before it.
pub fn Player.hear(edit self, mark: Str) -> Text {
  while not @unread.contains(mark) {
    more = @socket.next()
      else panic("a player was cut off after: {@unread.last_items(500).utf8_lossy()}")
    @unread.extend(more)
  }

  (before, after) = @unread.cut_bytes(mark)
  heard = before.utf8_lossy()
  @unread = copy (after else panic("the mark has arrived"))
  heard
}
