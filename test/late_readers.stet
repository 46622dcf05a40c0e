// Five players are slow to read their mail, and the sixth makes more of it than the server has
// memory for. Nobody may be disconnected, or miss a race.
//
// The program's path is in PROGRAM, and a free port is in PORT.
import exec
import io
import net
import settings
import tasks

const races = 80

// Each is a step from all of the others, so each race sends each player 200 KB.
fn crowded_words() -> Text {
  stem = "𠀀".repeat(49)
  List
    .filled_by(1000, i => "{stem}{Char.of(u32(0x4e00 + i)) else panic("it's Chinese")}\n")
    .join("")
}

// A connection, and what has arrived on it but is yet to be looked at.
type Player { socket: net.Conn, unread: List<u8> = [] }

// Returns what the player is told before the next `mark`.
fn Player.hear(edit self, mark: Str) -> Text {
  while not @unread.contains(mark) {
    @unread.extend(@socket.next() else panic("a player was cut off"))
  }

  (before, after) = @unread.cut_bytes(mark)
  heard = before.utf8_lossy()
  @unread = copy (after else panic("the mark has arrived"))
  heard
}

fn win_races(edit player: Player) {
  for _ in 0..races {
    player.socket.add("/start\n".bytes)
    _ = player.hear(", bound for ")
    goal = player.hear(",")
    player.socket.add("{goal}\n".bytes)
    _ = player.hear("for another race.")
  }
}

fn read_late(edit player: Player) {
  _ = tasks.sleep(15s)
  for _ in 0..races {
    _ = player.hear("  new, 1 coin: ")
    if player.hear("\n").words().count() != 999 { panic("some steps are missing") }
    _ = player.hear("for another race.")
  }
}

fn main() {
  program = Env.get("PROGRAM") else panic("PROGRAM isn't set")
  port = settings.port("PORT") else panic("PORT isn't set")
  io.save("words.txt", crowded_words())
  command = exec.any_program(program, [
    "--listen",
    "127.0.0.1:{port}",
    "--words",
    "words.txt",
    "--journeys",
    "1",
  ])
  memory = exec.EnvVar { name: "STET_MEMORY", value: "40M" }
  :started(server) = exec.start(command, exec.Start {
    output: :pipe,
    error: :inherit,
    settings: [memory],
  }) else panic("the server didn't start")

  if Exec.stream(server, :output)?.next() is none { panic("the server didn't start") }

  var players = List<Player>()
  for seat in 0..6 {
    players.push(Player { socket: net.connect("127.0.0.1", port) })
    players[seat].socket.add("p{seat}\n".bytes)
    _ = players[seat].hear("/quit")
  }

  tasks.each(edit players, (seat, player) => {
    if seat == 0 { win_races(edit player) } else { read_late(edit player) }
  })

  if exec.stop(server, :term, 10s) is not :exited(0) { panic("the server didn't stop cleanly") }
}
