// Three players race on real sockets, on a list of 10,000 words that are all a step from each
// other. Each position that they're told is 70 KB long.
//
// The program's path is in PROGRAM, and a free port is in PORT.
import exec
import io
import net
import settings

fn dense_words() -> Text {
  List.filled_by(10_000, i => "一{Char.of(u32(0x4e00 + i)) else panic("it's Chinese")}\n").join("")
}

// Returns what a player is told, up to the next `last` and perhaps a little more.
fn hear(player: net.Conn, last: Str) -> Text {
  var heard = List<u8>()
  while not heard.contains(last) { heard.extend(player.next() else panic("the server hung up")) }

  heard.utf8_lossy()
}

fn main() {
  program = Env.get("PROGRAM") else panic("PROGRAM isn't set")
  port = settings.port("PORT") else panic("PORT isn't set")
  io.save("words.txt", dense_words())
  command = exec.any_program(program, ["--listen", "127.0.0.1:{port}", "--words", "words.txt"])
  :started(server) = exec.start(command, exec.Start { output: :pipe, error: :inherit })
    else panic("the server didn't start")
  if Exec.stream(server, :output)?.next() is none { panic("the server didn't start") }

  var players = List<net.Conn>()
  for seat, name in ["ann", "bo", "cy"] {
    players.push(net.connect("127.0.0.1", port))
    players[seat].add("{name}\n".bytes)
    _ = hear(players[seat], "/quit")
  }

  players[0].add("/start\n/scores\n".bytes)
  players[1].add("/start\n/pass\n/pass\n/scores\n".bytes)
  var refusals = 0
  for seat, player in players {
    if seat == 2 { player.add("/scores\n".bytes) }
    heard = hear(player, "Time left")
    refusals += heard.count("A race is on already.")
    lists = heard.lines().filter_map(line => line.strip_prefix("  new, 1 coin: ")?.words().count())
    if lists != List.filled(if seat == 1 { 3 } else { 1 }, 9_999) { panic("told of {lists} steps") }
    if heard.count(" 10 ") != 3 + lists.size or heard.contains("left)") { panic("wrong scores") }
  }

  if refusals != 1 { panic("{refusals} starts were refused") }
  if exec.stop(server, :term, 10s) is not :exited(0) { panic("the server didn't stop cleanly") }
}
