// Six players run a whole race against the built server, on real sockets. The word list has every
// string of four letters, which is far larger and denser than any language's.
//
// The program's path is in PROGRAM, and a free port is in PORT.
import exec
import io
import net
import settings

const letters = "abcdefghijklmnopqrstuvwxyz"

fn every_word() -> Text {
  pairs = letters.char_list().flat_map(a => letters.char_list().map(b => "{a}{b}"))
  pairs.flat_map(front => pairs.map(back => "{front}{back}\n")).join("")
}

// Types a line, and returns all that the player has been told up to its answer.
fn say(player: net.Conn, line: Str) -> Text {
  player.add("{line}\n/look x\n".bytes)
  var heard = ""
  while not heard.contains("That isn't in the word list.\n") {
    heard.add((player.next() else panic("the server hung up after: {heard}")).utf8_lossy())
  }

  heard
}

// Changes the first letter that's still wrong.
fn next_step(position: Str) -> Text {
  at = position.cut_text("You're at ").1 else panic("no position in: {position}")
  goal = at.cut_text("bound for ").1 else panic("no destination in: {position}")
  wrong = [0, 1, 2, 3].find_where(i => at[i] != goal[i]) else panic("already there")
  "{goal[..wrong + 1]}{at[wrong + 1..4]}"
}

// Each player buys a hint, and then gives up that journey.
fn get_stuck(players: [net.Conn]) {
  for player in players {
    heard = say(player, "/hint\n/pass")
    for wanted in ["Hint: go to ", "You have 7 coins.", "You passed, and have 1 pass left."] {
      if not heard.contains(wanted) { panic("no '{wanted}' in: {heard}") }
    }
  }
}

// Everyone reads of the journey that the first player gave up.
fn read_log(players: [net.Conn]) {
  for seat, player in players {
    heard = say(player, "/log p0")
    if not heard.contains(", 1 hint, passed\n") or heard.contains("(secret)") == (seat == 0) {
      panic("the wrong log for p{seat}: {heard}")
    }
  }
}

// The players take turns. Returns what the last to move is told.
fn race(players: [net.Conn]) -> Text {
  _ = say(players[0], "/start")
  get_stuck(players)
  read_log(players)
  for _ in 0..8 {
    for player in players {
      heard = say(player, next_step(say(player, "/look")))
      if heard.contains("The race is over") { return heard }
    }
  }

  panic("two journeys took more than eight steps")
}

fn main() {
  program = Env.get("PROGRAM") else panic("PROGRAM isn't set")
  port = settings.port("PORT") else panic("PORT isn't set")
  io.save("words.txt", every_word())
  command = exec.any_program(program, [
    "--listen",
    "127.0.0.1:{port}",
    "--words",
    "words.txt",
    "--journeys",
    "2",
  ])
  :started(server) = exec.start(command, exec.Start { output: :pipe, error: :inherit })
    else panic("the server didn't start")
  if Exec.stream(server, :output)?.next() is none { panic("the server didn't start") }

  var players = List<net.Conn>()
  for seat in 0..6 {
    players.push(net.connect("127.0.0.1", port))
    _ = say(players[seat], "p{seat}")
  }

  ending = race(players)
  for wanted in ["The cheapest route cost", "has finished 2 journeys", "/start for another race"] {
    if not ending.contains(wanted) { panic("no '{wanted}' in: {ending}") }
  }

  if exec.stop(server, :term, 10s) is not :exited(0) { panic("the server didn't stop cleanly") }
}
