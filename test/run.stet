// Six players run a whole race against the built server, on real sockets. The word list has every
// string of four letters, which is far larger and denser than any language's.
import ./support/host { Player }

const letters = "abcdefghijklmnopqrstuvwxyz"

fn every_word() -> List<Text> {
  pairs = letters.char_list().flat_map(a => letters.char_list().map(b => "{a}{b}"))
  pairs.flat_map(front => pairs.map(back => "{front}{back}"))
}

// Types a line, and returns all that the player has been told up to its answer.
fn say(edit player: Player, line: Str) -> Text {
  player.send("{line}\n/look x")
  player.hear("That isn't in the word list.\n")
}

// Changes the first letter that's still wrong.
fn next_step(position: Str) -> Text {
  at = position.cut_text("You're at ").1 else panic("no position in: {position}")
  goal = at.cut_text("bound for ").1 else panic("no destination in: {position}")
  wrong = [0, 1, 2, 3].find_where(i => at[i] != goal[i]) else panic("already there")
  "{goal[..wrong + 1]}{at[wrong + 1..4]}"
}

// Each player buys a hint, and then gives up that journey.
fn get_stuck(edit players: [Player]) {
  for edit player in players {
    heard = say(edit player, "/hint\n/pass")
    for wanted in ["Hint: go to ", "You have 7 coins.", "You passed, and have 1 pass left."] {
      if not heard.contains(wanted) { panic("no '{wanted}' in: {heard}") }
    }
  }
}

// Everyone reads of the journey that the first player gave up.
fn read_log(edit players: [Player]) {
  for seat, edit player in players {
    heard = say(edit player, "/log p0")
    if not heard.contains(", 1 hint, passed\n") or heard.contains("(secret)") == (seat == 0) {
      panic("the wrong log for p{seat}: {heard}")
    }
  }
}

// The players take turns. Returns what the last to move is told.
fn race(edit players: [Player]) -> Text {
  _ = say(edit players[0], "/start")
  get_stuck(edit players)
  read_log(edit players)
  for _ in 0..8 {
    for edit player in players {
      position = say(edit player, "/look")
      heard = say(edit player, next_step(position))
      if heard.contains("The race is over") { return heard }
    }
  }

  panic("two journeys took more than eight steps")
}

fn main() {
  server = host.start(every_word(), ["--journeys", "2"])
  var players = server.gather(6)
  ending = race(edit players)
  for wanted in ["The cheapest route cost", "has finished 2 journeys", "/start for another race"] {
    if not ending.contains(wanted) { panic("no '{wanted}' in: {ending}") }
  }

  server.stop()
}
