// Five players are slow to read their mail, and the sixth makes more of it than the server has
// memory for. Nobody may be disconnected, or miss a race.
import exec
import tasks
import ./support/crowded
import ./support/host { Player }

const races = 80

fn win_races(edit player: Player) {
  for _ in 0..races {
    player.send("/start")
    _ = player.hear(", bound for ")
    goal = player.hear(",")
    player.send(goal)
    _ = player.hear("for another race.")
  }
}

fn read_late(edit player: Player) {
  _ = tasks.sleep(15s)
  for _ in 0..races {
    _ = player.hear("  new, 1 coin: ")
    if player.hear("\n").words().count() != 999 { panic("some steps are missing") }
    _ = player.hear("for another race.")
  }
}

fn main() {
  // On this list, each race sends each player 200 KB.
  word_list = crowded.words(crowded.long_stem, 1000)
  memory = exec.EnvVar { name: "STET_MEMORY", value: "40M" }
  server = host.start(word_list, ["--journeys", "1"], [memory])
  var players = server.gather(6)
  tasks.each(edit players, (seat, player) => {
    if seat == 0 { win_races(edit player) } else { read_late(edit player) }
  })

  server.stop()
}
