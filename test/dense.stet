// Three players race on real sockets, on a list of 10,000 words that are all a step from each
// other. Each position that they're told is 70 KB long.
import ./support/crowded
import ./support/host

fn main() {
  server = host.start(crowded.words("一", 10_000))
  var players = server.gather(3), refusals = 0
  players[0].send("/start\n/scores")
  players[1].send("/start\n/pass\n/pass\n/scores")
  for seat, edit player in players {
    if seat == 2 { player.send("/scores") }
    heard = player.hear("Time left")
    refusals += heard.count("A race is on already.")
    lists = heard.lines().filter_map(line => line.strip_prefix("  new, 1 coin: ")?.words().count())
    if lists != List.filled(if seat == 1 { 3 } else { 1 }, 9_999) { panic("told of {lists} steps") }
    if heard.count(" 10 ") != 3 + lists.size or heard.contains("left)") { panic("wrong scores") }
  }

  if refusals != 1 { panic("{refusals} starts were refused") }
  server.stop()
}
