// A road is paid for once in a journey, at the price that's listed.
import tasks
import ../room { Game, after_pacing, after_typing, three_players }
import ../words
import ./drawn { Event, Script, after_event, play }

test "a road that's been paid for is free for the rest of the journey, both ways" {
  var game = after_typing("ward\ncard\ncord", "")
  expect game.coins() == [7, 10]
  expect game.say("bo", "card").starts_with("You paid ann 3 for ward > card.\n")
  expect game.say("bo", "ward").starts_with("You went card > ward, already paid.\n")
  expect game.hear(each("ann", "watcher")).ends_with("\nbo went card > ward, already paid.")
  game.say("bo", "card\nward\n".repeat(50))
  expect game.coins() == [10, 7]
}

test "steps on a paid road count as steps, and add nothing to what was spent" {
  var game = after_pacing()
  for (word, coins) in [("card", 7), ("cord", 4)] {
    game.say("bo", word)
    expect game.coins()[1] == coins
  }

  news = """
    * bo got from ward to cold in 105 steps, spent 7 and wins 10.
    * The cheapest route cost 3: ward > card > cord > cold
    """
  expect game.say("bo", "cold").contains("\n{news}\n")
  expect game.hear(each("ann", "watcher")).ends_with("\n{news}")
  expect game.coins() == [13, 13]
}

test "a road stays paid when someone else finishes a journey" {
  var game = after_pacing()
  expect game.say("ann", "cold").contains("Your secret journey: ")
  expect game.say("bo", "/look").contains("\n  ann's, paid, free: card\n")
  expect game.say("bo", "card").starts_with("You went ward > card, already paid.\n")
}

test "a fresh journey begins with nothing paid" {
  var game = after_pacing()
  game.say("bo", "card\ncord\ncold")
  expect game.say("bo", "/look card") == "From card:\n  ann's, toll 3: cord ward"

  // This ends with his first step on a road that he paid for in the last journey.
  path = match game.players()[1].trip.at {
    "cold" => "cord\ncard"
    "card" => each("cord", "ward")
    else => panic("the other words are taken, or were starts")
  }

  expect game.say("bo", path).starts_with("You paid ann 3 for ")
  expect game.coins()[0] == 16
}

test "a new race begins with nothing paid" {
  var game = after_pacing()
  _ = tasks.sleep(90s)
  game.leave("watcher")
  game.start_with([("warm", "cold"), ("ward", "cold")])
  game.say("ann", "ward\ncard")
  expect game.say("bo", "card").starts_with("You paid ann 3 for ward > card.\n")
}

test "a player who has left still collects tolls, and is last in the table though the richest" {
  var game = three_players()
  game.say("ann", "ward\ncard\nward")
  game.say("bo", "card")
  game.say("ann", "/quit")
  game.leave("ann")
  expect game.say("bo", "ward\nwarm").starts_with("You paid ann 3 for ward > warm.\n")
  expect game.say("cy", "/look ward") == "From ward:\n  ann's, toll 3: card warm"
  expect game.say("cy", "/scores") == """
      player  coins  journeys  at
      cy         10         0  cold
      bo          4         0  warm
      ann        14         0  (left)
    Time left: 1:30
    """
}

test "a paid road is listed as free, to the player who paid and nobody else" {
  var game = after_pacing()
  expect game.say("bo", "/look") == """
    You're at ward, bound for cold, with 7 coins.
      ann's, paid, free: card
      ann's, toll 3: warm
    """
  expect game.say("bo", "/look card")
    == "From card:\n  ann's, paid, free: ward\n  ann's, toll 3: cord"
  expect game.say("ann", "/look card") == "From card:\n  yours, free: cord ward"
  expect game.say("watcher", "/look card") == "From card:\n  ann's, toll 3: cord ward"

  expect game.say("bo", "warm") == """
    You paid ann 3 for ward > warm.
    You're at warm, bound for cold, with 4 coins.
      ann's, paid, free: ward
    """
}

test "each owner's paid roads come just before their tolls" {
  var game = Game(["ann", "bo", "cy"])
  game.setup.word_list = Frozen.of(words.parse("aa\nab\nac\nad\nae\naf\nag\nah\nba"))
  game.start_with([("ad", "ba"), ("ae", "ba"), ("af", "ba")])
  game.say("ann", "aa\nah")
  game.say("bo", "aa\nab")
  game.say("cy", "aa\nah\naa\nae")
  expect game.say("cy", "/look aa") == """
    From aa:
      new, 1 coin: ac ag ba
      yours, free: af
      ann's, paid, free: ah
      ann's, toll 3: ad
      bo's, paid, free: ae
      bo's, toll 3: ab
    """

  // Whoever takes her name hasn't paid.
  game.leave("cy")
  game.join("cy")
  expect not game.say("cy", "/look aa").contains("paid")
}

fn expect_listed_price(before: Game, event: Event) {
  :types(name, :step(word)) = event else return
  race = before.race() else return
  seat = race.seat_of(name) else return
  was = race.players[seat]
  player = after_event(before, event).race()?.players[seat] else return
  if player == was { return }

  prices = before.position(name).lines()[1..].filter(line => line.words().has(word))
  expect prices.size == 1
  label = prices[0].cut(':').0
  price = if label.ends_with("free") { 0 } else if label.ends_with("toll 3") { 3 } else { 1 }
  expect player.coins == was.coins - price + 10 * (player.arrivals - was.arrivals)
}

test "a step costs what /look says that it will" (script: Script, seed: u8) {
  play(script + script, seed, (game, event) => expect_listed_price(game, event))
}
