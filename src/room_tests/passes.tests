// Giving up a journey.
import tasks
import ../room { stuck_at_card }

test "a passer alone is shown the route and a fresh journey, and the others where it starts" {
  var game = stuck_at_card()
  expect game.say("bo", "/pass") == """
    You passed, and have 1 pass left. The cheapest route cost 3: ward > card > cord > cold
    Your secret journey: cold to warm.
    You're at cold, bound for warm, with 4 coins.
      new, 1 coin: cord
    """
  expect game.hear(each("ann", "watcher")) == "bo passed, and starts again at cold."
  expect game.say("bo", "/scores") == """
      player  coins  journeys  at
      ann        11         0  card
      bo          4         0  cold
    Time left: 1:30
    """
}

test "the journey after a pass begins with no steps, hints or paid roads" {
  var game = stuck_at_card()
  expect game.say("bo", "/pass\n/look card")
    == "From card:\n  new, 1 coin: cord\n  ann's, toll 3: ward"
  expect game.say("bo", "/hint").ends_with(" You have 1 coin.")
  expect game.say("bo", "cord\ncard\nward\nwarm")
    .contains("* bo got from cold to warm in 4 steps, spent 8 and wins 10. Took 1 hint.\n")
}

test "each player has two passes in a race, and a journey that's given up stays secret" {
  var game = stuck_at_card()
  expect game.say("bo", "/pass\n/pass").starts_with("You passed, and have 0 passes left. ")
  _ = game.hear("ann")
  before = game.players()
  expect game.say("bo", "/pass") == "You have no passes left."
  expect game.players() == before and game.hear("ann") == ""
  expect game.say("ann", "/pass").starts_with("You passed, and have 1 pass left. ")

  route = game.players()[1].trip.cheapest.words
  expect game.say("bo", route[1..].join("\n")).contains("* bo got from ")
  expect game.say("bo", "/pass") == "You have no passes left."

  trip = game.players()[1].trip
  _ = tasks.sleep(90s)
  expect game.say("ann", "/look").lines().filter(line => line.starts_with("bo was bound for "))
    == ["bo was bound for {trip.journey.destination()}: {trip.cheapest.words.join(" > ")}"]
  expect game.say("bo", "/start\n/pass").starts_with("You passed, and have 1 pass left. ")
}
