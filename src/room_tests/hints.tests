// What a hint says, what it costs, and how it's counted.
import ../room { bound_for_cold, stuck_at_card }

const detours = "word\nworm"

test "a hint costs 3 and is told to its asker alone, and asking again is free and quiet" {
  var game = bound_for_cold(detours)
  for news in ["bo took a hint.", ""] {
    expect game.say("bo", "/hint")
      == "Hint: go to card. The cheapest way from here costs 3, in 3 steps. You have 7 coins."
    expect game.hear("ann") == news and game.hear("watcher") == news
    expect game.coins() == [10, 7]
  }
}

test "a hint is still free after a refused step, and is at the prices of the moment" {
  var game = bound_for_cold(detours)
  game.say("bo", "/hint\n/hint")
  game.say("ann", "ward\ncard")  // This builds the road that he was told to take.
  expect game.say("bo", "cold") == "Change exactly one letter of ward."
  expect game.say("bo", "/hint")
    == "Hint: go to word. The cheapest way from here costs 3, in 3 steps. You have 7 coins."
  expect game.hear("ann") == ""
}

test "a hint counts a road that's been paid for as free" {
  var game = stuck_at_card()
  expect game.say("bo", "ward\n/hint")
    == "Hint: go to card. The cheapest way from here costs 2, in 3 steps. You have 1 coin."
}

test "hints lead all the way, even into debt" {
  var game = bound_for_cold(detours)
  for (word, rest) in [
    ("ward", "4, in 4 steps. You have 7 coins."),
    ("card", "3, in 3 steps. You have 3 coins."),
    ("cord", "2, in 2 steps. You have -1 coins."),
    ("cold", "1, in 1 step. You have -5 coins."),
  ] {
    expect game.say("ann", "/hint") == "Hint: go to {word}. The cheapest way from here costs {rest}"
    game.say("ann", word)
  }

  expect game.hear(each("bo", "watcher"))
    .contains("\n* ann got from warm to cold in 4 steps, spent 4 and wins 10. Took 4 hints.\n")
  expect game.coins() == [4, 10]
}

test "an arrival counts hints apart from what was spent, and the next journey can be perfect" {
  var game = bound_for_cold(detours)
  game.say("bo", "/hint\n/hint")
  game.say("ann", "ward\ncard")  // This builds the road that he was told to take.
  expect game.say("bo", "cold\n/hint\ncard").starts_with("You paid ann 3 for ward > card.\n")
  game.say("ann", "cord")
  expect game.say("bo", "/hint")
    == "Hint: go to ward. The cheapest way from here costs 3, in 4 steps. You have 1 coin."

  news = """
    * bo got from ward to cold in 5 steps, spent 6 and wins 10. Took 2 hints.
    * The cheapest route cost 3: ward > card > cord > cold
    """
  expect game.say("bo", "ward\nword\ncord\ncold").contains("\n{news}\n")
  expect game.hear(each("ann", "watcher")).ends_with("\n{news}")
  expect game.coins() == [10, 8]

  route = game.players()[1].trip.cheapest.words
  expect game.say("bo", route[1..].join("\n")).contains(" and wins 10. Perfect!\n")
}

test "a journey with one hint isn't perfect, and the next journey's first hint isn't free" {
  var game = bound_for_cold()
  expect game.say("bo", "card\ncord\n/hint\ncold").contains("spent 3 and wins 10. Took 1 hint.\n")
  expect game.say("bo", "/hint").ends_with(" You have 11 coins.")
}
