// What everyone is told of a step, and of an arrival.
import ../messages
import ../room { head_on, three_players }

test "everyone hears of a step, and the mover sees the prices of the next" {
  var game = head_on()
  expect game.say("ann", "card") == "Change exactly one letter of cold."
  expect game.say("ann", "bold") == messages.not_listed
  game.say("ann", "cord\ncard")
  expect game.say("bo", "ward\ncard") == """
    You built ward > card.
    You're at card, bound for cold, with 8 coins.
      yours, free: ward
      ann's, toll 3: cord
    """
  expect game.say("bo", "cord").starts_with("You paid ann 3 for card > cord.\n")
  expect game.hear("ann") == """
    bo built warm > ward.
    bo built ward > card.
    bo paid you 3 for card > cord. You have 11 coins.
    """
  expect game.say("ann", "/look ward") == "From ward:\n  bo's, toll 3: card warm"
  expect game.say("ann", "cord").starts_with("You went card > cord for free.\n")
}

test "a third player is told just who built, who went for free and who paid whom" {
  var game = three_players()
  game.say("ann", "ward\ncard\nward")
  game.say("bo", "card")
  expect game.hear("cy") == """
    ann built warm > ward.
    ann built ward > card.
    ann went card > ward for free.
    bo paid ann 3 for ward > card.
    """
}

test "everyone is shown a finisher's cheapest route, and only the finisher their next journey" {
  var game = head_on()
  game.say("bo", "ward")
  news = """
    * ann got from cold to warm in 4 steps, spent 6 and wins 10.
    * The cheapest route cost 4: cold > cord > card > ward > warm
    """
  expect game.say("ann", "cord\ncard\nward\nwarm").contains("{news}\nYour secret journey: ")
  expect game.hear("bo").ends_with(news)
}
