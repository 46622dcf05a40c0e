// The help, beginning a race, and coming too late for one.
import ../messages
import ../room { Game, head_on }

test "the help gives the prices, and every command" {
  var game = Game(["ann"])
  expect game.say("ann", "/help") == """
    Reach your secret destination by changing one letter at a time, and win 10 coins.
    A new step costs 1 and becomes your road, both ways. Anyone else pays you 3 to use it, once a journey.
      WORD        step to that word
      /look       where you are, and what each step from there costs
      /look WORD  the steps from any word
      /hint       your best next step, for 3 coins
      /pass       give up this journey, twice a race at most
      /scores     everyone's coins and journeys, and the time left
      /log        your journeys so far in this race
      /log NAME   another player's
      /start      begin a race, with everyone in the room
      /quit       leave
    """
}

test "a race needs two players, and only one is on at a time" {
  var game = Game(["ann"], "quiz")
  expect game.say("ann", each("cord", "/look", "/scores", "/hint", "/pass", "/log", "/log ann"))
    == messages.no_race
  expect game.say("ann", "/start") == messages.too_few_players
  expect game.say("ann", "/look quiz") == "No step leads from quiz."

  game = head_on()
  expect game.say("bo", "/start") == messages.already_racing
}

test "each player is told where everyone starts, and their own destination" {
  var game = Game(["ann", "bo"])
  game.start_with([("cold", "warm"), ("warm", "cold")])
  expect game.hear("bo") == """
    ann starts a race, with ann at cold, bo at warm.
    It ends when someone finishes 2 journeys, or in 1:30. The richest player wins.
    Your secret journey: warm to cold.
    You're at warm, bound for cold, with 10 coins.
      new, 1 coin: ward
    """
}

test "a latecomer watches, and can't take over a seat by its name" {
  var game = Game(["ann", "bo", "cy"])
  game.say("ann", "/start")
  game.leave("ann")
  game.join("ann")
  expect game.hear("ann").ends_with(messages.only_watching)
  expect game.say("ann", each("cord", "/look", "/hint", "/pass", "/log")) == messages.only_watching

  route = game.players()[1].trip.cheapest.words
  game.say("bo", route[1])
  expect game.hear("ann").starts_with("bo built {route[0]} > {route[1]}.")
}
