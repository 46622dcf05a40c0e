// How a race ends, who wins, and that nothing counts after the deadline.
import tasks
import ../messages
import ../room { both_arrived, bound_for_cold, head_on, stuck_at_card }

test "the race ends with the last journey, the richest wins, and the next begins afresh" {
  var game = head_on(journeys: 1)
  game.say("bo", "ward")
  game.say("ann", "cord\ncard\nward")
  expect game.say("bo", "card\n/scores") == """
      player  coins  journeys  at
      ann        10         0  ward
      bo          6         0  card
    Time left: 1:30
    """

  ending = game.say("ann", "warm")
  expect not ending.contains("secret")
  expect ending.contains("The race is over: ann has finished 1 journey.\nbo was bound for cold: ")
  expect ending.ends_with("ann wins!\nType /start for another race.")
  expect game.say("bo", "cord") == messages.no_race

  expect game.say("bo", "/start").contains("with 10 coins")
  expect game.say("bo", "/look card") == "From card:\n  new, 1 coin: cord ward"
}

test "the race ends when one player is left, who wins even if they're poorer" {
  var game = head_on()
  game.say("bo", "ward")
  game.leave("ann")
  expect game.hear("bo") == """
    ann left.
    The race is over: everyone else has left.
    ann was bound for warm: cold > cord > card > ward > warm
    bo was bound for cold: warm > ward > card > cord > cold
      player  coins  journeys  at
      bo          9         0  ward
      ann        10         0  (left)
    bo wins!
    Type /start for another race.
    """
}

test "the race ends for a watcher too when one player is left, and the next has them both" {
  var game = head_on()
  game.join("cy")
  _ = game.hear("cy")
  game.say("bo", "/quit")
  game.leave("bo")
  heard = game.hear("cy")
  expect heard.starts_with("bo left.\nThe race is over: everyone else has left.\n")
  expect heard.ends_with("(left)\nann wins!\nType /start for another race.")

  expect game.say("cy", "/start").contains(", with 10 coins.\n")
  expect game.players().map(player => player.name) == ["ann", "cy"]
}

test "a step at the deadline is too late" {
  var game = head_on()
  _ = tasks.sleep(90s)
  reply = game.say("ann", "cord")
  expect reply.starts_with("The race is over: time is up.")
  expect reply.contains("ann and bo tie!") and reply.ends_with(messages.no_race)
}

test "a hint just after the deadline costs nothing, so the leader still wins" {
  var game = bound_for_cold()
  game.say("bo", "card")
  _ = tasks.sleep(90s)
  reply = game.say("ann", "/hint")
  expect reply.starts_with("The race is over: time is up.") and reply.contains("  ann        10 ")
  expect reply.contains("\nann wins!\n") and reply.ends_with(messages.no_race)
}

test "a pass at the deadline is too late" {
  var game = stuck_at_card()
  _ = tasks.sleep(90s)
  reply = game.say("bo", "/pass")
  expect reply.starts_with("The race is over: time is up.") and reply.ends_with(messages.no_race)
  expect reply.contains("\nbo was bound for cold: ward > card > cord > cold\n")
}

test "a log at the deadline is too late, and the next race's is empty" {
  var game = both_arrived()
  _ = tasks.sleep(90s)
  reply = game.say("ann", each("/log", "/log bo", "/log zed"))
  expect reply.starts_with("The race is over: time is up.") and reply.ends_with(messages.no_race)
  expect game.say("ann", "/start\n/log") == "ann's journeys:\n  none yet"
}

test "a player who leaves just after the deadline has already won" {
  var game = head_on()
  game.say("bo", "ward")
  _ = tasks.sleep(90s)
  game.leave("ann")
  heard = game.hear("bo")
  expect heard.starts_with("ann left.\nThe race is over: time is up.")
  expect heard.contains("ann wins!")
}
