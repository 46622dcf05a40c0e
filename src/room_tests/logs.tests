// What a log has, and who may read which parts of it.
import ../messages
import ../room { after_typing, both_arrived, bound_for_cold, three_players }

const anns_log = "ann's journeys:\n  1. warm to cold: 4 steps, spent 4, cheapest 4"
const bos_log = "bo's journeys:\n  1. ward to cold: 3 steps, spent 9, cheapest 3, 1 hint"

test "a journey is in the log once it's over" {
  var game = bound_for_cold()
  expect game.say("ann", "ward\n/log") == "ann's journeys:\n  none yet"
  expect game.say("ann", "card\ncord\ncold\n/log") == anns_log
}

test "a log counts steps, spending and hints as an arrival does" {
  var game = both_arrived()
  expect game.say("bo", "/log") == bos_log and game.say("ann", "/log") == anns_log
  expect game.coins() == [25, 8]
}

test "a passer's log has each journey that they gave up, and nothing for a refused pass" {
  var game = bound_for_cold()
  expect game.say("bo", "card\n/pass").contains("Your secret journey: cold to warm.")
  expect game.say("bo", "/hint\n/pass\n/pass") == messages.no_passes
  expect game.say("bo", each("/log", "/log Bo")) == """
    bo's journeys:
      1. ward to cold: 1 step, spent 1, cheapest 3, passed
      2. cold to warm: 0 steps, spent 0, cheapest 3, 1 hint, passed
    """
}

test "anyone can ask for a log by name, which changes nothing and is told to them alone" {
  var game = both_arrived()
  before = game.players()
  asker = each("ann", "bo", "watcher")
  expect game.say(asker, each("/log ann", "/log ANN")) == anns_log
  expect game.say(asker, "/log bo") == bos_log and game.say("ann", "/log") == anns_log
  expect game.mail.envelopes.is_empty() and game.players() == before
}

test "only those who were dealt into the race have a log" {
  var game = both_arrived()
  name = each("zed", "watcher", "an", "you", "a:b", "é", "seventeenletterss")
  expect game.say(each("ann", "watcher"), "/log {name}") == "Nobody of that name is in this race."
}

test "a player who has left can still be looked up" {
  var game = three_players()
  game.say("ann", "ward\ncard\ncord\ncold")
  game.leave("ann")
  expect game.say("bo", "/log ann") == anns_log
}

test "others see a passed journey without its destination or its cheapest cost" {
  var game = after_typing("", "card\n/pass\n/hint\n/pass\n/pass")
  expect game.say(each("ann", "watcher"), "/log bo") == """
    bo's journeys:
      1. ward to (secret): 1 step, spent 1, passed
      2. cold to (secret): 0 steps, spent 0, 1 hint, passed
    """
}

test "whoever takes a passer's name isn't told what they gave up" {
  var game = three_players()
  game.say("ann", "ward\ncard\ncord\ncold")
  start = game.players()[0].trip.at
  game.say("ann", "/pass")
  game.leave("ann")
  game.join("ann")
  expect game.say(each("ann", "bo"), "/log ann")
    == "{anns_log}\n  2. {start} to (secret): 0 steps, spent 0, passed"
}
