import tasks
import ./race { with_last_goal_of, with_other_secret, with_secret_of }
import ./samples { five_words_and }

// A room, and what each name has been told since they last listened.
type Game {
  setup: Setup,
  room: Room = Room("main"),
  mail: Mail = Mail {},
  rng: Rng = random.new(1),
}

fn Game.new(names: [Str], more_words: Str = "", journeys: Int = 2) -> Game {
  word_list = Frozen.of(words.parse(five_words_and(more_words)))
  var game = Game { setup: Setup { word_list, journeys, time: 90s } }
  for name in names { game.join(name) }

  game.clear_mail()
  game
}

fn Game.join(edit self, name: Str) { @room.join(edit @mail, name) }

fn Game.leave(edit self, name: Str) { @room.leave(edit @mail, name, Clock.monotonic()) }

fn Game.players(self) -> List<Player> { (@room.race else panic("a race is on")).players }

fn Game.coins(self) -> List<Int> { @players().map(player => player.coins) }

fn Game.clear_mail(edit self) { @mail = Mail {} }

fn Game.hear(edit self, name: Str) -> Text {
  texts = @mail.letters.filter(letter => letter.to == name).map(letter => letter.text)
  @mail.letters.retain(letter => letter.to != name)
  texts.join("\n")
}

// Types each line, and returns the answer to the last.
fn Game.say(edit self, name: Str, lines: Str) -> ignorable Text {
  for line in lines.lines() {
    _ = @hear(name)
    command = commands.parse(line) else panic("a test types commands")
    @room.run(edit @mail, @setup, name, command, Clock.monotonic(), edit @rng)
  }

  @hear(name)
}

// Starts races until the players' journeys have these ends.
fn Game.start_with(edit self, wanted: [(Text, Text)]) {
  loop {
    @clear_mail()
    @room.run(edit @mail, @setup, "ann", :start, Clock.monotonic(), edit @rng)
    ends = @players().map(player => (player.trip.at, copy player.trip.journey.destination()))
    if ends == wanted { return }
    @room.race = none
  }
}

// The races that tests begin from. In each, nobody has any mail.

// ann is bound from cold to warm, and bo from warm to cold.
fn head_on(journeys: Int = 2) -> Game {
  var game = Game(["ann", "bo"], journeys: journeys)
  game.start_with([("cold", "warm"), ("warm", "cold")])
  game.clear_mail()
  game
}

// ann is bound from warm to cold, bo from ward to cold, and cy from cold to warm.
fn three_players() -> Game {
  var game = Game(["ann", "bo", "cy"])
  game.start_with([("warm", "cold"), ("ward", "cold"), ("cold", "warm")])
  game.clear_mail()
  game
}

// ann is bound from warm to cold, and bo from ward to cold. A third person is watching.
fn bound_for_cold(more_words: Str = "", journeys: Int = 2) -> Game {
  var game = Game(["ann", "bo"], more_words, journeys)
  game.start_with([("warm", "cold"), ("ward", "cold")])
  game.join("watcher")
  game.clear_mail()
  game
}

// `bound_for_cold`, once ann has typed her lines and then bo his.
fn after_typing(by_ann: Str, by_bo: Str) -> Game {
  var game = bound_for_cold()
  game.say("ann", by_ann)
  game.say("bo", by_bo)
  game.clear_mail()
  game
}

// ann has built from warm to cord. bo has crossed her road to card 102 times, and is back at ward.
fn after_pacing() -> Game { after_typing("ward\ncard\ncord", "card\nward\n".repeat(51)) }

// bo has paid ann's toll to card, and bought a hint there.
fn stuck_at_card() -> Game { after_typing("ward\ncard", "card\n/hint") }

// ann has built her way to cold, and bo has followed with a hint.
fn both_arrived() -> Game {
  after_typing("ward\ncard\ncord\ncold", "card\n/hint\n/hint\ncold\ncord\ncold")
}

test "the help gives the prices, and every command" {
  var game = Game(["ann"])
  expect game.say("ann", "/help") == """
    Reach your secret destination by changing one letter at a time, and win 10 coins.
    A new step costs 1 and becomes your road, both ways. Anyone else pays you 3 to use it, once a journey.
      WORD        step to that word
      /look       where you are, and what each step from there costs
      /look WORD  the steps from any word
      /hint       your best next step, for 3 coins
      /pass       give up this journey, twice a race at most
      /scores     everyone's coins and journeys, and the time left
      /log        your journeys so far in this race
      /log NAME   another player's
      /start      begin a race, with everyone in the room
      /quit       leave
    """
}

test "a race needs two players, and only one is on at a time" {
  var game = Game(["ann"], "quiz")
  expect game.say("ann", each("cord", "/look", "/scores", "/hint", "/pass", "/log", "/log ann"))
    == messages.no_race
  expect game.say("ann", "/start") == messages.too_few_players
  expect game.say("ann", "/look quiz") == "No step leads from quiz."

  game = head_on()
  expect game.say("bo", "/start") == messages.already_racing
}

test "each player is told where everyone starts, and their own destination" {
  var game = Game(["ann", "bo"])
  game.start_with([("cold", "warm"), ("warm", "cold")])
  expect game.hear("bo") == """
    ann starts a race, with ann at cold, bo at warm.
    It ends when someone finishes 2 journeys, or in 1:30. The richest player wins.
    Your secret journey: warm to cold.
    You're at warm, bound for cold, with 10 coins.
      new, 1 coin: ward
    """
}

test "everyone hears of a step, and the mover sees the prices of the next" {
  var game = head_on()
  expect game.say("ann", "card") == "Change exactly one letter of cold."
  expect game.say("ann", "bold") == messages.not_listed
  game.say("ann", "cord\ncard")
  expect game.say("bo", "ward\ncard") == """
    You built ward > card.
    You're at card, bound for cold, with 8 coins.
      yours, free: ward
      ann's, toll 3: cord
    """
  expect game.say("bo", "cord").starts_with("You paid ann 3 for card > cord.\n")
  expect game.hear("ann") == """
    bo built warm > ward.
    bo built ward > card.
    bo paid you 3 for card > cord. You have 11 coins.
    """
  expect game.say("ann", "/look ward") == "From ward:\n  bo's, toll 3: card warm"
  expect game.say("ann", "cord").starts_with("You went card > cord for free.\n")
}

test "everyone is shown a finisher's cheapest route, and only the finisher their next journey" {
  var game = head_on()
  game.say("bo", "ward")
  news = """
    * ann got from cold to warm in 4 steps, spent 6 and wins 10.
    * The cheapest route cost 4: cold > cord > card > ward > warm
    """
  expect game.say("ann", "cord\ncard\nward\nwarm").contains("{news}\nYour secret journey: ")
  expect game.hear("bo").ends_with(news)
}

test "a road that's been paid for is free for the rest of the journey, both ways" {
  var game = after_typing("ward\ncard\ncord", "")
  expect game.coins() == [7, 10]
  expect game.say("bo", "card").starts_with("You paid ann 3 for ward > card.\n")
  expect game.say("bo", "ward").starts_with("You went card > ward, already paid.\n")
  expect game.hear(each("ann", "watcher")).ends_with("\nbo went card > ward, already paid.")
  game.say("bo", "card\nward\n".repeat(50))
  expect game.coins() == [10, 7]
}

test "a paid road is listed as free, to the player who paid and nobody else" {
  var game = after_pacing()
  expect game.say("bo", "/look") == """
    You're at ward, bound for cold, with 7 coins.
      ann's, paid, free: card
      ann's, toll 3: warm
    """
  expect game.say("bo", "/look card")
    == "From card:\n  ann's, paid, free: ward\n  ann's, toll 3: cord"
  expect game.say("ann", "/look card") == "From card:\n  yours, free: cord ward"
  expect game.say("watcher", "/look card") == "From card:\n  ann's, toll 3: cord ward"

  expect game.say("bo", "warm") == """
    You paid ann 3 for ward > warm.
    You're at warm, bound for cold, with 4 coins.
      ann's, paid, free: ward
    """
}

test "each owner's paid roads come just before their tolls" {
  var game = Game(["ann", "bo", "cy"])
  game.setup.word_list = Frozen.of(words.parse("aa\nab\nac\nad\nae\naf\nag\nah\nba"))
  game.start_with([("ad", "ba"), ("ae", "ba"), ("af", "ba")])
  game.say("ann", "aa\nah")
  game.say("bo", "aa\nab")
  game.say("cy", "aa\nah\naa\nae")
  expect game.say("cy", "/look aa") == """
    From aa:
      new, 1 coin: ac ag ba
      yours, free: af
      ann's, paid, free: ah
      ann's, toll 3: ad
      bo's, paid, free: ae
      bo's, toll 3: ab
    """

  // Whoever takes her name hasn't paid.
  game.leave("cy")
  game.join("cy")
  expect not game.say("cy", "/look aa").contains("paid")
}

test "a third player is told just who built, who went for free and who paid whom" {
  var game = three_players()
  game.say("ann", "ward\ncard\nward")
  game.say("bo", "card")
  expect game.hear("cy") == """
    ann built warm > ward.
    ann built ward > card.
    ann went card > ward for free.
    bo paid ann 3 for ward > card.
    """
}

test "a player who has left still collects tolls, and is last in the table though the richest" {
  var game = three_players()
  game.say("ann", "ward\ncard\nward")
  game.say("bo", "card")
  game.say("ann", "/quit")
  game.leave("ann")
  expect game.say("bo", "ward\nwarm").starts_with("You paid ann 3 for ward > warm.\n")
  expect game.say("cy", "/look ward") == "From ward:\n  ann's, toll 3: card warm"
  expect game.say("cy", "/scores") == """
      player  coins  journeys  at
      cy         10         0  cold
      bo          4         0  warm
      ann        14         0  (left)
    Time left: 1:30
    """
}

test "steps on a paid road count as steps, and add nothing to what was spent" {
  var game = after_pacing()
  for (word, coins) in [("card", 7), ("cord", 4)] {
    game.say("bo", word)
    expect game.coins()[1] == coins
  }

  news = """
    * bo got from ward to cold in 105 steps, spent 7 and wins 10.
    * The cheapest route cost 3: ward > card > cord > cold
    """
  expect game.say("bo", "cold").contains("\n{news}\n")
  expect game.hear(each("ann", "watcher")).ends_with("\n{news}")
  expect game.coins() == [13, 13]
}

test "a fresh journey begins with nothing paid" {
  var game = after_pacing()
  game.say("bo", "card\ncord\ncold")
  expect game.say("bo", "/look card") == "From card:\n  ann's, toll 3: cord ward"

  // This ends with his first step on a road that he paid for in the last journey.
  path = match game.players()[1].trip.at {
    "cold" => "cord\ncard"
    "card" => each("cord", "ward")
    else => panic("the other words are taken, or were starts")
  }

  expect game.say("bo", path).starts_with("You paid ann 3 for ")
  expect game.coins()[0] == 16
}

test "a road stays paid when someone else finishes a journey" {
  var game = after_pacing()
  expect game.say("ann", "cold").contains("Your secret journey: ")
  expect game.say("bo", "/look").contains("\n  ann's, paid, free: card\n")
  expect game.say("bo", "card").starts_with("You went ward > card, already paid.\n")
}

test "a new race begins with nothing paid" {
  var game = after_pacing()
  _ = tasks.sleep(90s)
  game.leave("watcher")
  game.start_with([("warm", "cold"), ("ward", "cold")])
  game.say("ann", "ward\ncard")
  expect game.say("bo", "card").starts_with("You paid ann 3 for ward > card.\n")
}

test "a latecomer watches, and can't take over a seat by its name" {
  var game = Game(["ann", "bo", "cy"])
  game.say("ann", "/start")
  game.leave("ann")
  game.join("ann")
  expect game.hear("ann").ends_with(messages.only_watching)
  expect game.say("ann", each("cord", "/look", "/hint", "/pass", "/log")) == messages.only_watching

  route = game.players()[1].trip.cheapest.words
  game.say("bo", route[1])
  expect game.hear("ann").starts_with("bo built {route[0]} > {route[1]}.")
}

test "the race ends with the last journey, the richest wins, and the next begins afresh" {
  var game = head_on(journeys: 1)
  game.say("bo", "ward")
  game.say("ann", "cord\ncard\nward")
  expect game.say("bo", "card\n/scores") == """
      player  coins  journeys  at
      ann        10         0  ward
      bo          6         0  card
    Time left: 1:30
    """

  ending = game.say("ann", "warm")
  expect not ending.contains("secret")
  expect ending.contains("The race is over: ann has finished 1 journey.\nbo was bound for cold: ")
  expect ending.ends_with("ann wins!\nType /start for another race.")
  expect game.say("bo", "cord") == messages.no_race

  expect game.say("bo", "/start").contains("with 10 coins")
  expect game.say("bo", "/look card") == "From card:\n  new, 1 coin: cord ward"
}

test "the race ends when one player is left, who wins even if they're poorer" {
  var game = head_on()
  game.say("bo", "ward")
  game.leave("ann")
  expect game.hear("bo") == """
    ann left.
    The race is over: everyone else has left.
    ann was bound for warm: cold > cord > card > ward > warm
    bo was bound for cold: warm > ward > card > cord > cold
      player  coins  journeys  at
      bo          9         0  ward
      ann        10         0  (left)
    bo wins!
    Type /start for another race.
    """
}

test "the race ends for a watcher too when one player is left, and the next has them both" {
  var game = head_on()
  game.join("cy")
  _ = game.hear("cy")
  game.say("bo", "/quit")
  game.leave("bo")
  heard = game.hear("cy")
  expect heard.starts_with("bo left.\nThe race is over: everyone else has left.\n")
  expect heard.ends_with("(left)\nann wins!\nType /start for another race.")

  expect game.say("cy", "/start").contains(", with 10 coins.\n")
  expect game.players().map(player => player.name) == ["ann", "cy"]
}

test "a step at the deadline is too late" {
  var game = head_on()
  _ = tasks.sleep(90s)
  reply = game.say("ann", "cord")
  expect reply.starts_with("The race is over: time is up.")
  expect reply.contains("ann and bo tie!") and reply.ends_with(messages.no_race)
}

test "a player who leaves just after the deadline has already won" {
  var game = head_on()
  game.say("bo", "ward")
  _ = tasks.sleep(90s)
  game.leave("ann")
  heard = game.hear("bo")
  expect heard.starts_with("ann left.\nThe race is over: time is up.")
  expect heard.contains("ann wins!")
}

test "the closing table has the finisher at the destination that they reached" {
  var game = bound_for_cold(journeys: 1)
  closing = """
      player  coins  journeys  at
      ann        16         1  cold
      bo         10         0  ward
    ann wins!
    """
  expect game.say("ann", "ward\ncard\ncord\ncold").contains("\n{closing}\n")
  expect game.hear(each("bo", "watcher")).contains("\n{closing}\n")
}

test "the closing table has an earlier finisher at the start of their fresh journey" {
  var game = bound_for_cold()
  told = game.say("ann", "ward\ncard\ncord\ncold").cut_text("Your secret journey: ").1
  start = told?.first_bytes(4) else panic("she's dealt another")
  _ = tasks.sleep(90s)
  expect start != "cold"
    and game.say("bo", "/look").contains("\n  ann        16         1  {start}\n")
}

const detours = "word\nworm"

test "a hint costs 3 and is told to its asker alone, and asking again is free and quiet" {
  var game = bound_for_cold(detours)
  for news in ["bo took a hint.", ""] {
    expect game.say("bo", "/hint")
      == "Hint: go to card. The cheapest way from here costs 3, in 3 steps. You have 7 coins."
    expect game.hear("ann") == news and game.hear("watcher") == news
    expect game.coins() == [10, 7]
  }
}

test "a hint is still free after a refused step, and is at the prices of the moment" {
  var game = bound_for_cold(detours)
  game.say("bo", "/hint\n/hint")
  game.say("ann", "ward\ncard")  // This builds the road that he was told to take.
  expect game.say("bo", "cold") == "Change exactly one letter of ward."
  expect game.say("bo", "/hint")
    == "Hint: go to word. The cheapest way from here costs 3, in 3 steps. You have 7 coins."
  expect game.hear("ann") == ""
}

test "an arrival counts hints apart from what was spent, and the next journey can be perfect" {
  var game = bound_for_cold(detours)
  game.say("bo", "/hint\n/hint")
  game.say("ann", "ward\ncard")  // This builds the road that he was told to take.
  expect game.say("bo", "cold\n/hint\ncard").starts_with("You paid ann 3 for ward > card.\n")
  game.say("ann", "cord")
  expect game.say("bo", "/hint")
    == "Hint: go to ward. The cheapest way from here costs 3, in 4 steps. You have 1 coin."

  news = """
    * bo got from ward to cold in 5 steps, spent 6 and wins 10. Took 2 hints.
    * The cheapest route cost 3: ward > card > cord > cold
    """
  expect game.say("bo", "ward\nword\ncord\ncold").contains("\n{news}\n")
  expect game.hear(each("ann", "watcher")).ends_with("\n{news}")
  expect game.coins() == [10, 8]

  route = game.players()[1].trip.cheapest.words
  expect game.say("bo", route[1..].join("\n")).contains(" and wins 10. Perfect!\n")
}

test "hints lead all the way, even into debt" {
  var game = bound_for_cold(detours)
  for (word, rest) in [
    ("ward", "4, in 4 steps. You have 7 coins."),
    ("card", "3, in 3 steps. You have 3 coins."),
    ("cord", "2, in 2 steps. You have -1 coins."),
    ("cold", "1, in 1 step. You have -5 coins."),
  ] {
    expect game.say("ann", "/hint") == "Hint: go to {word}. The cheapest way from here costs {rest}"
    game.say("ann", word)
  }

  expect game.hear(each("bo", "watcher"))
    .contains("\n* ann got from warm to cold in 4 steps, spent 4 and wins 10. Took 4 hints.\n")
  expect game.coins() == [4, 10]
}

test "a journey with one hint isn't perfect, and the next journey's first hint isn't free" {
  var game = bound_for_cold()
  expect game.say("bo", "card\ncord\n/hint\ncold").contains("spent 3 and wins 10. Took 1 hint.\n")
  expect game.say("bo", "/hint").ends_with(" You have 11 coins.")
}

test "a hint just after the deadline costs nothing, so the leader still wins" {
  var game = bound_for_cold()
  game.say("bo", "card")
  _ = tasks.sleep(90s)
  reply = game.say("ann", "/hint")
  expect reply.starts_with("The race is over: time is up.") and reply.contains("  ann        10 ")
  expect reply.contains("\nann wins!\n") and reply.ends_with(messages.no_race)
}

test "a passer alone is shown the route and a fresh journey, and the others where it starts" {
  var game = stuck_at_card()
  expect game.say("bo", "/pass") == """
    You passed, and have 1 pass left. The cheapest route cost 3: ward > card > cord > cold
    Your secret journey: cold to warm.
    You're at cold, bound for warm, with 4 coins.
      new, 1 coin: cord
    """
  expect game.hear(each("ann", "watcher")) == "bo passed, and starts again at cold."
  expect game.say("bo", "/scores") == """
      player  coins  journeys  at
      ann        11         0  card
      bo          4         0  cold
    Time left: 1:30
    """
}

test "the journey after a pass begins with no steps, hints or paid roads" {
  var game = stuck_at_card()
  expect game.say("bo", "/pass\n/look card")
    == "From card:\n  new, 1 coin: cord\n  ann's, toll 3: ward"
  expect game.say("bo", "/hint").ends_with(" You have 1 coin.")
  expect game.say("bo", "cord\ncard\nward\nwarm")
    .contains("* bo got from cold to warm in 4 steps, spent 8 and wins 10. Took 1 hint.\n")
}

test "a hint counts a road that's been paid for as free" {
  var game = stuck_at_card()
  expect game.say("bo", "ward\n/hint")
    == "Hint: go to card. The cheapest way from here costs 2, in 3 steps. You have 1 coin."
}

test "each player has two passes in a race, and a journey that's given up stays secret" {
  var game = stuck_at_card()
  expect game.say("bo", "/pass\n/pass").starts_with("You passed, and have 0 passes left. ")
  _ = game.hear("ann")
  before = game.players()
  expect game.say("bo", "/pass") == "You have no passes left."
  expect game.players() == before and game.hear("ann") == ""
  expect game.say("ann", "/pass").starts_with("You passed, and have 1 pass left. ")

  route = game.players()[1].trip.cheapest.words
  expect game.say("bo", route[1..].join("\n")).contains("* bo got from ")
  expect game.say("bo", "/pass") == "You have no passes left."

  trip = game.players()[1].trip
  _ = tasks.sleep(90s)
  expect game.say("ann", "/look").lines().filter(line => line.starts_with("bo was bound for "))
    == ["bo was bound for {trip.journey.destination()}: {trip.cheapest.words.join(" > ")}"]
  expect game.say("bo", "/start\n/pass").starts_with("You passed, and have 1 pass left. ")
}

test "a pass at the deadline is too late" {
  var game = stuck_at_card()
  _ = tasks.sleep(90s)
  reply = game.say("bo", "/pass")
  expect reply.starts_with("The race is over: time is up.") and reply.ends_with(messages.no_race)
  expect reply.contains("\nbo was bound for cold: ward > card > cord > cold\n")
}

const anns_log = "ann's journeys:\n  1. warm to cold: 4 steps, spent 4, cheapest 4"
const bos_log = "bo's journeys:\n  1. ward to cold: 3 steps, spent 9, cheapest 3, 1 hint"

test "a journey is in the log once it's over" {
  var game = bound_for_cold()
  expect game.say("ann", "ward\n/log") == "ann's journeys:\n  none yet"
  expect game.say("ann", "card\ncord\ncold\n/log") == anns_log
}

test "a log counts steps, spending and hints as an arrival does" {
  var game = both_arrived()
  expect game.say("bo", "/log") == bos_log and game.say("ann", "/log") == anns_log
  expect game.coins() == [25, 8]
}

test "a log at the deadline is too late, and the next race's is empty" {
  var game = both_arrived()
  _ = tasks.sleep(90s)
  reply = game.say("ann", each("/log", "/log bo", "/log zed"))
  expect reply.starts_with("The race is over: time is up.") and reply.ends_with(messages.no_race)
  expect game.say("ann", "/start\n/log") == "ann's journeys:\n  none yet"
}

test "a passer's log has each journey that they gave up, and nothing for a refused pass" {
  var game = bound_for_cold()
  expect game.say("bo", "card\n/pass").contains("Your secret journey: cold to warm.")
  expect game.say("bo", "/hint\n/pass\n/pass") == messages.no_passes
  expect game.say("bo", each("/log", "/log Bo")) == """
    bo's journeys:
      1. ward to cold: 1 step, spent 1, cheapest 3, passed
      2. cold to warm: 0 steps, spent 0, cheapest 3, 1 hint, passed
    """
}

test "others see a passed journey without its destination or its cheapest cost" {
  var game = after_typing("", "card\n/pass\n/hint\n/pass\n/pass")
  expect game.say(each("ann", "watcher"), "/log bo") == """
    bo's journeys:
      1. ward to (secret): 1 step, spent 1, passed
      2. cold to (secret): 0 steps, spent 0, 1 hint, passed
    """
}

test "anyone can ask for a log by name, which changes nothing and is told to them alone" {
  var game = both_arrived()
  before = game.players()
  asker = each("ann", "bo", "watcher")
  expect game.say(asker, each("/log ann", "/log ANN")) == anns_log
  expect game.say(asker, "/log bo") == bos_log and game.say("ann", "/log") == anns_log
  expect game.mail.letters.is_empty() and game.players() == before
}

test "only those who were dealt into the race have a log" {
  var game = both_arrived()
  name = each("zed", "watcher", "an", "you", "a:b", "é", "seventeenletterss")
  expect game.say(each("ann", "watcher"), "/log {name}") == "Nobody of that name is in this race."
}

test "a player who has left can still be looked up" {
  var game = three_players()
  game.say("ann", "ward\ncard\ncord\ncold")
  game.leave("ann")
  expect game.say("bo", "/log ann") == anns_log
}

test "whoever takes a passer's name isn't told what they gave up" {
  var game = three_players()
  game.say("ann", "ward\ncard\ncord\ncold")
  start = game.players()[0].trip.at
  game.say("ann", "/pass")
  game.leave("ann")
  game.join("ann")
  expect game.say(each("ann", "bo"), "/log ann")
    == "{anns_log}\n  2. {start} to (secret): 0 steps, spent 0, passed"
}

// Four begin with seats, so that the race goes on when one or two of them leave.
const cast: List<Text> = ["ann", "bo", "cy", "di", "latecomer"]

type Actor = Int where 0 <= it <= 4

type Act =
  | wander(u8)
  | finish
  | look
  | look_at(u8)
  | hint
  | pass
  | scores
  | log(Actor?)
  | start
  | help
  | mistype
  | leave
  | wait

type Script = List<(Actor, Act)>
type Event = joins(Text) | leaves(Text) | types(Text, Command) | tick

// Words that can't be mistaken for the server's own.
fn nonsense() -> WordList {
  letters: List<Text> = ["b", "d", "f"]
  words.parse(
    letters.flat_map(a => letters.flat_map(b => letters.map(c => "{a}{b}{c}\n"))).join("")
  )
}

// Someone who isn't in the room joins it before they act.
fn Game.events_for(self, name: Text, act: Act) -> List<Event> {
  all = @setup.word_list.spellings
  trip = @room.race?.players.first_where(player => player.name == name)?.trip
  ways = @setup.word_list.neighbors(trip?.at else all[0])
  events: List<Event> = match act {
    :wander(way) => [:types(name, :step(ways[Int(way) % ways.size]))]
    :finish => (trip?.cheapest.words else all[..2])[1..].map(word => :types(name, :step(word)))
    :look => [:types(name, :look(none))]
    :look_at(word) => [:types(name, :look(all[Int(word) % all.size]))]
    :hint => [:types(name, :hint)]
    :pass => [:types(name, :pass)]
    :scores => [:types(name, :scores)]
    :log(whose) => [:types(name, :log(whose.map(actor => cast[actor])))]
    :start => [:types(name, :start)]
    :help => [:types(name, :help)]
    :mistype => [:types(name, :step("bbbb")), :types(name, :step("bbz"))]
    :leave => [:types(name, :quit), :leaves(name)]
    :wait => [:tick]
  }

  if @room.names.has(name) { events } else { [Event.joins(name)] + events }
}

// Returns the game after an event, with just that event's mail.
fn Game.after(self, event: Event) -> Game {
  var game = Game { ..self, mail: Mail {} }
  now = Clock.monotonic()
  match event {
    :joins(name) => game.join(name)
    :leaves(name) => game.leave(name)
    :types(name, command) => {
      game.room.run(edit game.mail, game.setup, name, command, now, edit game.rng)
    }
    :tick => game.room.end_race_if_over(edit game.mail, now)
  }

  game
}

// Starts a race and plays a script. `check` is given each event, and the game just before it.
fn play(script: [(Actor, Act)], seed: u8, check: fn(Game, Event)) {
  var game = Game(cast[..4])
  game.setup = Setup { word_list: Frozen.of(nonsense()), journeys: 3, time: 10m }
  game.rng = random.new(seed)
  for (actor, act) in [(Actor(0), Act.start)] + script {
    if act is :wait { _ = tasks.sleep(3m) }
    for event in game.events_for(cast[actor], act) {
      check(game, event)
      game = game.after(event)

      // The lobby has an outbox for just these, and would panic at a letter to anyone else.
      expect game.mail.letters.all(letter => game.room.names.has(letter.to))
    }
  }
}

fn is_price_list(line: Str) -> Bool {
  line.starts_with("  ") and line.contains(":") and not line.contains(", spent ")
}

// The listed words in some text, but for its price lists, which have every step from a word.
fn words_named(word_list: WordList, text: Str) -> List<Text> {
  lines = text.lines().filter(line => not is_price_list(line))
  tokens = lines.join(" ").words().map(token => copy token.trim_chars(ascii_set(".,:!")))
  tokens.filter(token => word_list.has(token))
}

// A log names where each journey began, and where it was bound unless someone else gave it up.
fn words_in_log(race: Race, whose: Str, reader: Str) -> List<Text> {
  player = race.players.first_where(each => each.name == whose) else return []
  is_own = whose == reader and not player.has_left
  var named = List<Text>()
  for entry in player.log.value {
    named.push(entry.start)
    if entry.goal is some(goal) and (is_own or not entry.is_passed) { named.push(goal.destination) }
  }

  named
}

// The words that anyone may hear of: where players stand or just stood, and a finisher's route.
fn public_words(before: Game, race: Race) -> List<Text> {
  var public = race.players.map(player => player.trip.at)
  for seat, was in before.room.race?.players else [] {
    public.push(was.trip.at)
    if race.players[seat].arrivals > was.arrivals { public.extend(was.trip.cheapest.words) }
  }

  public
}

type Allowed = exactly(List<Text>) | any_of(List<Text>)

// The words that an event may name to `reader`, where `race` is the race after it. Only the
// reader's own command can add to what they know, so each command has to say here what it adds.
fn allowed_words(before: Game, event: Event, race: Race, reader: Text) -> Allowed {
  seat = race.seat_of(reader)
  var known = public_words(before, race)
  if seat is some(own) { known.push(race.players[own].trip.journey.destination()) }
  :types(typist, command) = event else return :any_of(known)
  if typist != reader { return :any_of(known) }

  match (command, seat) {
    (:look(some(word)), _) => :any_of(known + [word])
    (:hint, some(own)) => :exactly([race.best_way(own).words[1]])
    (:pass, some(own)) => :any_of(known + before.players()[own].trip.cheapest.words)
    (:log(some(whose)), _) => :exactly(words_in_log(race, whose, reader))
    (:log(none), some(_)) => :exactly(words_in_log(race, reader, reader))
    (:hint | :pass | :log(none), none) => :exactly([])
    (:step(_) | :look(none) | :scores | :start | :help | :quit, _) => :any_of(known)
  }
}

// This sees a destination that's named as it's dealt, which `expect_no_leak` can't.
fn expect_no_destination_named(before: Game, event: Event) {
  if before.room.is_race_over(Clock.monotonic()) { return }
  var after = before.after(event)
  race = after.room.race else return
  for name in cast {
    named = words_named(before.setup.word_list, after.hear(name))
    match allowed_words(before, event, race, name) {
      :exactly(wanted) => expect named == wanted
      :any_of(allowed) => expect named.all(word => allowed.has(word))
    }
  }
}

// Has the event happen again in a twin of the game, where one player is bound for somewhere else.
// Everyone else has to be told exactly the same, unless that player arrives or the race ends.
fn expect_no_leak(before: Game, event: Event, choice: Int) {
  race = before.room.race else return
  if before.room.is_race_over(Clock.monotonic()) { return }
  after = before.after(event)
  for seat, player in race.players {
    var twin = copy before
    twin.room.race = with_other_secret(race, seat, choice)
    twin = twin.after(event)
    (some(real_race), some(twin_race)) = (after.room.race, twin.room.race) else continue
    if [real_race, twin_race].any(each => each.players[seat].arrivals > player.arrivals) {
      continue
    }

    // Whoever takes the name of a player who has left isn't that player.
    outsiders = cast.filter(name => player.has_left or name != player.name)
    expect after.mail.letters.filter(letter => outsiders.has(letter.to))
      == twin.mail.letters.filter(letter => outsiders.has(letter.to))

    for name in outsiders {
      expect after.room.log(name, player.name) == twin.room.log(name, player.name)
    }

    // A pass leaves no trace of the journey that was given up, but for its goal in the log.
    has_passed = real_race.players[seat].passes_left < player.passes_left
    restored = if has_passed {
      with_last_goal_of(twin_race, seat, player.trip)
    } else {
      with_secret_of(twin_race, seat, player.trip)
    }

    expect restored.players == real_race.players
  }
}

test "nobody is told a word unless it's been reached, or it's their own destination" (
  script: Script,
  seed: u8,
) {
  play(script, seed, (game, event) => expect_no_destination_named(game, event))
}

test "what a player is told doesn't depend on anyone else's destination" (
  script: Script,
  seed: u8,
  choice: u8,
) {
  play(script, seed, (game, event) => expect_no_leak(game, event, choice))
}

fn expect_listed_price(before: Game, event: Event) {
  :types(name, :step(word)) = event else return
  race = before.room.race else return
  seat = race.seat_of(name) else return
  was = race.players[seat]
  player = before.after(event).room.race?.players[seat] else return
  if player == was { return }

  prices = before.room.position(name).lines()[1..].filter(line => line.words().has(word))
  expect prices.size == 1
  label = prices[0].cut(':').0
  price = if label.ends_with("free") { 0 } else if label.ends_with("toll 3") { 3 } else { 1 }
  expect player.coins == was.coins - price + 10 * (player.arrivals - was.arrivals)
}

test "a step costs what /look says that it will" (script: Script, seed: u8) {
  play(script + script, seed, (game, event) => expect_listed_price(game, event))
}

// Goes by the messages alone. `places` has the word that each player last stepped to, or was last
// told that they're at.
fn expect_true_places(edit places: Map<Text, Text>, mail: Mail) {
  for letter in mail.letters {
    for line in letter.text.lines() {
      match line.words().map(word => copy word.trim_chars(ascii_set(".,"))) {
        ["You're", "at", word, ..] => places[letter.to] = word
        ["You", "built" | "went", _, ">", word, ..] => places[letter.to] = word
        ["You", "paid", _, _, "for", _, ">", word] => places[letter.to] = word
        [name, coins, _, word] if cast.has(name) and coins.to_int() is not none => {
          expect word == "(left)" or places.get(name) == word
        }
        else => {}
      }
    }
  }
}

test "a table of scores has each player where they last stepped to, or were told that they are" (
  script: Script,
  finisher: Actor,
  seed: u8,
) {
  // Each pass gives a fresh journey to finish, so races often end with an arrival.
  sprint: Script = [
    (finisher, :pass),
    (finisher, :finish),
    (finisher, :finish),
    (finisher, :finish),
  ]
  var places = Map<Text, Text>()
  play(script + sprint + script, seed, (game, event) => {
    expect_true_places(edit places, game.after(event).mail)
  })
}

test "no command leaks a destination, once players have finished journeys, left and come back" {
  var script: List<(Actor, Act)> = [
    (0, :finish),
    (1, :finish),
    (1, :finish),
    (2, :wander(0)),
    (3, :pass),
    (3, :leave),
    (3, :look),
  ]
  asker: Actor = each(0, 3, 4)  // a player, one who has left, and one who was never in the race
  for word in 0..27 { script.push((asker, :look_at(u8(word)))) }

  for act in [Act.hint, :hint, :pass, :pass, :pass] { script.push((asker, act)) }

  for whose in 0..=4 { script.push((asker, :log(Actor(whose)))) }

  for act in [Act.look, :scores, :log(none), :start, :help, :mistype, :wait, :wander(1), :leave] {
    script.push((asker, act))
  }

  play(script, 1, (game, event) => {
    expect_no_destination_named(game, event)
    expect_no_leak(game, event, 0)
  })
}
