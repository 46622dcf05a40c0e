import tasks
import ./race { Player }

const ladder = "cold\ncord\ncard\nward\nwarm\nquiz"

// A room, and what each name has been told since they last listened.
type Game {
  setup: Setup,
  room: Room = Room("main"),
  mail: Mail = Mail {},
  rng: Rng = random.new(1),
}

fn Game.new(names: [Str]) -> Game {
  var game = Game {
    setup: Setup { word_list: Frozen.of(words.parse(ladder)), journeys: 2, time: 90s },
  }

  for name in names { game.room.join(edit game.mail, name) }

  game.mail = Mail {}
  game
}

fn Game.hear(edit self, name: Str) -> Text {
  texts = @mail.letters.filter(letter => letter.to == name).map(letter => letter.text)
  @mail.letters.retain(letter => letter.to != name)
  texts.join("\n")
}

// Types each line, and returns the answer to the last.
fn Game.say(edit self, name: Str, lines: Str) -> ignorable Text {
  for line in lines.lines() {
    _ = @hear(name)
    command = commands.parse(line) else panic("a test types commands")
    @room.run(edit @mail, @setup, name, command, Clock.monotonic(), edit @rng)
  }

  @hear(name)
}

// Deals until ann goes from cold to warm, and bo from warm to cold.
fn head_on(journeys: Int = 2) -> Game {
  var game = Game(["ann", "bo"])
  game.setup.journeys = journeys
  loop {
    game.room.run(edit game.mail, game.setup, "ann", :start, Clock.monotonic(), edit game.rng)
    if game.room.race?.players.map(player => player.trip.at) == ["cold", "warm"] { return game }
    game = Game { ..Game(["ann", "bo"]), setup: game.setup, rng: game.rng }
  }
}

test "a race needs two players, and only one is on at a time" {
  var game = Game(["ann"])
  expect game.say("ann", each("cord", "/look", "/scores")) == messages.no_race
  expect game.say("ann", "/start") == messages.too_few_players
  expect game.say("ann", "/look quiz") == "No step leads from quiz."

  game = head_on()
  expect game.say("bo", "/start") == messages.already_racing
}

test "each player is told where everyone starts, and their own destination" {
  var game = head_on()
  expect game.hear("bo") == """
    ann starts a race, with ann at cold, bo at warm.
    It ends when someone finishes 2 journeys, or in 1:30. The richest player wins.
    Your secret journey: warm to cold.
    You're at warm, bound for cold, with 10 coins.
      new, 1 coin: ward
    """
}

test "everyone hears of a step, and the mover sees the prices of the next" {
  var game = head_on()
  expect game.say("ann", "card") == "Change exactly one letter of cold."
  expect game.say("ann", "bold") == messages.not_listed
  game.say("ann", "cord\ncard")
  expect game.say("bo", "ward\ncard") == """
    You built ward > card.
    You're at card, bound for cold, with 8 coins.
      yours, free: ward
      ann's, toll 3: cord
    """
  expect game.say("bo", "cord").starts_with("You paid ann 3 for card > cord.\n")
  expect game.hear("ann") == """
    bo built warm > ward.
    bo built ward > card.
    bo paid you 3 for card > cord. You have 11 coins.
    """
  expect game.say("ann", "/look ward") == "From ward:\n  bo's, toll 3: card warm"
  expect game.say("ann", "cord").starts_with("You went card > cord for free.\n")
}

test "everyone is shown a finisher's cheapest route, and only the finisher their next journey" {
  var game = head_on()
  game.say("bo", "ward")
  news = """
    * ann got from cold to warm in 4 steps, spent 6 and wins 10.
    * The cheapest route cost 4: cold > cord > card > ward > warm
    """
  expect game.say("ann", "cord\ncard\nward\nwarm").contains("{news}\nYour secret journey: ")
  expect game.hear("bo").ends_with(news)
}

test "a latecomer watches, and can't take over a seat by its name" {
  var game = Game(["ann", "bo", "cy"])
  game.say("ann", "/start")
  game.room.leave(edit game.mail, "ann", Clock.monotonic())
  game.room.join(edit game.mail, "ann")
  expect game.hear("ann").ends_with(messages.only_watching)
  expect game.say("ann", each("cord", "/look")) == messages.only_watching

  route = game.players()[1].trip.cheapest.words
  game.say("bo", route[1])
  expect game.hear("ann").starts_with("bo built {route[0]} > {route[1]}.")
}

fn Game.players(self) -> List<Player> { (@room.race else panic("a race is on")).players }

test "the race ends with the last journey, the richest wins, and the next begins afresh" {
  var game = head_on(journeys: 1)
  game.say("bo", "ward")
  game.say("ann", "cord\ncard\nward")
  expect game.say("bo", "card\n/scores") == """
      player  coins  journeys  at
      ann        10         0  ward
      bo          6         0  card
    Time left: 1:30
    """

  ending = game.say("ann", "warm")
  expect not ending.contains("secret")
  expect ending.contains("The race is over: ann has finished 1 journey.\nbo was bound for cold: ")
  expect ending.ends_with("ann wins!\nType /start for another race.")
  expect game.say("bo", "cord") == messages.no_race

  expect game.say("bo", "/start").contains("with 10 coins")
  expect game.say("bo", "/look card") == "From card:\n  new, 1 coin: cord ward"
}

test "the race ends when one player is left, who wins even if they're poorer" {
  var game = head_on()
  game.say("bo", "ward")
  game.room.leave(edit game.mail, "ann", Clock.monotonic())
  expect game.hear("bo") == """
    ann left.
    The race is over: everyone else has left.
    ann was bound for warm: cold > cord > card > ward > warm
    bo was bound for cold: warm > ward > card > cord > cold
      player  coins  journeys  at
      bo          9         0  ward
      ann        10         0  (left)
    bo wins!
    Type /start for another race.
    """
}

test "a step at the deadline is too late" {
  var game = head_on()
  _ = tasks.sleep(90s)
  reply = game.say("ann", "cord")
  expect reply.starts_with("The race is over: time is up.")
  expect reply.contains("ann and bo tie!") and reply.ends_with(messages.no_race)
}

type Actor = Int where 0 <= it <= 3
type Act = wander(u8) | finish | look | scores | mistype

// Words that can't be mistaken for the server's own.
fn nonsense() -> WordList {
  letters: List<Text> = ["b", "d", "f", "g"]
  words.parse(
    letters.flat_map(a => letters.flat_map(b => letters.map(c => "{a}{b}{c}\n"))).join("")
  )
}

// The listed words in some text, but for its price lists, which have every step from a word.
fn words_named(word_list: WordList, text: Str) -> List<Text> {
  lines = text.lines().filter(line => not (line.starts_with("  ") and line.contains(":")))
  tokens = lines.join(" ").words().map(token => copy token.trim_chars(ascii_set(".,:")))
  tokens.filter(token => word_list.has(token))
}

test "nobody is told a word unless it's been reached, or it's their own destination" (
  acts: List<(Actor, Act)>,
  seed: u8,
) {
  names: List<Text> = ["ann", "bo", "cy", "watcher"]
  var game = Game(names[..3]), public = Set<Text>()
  game.setup = Setup { word_list: Frozen.of(nonsense()), journeys: 1000, time: 10m }
  game.rng = random.new(seed)
  game.room.run(edit game.mail, game.setup, "ann", :start, Clock.monotonic(), edit game.rng)
  game.room.join(edit game.mail, "watcher")

  for (actor, act) in acts {
    trip = game.players()[actor % 3].trip
    ways = game.setup.word_list.neighbors(trip.at)
    typed: List<Command> = match act {
      :wander(way) => [:step(ways[Int(way) % ways.size])]
      :finish => trip.cheapest.words[1..].map(word => :step(word))
      :look => [:look(none)]
      :scores => [:scores]
      :mistype => [:step("bbbb")]
    }

    for command in typed {
      before = game.players()
      game.room.run(
        edit game.mail,
        game.setup,
        names[actor],
        command,
        Clock.monotonic(),
        edit game.rng,
      )
      after = game.players()
      for seat, player in after {
        public.extend([before[seat].trip.at, player.trip.at])
        if player.arrivals > before[seat].arrivals {
          public.extend(before[seat].trip.cheapest.words)
        }
      }

      for seat, name in names {
        heard = game.hear(name)
        for word in words_named(game.setup.word_list, heard) {
          expect public.has(word) or after.get(seat)?.trip.journey.destination() == word
        }
      }
    }
  }
}
