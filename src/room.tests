// What the tests in room_tests/ play with. There's a file there for each of a room's rules.
import ./samples { five_words_and }

// A room, and what each name has been told since they last listened.
pub data Game {
  setup: Setup,
  room: Room = Room("main"),
  mail: Mail = Mail {},
  rng: Rng = random.new(1),
}

pub fn Game.new(names: [Str], more_words: Str = "", journeys: Int = 2) -> Game {
  word_list = Frozen.of(words.parse(five_words_and(more_words)))
  var game = Game { setup: Setup { word_list, journeys, time: 90s } }
  for name in names { game.join(name) }

  game.clear_mail()
  game
}

pub fn Game.join(edit self, name: Str) { @room.join(edit @mail, name) }

pub fn Game.leave(edit self, name: Str) { @room.leave(edit @mail, name, Clock.monotonic()) }

pub fn Game.hear(edit self, name: Str) -> Text {
  texts = @mail.envelopes.filter(envelope => envelope.to == name).map(envelope => envelope.text)
  @mail.envelopes.retain(envelope => envelope.to != name)
  texts.join("\n")
}

// Types each line, and returns the answer to the last.
pub fn Game.say(edit self, name: Str, lines: Str) -> ignorable Text {
  for line in lines.lines() {
    _ = @hear(name)
    command = commands.parse(line) else panic("a test types commands")
    @room.run(edit @mail, @setup, name, command, Clock.monotonic(), edit @rng)
  }

  @hear(name)
}

pub fn Game.clear_mail(edit self) { @mail = Mail {} }

// Starts races until the players' journeys have these ends.
pub fn Game.start_with(edit self, wanted: [(Text, Text)]) {
  loop {
    @clear_mail()
    @room.run(edit @mail, @setup, "ann", :start, Clock.monotonic(), edit @rng)
    ends = @players().map(player => (player.trip.at, copy player.trip.journey.destination()))
    if ends == wanted { return }
    @room.race = none
  }
}

pub fn Game.players(self) -> List<Player> { (@room.race else panic("a race is on")).players }

pub fn Game.coins(self) -> List<Int> { @players().map(player => player.coins) }

// These reach what a Room keeps to itself.
pub fn Game.race(self) -> read Race? { @room.race }

pub fn Game.set_race(edit self, take race: Race) { @room.race = race }

pub fn Game.position(self, name: Str) -> Text { @room.position(name) }

pub fn Game.log(self, reader: Str, whose: Text) -> Text { @room.log(reader, whose) }

// The races that tests begin from. In each, nobody has any mail.

// ann is bound from cold to warm, and bo from warm to cold.
pub fn head_on(journeys: Int = 2) -> Game {
  var game = Game(["ann", "bo"], journeys: journeys)
  game.start_with([("cold", "warm"), ("warm", "cold")])
  game.clear_mail()
  game
}

// ann is bound from warm to cold, bo from ward to cold, and cy from cold to warm.
pub fn three_players() -> Game {
  var game = Game(["ann", "bo", "cy"])
  game.start_with([("warm", "cold"), ("ward", "cold"), ("cold", "warm")])
  game.clear_mail()
  game
}

// ann is bound from warm to cold, and bo from ward to cold. A third person is watching.
pub fn bound_for_cold(more_words: Str = "", journeys: Int = 2) -> Game {
  var game = Game(["ann", "bo"], more_words, journeys)
  game.start_with([("warm", "cold"), ("ward", "cold")])
  game.join("watcher")
  game.clear_mail()
  game
}

// `bound_for_cold`, once ann has typed her lines and then bo his.
pub fn after_typing(by_ann: Str, by_bo: Str) -> Game {
  var game = bound_for_cold()
  game.say("ann", by_ann)
  game.say("bo", by_bo)
  game.clear_mail()
  game
}

// ann has built from warm to cord. bo has crossed her road to card 102 times, and is back at ward.
pub fn after_pacing() -> Game { after_typing("ward\ncard\ncord", "card\nward\n".repeat(51)) }

// bo has paid ann's toll to card, and bought a hint there.
pub fn stuck_at_card() -> Game { after_typing("ward\ncard", "card\n/hint") }

// ann has built her way to cold, and bo has followed with a hint.
pub fn both_arrived() -> Game {
  after_typing("ward\ncard\ncord\ncold", "card\n/hint\n/hint\ncold\ncord\ncold")
}
