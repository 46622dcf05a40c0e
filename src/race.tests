import ./logs { Goal, LogEntry }
import ./samples { Drawn, five_words_and, list_of }

const ann: Seat = 0
const bo: Seat = 1
const cy: Seat = 2

// Out of reach, so that every arrival is dealt a fresh journey.
fn limits() -> Limits {
  Limits { journeys: 1_000_000, deadline: Clock.monotonic() + 10m }
}

// Deals until ann goes from cold to warm, and bo from warm to cold.
fn head_on(edit rng: Rng) -> Race { starting_at(["cold", "warm"], edit rng) }

// Deals until the players start on these words.
fn starting_at(starts: [Text], edit rng: Rng) -> Race {
  word_list = Frozen.of(words.parse(five_words_and()))
  names: List<Text> = ["ann", "bo", "cy"]
  loop {
    race = Race(word_list, names[..starts.size], limits(), edit rng)
    if race.players.map(player => player.trip.at) == starts { return race }
  }
}

fn Race.coins(self) -> List<Int> { @players.map(player => player.coins) }

fn Race.walk(edit self, seat: Seat, path: [Text], edit rng: Rng) {
  for word in path { _ = @move(seat, word, edit rng) }
}

test "a step that isn't allowed says why" {
  var rng = random.new(1), race = head_on(edit rng)
  expect race.move(ann, each("cold", "card", "colds", ""), edit rng) fails :not_one_letter
  expect race.move(ann, "bold", edit rng) fails :not_listed
}

test "the first over a step builds it, and the next pays them, even from the other end" {
  var rng = random.new(1), race = head_on(edit rng)
  race.walk(ann, ["cord", "card"], edit rng)
  race.walk(bo, ["ward", "card"], edit rng)
  expect race.coins() == [8, 8]

  expect race.move(bo, "cord", edit rng).passage == :toll_road(ann)
  expect race.coins() == [11, 5]
  expect race.move(ann, "cord", edit rng).passage == :own_road
  expect race.coins() == [11, 5]
}

test "a toll is paid in full by a player in debt, and to a player who has left, who can't win" {
  var rng = random.new(1), race = head_on(edit rng)
  expect race.winners() == ["ann", "bo"]
  race.walk(ann, ["cord", "card"], edit rng)
  race.leave(ann)
  race.players[bo].coins = 1
  race.walk(bo, ["ward", "card", "cord", "card", "cord", "card"], edit rng)
  expect race.coins() == [11, -4]
  expect race.winners() == ["bo"]
}

test "each player pays their own toll once, though they can't afford it and its owner has left" {
  var rng = random.new(1), race = starting_at(["warm", "ward", "cold"], edit rng)
  race.walk(ann, ["ward", "card"], edit rng)
  race.leave(ann)
  race.players[bo].coins = 1
  race.walk(bo, ["card", "ward"], edit rng)
  expect race.coins() == [11, -2, 10] and race.roads.owner("ward", "card") == ann

  race.walk(cy, ["cord", "card"], edit rng)
  expect race.move(cy, "ward", edit rng).passage == :toll_road(ann)
  expect race.coins() == [14, -2, 5]
}

test "the toll for a journey's last step doesn't pay for the next journey" {
  var rng = random.new(1), race = head_on(edit rng)
  race.walk(ann, ["cord", "card", "ward"], edit rng)
  race.walk(bo, ["ward", "card", "cord"], edit rng)
  expect race.coins() == [13, 3]
  expect race.move(bo, "cold", edit rng).passage == :toll_road(ann)
  expect race.coins() == [16, 10] and race.players[bo].arrivals == 1

  // He's dealt cord or card, since the other words are taken or were starts.
  if race.players[bo].trip.at == "card" { race.walk(bo, ["cord"], edit rng) }
  before = race.coins()
  expect race.move(bo, "cold", edit rng).passage == :toll_road(ann)
  expect race.coins()[ann] == before[ann] + 3
}

test "an arrival pays the prize, and reports the cheapest route as it was at the deal" {
  var rng = random.new(1), race = head_on(edit rng)
  race.walk(bo, ["ward"], edit rng)
  race.walk(ann, ["cord", "cold", "cord", "card", "ward"], edit rng)
  trip = race.move(ann, "warm", edit rng).finished else panic("ann has arrived")
  expect trip.steps == 6 and trip.spent == 6
  expect trip.cheapest == Route { words: ["cold", "cord", "card", "ward", "warm"], cost: 4 }
  expect race.coins() == [14, 12] and race.players[ann].arrivals == 1

  fresh = race.players[ann].trip
  expect fresh.steps == 0 and fresh.spent == 0 and fresh.at != "cold" and fresh.at != "warm"
}

type PlayerCount = Int where min_players <= it <= max_players
type Act = wander(player: u8, pick: u8) | finish(player: u8)

test "no finisher pays less than the cheapest route, and taking it at once costs just that" (
  drawn: List<Drawn>,
  count: PlayerCount,
  acts: List<Act>,
  seed: u8,
) {
  word_list = Frozen.of(list_of(drawn))
  var rng = random.new(seed)
  var race = Race(word_list, List.filled_by(count, i => "p{i}"), limits(), edit rng)
  var last_mover: Int? = none
  for act in acts {
    (:wander(player, _) | :finish(player)) = act
    seat = Int(player) % count
    trip = race.players[seat].trip
    is_just_dealt = trip.steps == 0 and (last_mover is none or last_mover == seat)
    neighbors = word_list.neighbors(trip.at)
    path: List<Text> = match act {
      :wander(_, pick) => [neighbors[Int(pick) % neighbors.size]]
      :finish(_) if trip.steps == 0 => trip.cheapest.words[1..]
      :finish(_) => continue
    }

    for word in path {
      finished = race.move(seat, word, edit rng).finished else continue
      expect finished.spent >= finished.cheapest.cost
      if act is :finish(_) and is_just_dealt { expect finished.spent == finished.cheapest.cost }
    }

    if act is :finish(_) { expect race.players[seat].trip.steps == 0 }
    last_mover = seat
  }
}

// A plain model of the coins, from the rules' own words and numbers.
type Ledger {
  coins: List<Int>,
  spent: List<Int>,
  used: List<List<Text>>,  // the roads that each player has been on in this journey
  owners: Map<Text, Int> = Map(),
}

fn Ledger.step(edit self, seat: Int, from: Text, to: Text, has_arrived: Bool) {
  road = [from, to].sorted().join("-")
  var price = 0
  match @owners.get(road) {
    none => {
      price = 1
      @owners[road] = seat
    }
    some(owner) if owner != seat and not @used[seat].has(road) => {
      price = 3
      @coins[owner] += 3
    }
    some(_) => {}
  }

  @coins[seat] -= price
  @spent[seat] += price
  @used[seat].push(road)
  if has_arrived {
    @coins[seat] += 10
    @spent[seat] = 0
    @used[seat] = []
  }
}

test "everyone has the coins that a plain ledger gives them, after every step" (
  drawn: List<Drawn>,
  count: PlayerCount,
  steps: List<(u8, u8)>,
  seed: u8,
) {
  // A drawn list is often so small that a player can't step twice without arriving.
  word_list = Frozen.of(each(list_of(drawn), words.parse("aa\nab\nac\nba\nbb\nbc\nca\ncb\ncc")))
  var rng = random.new(seed)
  var race = Race(word_list, List.filled_by(count, i => "p{i}"), limits(), edit rng)
  var ledger = Ledger {
    coins: List.filled(count, 10),
    spent: List.filled(count, 0),
    used: List.filled(count, List<Text>()),
  }

  // Going through the steps three times has players come back to the same roads.
  for (player, pick) in steps + steps + steps {
    seat = Int(player) % count
    trip = race.players[seat].trip
    neighbors = word_list.neighbors(trip.at)
    to = neighbors[Int(pick) % neighbors.size]
    ledger.step(seat, trip.at, to, to == trip.journey.destination())
    race.walk(seat, [to], edit rng)
    expect race.coins() == ledger.coins
    expect race.players.map(each => each.trip.spent) == ledger.spent
  }
}

type Turn = step(u8) | hint | pass

// A plain model of one player's log, which counts for itself what they do.
type Diary {
  start: Text,
  steps: Int = 0,
  spent: Int = 0,
  hinted_after: Set<Int> = Set(),  // how many steps they had made, each time that they asked
  entries: List<LogEntry> = [],
}

fn Diary.end_journey(edit self, goal: Goal, next_start: Text, is_passed: Bool) {
  hints = @hinted_after.size
  entry = LogEntry { start: @start, goal, steps: @steps, spent: @spent, hints, is_passed }
  self = Diary { start: next_start, entries: @entries + [entry] }
}

test "everyone has the log that a plain diary gives them, after every step, hint and pass" (
  count: PlayerCount,
  turns: List<(u8, Turn)>,
  seed: u8,
) {
  word_list = Frozen.of(words.parse("aa\nab\nac\nba\nbb\nbc"))
  var rng = random.new(seed)
  var race = Race(word_list, List.filled_by(count, i => "p{i}"), limits(), edit rng)
  var diaries = race.players.map(player => Diary { start: player.trip.at })
  for (player, turn) in turns + turns + turns {
    seat = Int(player) % count
    was = race.players[seat]
    goal = Goal { destination: was.trip.journey.destination(), cheapest: was.trip.cheapest.cost }
    edit diary = diaries[seat]
    match turn {
      :step(pick) => {
        neighbors = word_list.neighbors(was.trip.at)
        to = neighbors[Int(pick) % neighbors.size]
        race.walk(seat, [to], edit rng)
        diary.steps += 1
        diary.spent += was.coins - race.players[seat].coins
        if to == goal.destination {
          diary.spent += 10  // The prize came with that step.
          diary.end_journey(goal, race.players[seat].trip.at, is_passed: false)
        }
      }
      :hint => {
        _ = race.buy_hint(seat)
        diary.hinted_after.add(diary.steps)
      }
      :pass => {
        _ = race.pass(seat, edit rng)
        if diary.entries.count(entry => entry.is_passed) < 2 {
          diary.end_journey(goal, race.players[seat].trip.at, is_passed: true)
        }
      }
    }

    expect race.players.map(each => each.log.value) == diaries.map(each => each.entries)
  }
}

// Takes the step that `pick` picks. A player who may not build, and has no road, stays put.
fn Race.wander(edit self, seat: Seat, pick: u8, edit rng: Rng, may_build: Bool = true) {
  at = @players[seat].trip.at
  neighbors =
    @district.word_list.neighbors(at).filter(to => may_build or @roads.owner(at, to) is not none)
  if not neighbors.is_empty() {
    @walk(seat, [neighbors[Int(pick) % neighbors.size]], edit rng)
  }
}

test "following hints takes just the steps and coins of the first, while nobody else builds" (
  earlier: List<(u8, u8)>,
  meanwhile: List<u8>,
  seed: u8,
) {
  letters: List<Text> = ["a", "b"]
  pairs = letters.flat_map(a => letters.map(b => "{a}{b}"))
  word_list = Frozen.of(words.parse(pairs.flat_map(a => pairs.map(b => "{a}{b}\n")).join("")))
  var rng = random.new(seed), race = Race(word_list, ["ann", "bo", "cy"], limits(), edit rng)
  for (player, pick) in earlier + earlier + earlier { race.wander(Int(player) % 3, pick, edit rng) }

  was = race.players[ann].trip
  first = race.best_route(ann)
  for left in reverse 0..first.words.size - 1 {
    for pick in meanwhile { race.wander(bo, pick, edit rng, may_build: false) }

    expect race.buy_hint(ann)
    finished = race.move(ann, race.best_route(ann).words[1], edit rng).finished
    expect finished?.spent == if left == 0 { some(was.spent + first.cost) } else { none }
  }
}

// The same race, but for what only the player in `seat` knows. `choice` picks their destination.
pub fn with_other_secret(race: Race, seat: Seat, choice: Int) -> Race {
  trip = race.players[seat].trip
  others = journeys.all_from(race.district, trip.journey.start())
    .filter(other => other.destination() != trip.journey.destination())
    .filter(other => other.destination() != trip.at)  // They would have arrived already.
  journey = others[choice % others.size]
  cheapest = routes.cheapest(
    race.district.word_list,
    trip.prices(race.roads, seat),
    journey.start(),
    journey.destination(),
  ) else panic("a journey can be made")
  with_secret_of(race, seat, Trip { ..trip, journey, cheapest })
}

pub fn with_secret_of(race: Race, seat: Seat, trip: Trip) -> Race {
  var twin = copy race
  twin.players[seat].trip.journey = trip.journey
  twin.players[seat].trip.cheapest = trip.cheapest
  twin
}

// The same race, but the last entry in this player's log has the goal of `trip`.
pub fn with_last_goal_of(race: Race, seat: Seat, trip: Trip) -> Race {
  goal = Goal { destination: trip.journey.destination(), cheapest: trip.cheapest.cost }
  var twin = copy race
  twin.players[seat].log.edit_value(log => { log[log.size - 1].goal = goal })
  twin
}

test "a fresh journey doesn't begin where someone stands, though every free word was a start" {
  var rng = random.new(each(0..10))
  word_list = Frozen.of(words.parse("bat\ncat\nhat\nmat"))
  var race = Race(word_list, ["ann", "bo"], limits(), edit rng)
  while race.players.map(player => player.trip.cheapest.words) != [["bat", "cat"], ["hat", "bat"]] {
    race = Race(word_list, ["ann", "bo"], limits(), edit rng)
  }

  race.walk(bo, ["mat"], edit rng)
  race.walk(ann, ["cat"], edit rng)
  expect race.players[ann].trip.at is "bat" | "hat"
}
