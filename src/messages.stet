// All that the server says to players. Each message is whole lines, without the last ending.
import unicode
import ./board { Board }
import ./commands { max_name_size }
import ./logs { LogEntry }
import ./players { hint_cost, prize }
import ./race { BadStep, Ending, Move, Race }
import ./roads { Passage, Seat, building_cost, toll }
import ./routes { Route }
import ./trips { Trip }

pub const name_prompt =
  "Type your name. To play in a room of your own, add its name, as in: ann attic"

pub const welcome = "TOLL ROADS BETWEEN WORDS\n{name_prompt}"

pub const bad_name =
  "Try another name. Use up to {max_name_size} letters (a-z) or digits, and not 'you'."

pub const name_taken = "That name is taken in this room. Try another."
pub const room_full = "That room is full. Type your name and another room."
pub const too_many_joins = "Too many have just joined that room. Try again in a second."

pub const bad_command = "That isn't a word or a command. Type /help for the list."
pub const too_long = "That line is too long."
pub const not_listed = "That isn't in the word list."

// One of these is the last that a connection is sent.
pub const goodbye = "Goodbye."
pub const far_too_long = "{too_long} {goodbye}"
pub const timed_out = "You took too long. {goodbye}"
pub const server_full = "The server is full."
pub const shutting_down = "The server is shutting down."

pub const too_few_players = "A race needs at least two players."
pub const already_racing = "A race is on already."
pub const no_race = "There's no race on. Type /start to begin one."
pub const only_watching = "You're watching this race, and will be in the next."
pub const no_passes = "You have no passes left."
pub const no_such_player = "Nobody of that name is in this race."

pub const help = """
  Reach your secret destination by changing one letter at a time, and win {prize} coins.
  A new step costs {building_cost} and becomes your road, both ways. Anyone else pays you {toll} to use it, once a journey.
    WORD        step to that word
    /look       where you are, and what each step from there costs
    /look WORD  the steps from any word
    /hint       your best next step, for {coins(hint_cost)}
    /pass       give up this journey, twice a race at most
    /scores     everyone's coins and journeys, and the time left
    /log        your journeys so far in this race
    /log NAME   another player's
    /start      begin a race, with everyone in the room
    /quit       leave
  """

fn coins(amount: Int) -> Text { amount.with_noun("coin", "coins") }

fn journeys(count: Int) -> Text { count.with_noun("journey", "journeys") }

fn steps(count: Int) -> Text { count.with_noun("step", "steps") }

fn hints(count: Int) -> Text { count.with_noun("hint", "hints") }

fn minutes(time: Duration) -> Text {
  seconds = time.ms().ceil_div(1000)
  "{seconds / 60}:{(seconds % 60).zero_pad(2)}"
}

pub fn joined(name: Str, room: Str, names: [Text]) -> Text {
  "{name} joined room {room}. Here now: {names.join(", ")}."
}

pub fn left(name: Str) -> Text { "{name} left." }

pub fn started(name: Str, board: Board, time: Duration) -> Text {
  starts = board.players.map(player => "{player.name} at {player.at}")
  """
    {name} starts a race, with {starts.join(", ")}.
    It ends when someone finishes {journeys(board.limits.journeys)}, or in {minutes(time)}. The richest player wins.
    """
}

// This and `position` name a destination, so they're for its player alone.
pub fn secret_journey(trip: Trip) -> Text {
  "Your secret journey: {trip.journey.start()} to {trip.journey.destination()}."
}

pub fn position(board: Board, seat: Seat, destination: Str) -> Text {
  require seat < board.players.size and board.word_list.has(board.players[seat].at)
  proved require board.seats_every_owner()

  player = board.players[seat]
  heading = "You're at {player.at}, bound for {destination}, with {coins(player.coins)}."
  "{heading}{priced_steps(board, seat, player.at)}"
}

pub fn no_steps_from(word: Str) -> Text { "No step leads from {word}." }

// With no race on, steps have no prices.
pub fn steps_from(word: Str, neighbors: [Text]) -> Text { "From {word}: {neighbors.join(" ")}" }

pub fn priced_steps_from(board: Board, viewer: Seat?, word: Str) -> Text {
  require board.word_list.has(word)
  require viewer is not some(seat) or seat < board.players.size
  proved require board.seats_every_owner()

  "From {word}:{priced_steps(board, viewer, word)}"
}

// Begins a line for each price, with the steps from `word` that cost it.
fn priced_steps(board: Board, viewer: Seat?, word: Str) -> Text {
  require board.word_list.has(word)
  require viewer is not some(seat) or seat < board.players.size
  proved require board.seats_every_owner()
  claim never panics

  groups = board.word_list.neighbors(word).group_by(to => board.passage(viewer, word, to))
  var text = ""
  for passage in groups.keys().sorted_by(passage => place_in_list(passage)) {
    label = match passage {
      :unclaimed => "new, {coins(building_cost)}"
      :own_road => "yours, free"
      :paid_road(owner) => "{board.players[owner].name}'s, paid, free"
      :toll_road(owner) => "{board.players[owner].name}'s, toll {toll}"
    }

    text.add("\n  {label}: {groups[passage].join(" ")}")
  }

  text
}

// New steps come first, and then the reader's own roads. The other owners follow in the order of
// their seats, with two lines each, so that one owner's roads are found together.
table place_in_list(passage: Passage) -> Int {
  :unclaimed        => 0
  :own_road         => 1
  :paid_road(owner) => 2 + 2 * owner
  :toll_road(owner) => 3 + 2 * owner
}

// This points to a destination, so it's for its player alone.
pub fn hint(route: Route, balance: Int) -> Text {
  require route.words.size >= 2

  outlook = "The cheapest way from here costs {route.cost}, in {steps(route.words.size - 1)}."
  "Hint: go to {route.words[1]}. {outlook} You have {coins(balance)}."
}

pub fn took_hint(name: Str) -> Text { "{name} took a hint." }

pub fn refused(why: BadStep, at: Str) -> Text {
  match why {
    :not_one_letter => "Change exactly one letter of {at}."
    :not_listed => not_listed
  }
}

// A step, as it's told to the player in seat `viewer`, or to someone who's watching.
pub fn moved(board: Board, mover: Seat, move: Move, viewer: Seat?) -> Text {
  require board.has_seats_of(mover, move.passage)

  who = if mover == viewer { "You" } else { board.players[mover].name }
  step = "{move.from} > {move.to}"
  match move.passage {
    :unclaimed => "{who} built {step}."
    :own_road => "{who} went {step} for free."
    :paid_road(_) => "{who} went {step}, already paid."
    :toll_road(owner) if owner == viewer => {
      "{who} paid you {toll} for {step}. You have {coins(board.players[owner].coins)}."
    }
    :toll_road(owner) => "{who} paid {board.players[owner].name} {toll} for {step}."
  }
}

pub fn arrived(name: Str, trip: Trip) -> Text {
  journey = "{trip.journey.start()} to {trip.journey.destination()}"
  verdict = match trip.hints {
    0 => if trip.spent == trip.cheapest.cost { " Perfect!" } else { "" }
    else => " Took {hints(trip.hints)}."
  }

  """
    * {name} got from {journey} in {steps(trip.steps)}, spent {trip.spent} and wins {prize}.{verdict}
    * {cheapest_route(trip)}
    """
}

fn cheapest_route(trip: Trip) -> Text {
  "The cheapest route cost {trip.cheapest.cost}: {trip.cheapest.words.join(" > ")}"
}

// This names the destination that was given up, so it's for its player alone.
pub fn you_passed(given_up: Trip, passes_left: Int) -> Text {
  passes = passes_left.with_noun("pass", "passes")
  "You passed, and have {passes} left. {cheapest_route(given_up)}"
}

pub fn passed(name: Str, start: Str) -> Text { "{name} passed, and starts again at {start}." }

pub fn log(name: Str, entries: [LogEntry]) -> Text {
  var text = "{name}'s journeys:"
  if entries.is_empty() { text.add("\n  none yet") }
  for at, entry in entries { text.add("\n  {at + 1}. {log_line(entry)}") }

  text
}

fn log_line(entry: LogEntry) -> Text {
  destination = entry.goal?.destination else "(secret)"
  var line = "{entry.start} to {destination}: {steps(entry.steps)}, spent {entry.spent}"
  if entry.goal is some(goal) { line.add(", cheapest {goal.cheapest}") }
  if entry.hints > 0 { line.add(", {hints(entry.hints)}") }
  if entry.is_passed { line.add(", passed") }
  line
}

pub fn scores(board: Board, now: MonotonicTime) -> Text {
  "{standings(board)}\nTime left: {minutes(board.limits.deadline - now)}"
}

fn standings(board: Board) -> Text {
  var rows: List<List<Text>> = [["", "player", "coins", "journeys", "at"]]
  for player in board.players.sorted_by(player => (player.has_left, -i128(player.coins))) {
    place = if player.has_left { "(left)" } else { player.at }
    rows.push(["", player.name, "{player.coins}", "{player.arrivals}", place])
  }

  unicode.format_table(rows, [:left, :left, :right, :right]).trim_end()
}

// This names every destination, so it's only for a race that's over.
pub fn ended(race: Race, ending: Ending) -> Text {
  require ending is not :finished(seat) or seat < race.players.size

  why = match ending {
    :finished(seat) => "{race.players[seat].name} has finished {journeys(race.limits.journeys)}"
    :deserted => "everyone else has left"
    :out_of_time => "time is up"
  }

  var lines: List<Text> = ["The race is over: {why}."]
  for seat, player in race.players {
    if ending == :finished(seat) { continue }  // They have arrived.
    route = player.trip.cheapest.words.join(" > ")
    lines.push("{player.name} was bound for {player.trip.journey.destination()}: {route}")
  }

  winners = race.winners()
  lines.push(standings(race.board()))
  lines.push(if winners is [winner] { "{winner} wins!" } else { "{winners.join(" and ")} tie!" })
  lines.push("Type /start for another race.")
  lines.join("\n")
}
