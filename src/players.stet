// What one player has in a race: their coins, their trip, their passes and their log.
import ./logs { LogEntry }
import ./trips { Trip }

pub const starting_coins = 10
pub const prize = 10
pub const hint_cost = 3
const max_passes = 2

// A player who leaves keeps their seat, so that their roads still have an owner to pay.
pub data Player {
  name: Text,
  trip: Trip,
  coins: Int = starting_coins,  // Below zero, it's a debt.
  arrivals: Int = 0,
  passes_left: Size = max_passes,
  has_left: Bool = false,

  // Oldest first. It's frozen so that each command's draft of the room doesn't copy it.
  log: Frozen<List<LogEntry>> = Frozen.of(List<LogEntry>()),
}

pub fn Player.public_log(self) -> List<LogEntry> { @log.value.map(entry => entry.public()) }

// The log has gained one entry, at its end, which has the ends and the counts of `trip`.
pub spec fn Player.has_logged(self, before: Player, trip: Trip, is_passed: Bool) -> Bool {
  entry = @log.value.last() else return false
  goal = entry.goal else return false
  @log.value == before.log.value + [entry]
    and entry.start == trip.journey.start()
    and goal.destination == trip.journey.destination()
    and goal.cheapest == trip.cheapest.cost
    and (entry.steps, entry.spent, entry.hints) == (trip.steps, trip.spent, trip.hints)
    and entry.is_passed == is_passed
}

pub fn Player.travel(edit self, to: Str, price: u32) {
  @coins = plus(@coins, -Int(price))
  @trip.at = to
  @trip.steps = plus(@trip.steps, 1)
  @trip.spent = plus(@trip.spent, price)
  @trip.is_hint_paid = false
}

pub fn Player.earn(edit self, amount: u32) { @coins = plus(@coins, amount) }

pub fn Player.arrive(edit self) {
  @earn(prize)
  @arrivals = plus(@arrivals, 1)
  @log_trip(is_passed: false)
}

pub fn Player.give_up(edit self) {
  require @passes_left > 0

  @passes_left -= 1
  @log_trip(is_passed: true)
}

fn Player.log_trip(edit self, is_passed: Bool) {
  entry = logs.entry_for(@trip, is_passed)
  @log.edit_value(log => log.push(entry))
}

// This panics if a count goes past 64 bits, which would take more than a billion years of play.
pub fn plus(count: Int, amount: Int) -> Int { count + amount }
