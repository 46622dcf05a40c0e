// What's kept of a journey once it's over.
import ./trips { Trip }

// Where a journey was bound, and the cost of the cheapest route there.
pub data Goal { destination: Text, cheapest: Int }

// A journey that has been finished or passed. `goal` is none where it's kept from the reader.
pub data LogEntry { start: Text, goal: Goal?, steps: Int, spent: Int, hints: Int, is_passed: Bool }

pub fn entry_for(trip: Trip, is_passed: Bool) -> LogEntry {
  Trip { journey, cheapest, steps, spent, hints, .. } = trip
  goal = Goal { destination: journey.destination(), cheapest: cheapest.cost }
  LogEntry { start: journey.start(), goal, steps, spent, hints, is_passed }
}

// What everyone may know of a journey. A destination that was given up stays secret, and so does
// the cost of getting there.
pub fn LogEntry.public(self) -> LogEntry {
  if @is_passed { LogEntry { ..self, goal: none } } else { self }
}
