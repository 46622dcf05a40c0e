// One player's progress on one journey.
import ./journeys { Journey }
import ./roads { Prices, Receipts, Roads, Seat }
import ./routes { Route }
import ./words { WordList }

// A journey that's under way. `cheapest` is at the prices of the moment it was dealt.
pub data Trip {
  journey: Journey,
  cheapest: Route,
  at: Text,
  steps: Int = 0,
  spent: Int = 0,
  receipts: Receipts = Receipts(),
  hints: Int = 0,
  is_hint_paid: Bool = false,  // A hint has been bought since the last step.
}

pub fn Trip.prices(self, roads: Roads, seat: Seat) -> Prices {
  Prices { roads, traveler: seat, receipts: @receipts }
}

// Nothing has been spent or paid for, and `cheapest` is a real route that no other beats at these
// prices.
pub spec fn Trip.is_fresh(self, word_list: WordList, roads: Roads, seat: Seat) -> Bool {
  (from, to) = (@journey.start(), @journey.destination())
  @at == from
    and @steps == 0
    and @spent == 0
    and @hints == 0
    and not @is_hint_paid
    and (every a: Text, b: Text { not @receipts.has(a, b) })
    and @cheapest.is_real(word_list, @prices(roads, seat), from, to)
    and @cheapest.is_unbeaten(word_list, @prices(roads, seat), from, to)
}

// However the player goes on from here, they won't have paid less than the cheapest route costs.
pub spec fn Trip.cant_beat_cheapest(self, word_list: WordList, roads: Roads, seat: Seat) -> Bool {
  (goal, left) = (@journey.destination(), @cheapest.cost - @spent)
  routes.costs_at_least(word_list, @prices(roads, seat), @at, goal, left)
}
