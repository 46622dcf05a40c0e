// Proves that a player who follows hints arrives in just the steps, and for just the coins, that
// the first one said. Nothing calls this code.
part of race

// With the route that's left, the trip comes to these totals.
spec fn will_total(trip: Trip, route: Route, steps: Int, spent: Int) -> Bool {
  trip.steps + route.words.size - 1 == steps and trip.spent + route.cost == spent
}

// The player in `seat` has the same place, destination, counts and prices. Of what the others can
// do, only building a road changes any of that.
spec fn Race.is_the_same_for(self, before: Race, seat: Seat) -> Bool {
  if seat >= @players.size or seat >= before.players.size { return false }
  (trip, was) = (@players[seat].trip, before.players[seat].trip)
  identical(@district, before.district)
    and identical((trip.journey, trip.at), (was.journey, was.at))
    and (trip.steps, trip.spent) == (was.steps, was.spent)
    and every a: Text, b: Text {
      @prices_of(seat).price(a, b) == before.prices_of(seat).price(a, b)
    }
}

// The step that a hint names is accepted. Either it arrives with the totals that the hint foretold,
// or any `later` hint foretells the same. So it goes for every step, and each leaves one fewer.
pub fn following_a_hint_keeps_its_promise(
  edit race: Race,
  seat: Seat,
  later: Race,
  edit rng: Rng,
) -> ProofOnly<Bool> fails nothing {
  proved require seat < race.players.size and seat < later.players.size
  proved require race.has_journey_left(seat) and later.has_journey_left(seat)
  claim result

  (first, second) = (race.best_route(seat), later.best_route(seat))
  spec was = (old race).players[seat].trip
  spec steps = was.steps + first.words.size - 1
  spec spent = was.spent + first.cost
  spec before = (old race).prices_of(seat)
  spec after = later.prices_of(seat)
  spec goal = was.journey.destination()

  next = first.words[1]
  move = race.move(seat, next, edit rng) catch _ { return proof_only(false) }
  if move.finished is some(done) {
    prove first.words.size == 2
    prove first.cost == before.price(was.at, next)
    return proof_only(done.steps == steps and done.spent == spent)
  }

  spec is_kept = will_total(later.players[seat].trip, second, steps, spent)
  prove if later.is_the_same_for(race, seat) { is_kept } by {
    routes.the_rest_is_still_the_best(
      race.district.word_list, before, after, first, second, was.at, next, goal,
    )
  }

  proof_only(not later.is_the_same_for(race, seat) or is_kept)
}
