// A step in a race: what it builds, what it costs, and what happens when it arrives.
part of race

pub type BadStep = not_one_letter | not_listed

// `finished` is the trip that this step completed, if it did.
pub data Move { from: Text, to: Text, passage: Passage, finished: Trip? }

// Takes a step and pays for it. At the destination, it pays the prize and deals a fresh journey,
// unless that was the race's last.
pub fn Race.move(edit self, seat: Seat, to: Text, edit rng: Rng) -> Move fails BadStep {
  require seat < @players.size
  spec before = old self
  spec trip = before.players[seat].trip
  spec from = trip.at

  // The table also keeps a count of its rows.
  claim never panics except [plus, shared_state.Table.put]
  claim terminates

  // Just the legal steps are taken, and each follows these rules, which are spelled out below.
  claim succeeds == (changes_one_letter(from, to) and before.district.word_list.has(to))
  claim if fails { identical(self, before) }
  claim identical(@district, before.district) and @limits == before.limits
  claim @players.size == before.players.size
  claim if succeeds { result.describes(before, seat, to) }
  claim if succeeds { @has_built(before, seat, result) }
  claim if succeeds { @has_paid(before, seat, result) }
  claim if succeeds { @has_traveled(before, seat, result) }
  claim if succeeds { @has_counted_arrival(before, seat, result) }

  // And whatever those rules say, no step does any of these harms.
  claim if succeeds and result.finished is some(done) { done.cheapest.cost <= done.spent }
  claim if succeeds and result.finished is none { @never_charges_twice(before, seat, result) }
  claim if succeeds { @spares_the_others(before, seat, result) }

  // The proof of secrecy needs the roads, the receipts and a fresh trip to depend on nothing else.
  claim if succeeds and before.roads.with_road(seat, from, to) returns built {
    identical(@roads, built)
  }

  claim if succeeds and trip.receipts.with_receipt(from, to) returns added {
    identical(
      (result.finished else @players[seat].trip).receipts,
      if before.is_toll_due(seat, from, to) { added } else { trip.receipts },
    )
  }

  claim if succeeds and result.finished is not none and @has_journey_left(seat) {
    identical(
      @players[seat].trip,
      dealt_trip(@district, @roads, before.places_after(seat, to), seat, old rng),
    )
  }

  at = @players[seat].trip.at
  if not words.is_one_letter_apart(at, to) { fail :not_one_letter }
  if not @district.word_list.has(to) { fail :not_listed }

  proof routes.no_step_is_a_trap(@district.word_list, from, to, trip.journey.destination())
  passage = cross(edit @roads, edit @players, seat, to)
  prove every each, player in @players {
    player.trip.cant_beat_cheapest(@district.word_list, @roads, each)
  } by {
    was = before.players[each].trip
    (goal, left) = (was.journey.destination(), was.cheapest.cost - was.spent)
    (earlier, later) = (was.prices(before.roads, each), player.trip.prices(@roads, each))
    if each == seat {
      routes.own_step_saves_its_price(@district.word_list, earlier, later, from, to, goal, left)
    } else {
      routes.waiting_saves_nothing(@district.word_list, earlier, later, goal, left)
    }
  }

  if to != @players[seat].trip.journey.destination() {
    return Move { from: at, to, passage, finished: none }
  }

  proof routes.nothing_is_left_at_the_end(
    @district.word_list,
    @players[seat].trip.prices(@roads, seat),
    to,
    trip.cheapest.cost - @players[seat].trip.spent,
  )
  @players[seat].arrive()

  // The new entry isn't a pass. Without this step, the Race's claim on logs takes a long search.
  prove @players[seat].log.value.count(entry => entry.is_passed) == 2 - @players[seat].passes_left
  if @players[seat].arrivals >= @limits.journeys {
    return Move { from: at, to, passage, finished: @players[seat].trip }
  }

  prove places_of(@players) == before.places_after(seat, to)
  fresh = deal(@district, @roads, places_of(@players), seat, edit rng)
  Move { from: at, to, passage, finished: replace(edit @players[seat].trip, fresh) }
}

// Takes the player in `seat` to the next word. They build the road, or pay its toll if that's due.
fn cross(edit network: Roads, edit everyone: List<Player>, seat: Seat, to: Text) -> Passage {
  require seat < everyone.size

  from = everyone[seat].trip.at
  passage = everyone[seat].trip.prices(network, seat).passage(from, to)
  match passage {
    :unclaimed => network.build(seat, from, to)
    :own_road | :paid_road(_) => {}
    :toll_road(owner) => {
      everyone[owner].earn(toll)
      everyone[seat].trip.receipts.add(from, to)
    }
  }

  everyone[seat].travel(to, passage.price())
  passage
}

// The rest of this file is the terms of those claims. In each that takes a `move`, self is the race
// after the player in `seat` has made it.

spec fn Move.describes(self, before: Race, seat: Seat, to: Str) -> Bool {
  require seat < before.players.size

  trip = before.players[seat].trip
  (@from, @to) == (trip.at, to)
    and (@finished is not none) == (to == trip.journey.destination())
    and if trip.receipts.has(@from, to) {
      @passage is :paid_road(owner) and owner == before.roads.owner(@from, to)
    } else {
      @passage == before.roads.passage(seat, @from, to)
    }
}

spec fn Move.is_between(self, a: Str, b: Str) -> Bool {
  (a == @from and b == @to) or (a == @to and b == @from)
}

spec fn Race.is_toll_due(self, seat: Seat, from: Str, to: Str) -> Bool {
  require seat < @players.size

  @roads.owner(from, to) is some(owner)
    and owner != seat
    and not @players[seat].trip.receipts.has(from, to)
}

// The road is the mover's if it was nobody's, and no other road is affected.
spec fn Race.has_built(self, before: Race, seat: Seat, move: Move) -> Bool {
  owner = before.roads.owner(move.from, move.to)
  @roads.owner(move.from, move.to) == (owner else seat)
    and (owner is none or identical(@roads, before.roads))
    and every a: Text, b: Text {
      move.is_between(a, b) or @roads.owner(a, b) == before.roads.owner(a, b)
    }
}

// The mover pays the price once, and wins any prize. The owner gets the whole of a toll, which buys
// a receipt for just that road, in the journey that the step belongs to.
spec fn Race.has_paid(self, before: Race, seat: Seat, move: Move) -> Bool {
  require seat < @players.size and @players.size == before.players.size

  price = before.prices_of(seat).price(move.from, move.to)
  winnings = if move.finished is none { 0 } else { prize }
  is_toll = before.is_toll_due(seat, move.from, move.to)
  receipts = (move.finished else @players[seat].trip).receipts
  @players[seat].coins == before.players[seat].coins - price + winnings
    and (every other in 0..@players.size {
      is_payee = is_toll and before.roads.owner(move.from, move.to) == other
      other == seat
        or @players[other].coins == before.players[other].coins + if is_payee { toll } else { 0 }
    })
    and every a: Text, b: Text {
      receipts.has(a, b)
        == (before.players[seat].trip.receipts.has(a, b) or (is_toll and move.is_between(a, b)))
    }
}

// The trip has come to the next word, and counted the step and its price. It keeps its journey and
// its cheapest route to the end.
spec fn Race.has_traveled(self, before: Race, seat: Seat, move: Move) -> Bool {
  require seat < @players.size and @players.size == before.players.size

  (trip, was) = (move.finished else @players[seat].trip, before.players[seat].trip)
  trip.at == move.to
    and identical((trip.journey, trip.cheapest), (was.journey, was.cheapest))
    and trip.steps == was.steps + 1
    and trip.spent == was.spent + before.prices_of(seat).price(move.from, move.to)
    and trip.hints == was.hints
    and not trip.is_hint_paid
}

// Just a step that arrives is counted and logged. The finisher is dealt a fresh trip if they have
// more journeys to make, and otherwise stays at their destination.
spec fn Race.has_counted_arrival(self, before: Race, seat: Seat, move: Move) -> Bool {
  require seat < @players.size and @players.size == before.players.size

  (player, was) = (@players[seat], before.players[seat])
  (player.name, player.has_left, player.passes_left) == (was.name, was.has_left, was.passes_left)
    and match move.finished {
      none => player.arrivals == was.arrivals and identical(player.log, was.log)
      some(done) => player.arrivals == was.arrivals + 1
        and player.has_logged(was, done, is_passed: false)
        and if player.arrivals < @limits.journeys {
          @has_fresh_trip(seat, before.places_after(seat, move.to))
        } else {
          identical(player.trip, done)
        }
    }
}

// A road that the mover has been on is free to them, both ways, and what was free stays free.
spec fn Race.never_charges_twice(self, before: Race, seat: Seat, move: Move) -> Bool {
  require seat < @players.size and @players.size == before.players.size

  every a: Text, b: Text {
    if move.is_between(a, b) or before.prices_of(seat).price(a, b) == 0 {
      @prices_of(seat).price(a, b) == 0
    }
  }
}

// Someone else's move never costs me a coin, moves me or changes my journey. What they pay changes
// no price for me, and only their building does.
spec fn Race.spares_the_others(self, before: Race, seat: Seat, move: Move) -> Bool {
  require @players.size == before.players.size

  is_new_road = before.roads.owner(move.from, move.to) is none
  every other, was in before.players {
    if other != seat {
      @players[other].coins >= was.coins
        and identical(@players[other], Player { ..was, coins: @players[other].coins })
        and every a: Text, b: Text {
          (is_new_road and move.is_between(a, b))
            or @prices_of(other).price(a, b) == before.prices_of(other).price(a, b)
        }
    }
  }
}

// Where everyone is, once the player in `seat` has stepped to `to`. It doesn't call `places_of`, so
// that it can check that.
pub spec fn Race.places_after(self, seat: Seat, to: Text) -> List<Place> {
  places = @players.map(player => Place {
    at: player.trip.at,
    start: player.trip.journey.start(),
    has_left: player.has_left,
  })

  places.with_item_at(seat, Place { ..places[seat], at: to })
}
