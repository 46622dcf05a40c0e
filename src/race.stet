// The rules of one race: how it begins, hints, passes and who wins. Steps are in moves.stet.
part moves, hints_proof

import random { Rng }
import shared_state { Visitor }
import ./board { Board, Limits, standing_of }
import ./dealing { Place, deal, dealt_trip, is_empty, places_of }
import ./journeys { District }
import ./players { Player, hint_cost, plus, prize, starting_coins }
import ./roads { Passage, Prices, Receipts, Roads, Seat, toll }
import ./routes { Route }
import ./trips { Trip }
import ./words { WordList, changes_one_letter }

pub const min_players = 2
pub const max_players = 6

pub type Race {
  pub readonly district: District,
  pub readonly players: List<Player>,
  pub readonly roads: Roads,
  pub readonly limits: Limits,
}
  claim 2 <= @players.size <= 6
  claim every player in @players { player.trip.journey.can_be_made(@district.word_list) }
  claim every player in @players { @district.word_list.has(player.trip.at) }
  claim every player in @players {
    player.trip.at != player.trip.journey.destination() or player.arrivals >= @limits.journeys
  }
  claim every player in @players {
    routes.can_reach(@district.word_list, player.trip.at, player.trip.journey.destination())
  }
  claim every seat, player in @players {
    player.trip.cant_beat_cheapest(@district.word_list, @roads, seat)
  }
  claim every from: Text, to: Text {
    if @roads.owner(from, to) is some(owner) { owner < @players.size }
  }

  // A receipt is always for someone else's road.
  claim every seat, player in @players {
    every from: Text, to: Text {
      if player.trip.receipts.has(from, to) {
        @roads.owner(from, to) is some(owner) and owner != seat
      }
    }
  }

  // No journey is missing from a log, or is there twice.
  claim every player in @players {
    player.log.value.count(entry => not entry.is_passed) == player.arrivals
      and player.log.value.count(entry => entry.is_passed) == 2 - player.passes_left
  }

  claim every method { @keeps_roads_of(old self) }
  claim every method except [move, buy_hint, pass] { @keeps_players_of(old self) }

// The prices of the player in `seat` now. It doesn't call `Trip.prices`, so that it can check that.
spec fn Race.prices_of(self, seat: Seat) -> Prices {
  require seat < @players.size

  Prices { roads: @roads, traveler: seat, receipts: @players[seat].trip.receipts }
}

// No road has changed hands, or been lost.
pub spec fn Race.keeps_roads_of(self, before: Race) -> Bool {
  every from: Text, to: Text {
    if before.roads.owner(from, to) is some(owner) { @roads.owner(from, to) == owner }
  }
}

// Everyone has the same coins, place, journey and paid roads. All that they may have done is leave.
pub spec fn Race.keeps_players_of(self, before: Race) -> Bool {
  @players.size == before.players.size and every seat, player in @players {
    was = before.players[seat]
    trip = Trip { ..was.trip, receipts: player.trip.receipts }
    identical(player, Player { ..was, trip, has_left: player.has_left })
      and every from: Text, to: Text {
        player.trip.receipts.has(from, to) == was.trip.receipts.has(from, to)
      }
  }
}

// Nobody but `actor` has lost a coin, moved, been given another journey or been put out.
pub spec fn Race.spares_all_but(self, before: Race, actor: Str) -> Bool {
  @players.size == before.players.size and every seat, was in before.players {
    if was.name != actor or was.has_left {
      @players[seat].coins >= was.coins
        and identical(@players[seat], Player { ..was, coins: @players[seat].coins })
    }
  }
}

// The roads, and all that the other players have, are just as they were. So their prices are too.
pub spec fn Race.differs_only_in(self, before: Race, seat: Int) -> Bool {
  identical((@district, @roads, @limits), (before.district, before.roads, before.limits))
    and @players.size == before.players.size
    and every other in 0..@players.size {
      other == seat or identical(@players[other], before.players[other])
    }
}

pub fn Race.visit_tables(edit self, edit visitor: Visitor) {
  @roads.visit_tables(edit visitor)
  for seat in 0..@players.size {
    invariant @keeps_players_of(old self)

    @players[seat].trip.receipts.visit_tables(edit visitor)
  }

  // A visit may change how the roads and receipts are stored, but not the prices.
  prove every each, player in @players {
    player.trip.cant_beat_cheapest(@district.word_list, @roads, each)
  } by {
    was = (old @players)[each].trip
    (goal, left) = (was.journey.destination(), was.cheapest.cost - was.spent)
    (earlier, later) = (was.prices(old @roads, each), player.trip.prices(@roads, each))
    routes.waiting_saves_nothing(@district.word_list, earlier, later, goal, left)
  }
}

pub fn Race.new(word_list: Frozen<WordList>, names: [Text], limits: Limits, edit rng: Rng) -> Race {
  require min_players <= names.size <= max_players
  claim never panics
  claim terminates
  claim identical(result.district.word_list, word_list)
  claim every from: Text, to: Text { result.roads.owner(from, to) is none }
  claim result.players.map(player => player.name) == names
  claim every player in result.players {
    player.coins == starting_coins and player.arrivals == 0 and not player.has_left
  }

  claim every player in result.players { player.passes_left == 2 }
  claim every player in result.players { player.log.value.is_empty() }
  claim every player in result.players { player.trip.at == player.trip.journey.start() }
  claim every seat, player in result.players { player.trip.is_fresh(word_list, result.roads, seat) }

  district = District.choose(word_list, edit rng)
  network = Roads()
  var players = List<Player>()
  for seat, name in names {
    invariant players.size == seat

    // Each deal gives its player what a Race claims of everyone.
    invariant every each, player in players {
      player.trip.is_fresh(word_list, network, each)
        and player.trip.cant_beat_cheapest(word_list, network, each)
        and routes.can_reach(word_list, player.trip.at, player.trip.journey.destination())
    }

    players.push(Player { name, trip: deal(district, network, places_of(players), seat, edit rng) })
  }

  Race { district, players, roads: network, limits }
}

// The player in `seat` has a fresh trip. It begins on an empty word, if the district has one.
spec fn Race.has_fresh_trip(self, seat: Seat, places: [Place]) -> Bool {
  require seat < @players.size

  trip = @players[seat].trip
  trip.is_fresh(@district.word_list, @roads, seat) and every word in @district.words {
    if is_empty(places, word) { is_empty(places, trip.at) }
  }
}

pub fn Race.board(self) -> Board {
  players = @players.map(player => standing_of(player))
  Board { word_list: @district.word_list, roads: @roads, players, limits: @limits }
}

pub fn Race.seat_of(self, name: Str) -> Seat? { @board().seat_of(name) }

// Only the player whose arrival has ended the race has none.
pub fn Race.has_journey_left(self, seat: Seat) -> Bool {
  require seat < @players.size

  @players[seat].arrivals < @limits.journeys
}

// A hint's route: from where a player stands to their destination, at their prices now.
pub fn Race.best_route(self, seat: Seat) -> Route {
  require seat < @players.size and @has_journey_left(seat)
  spec mine = @players[seat].trip
  spec goal = mine.journey.destination()
  claim never panics
  claim terminates
  claim result.is_real(@district.word_list, mine.prices(@roads, seat), mine.at, goal)
  claim result.is_unbeaten(@district.word_list, mine.prices(@roads, seat), mine.at, goal)
  claim result.wins_ties(@district.word_list, mine.prices(@roads, seat), mine.at, goal)

  trip = @players[seat].trip
  prices = trip.prices(@roads, seat)
  routes.first_cheapest(@district.word_list, prices, trip.at, trip.journey.destination())
    else panic("any step can be taken back")
}

// Charges for a hint, unless the player has bought one since their last step. Says whether it did.
pub fn Race.buy_hint(edit self, seat: Seat) -> Bool {
  require seat < @players.size
  spec was = (old @players)[seat]
  claim never panics except [plus]
  claim @differs_only_in(old self, seat)
  claim result == not was.trip.is_hint_paid
  claim @players[seat].coins == was.coins - if result { 3 } else { 0 }
  claim @players[seat].trip.hints == was.trip.hints + Int(result)
  claim identical(@players[seat], Player {
    ..was,
    coins: @players[seat].coins,
    trip: Trip { ..was.trip, hints: @players[seat].trip.hints, is_hint_paid: true },
  })

  edit player = @players[seat]
  if player.trip.is_hint_paid { return false }
  player.coins = plus(player.coins, -hint_cost)
  player.trip.hints = plus(player.trip.hints, 1)
  player.trip.is_hint_paid = true
  true
}

// Deals the player a fresh journey, and returns the trip that they gave up. It's none if they have
// no passes left.
pub fn Race.pass(edit self, seat: Seat, edit rng: Rng) -> Trip? {
  require seat < @players.size
  spec was = (old @players)[seat]
  claim never panics
  claim terminates
  claim @differs_only_in(old self, seat)
  claim (result is none) == (was.passes_left == 0)
  claim if result is none { identical(self, old self) }
  claim if result is some(given_up) {
    player = @players[seat]
    identical(given_up, was.trip)
      and player.passes_left == was.passes_left - 1
      and identical(player, Player {
        ..was,
        trip: player.trip,
        passes_left: player.passes_left,
        log: player.log,
      })
  }

  claim if result is not none { @players[seat].has_logged(was, was.trip, is_passed: true) }
  claim if result is not none { @has_fresh_trip(seat, places_of(old @players)) }

  // The deal is a finisher's, so no destination has any bearing on it, not even the one given up.
  claim if result is not none {
    identical(
      @players[seat].trip,
      dealt_trip(@district, @roads, places_of(old @players), seat, old rng),
    )
  }

  if @players[seat].passes_left == 0 { return none }
  fresh = deal(@district, @roads, places_of(@players), seat, edit rng)
  @players[seat].give_up()
  replace(edit @players[seat].trip, fresh)
}

pub fn Race.leave(edit self, seat: Seat) { @players[seat].has_left = true }

pub type Ending = finished(Seat) | deserted | out_of_time

// Says why the race is over, if it is.
pub fn Race.ending(self, now: MonotonicTime) -> Ending? {
  if @players.find_where(player => player.arrivals >= @limits.journeys) is some(seat) {
    return :finished(seat)
  }

  if @players.count(player => not player.has_left) < min_players { return :deserted }
  if now >= @limits.deadline { :out_of_time } else { none }
}

// The richest of those who stayed. Nobody can win by walking out while they're ahead.
pub fn Race.winners(self) -> List<Text> {
  stayed = @board().players.filter(player => not player.has_left)
  most = stayed.map(player => player.coins).max()
  stayed.filter(player => player.coins == most).map(player => player.name)
}
