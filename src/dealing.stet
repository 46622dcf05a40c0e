// Deals a player a fresh trip, knowing nothing of anyone's destination.
import random { Rng }
import ./journeys { District }
import ./players { Player }
import ./roads { Prices, Receipts, Roads, Seat }
import ./routes
import ./trips { Trip }

// All that a deal knows of a player. It's nothing secret.
pub data Place { at: Text, start: Text, has_left: Bool }

pub fn places_of(players: [Player]) -> List<Place> { players.map(player => place_of(player)) }

fn place_of(player: Player) -> Place {
  Place { at: player.trip.at, start: player.trip.journey.start(), has_left: player.has_left }
}

// A fresh journey begins away from where anyone stands, and if it can, from where anyone's began.
pub fn deal(
  district: District,
  network: Roads,
  places: [Place],
  seat: Seat,
  edit rng: Rng,
) -> Trip {
  claim never panics
  claim terminates
  claim result.journey.can_be_made(district.word_list) and result.at == result.journey.start()
  claim result.is_fresh(district.word_list, network, seat)
  claim routes.can_reach(district.word_list, result.at, result.journey.destination())
  claim result.cant_beat_cheapest(district.word_list, network, seat)
  claim every word in district.words {
    if is_empty(places, word) { is_empty(places, result.at) }
  }

  occupied = places.filter(place => not place.has_left).map(place => place.at)
  journey = district.deal(occupied, places.map(place => place.start), edit rng)
  (start, destination) = (journey.start(), journey.destination())
  receipts = Receipts()
  prices = Prices { roads: network, traveler: seat, receipts }
  cheapest = routes.cheapest(district.word_list, prices, start, destination)
    else panic("a journey can be made")
  spec walk = routes.Walk { words: cheapest.words }
  prove routes.joins(district.word_list, walk.words, start, destination)
  Trip { journey, cheapest, at: start, receipts }
}

// The same deal, in a form that a claim can name.
pub fn dealt_trip(
  district: District,
  network: Roads,
  places: [Place],
  seat: Seat,
  rng: Rng,
) -> Trip {
  var luck = copy rng
  deal(district, network, places, seat, edit luck)
}

// Nobody who's still in the race stands on this word.
pub spec fn is_empty(places: [Place], word: Str) -> Bool {
  every place in places { place.has_left or place.at != word }
}
