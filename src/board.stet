// What everyone may know of a race. A message that's made from this can't give a destination away.
import ./players { Player }
import ./roads { Passage, Prices, Receipts, Roads, Seat }
import ./words { WordList }

// A race ends when a player has finished this many journeys, or else at the deadline.
pub data Limits { journeys: Int, deadline: MonotonicTime }

pub data Board {
  word_list: read WordList,
  roads: read Roads,
  players: List<Standing>,
  limits: Limits,
}

pub data Standing {
  name: Text,
  at: Text,
  coins: Int,
  arrivals: Int,
  has_left: Bool,
  receipts: read Receipts,
}

pub fn standing_of(player: Player) -> Standing {
  Standing {
    name: player.name,
    at: player.trip.at,
    coins: player.coins,
    arrivals: player.arrivals,
    has_left: player.has_left,
    receipts: player.trip.receipts,
  }
}

pub fn Board.seat_of(self, name: Str) -> Seat? {
  @players.find_where(player => player.name == name and not player.has_left)
}

// What a step is to the player in seat `viewer`, or to someone who's watching.
pub fn Board.passage(self, viewer: Seat?, from: Str, to: Str) -> Passage {
  seat = viewer else return @roads.passage(none, from, to)
  Prices { roads: @roads, traveler: seat, receipts: @players[seat].receipts }.passage(from, to)
}

pub spec fn Board.seats_every_owner(self) -> Bool {
  every from: Text, to: Text {
    if @roads.owner(from, to) is some(owner) { owner < @players.size }
  }
}

pub fn Board.has_seats_of(self, mover: Seat, passage: Passage) -> Bool {
  mover < @players.size and (passage is not :toll_road(owner) or owner < @players.size)
}
