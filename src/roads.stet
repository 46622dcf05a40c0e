// Who owns each step, and what it costs to take.
import shared_state { Table, Visitor }

// A toll is more than two new roads, so a detour by one more word is the cheaper way.
pub const building_cost = 1
pub const toll = 3

// A player's position in their race.
pub type Seat = Size

// What a step is to one traveler. A Seat here is the road's owner.
pub type Passage = unclaimed | own_road | toll_road(Seat) | paid_road(Seat)

pub fn Passage.price(self) -> u32 {
  match self {
    :unclaimed => building_cost
    :own_road | :paid_road(_) => 0
    :toll_road(_) => toll
  }
}

// A road has one row, under its two words in order, so its directions can't have different owners.
// `junctions` has the words at the ends of those roads.
pub type Roads {
  owners: Table<(Text, Text), Seat> = Table(),
  junctions: Table<Text, Bool> = Table(),
}
  claim every road: (Text, Text) {
    if @owners.has(road) { @junctions.has(road.0) and @junctions.has(road.1) }
  }

pub fn Roads.new() -> Roads { Roads {} }

pub fn Roads.visit_tables(edit self, edit visitor: Visitor) {
  @owners.visit(edit visitor)
  @junctions.visit(edit visitor)
}

fn ends(from: Str, to: Str) -> (Text, Text) {
  if from < to { (from, to) } else { (to, from) }
}

pub fn Roads.owner(self, from: Str, to: Str) -> Seat? { @owners.get(ends(from, to)) }

pub proof fn owner_is_the_same_both_ways(roads: Roads, from: Str, to: Str) {
  claim roads.owner(from, to) == roads.owner(to, from)
}

// What a step is to a traveler who has no receipt for it, or with no seat, to a watcher.
pub fn Roads.passage(self, traveler: Seat?, from: Str, to: Str) -> Passage {
  owner = @owner(from, to) else return :unclaimed
  if owner == traveler { :own_road } else { :toll_road(owner) }
}

// Gives the road to `builder`, unless it has an owner already.
pub fn Roads.build(edit self, builder: Seat, from: Str, to: Str) {
  claim @owner(from, to) == ((old self).owner(from, to) else builder)
  claim every a: Text, b: Text {
    (a == from and b == to) or (a == to and b == from) or @owner(a, b) == (old self).owner(a, b)
  }

  if @owner(from, to) is not none { return }
  @junctions.put(from, true)
  @junctions.put(to, true)
  @owners.put(ends(from, to), builder)
}

// The same change, in a form that a claim can name.
pub fn Roads.with_road(self, builder: Seat, from: Str, to: Str) -> Roads {
  var roads = copy self
  roads.build(builder, from, to)
  roads
}

pub fn Roads.has_road_at(self, word: Str) -> Bool {
  claim result or every to: Text { @owner(word, to) is none }

  @junctions.has(word)
}

// The toll roads that one player has paid for in one journey. Each has one row, as in Roads.
pub type Receipts { paid: Table<(Text, Text), Bool> = Table() }

// A Table has no `==` of its own, and tests compare whole players.
pub Receipts is Equal {
  fn equals(self, other: Receipts) -> Bool { Set.of(@paid.keys()) == Set.of(other.paid.keys()) }
}

pub fn Receipts.new() -> Receipts { Receipts {} }

pub fn Receipts.visit_tables(edit self, edit visitor: Visitor) { @paid.visit(edit visitor) }

pub fn Receipts.has(self, from: Str, to: Str) -> Bool { @paid.has(ends(from, to)) }

pub fn Receipts.add(edit self, from: Str, to: Str) { @paid.put(ends(from, to), true) }

// The same change, in a form that a claim can name.
pub fn Receipts.with_receipt(self, from: Str, to: Str) -> Receipts {
  var receipts = copy self
  receipts.add(from, to)
  receipts
}

// What each step costs one traveler, given what they've paid for so far.
pub data Prices { roads: read Roads, traveler: Seat, receipts: read Receipts }

pub fn Prices.passage(self, from: Str, to: Str) -> Passage {
  passage = @roads.passage(@traveler, from, to)
  if passage is :toll_road(owner) and @receipts.has(from, to) { :paid_road(owner) } else { passage }
}

// What the rules say that a step costs. The code goes by Passage, and is checked against this.
pub spec fn Prices.price(self, from: Str, to: Str) -> Int {
  owner = @roads.owner(from, to) else return building_cost
  if owner == @traveler or @receipts.has(from, to) { 0 } else { toll }
}

test "the first to build a road keeps it, and it's a toll road both ways for everyone else" {
  var roads = Roads()
  expect roads.passage(0, "cold", "cord") == :unclaimed

  roads.build(0, "cold", "cord")
  roads.build(1, "cord", "cold")
  (from, to) = each(("cold", "cord"), ("cord", "cold"))
  expect roads.passage(0, from, to) == :own_road and roads.passage(1, from, to) == :toll_road(0)
  expect roads.passage(0, "cord", "card") == :unclaimed
}
