import ./samples { Drawn, list_of }

const ladder = "cold\ncord\ncard\nward\nwarm\nbold\nbond\nband\nbard\nquiz\ncolt\ncort"

fn cheapest_for(traveler: Seat, built: [(Seat, Str, Str)], from: Str, to: Str) -> Route? {
  var network = Roads()
  for (builder, a, b) in built { network.build(builder, a, b) }

  cheapest(words.parse(ladder), network, traveler, from, to)
}

expect cheapest_for(0, [], "cold", "warm")
  == Route { words: ["cold", "cord", "card", "ward", "warm"], cost: 4 }

expect cheapest_for(0, [], "cold", "quiz") is none

test "a detour can beat a toll, and a toll is paid where there's no way round" {
  built: List<(Seat, Str, Str)> = [(1, "cord", "cold"), (1, "card", "cord"), (1, "warm", "ward")]
  expect cheapest_for(0, built, "cold", "warm")
    == Route { words: ["cold", "bold", "bond", "band", "bard", "ward", "warm"], cost: 8 }
  expect cheapest_for(1, built, "cold", "warm")
    == Route { words: ["cold", "cord", "card", "ward", "warm"], cost: 1 }
}

test "of two routes that cost the same, the shorter is chosen" {
  expect cheapest_for(0, [(1, "cold", "cord")], "cold", "cord")
    == Route { words: ["cold", "cord"], cost: 3 }
}

type Owner = Int where 0 <= it <= 2
data Built { owner: Owner, from: u8, way: u8 }

// The model's own prices, for the player in seat 0.
fn plain_price(owners: Map<(Text, Text), Int>, from: Text, to: Text) -> Int {
  match owners.get((from, to)) {
    none => 1
    some(0) => 0
    some(_) => 3
  }
}

// Lowers each word's cost and steps by way of every other word, until nothing changes.
fn plain_best(all: [Text], owners: Map<(Text, Text), Int>, start: Text) -> Map<Text, (Int, Int)> {
  var best = Map.of_pairs([(start, (0, 0))]), has_changed = true
  while has_changed {
    has_changed = false
    for from in all {
      (cost, steps) = best.get(from) else continue
      for to in all.filter(word => words.is_one_letter_apart(from, word)) {
        offer = (cost + plain_price(owners, from, to), steps + 1)
        if best.get(to) is some(known) and known <= offer { continue }
        best[to] = offer
        has_changed = true
      }
    }
  }

  best
}

test "no route is cheaper than the one that's found" (drawn: List<Drawn>, built: List<Built>) {
  word_list = list_of(drawn)
  all = word_list.spellings
  var network = Roads(), owners = Map<(Text, Text), Int>()
  for road in built {
    from = all[Int(road.from) % all.size]
    ways = word_list.neighbors(from)
    if ways.is_empty() { continue }
    to = ways[Int(road.way) % ways.size]
    network.build(road.owner, from, to)
    _ = owners.get_or_insert((from, to), road.owner)
    _ = owners.get_or_insert((to, from), road.owner)
  }

  best = plain_best(all, owners, "aaa")
  for goal in all {
    found = cheapest(word_list, network, 0, "aaa", goal)
    expect found.map(route => (route.cost, route.words.size - 1)) == best.get(goal)
    route = found else continue
    expect route.words.first() == "aaa" and route.words.last() == goal

    var paid = 0
    for at in 1..route.words.size {
      expect words.is_one_letter_apart(route.words[at - 1], route.words[at])
      paid += plain_price(owners, route.words[at - 1], route.words[at])
    }

    expect paid == route.cost
  }
}
