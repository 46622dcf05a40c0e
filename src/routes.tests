import ./roads { Receipts, Roads, Seat }
import ./samples { Drawn, five_words_and, list_of }

const ladder = five_words_and("bold\nbond\nband\nbard\nquiz\ncolt\ncort")

fn cheapest_for(traveler: Seat, built: [(Seat, Str, Str)], from: Str, to: Str) -> Route? {
  var network = Roads()
  for (builder, a, b) in built { network.build(builder, a, b) }

  receipts = Receipts()
  cheapest(words.parse(ladder), Prices { roads: network, traveler, receipts }, from, to)
}

expect cheapest_for(0, [], "cold", "warm")
  == Route { words: ["cold", "cord", "card", "ward", "warm"], cost: 4 }

expect cheapest_for(0, [], "cold", "quiz") is none

test "a detour can beat a toll, and a toll is paid where there's no way round" {
  built: List<(Seat, Str, Str)> = [(1, "cord", "cold"), (1, "card", "cord"), (1, "warm", "ward")]
  expect cheapest_for(0, built, "cold", "warm")
    == Route { words: ["cold", "bold", "bond", "band", "bard", "ward", "warm"], cost: 8 }
  expect cheapest_for(1, built, "cold", "warm")
    == Route { words: ["cold", "cord", "card", "ward", "warm"], cost: 1 }
}

test "of two routes that cost the same, the shorter is chosen" {
  expect cheapest_for(0, [(1, "cold", "cord")], "cold", "cord")
    == Route { words: ["cold", "cord"], cost: 3 }
}

type Owner = Int where 0 <= it <= 2
data Built { owner: Owner, from: u8, pick: u8, is_paid: Bool }

// Some roads, with the receipts of the player in seat 0. `plain` has the model's own prices of
// them.
type Country {
  roads: Roads = Roads(),
  receipts: Receipts = Receipts(),
  plain: Map<(Text, Text), Int> = Map(),
}

fn Country.new(word_list: WordList, built: [Built]) -> Country {
  all = word_list.spellings
  var country = Country {}
  for road in built {
    from = all[Int(road.from) % all.size]
    neighbors = word_list.neighbors(from)
    if neighbors.is_empty() { continue }
    to = neighbors[Int(road.pick) % neighbors.size]
    country.roads.build(road.owner, from, to)
    if road.is_paid { country.receipts.add(from, to) }
    for ends in [(from, to), (to, from)] {
      _ = country.plain.get_or_insert(ends, if road.owner == 0 { 0 } else { 3 })
      if road.is_paid { country.plain[ends] = 0 }
    }
  }

  country
}

fn Country.prices(self) -> Prices { Prices { roads: @roads, traveler: 0, receipts: @receipts } }

fn Country.plain_price(self, from: Text, to: Text) -> Int { @plain.get((from, to)) else 1 }

// Lowers each word's cost and steps by way of every other word, until nothing changes.
fn Country.plain_best(self, all: [Text], start: Text) -> Map<Text, (Int, Int)> {
  var best = Map.of_pairs([(start, (0, 0))]), has_changed = true
  while has_changed {
    has_changed = false
    for from in all {
      (cost, steps) = best.get(from) else continue
      for to in all.filter(word => words.is_one_letter_apart(from, word)) {
        offer = (cost + @plain_price(from, to), steps + 1)
        if best.get(to) is some(known) and known <= offer { continue }
        best[to] = offer
        has_changed = true
      }
    }
  }

  best
}

test "no route is cheaper than the one that's found" (drawn: List<Drawn>, built: List<Built>) {
  word_list = list_of(drawn)
  all = word_list.spellings
  country = Country(word_list, built)
  best = country.plain_best(all, "aaa")
  for goal in all {
    found = cheapest(word_list, country.prices(), "aaa", goal)
    expect found.map(route => (route.cost, route.words.size - 1)) == best.get(goal)
    route = found else continue
    expect route.words.first() == "aaa" and route.words.last() == goal

    var paid = 0
    for at in 1..route.words.size {
      expect words.is_one_letter_apart(route.words[at - 1], route.words[at])
      paid += country.plain_price(route.words[at - 1], route.words[at])
    }

    expect paid == route.cost
  }
}

test "of the best routes, the first has the next word that a plain search puts first" (
  drawn: List<Drawn>,
  built: List<Built>,
) {
  // A drawn list seldom has a tie.
  word_list = each(list_of(drawn), words.parse("aaa\naab\naaé\naba\nabb\nabé\naéa\naéb\naéé"))
  country = Country(word_list, built)
  for from in word_list.spellings.filter(word => word != "aaa") {
    choices = word_list.neighbors(from).filter_map(next => {
      (cost, steps) = try country.plain_best(word_list.spellings, next).get("aaa")
      some((country.plain_price(from, next) + cost, 1 + steps, next.char_list().map(c => Int(c))))
    })

    found = first_cheapest(word_list, country.prices(), from, "aaa")
      .map(route => (route.cost, route.words.size - 1, route.words[1].char_list().map(c => Int(c))))
    expect found == choices.min()
  }
}

test "a tie goes to the first word, whether its step is the cheaper or the dearer" {
  var country = Country {}
  for (from, to) in each([("aa", "az"), ("éa", "éz")], [("aa", "éa"), ("az", "éz")]) {
    country.roads.build(0, from, to)
  }

  expect first_cheapest(words.parse("éz\néa\naz\naa"), country.prices(), "aa", "éz")
    == Route { words: ["aa", "az", "éz"], cost: 1 }
}
