// Finds the cheapest way from one word to another.
import graph
import ./roads { Passage, Roads, Seat }
import ./words { WordList }

// `words` includes both ends.
pub data Route { words: List<Text>, cost: Int }

// Returns the route that costs `traveler` least at today's prices, and of those, the shortest. It's
// none if no steps connect the two words, which have to be listed.
pub fn cheapest(word_list: WordList, roads: Roads, traveler: Seat, from: Str, to: Str) -> Route? {
  prices = road_prices(word_list, roads, traveler)
  goal = word_list.number(to)

  // A coin outweighs the steps of any route, since a route has no word twice.
  coin = u32(word_list.spellings.size)
  var search = graph.Search(word_list.steps.node_count)

  // allow(slow-guard): it checks a list of one.
  search.start([graph.Step { to: word_list.number(from), cost: 0 }])
  while search.next() is some((at, weight)) {
    if at == goal {
      path = search.paths.path(goal) else panic("the search has reached the goal")
      return Route { words: path.nodes.map(node => word_list.spellings[node]), cost: weight / coin }
    }

    prices_here = prices.get(at)
    for next in word_list.steps.successors(at) {
      price = prices_here?.get(Size(next)) else Passage.unclaimed.price()
      _ = search.relax(graph.Step { to: next, cost: price * coin + 1 })
    }
  }

  none
}

// The price of each road that has an owner, by the numbers of its ends, in both directions. The
// search may cross the whole list, so it mustn't look up each step by its spelling.
fn road_prices(word_list: WordList, roads: Roads, traveler: Seat) -> Map<Size, Map<Size, u32>> {
  var prices = Map<Size, Map<Size, u32>>()
  roads.each((from, to) => {
    price = roads.passage(traveler, from, to).price()
    (a, b) = (word_list.number(from), word_list.number(to))
    prices.get_or_insert(a, Map()).put(b, price)
    prices.get_or_insert(b, Map()).put(a, price)
  })

  prices
}
