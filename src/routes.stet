// Finds the cheapest way from one word to another.
part routes_proof, backward_proof, spending_proof

import ./frontier { Frontier, Way, Weight }
import ./journeys { is_ladder }
import ./links
import ./roads { Passage, Prices, toll }
import ./words { WordList, changes_one_letter }

// `words` includes both ends.
pub data Route { words: List<Text>, cost: Int }

// Any list of words, however long.
pub spec data Walk { words: List<Spelling> }

// Any text that the code could hold.
pub type Spelling = Text where it.size <= Size.max_items()

pub spec fn joins(word_list: WordList, ladder: [Text], from: Str, to: Str) -> Bool {
  ladder.size >= 1
    and ladder[0] == from
    and ladder[ladder.size - 1] == to
    and is_ladder(word_list, ladder)
}

pub spec fn can_reach(word_list: WordList, from: Str, to: Str) -> Bool {
  opaque
  any way: Walk { joins(word_list, way.words, from, to) }
}

pub spec fn cost_of(prices: Prices, ladder: [Text]) -> Int {
  claim result >= 0

  if ladder.size < 2 { return 0 }
  prices.price(ladder[0], ladder[1]) + cost_of(prices, ladder[1..])
}

// It's made of legal steps from one end to the other, has no word twice, and costs what it says.
pub spec fn Route.is_real(self, word_list: WordList, prices: Prices, from: Str, to: Str) -> Bool {
  joins(word_list, @words, from, to)
    and (every a in 0..@words.size {
      every b in 0..a { @words[b] != @words[a] }
    })
    and @cost == cost_of(prices, @words)
}

// No other way costs less, and none that costs the same is shorter.
pub spec fn Route.is_unbeaten(
  self,
  word_list: WordList,
  prices: Prices,
  from: Str,
  to: Str,
) -> Bool {
  every other: Walk {
    if joins(word_list, other.words, from, to) {
      (@cost, @words.size) <= (cost_of(prices, other.words), other.words.size)
    }
  }
}

// No way that's as cheap and as short has an earlier next word.
pub spec fn Route.wins_ties(self, word_list: WordList, prices: Prices, from: Str, to: Str) -> Bool {
  @words.size >= 2 and every other: Walk {
    if joins(word_list, other.words, from, to)
        and other.words.size == @words.size
        and cost_of(prices, other.words) == @cost {
      @words[1] <= other.words[1]
    }
  }
}

pub spec fn costs_at_least(
  word_list: WordList,
  prices: Prices,
  from: Str,
  to: Str,
  least: Int,
) -> Bool {
  opaque
  every way: Walk {
    if joins(word_list, way.words, from, to) { cost_of(prices, way.words) >= least }
  }
}

// Returns the route that costs least at these prices, and of those, the shortest. It's none if no
// steps connect the two words.
pub fn cheapest(word_list: WordList, prices: Prices, from: Str, to: Str) -> Route? {
  require word_list.has(from) and word_list.has(to)
  claim never panics
  claim terminates
  claim if result is some(route) { route.is_real(word_list, prices, from, to) }
  claim if result is some(route) { route.is_unbeaten(word_list, prices, from, to) }
  claim if result is some(route) { costs_at_least(word_list, prices, from, to, route.cost) }

  claim if result is none {
    every ladder: List<Text> { not joins(word_list, ladder, from, to) }
  }

  atlas = Atlas { word_list, prices }
  (start, goal) = (u32(word_list.number(from)), u32(word_list.number(to)))
  ways = find_ways(atlas, start, goal)
  prove every other: Walk {
    if joins(word_list, other.words, from, to) { is_no_heavier(ways[goal], prices, other.words) }
  } by {
    no_way_is_lighter(atlas, ways, start, goal, other.words)
  }

  if ways[goal] is none {
    prove every ladder: List<Text> { not joins(word_list, ladder, from, to) } by {
      no_way_is_lighter(atlas, ways, start, goal, ladder)
    }

    return none
  }

  trace_back(atlas, ways, start, goal)
}

// Of the routes that are as good as `cheapest`'s, returns one whose next word is first by code
// point. Prices are the same both ways, so one search from the far end weighs every next word.
pub fn first_cheapest(word_list: WordList, prices: Prices, from: Str, to: Str) -> Route? {
  require word_list.has(from) and word_list.has(to) and from != to
  claim never panics
  claim terminates
  claim if result is some(route) { route.is_real(word_list, prices, from, to) }
  claim if result is some(route) { route.is_unbeaten(word_list, prices, from, to) }
  claim if result is some(route) { route.wins_ties(word_list, prices, from, to) }
  claim if result is none { not can_reach(word_list, from, to) }

  atlas = Atlas { word_list, prices }
  (here, far_end) = (u32(word_list.number(from)), u32(word_list.number(to)))
  var ways = find_ways(atlas, far_end, here)
  spec found = ways
  prove every other: Walk {
    if joins(word_list, other.words, from, to) { is_no_heavier(found[here], prices, other.words) }
  } by {
    no_way_back_is_lighter(atlas, found, far_end, here, here, other.words)
  }

  best = try ways[here]
  next = first_via(atlas, ways, far_end, here)
  ways[here] = Way { ..best, previous: next }
  back = trace_back(atlas, ways, far_end, here)
  route = Route { words: back.words.reversed(), cost: back.cost }
  proof a_route_can_be_reversed(word_list, prices, back, route, to, from)
  prove route.words.size >= 2 and route.words[1] == atlas.word(next)
  route
}

// Of the words that a best way to `goal` can come from, returns the first by code point.
fn first_via(atlas: Atlas, ways: [Way?], start: u32, goal: u32) -> u32 {
  proved require is_tree(atlas, ways, start) and is_finished(atlas, ways, goal)
  proved require goal != start and ways[goal] is not none
  claim never panics
  claim result < ways.size and is_as_good_via(atlas, ways, result, goal)
  claim changes_one_letter(atlas.word(result), atlas.word(goal))
  claim every other: Walk {
    if is_best_way_back(atlas, ways, start, goal, other.words) {
      atlas.word(result) <= other.words[1]
    }
  }

  nexts = atlas.word_list.steps.successors(goal)
  prove links.are_ways_from(atlas.word(goal), nexts, atlas.word_list.spellings)
  tied = nexts.filter(via => is_as_good_via(atlas, ways, via, goal))
  spec previous = ways[goal]?.previous else goal
  prove tied.has(previous) by {
    a_step_can_be_reversed(atlas.prices, atlas.word(previous), atlas.word(goal))
    prove is_as_good_via(atlas, ways, previous, goal)
  }

  first = tied.min_by(via => atlas.word(via)) else panic("the best way comes from a neighbor")
  prove every other: Walk {
    if is_best_way_back(atlas, ways, start, goal, other.words) {
      atlas.word(first) <= other.words[1]
    }
  } by {
    a_tie_is_seen(atlas, ways, start, goal, other.words)
    prove tied.has(u32(atlas.word_list.number(other.words[1])))
  }

  proof a_step_can_be_reversed(atlas.prices, atlas.word(goal), atlas.word(first))
  first
}

// Finds the best way from `start` to `goal`, and to each word that's nearer. This is Dijkstra's
// algorithm.
fn find_ways(atlas: Atlas, start: u32, goal: u32) -> List<Way?> {
  proved require start < atlas.word_list.spellings.size and goal < atlas.word_list.spellings.size
  claim never panics
  claim terminates
  claim is_tree(atlas, result, start) and is_finished(atlas, result, goal)

  var search = Frontier(u32(atlas.word_list.spellings.size))
  search.offer(start, (0, 0), start)
  spec var reach: Weight = (0, 0)
  loop {
    invariant is_tree(atlas, search.ways, start)
    invariant is_settled_up_to(search.ways, reach)
    invariant is_short(search.ways, settled_count(search.ways))
    invariant every word in 0..search.ways.size {
      if is_settled(search.ways[word]) { is_explored(atlas, search.ways, word) }
    }

    decreases search.ways.size - settled_count(search.ways)

    at = search.settle_next() else return search.ways
    spec reach = weight_of(search.ways[at])
    prove every word in 0..search.ways.size {
      if word != at and is_settled(search.ways[word]) { is_explored(atlas, search.ways, word) }
    }

    if at == goal { return search.ways }
    explore(edit search, atlas, start, at)
  }
}

// The steps that there are, and their prices for one traveler.
type Atlas { word_list: read WordList, prices: Prices }

fn Atlas.word(self, number: Int) -> Str { @word_list.spellings[number] }

// A settled way to `via`, and the step from there to `to`, weigh the same as the way to `to`.
fn is_as_good_via(atlas: Atlas, ways: [Way?], via: u32, to: u32) -> Bool {
  (some(first), some(whole)) = (ways[via], ways[to]) else return false
  price = atlas.prices.passage(atlas.word(via), atlas.word(to)).price()
  first.is_settled
    and Int(first.weight.0) + price == whole.weight.0
    and Int(first.weight.1) + 1 == whole.weight.1
}

// Offers each step from a word that has just been settled.
fn explore(edit search: Frontier, atlas: Atlas, start: u32, at: u32) {
  spec before = old search.ways
  proved require is_tree(atlas, search.ways, start)
  proved require at < search.ways.size and is_settled(search.ways[at])
  proved require is_settled_up_to(search.ways, weight_of(search.ways[at]))
  proved require is_short(search.ways, settled_count(search.ways) - 1)
  claim never panics
  claim is_tree(atlas, search.ways, start)
  claim improves_on(search.ways, before)
  claim is_settled_up_to(search.ways, weight_of(before[at]))
  claim settled_count(search.ways) == settled_count(before)
  claim is_short(search.ways, settled_count(before))
  claim is_explored(atlas, search.ways, at)

  (cost, steps) = (search.ways[at] else panic("a settled word has a way")).weight
  word = atlas.word(at)

  // The search may cross the whole list, so it mustn't look up each step by its spelling.
  has_roads = atlas.prices.roads.has_road_at(word)
  nexts = atlas.word_list.steps.successors(at)
  for done, next in nexts {
    invariant is_tree(atlas, search.ways, start)
    invariant improves_on(search.ways, before)
    invariant is_settled_up_to(search.ways, (cost, steps))
    invariant settled_count(search.ways) == settled_count(before)
    invariant is_short(search.ways, settled_count(before))
    invariant every other in nexts[..done] { is_offered(atlas, search.ways, at, other) }

    // Most steps wouldn't help even if they were free, so they needn't be priced.
    if search.ways[next] is some(known) and known.weight <= (cost, steps + 1) { continue }

    passage = if has_roads {
      atlas.prices.passage(word, atlas.word(next))
    } else {
      Passage.unclaimed
    }

    prove passage.price() == atlas.price(at, next)
    search.offer(next, (cost + passage.price(), steps + 1), at)
  }
}

fn trace_back(atlas: Atlas, ways: [Way?], start: u32, goal: u32) -> Route {
  proved require is_tree(atlas, ways, start)
  proved require goal < ways.size and ways[goal] is not none
  claim never panics
  claim terminates
  spec from = atlas.word(start)
  spec to = atlas.word(goal)
  claim result.is_real(atlas.word_list, atlas.prices, from, to)
  claim (result.cost, result.words.size - 1) == weight_of(ways[goal])
  claim if goal != start and ways[goal] is some(way) {
    result.words.size >= 2 and result.words[result.words.size - 2] == atlas.word(way.previous)
  }

  (cost, steps) = (ways[goal] else panic("the search has reached the goal")).weight
  var ladder: List<Text> = [atlas.word(goal)], at = goal
  while at != start {
    invariant at < ways.size and ways[at] is not none
    invariant joins(atlas.word_list, ladder, atlas.word(at), atlas.word(goal))
    invariant weight_of(ways[at]).0 + cost_of(atlas.prices, ladder) == cost
    invariant weight_of(ways[at]).1 + ladder.size - 1 == steps
    invariant every i, word in ladder {
      weight_of(ways[atlas.word_list.number(word)]).1 == weight_of(ways[at]).1 + i
    }

    invariant if ladder.size == 1 {
      at == goal
    } else {
      ways[goal] is some(way) and ladder[ladder.size - 2] == atlas.word(way.previous)
    }

    decreases weight_of(ways[at]).1

    at = (ways[at] else panic("a way leads back to the start")).previous
    spec rest = ladder
    ladder.insert(0, atlas.word(at))
    prove ladder[1..] == rest
  }

  Route { words: ladder, cost }
}
