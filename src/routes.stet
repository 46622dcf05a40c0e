// Finds the cheapest route from one word to another.
part routes_proof, backward_proof, spending_proof

import ./frontier { Frontier, Label, Weight }
import ./journeys { is_ladder }
import ./links
import ./roads { Passage, Prices, toll }
import ./words { WordList, changes_one_letter }

// `words` includes both ends.
pub data Route { words: List<Text>, cost: Int }

// Any list of words, however long.
pub spec data Walk { words: List<Spelling> }

// Any text that the code could hold.
pub type Spelling = Text where it.size <= Size.max_items()

pub spec fn joins(word_list: WordList, ladder: [Text], from: Str, to: Str) -> Bool {
  ladder.size >= 1
    and ladder[0] == from
    and ladder[ladder.size - 1] == to
    and is_ladder(word_list, ladder)
}

pub spec fn can_reach(word_list: WordList, from: Str, to: Str) -> Bool {
  opaque
  any walk: Walk { joins(word_list, walk.words, from, to) }
}

pub spec fn cost_of(prices: Prices, ladder: [Text]) -> Int {
  claim result >= 0

  if ladder.size < 2 { return 0 }
  prices.price(ladder[0], ladder[1]) + cost_of(prices, ladder[1..])
}

// It's made of legal steps from one end to the other, has no word twice, and costs what it says.
pub spec fn Route.is_real(self, word_list: WordList, prices: Prices, from: Str, to: Str) -> Bool {
  joins(word_list, @words, from, to)
    and (every a in 0..@words.size {
      every b in 0..a { @words[b] != @words[a] }
    })
    and @cost == cost_of(prices, @words)
}

// No other walk costs less, and none that costs the same is shorter.
pub spec fn Route.is_unbeaten(
  self,
  word_list: WordList,
  prices: Prices,
  from: Str,
  to: Str,
) -> Bool {
  every other: Walk {
    if joins(word_list, other.words, from, to) {
      (@cost, @words.size) <= (cost_of(prices, other.words), other.words.size)
    }
  }
}

// No walk that's as cheap and as short has an earlier next word.
pub spec fn Route.wins_ties(self, word_list: WordList, prices: Prices, from: Str, to: Str) -> Bool {
  @words.size >= 2 and every other: Walk {
    if joins(word_list, other.words, from, to)
        and other.words.size == @words.size
        and cost_of(prices, other.words) == @cost {
      @words[1] <= other.words[1]
    }
  }
}

pub spec fn costs_at_least(
  word_list: WordList,
  prices: Prices,
  from: Str,
  to: Str,
  least: Int,
) -> Bool {
  opaque
  every walk: Walk {
    if joins(word_list, walk.words, from, to) { cost_of(prices, walk.words) >= least }
  }
}

// Returns the route that costs least at these prices, and of those, the shortest. It's none if no
// steps connect the two words.
pub fn cheapest(word_list: WordList, prices: Prices, from: Str, to: Str) -> Route? {
  require word_list.has(from) and word_list.has(to)
  claim never panics
  claim terminates
  claim if result is some(route) { route.is_real(word_list, prices, from, to) }
  claim if result is some(route) { route.is_unbeaten(word_list, prices, from, to) }
  claim if result is some(route) { costs_at_least(word_list, prices, from, to, route.cost) }

  claim if result is none {
    every ladder: List<Text> { not joins(word_list, ladder, from, to) }
  }

  atlas = Atlas { word_list, prices }
  (start, goal) = (u32(word_list.number(from)), u32(word_list.number(to)))
  labels = label_words(atlas, start, goal)
  prove every other: Walk {
    if joins(word_list, other.words, from, to) { is_no_heavier(labels[goal], prices, other.words) }
  } by {
    no_ladder_is_lighter(atlas, labels, start, goal, other.words)
  }

  if labels[goal] is none {
    prove every ladder: List<Text> { not joins(word_list, ladder, from, to) } by {
      no_ladder_is_lighter(atlas, labels, start, goal, ladder)
    }

    return none
  }

  trace_back(atlas, labels, start, goal)
}

// Of the routes that are as good as `cheapest`'s, returns one whose next word is first by code
// point. Prices are the same both ways, so one search from the far end weighs every next word.
pub fn first_cheapest(word_list: WordList, prices: Prices, from: Str, to: Str) -> Route? {
  require word_list.has(from) and word_list.has(to) and from != to
  claim never panics
  claim terminates
  claim if result is some(route) { route.is_real(word_list, prices, from, to) }
  claim if result is some(route) { route.is_unbeaten(word_list, prices, from, to) }
  claim if result is some(route) { route.wins_ties(word_list, prices, from, to) }
  claim if result is none { not can_reach(word_list, from, to) }

  atlas = Atlas { word_list, prices }
  (here, far_end) = (u32(word_list.number(from)), u32(word_list.number(to)))
  var labels = label_words(atlas, far_end, here)
  spec found = labels
  prove every other: Walk {
    if joins(word_list, other.words, from, to) { is_no_heavier(found[here], prices, other.words) }
  } by {
    no_ladder_back_is_lighter(atlas, found, far_end, here, here, other.words)
  }

  best = try labels[here]
  next = first_via(atlas, labels, far_end, here)
  labels[here] = Label { ..best, previous: next }
  back = trace_back(atlas, labels, far_end, here)
  route = Route { words: back.words.reversed(), cost: back.cost }
  proof a_route_can_be_reversed(word_list, prices, back, route, to, from)
  prove route.words.size >= 2 and route.words[1] == atlas.word(next)
  route
}

// Of the words that a best route to `goal` can come from, returns the first by code point.
fn first_via(atlas: Atlas, labels: [Label?], start: u32, goal: u32) -> u32 {
  proved require is_tree(atlas, labels, start) and is_finished(atlas, labels, goal)
  proved require goal != start and labels[goal] is not none
  claim never panics
  claim result < labels.size and is_as_good_via(atlas, labels, result, goal)
  claim changes_one_letter(atlas.word(result), atlas.word(goal))
  claim every other: Walk {
    if is_best_ladder_back(atlas, labels, start, goal, other.words) {
      atlas.word(result) <= other.words[1]
    }
  }

  nexts = atlas.word_list.steps.successors(goal)
  prove links.are_neighbors_of(atlas.word(goal), nexts, atlas.word_list.spellings)
  tied = nexts.filter(via => is_as_good_via(atlas, labels, via, goal))
  spec previous = labels[goal]?.previous else goal
  prove tied.has(previous) by {
    a_step_can_be_reversed(atlas.prices, atlas.word(previous), atlas.word(goal))
    prove is_as_good_via(atlas, labels, previous, goal)
  }

  first = tied.min_by(via => atlas.word(via)) else panic("the best route comes from a neighbor")
  prove every other: Walk {
    if is_best_ladder_back(atlas, labels, start, goal, other.words) {
      atlas.word(first) <= other.words[1]
    }
  } by {
    a_tie_is_seen(atlas, labels, start, goal, other.words)
    prove tied.has(u32(atlas.word_list.number(other.words[1])))
  }

  proof a_step_can_be_reversed(atlas.prices, atlas.word(goal), atlas.word(first))
  first
}

// Labels `goal` with the best route from `start`, and so too each word that's nearer. This is
// Dijkstra's algorithm.
fn label_words(atlas: Atlas, start: u32, goal: u32) -> List<Label?> {
  proved require start < atlas.word_list.spellings.size and goal < atlas.word_list.spellings.size
  claim never panics
  claim terminates
  claim is_tree(atlas, result, start) and is_finished(atlas, result, goal)

  var search = Frontier(u32(atlas.word_list.spellings.size))
  search.offer(start, (0, 0), start)
  spec var reach: Weight = (0, 0)
  loop {
    invariant is_tree(atlas, search.labels, start)
    invariant is_settled_up_to(search.labels, reach)
    invariant is_short(search.labels, settled_count(search.labels))
    invariant every word in 0..search.labels.size {
      if is_settled(search.labels[word]) { is_explored(atlas, search.labels, word) }
    }

    decreases search.labels.size - settled_count(search.labels)

    at = search.settle_next() else return search.labels
    spec reach = weight_of(search.labels[at])
    prove every word in 0..search.labels.size {
      if word != at and is_settled(search.labels[word]) { is_explored(atlas, search.labels, word) }
    }

    if at == goal { return search.labels }
    explore(edit search, atlas, start, at)
  }
}

// The steps that there are, and their prices for one traveler.
type Atlas { word_list: read WordList, prices: Prices }

fn Atlas.word(self, number: Int) -> Str { @word_list.spellings[number] }

// The settled label of `via`, and the step from there to `to`, weigh the same as the label of `to`.
fn is_as_good_via(atlas: Atlas, labels: [Label?], via: u32, to: u32) -> Bool {
  (some(first), some(whole)) = (labels[via], labels[to]) else return false
  price = atlas.prices.passage(atlas.word(via), atlas.word(to)).price()
  first.is_settled
    and Int(first.weight.0) + price == whole.weight.0
    and Int(first.weight.1) + 1 == whole.weight.1
}

// Offers each step from a word that has just been settled.
fn explore(edit search: Frontier, atlas: Atlas, start: u32, at: u32) {
  spec before = old search.labels
  proved require is_tree(atlas, search.labels, start)
  proved require at < search.labels.size and is_settled(search.labels[at])
  proved require is_settled_up_to(search.labels, weight_of(search.labels[at]))
  proved require is_short(search.labels, settled_count(search.labels) - 1)
  claim never panics
  claim is_tree(atlas, search.labels, start)
  claim improves_on(search.labels, before)
  claim is_settled_up_to(search.labels, weight_of(before[at]))
  claim settled_count(search.labels) == settled_count(before)
  claim is_short(search.labels, settled_count(before))
  claim is_explored(atlas, search.labels, at)

  (cost, steps) = (search.labels[at] else panic("a settled word has a label")).weight
  word = atlas.word(at)

  // The search may cross the whole list, so it mustn't look up each step by its spelling.
  has_roads = atlas.prices.roads.has_road_at(word)
  nexts = atlas.word_list.steps.successors(at)
  for done, next in nexts {
    invariant is_tree(atlas, search.labels, start)
    invariant improves_on(search.labels, before)
    invariant is_settled_up_to(search.labels, (cost, steps))
    invariant settled_count(search.labels) == settled_count(before)
    invariant is_short(search.labels, settled_count(before))
    invariant every other in nexts[..done] { is_offered(atlas, search.labels, at, other) }

    // Most steps wouldn't help even if they were free, so they needn't be priced.
    if search.labels[next] is some(known) and known.weight <= (cost, steps + 1) { continue }

    passage = if has_roads {
      atlas.prices.passage(word, atlas.word(next))
    } else {
      Passage.unclaimed
    }

    prove passage.price() == atlas.price(at, next)
    search.offer(next, (cost + passage.price(), steps + 1), at)
  }
}

fn trace_back(atlas: Atlas, labels: [Label?], start: u32, goal: u32) -> Route {
  proved require is_tree(atlas, labels, start)
  proved require goal < labels.size and labels[goal] is not none
  claim never panics
  claim terminates
  spec from = atlas.word(start)
  spec to = atlas.word(goal)
  claim result.is_real(atlas.word_list, atlas.prices, from, to)
  claim (result.cost, result.words.size - 1) == weight_of(labels[goal])
  claim if goal != start and labels[goal] is some(label) {
    result.words.size >= 2 and result.words[result.words.size - 2] == atlas.word(label.previous)
  }

  (cost, steps) = (labels[goal] else panic("the search has reached the goal")).weight
  var ladder: List<Text> = [atlas.word(goal)], at = goal
  while at != start {
    invariant at < labels.size and labels[at] is not none
    invariant joins(atlas.word_list, ladder, atlas.word(at), atlas.word(goal))
    invariant weight_of(labels[at]).0 + cost_of(atlas.prices, ladder) == cost
    invariant weight_of(labels[at]).1 + ladder.size - 1 == steps
    invariant every i, word in ladder {
      weight_of(labels[atlas.word_list.number(word)]).1 == weight_of(labels[at]).1 + i
    }

    invariant if ladder.size == 1 {
      at == goal
    } else {
      labels[goal] is some(label) and ladder[ladder.size - 2] == atlas.word(label.previous)
    }

    decreases weight_of(labels[at]).1

    at = (labels[at] else panic("labels lead back to the start")).previous
    spec rest = ladder
    ladder.insert(0, atlas.word(at))
    prove ladder[1..] == rest
  }

  Route { words: ladder, cost }
}
