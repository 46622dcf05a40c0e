// What's true of the search for a route as it goes, and why the route that it finds is the best.
part of routes

spec fn Atlas.price(self, from: Int, to: Int) -> Int { @prices.price(@word(from), @word(to)) }

spec fn is_settled(way: Way?) -> Bool { way is some(known) and known.is_settled }

spec fn weight_of(way: Way?) -> Weight {
  if way is some(known) { known.weight } else { (0, 0) }
}

spec fn settled_count(ways: [Way?]) -> Int { ways.count(way => is_settled(way)) }

// Each way but the start's is a settled way and one more legal step, at that step's price.
spec fn is_tree(atlas: Atlas, ways: [Way?], start: Int) -> Bool {
  spellings = atlas.word_list.spellings
  ways.size == spellings.size
    and 0 <= start < ways.size
    and ways[start] is not none
    and weight_of(ways[start]) == (0, 0)
    and every word in 0..ways.size {
      if word != start and ways[word] is some(way) {
        way.previous < ways.size
          and is_settled(ways[way.previous])
          and changes_one_letter(spellings[way.previous], spellings[word])
          and way.weight.0 == weight_of(ways[way.previous]).0 + atlas.price(way.previous, word)
          and way.weight.1 == weight_of(ways[way.previous]).1 + 1
      }
    }
}

// No settled way is heavier than `reach`, and no other is lighter.
spec fn is_settled_up_to(ways: [Way?], reach: Weight) -> Bool {
  every each in ways {
    if each is some(way) {
      if way.is_settled { way.weight <= reach } else { way.weight >= reach }
    }
  }
}

// This is why a weight can't overflow.
spec fn is_short(ways: [Way?], max_steps: Int) -> Bool {
  every each in ways {
    if each is some(way) {
      way.weight.1 <= max_steps and way.weight.0 <= toll * way.weight.1
    }
  }
}

// No way has been lost or got heavier, and the settled ones are just as they were.
spec fn improves_on(ways: [Way?], before: [Way?]) -> Bool {
  ways.size == before.size and every word in 0..ways.size {
    if is_settled(before[word]) or is_settled(ways[word]) {
      ways[word] == before[word]
    } else {
      before[word] is none
        or (ways[word] is not none and weight_of(ways[word]) <= weight_of(before[word]))
    }
  }
}

// The way to `to` is at least as good as going by way of `from`.
spec fn is_offered(atlas: Atlas, ways: [Way?], from: Int, to: Int) -> Bool {
  ways.size == atlas.word_list.spellings.size
    and 0 <= from < ways.size
    and 0 <= to < ways.size
    and ways[to] is not none
    and is_within(weight_of(ways[to]), weight_of(ways[from]), atlas.price(from, to), 1)
}

spec fn is_within(weight: Weight, base: Weight, cost: Int, steps: Int) -> Bool {
  weight.0 < base.0 + cost or (weight.0 == base.0 + cost and weight.1 <= base.1 + steps)
}

spec fn is_explored(atlas: Atlas, ways: [Way?], from: Int) -> Bool {
  spellings = atlas.word_list.spellings
  0 <= from < spellings.size and every to in 0..spellings.size {
    if changes_one_letter(spellings[from], spellings[to]) { is_offered(atlas, ways, from, to) }
  }
}

// Each word that's lighter than the goal has been settled and explored.
spec fn is_finished(atlas: Atlas, ways: [Way?], goal: Int) -> Bool {
  ways.size == atlas.word_list.spellings.size
    and 0 <= goal < ways.size
    and every word in 0..ways.size {
      ways[word] is none
        or (is_settled(ways[word]) and is_explored(atlas, ways, word))
        or (ways[goal] is not none and weight_of(ways[goal]) <= weight_of(ways[word]))
    }
}

spec fn is_no_heavier(way: Way?, prices: Prices, ladder: [Text]) -> Bool {
  way is not none and is_within(weight_of(way), (0, 0), cost_of(prices, ladder), ladder.size - 1)
}

// Once the search has finished, a ladder from any word that was reached has to pass through offered
// steps until it's as heavy as the goal.
proof fn no_way_is_lighter(atlas: Atlas, ways: [Way?], from: Int, goal: Int, ladder: [Text]) {
  require is_finished(atlas, ways, goal), 0 <= from < ways.size, ways[from] is not none
  claim if joins(atlas.word_list, ladder, atlas.word(from), atlas.word(goal)) {
    ways[goal] is not none
      and is_within(
        weight_of(ways[goal]),
        weight_of(ways[from]),
        cost_of(atlas.prices, ladder),
        ladder.size - 1,
      )
  }

  decreases ladder.size

  if ladder.size >= 2
      and joins(atlas.word_list, ladder, atlas.word(from), atlas.word(goal))
      and is_explored(atlas, ways, from) {
    next = atlas.word_list.number(ladder[1])

    // The first step was offered, and the rest is a shorter ladder from a word that was reached.
    prove is_offered(atlas, ways, from, next)
    no_way_is_lighter(atlas, ways, next, goal, ladder[1..])
  }
}
