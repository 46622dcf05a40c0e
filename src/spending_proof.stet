// Why a traveler can't pay less than the cheapest route, though prices change on their way.
part of routes

// Other players' steps only raise a traveler's prices.
pub proof fn waiting_saves_nothing(
  word_list: WordList,
  before: Prices,
  after: Prices,
  goal: Str,
  least: Int,
) {
  require every a: Text, b: Text { after.price(a, b) >= before.price(a, b) }
  claim every from: Text {
    if costs_at_least(word_list, before, from, goal, least) {
      costs_at_least(word_list, after, from, goal, least)
    }
  }

  // No step is cheaper, so no walk is.
  prove every walk: Walk { cost_of(after, walk.words) >= cost_of(before, walk.words) }
}

// A step from `from` to `to` lowers what's left to pay by no more than its price, even though the
// road may be free from now on.
pub proof fn own_step_saves_its_price(
  word_list: WordList,
  before: Prices,
  after: Prices,
  from: Str,
  to: Str,
  goal: Str,
  least: Int,
) {
  require word_list.has(from),
    changes_one_letter(from, to),
    differ_only_between(before, after, from, to)
  require costs_at_least(word_list, before, from, goal, least)

  spec left = least - before.price(from, to)
  claim costs_at_least(word_list, after, to, goal, left)

  prove every walk: Walk {
    if joins(word_list, walk.words, to, goal) { cost_of(before, walk.words) >= left }
  } by {
    longer = Walk { words: [from] + walk.words }
    prove longer.words[1..] == walk.words
    prove joins(word_list, longer.words, from, goal)
    prove cost_of(before, longer.words) >= least
  }

  prove costs_at_least(word_list, before, to, goal, left)
  prove costs_at_least(word_list, before, from, goal, left)
  prove every walk: Walk {
    if walk.words.size >= 1 and joins(word_list, walk.words, walk.words[0], goal) {
      cost_of(after, walk.words) >= min(left, cost_of(before, walk.words))
    }
  } by {
    reusing_a_road_saves_nothing(word_list, before, after, from, to, goal, left, walk)
  }
}

pub spec fn differ_only_between(before: Prices, after: Prices, from: Str, to: Str) -> Bool {
  every a: Text, b: Text {
    (a == from and b == to) or (a == to and b == from) or after.price(a, b) == before.price(a, b)
  }
}

// A walk that avoids the road costs what it did. One that uses it goes on from one of its ends.
proof fn reusing_a_road_saves_nothing(
  word_list: WordList,
  before: Prices,
  after: Prices,
  from: Str,
  to: Str,
  goal: Str,
  left: Int,
  walk: Walk,
) {
  require differ_only_between(before, after, from, to)
  require costs_at_least(word_list, before, from, goal, left)
  require costs_at_least(word_list, before, to, goal, left)
  require walk.words.size >= 1, joins(word_list, walk.words, walk.words[0], goal)
  claim cost_of(after, walk.words) >= min(left, cost_of(before, walk.words))
  decreases walk.words.size

  if walk.words.size >= 2 {
    rest = Walk { words: walk.words[1..] }
    prove joins(word_list, rest.words, walk.words[1], goal)
    reusing_a_road_saves_nothing(word_list, before, after, from, to, goal, left, rest)
    prove if walk.words[1] == from or walk.words[1] == to { cost_of(before, rest.words) >= left }
  }
}

pub proof fn nothing_is_left_at_the_end(
  word_list: WordList,
  prices: Prices,
  goal: Str,
  least: Int,
) {
  require word_list.has(goal), costs_at_least(word_list, prices, goal, goal, least)
  claim least <= 0

  stay = Walk { words: [goal] }
  prove joins(word_list, stay.words, goal, goal) and cost_of(prices, stay.words) == 0
}

// After the first step of a best route, the best is as good as the rest of it, and no better, even
// though that step's road may be free from now on.
pub proof fn the_rest_is_still_the_best(
  word_list: WordList,
  before: Prices,
  after: Prices,
  first: Route,
  second: Route,
  from: Str,
  to: Str,
  goal: Str,
) {
  require first.is_real(word_list, before, from, goal),
    first.is_unbeaten(word_list, before, from, goal)
  require first.words.size >= 2, first.words[1] == to, differ_only_between(before, after, from, to)
  require second.is_real(word_list, after, to, goal), second.is_unbeaten(word_list, after, to, goal)
  claim second.cost == first.cost - before.price(from, to)
  claim second.words.size == first.words.size - 1

  // The rest of the first route costs what it did.
  rest = Walk { words: first.words[1..] }
  other_roads_cost_the_same(before, after, from, to, from, rest.words)
  prove joins(word_list, rest.words, to, goal)
  prove (second.cost, second.words.size) <= (cost_of(after, rest.words), rest.words.size)
  prove cost_of(after, rest.words) == first.cost - before.price(from, to)

  // The second can only use the road by turning straight back, and then it has all the way to go.
  if second.words.size >= 2 {
    onward = Walk { words: second.words[1..] }
    other_roads_cost_the_same(before, after, from, to, to, onward.words)
    prove joins(word_list, onward.words, second.words[1], goal)
    prove if second.words[1] == from { first.cost <= cost_of(before, onward.words) } by {
      prove joins(word_list, onward.words, from, goal)
    }

    prove if second.words[1] == from {
      (first.cost, first.words.size) <= (cost_of(before, onward.words), onward.words.size)
    } by {
      prove joins(word_list, onward.words, from, goal)
    }

    prove second.cost >= cost_of(after, onward.words)
    prove first.cost >= cost_of(before, rest.words)
    prove second.words[1] != from
  }

  prove cost_of(before, second.words) == second.cost
  longer = Walk { words: [from] + second.words }
  prove longer.words[1..] == second.words
  prove cost_of(before, longer.words) == before.price(from, to) + second.cost
  prove joins(word_list, longer.words, from, goal)
  prove (first.cost, first.words.size) <= (cost_of(before, longer.words), longer.words.size)
}

// A ladder that avoids either end of a road doesn't use it.
proof fn other_roads_cost_the_same(
  before: Prices,
  after: Prices,
  from: Str,
  to: Str,
  avoided: Str,
  ladder: [Text],
) {
  require differ_only_between(before, after, from, to), avoided == from or avoided == to
  require every word in ladder { word != avoided }
  claim cost_of(after, ladder) == cost_of(before, ladder)
  decreases ladder.size

  if ladder.size >= 2 {
    other_roads_cost_the_same(before, after, from, to, avoided, ladder[1..])
  }
}
