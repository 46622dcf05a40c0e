// Why a traveler can't pay less than the cheapest route, though prices change on their way.
part of routes

// Other players' steps only raise a traveler's prices.
pub proof fn waiting_saves_nothing(
  word_list: WordList,
  before: Prices,
  after: Prices,
  goal: Str,
  least: Int,
) {
  require every a: Text, b: Text { after.price(a, b) >= before.price(a, b) }
  claim every from: Text {
    if costs_at_least(word_list, before, from, goal, least) {
      costs_at_least(word_list, after, from, goal, least)
    }
  }

  // No step is cheaper, so no way is.
  prove every way: Walk { cost_of(after, way.words) >= cost_of(before, way.words) }
}

// A step from `from` to `to` lowers what's left to pay by no more than its price, even though the
// road may be free from now on.
pub proof fn own_step_saves_its_price(
  word_list: WordList,
  before: Prices,
  after: Prices,
  from: Str,
  to: Str,
  goal: Str,
  least: Int,
) {
  require word_list.has(from),
    changes_one_letter(from, to),
    differ_only_between(before, after, from, to)
  require costs_at_least(word_list, before, from, goal, least)

  spec left = least - before.price(from, to)
  claim costs_at_least(word_list, after, to, goal, left)

  prove every way: Walk {
    if joins(word_list, way.words, to, goal) { cost_of(before, way.words) >= left }
  } by {
    longer = Walk { words: [from] + way.words }
    prove longer.words[1..] == way.words
    prove joins(word_list, longer.words, from, goal)
    prove cost_of(before, longer.words) >= least
  }

  prove costs_at_least(word_list, before, to, goal, left)
  prove costs_at_least(word_list, before, from, goal, left)
  prove every way: Walk {
    if way.words.size >= 1 and joins(word_list, way.words, way.words[0], goal) {
      cost_of(after, way.words) >= min(left, cost_of(before, way.words))
    }
  } by {
    reusing_a_road_saves_nothing(word_list, before, after, from, to, goal, left, way)
  }
}

pub spec fn differ_only_between(before: Prices, after: Prices, from: Str, to: Str) -> Bool {
  every a: Text, b: Text {
    (a == from and b == to) or (a == to and b == from) or after.price(a, b) == before.price(a, b)
  }
}

// A way that avoids the road costs what it did. One that uses it goes on from one of its ends.
proof fn reusing_a_road_saves_nothing(
  word_list: WordList,
  before: Prices,
  after: Prices,
  from: Str,
  to: Str,
  goal: Str,
  left: Int,
  way: Walk,
) {
  require differ_only_between(before, after, from, to)
  require costs_at_least(word_list, before, from, goal, left)
  require costs_at_least(word_list, before, to, goal, left)
  require way.words.size >= 1, joins(word_list, way.words, way.words[0], goal)
  claim cost_of(after, way.words) >= min(left, cost_of(before, way.words))
  decreases way.words.size

  if way.words.size >= 2 {
    rest = Walk { words: way.words[1..] }
    prove joins(word_list, rest.words, way.words[1], goal)
    reusing_a_road_saves_nothing(word_list, before, after, from, to, goal, left, rest)
    prove if way.words[1] == from or way.words[1] == to { cost_of(before, rest.words) >= left }
  }
}

pub proof fn nothing_is_left_at_the_end(
  word_list: WordList,
  prices: Prices,
  goal: Str,
  least: Int,
) {
  require word_list.has(goal), costs_at_least(word_list, prices, goal, goal, least)
  claim least <= 0

  stay = Walk { words: [goal] }
  prove joins(word_list, stay.words, goal, goal) and cost_of(prices, stay.words) == 0
}
