// Why a search from the destination finds the best route to it: every step can be taken back, at
// the same price.
part of routes

proof fn a_step_can_be_reversed(prices: Prices, from: Str, to: Str) {
  claim changes_one_letter(from, to) == changes_one_letter(to, from)
  claim prices.price(from, to) == prices.price(to, from)
}

pub proof fn no_step_is_a_trap(word_list: WordList, from: Str, to: Str, goal: Str) {
  require can_reach(word_list, from, goal), word_list.has(to), changes_one_letter(from, to)
  claim can_reach(word_list, to, goal)

  prove every walk: Walk {
    if joins(word_list, walk.words, from, goal) { can_reach(word_list, to, goal) }
  } by {
    longer = Walk { words: [to] + walk.words }
    prove joins(word_list, longer.words, to, goal)
  }
}

proof fn cost_from_the_end(prices: Prices, ladder: [Text]) {
  require ladder.size >= 2

  spec last = ladder.size - 1
  claim cost_of(prices, ladder)
    == cost_of(prices, ladder[..last]) + prices.price(ladder[last - 1], ladder[last])

  decreases ladder.size

  if ladder.size > 2 { cost_from_the_end(prices, ladder[1..]) }
}

proof fn the_ladder_back_costs_the_same(prices: Prices, there: [Text], back: [Text]) {
  require back.size == there.size
  require every at in 0..back.size { back[at] == there[there.size - 1 - at] }
  claim cost_of(prices, back) == cost_of(prices, there)
  decreases there.size

  if there.size >= 2 {
    the_ladder_back_costs_the_same(prices, there[..there.size - 1], back[1..])
    cost_from_the_end(prices, there)
  }
}

proof fn a_route_can_be_reversed(
  word_list: WordList,
  prices: Prices,
  there: Route,
  back: Route,
  from: Str,
  to: Str,
) {
  require there.is_real(word_list, prices, from, to)
  require back.words == there.words.reversed(), back.cost == there.cost
  claim back.is_real(word_list, prices, to, from)

  the_ladder_back_costs_the_same(prices, there.words, back.words)
  prove every at in 1..back.words.size {
    changes_one_letter(back.words[at - 1], back.words[at])
  } by {
    mirror = there.words.size - at
    prove changes_one_letter(there.words[mirror - 1], there.words[mirror])
  }
}

// A ladder from any word back to the search's start is as heavy as that word's label, or else as
// the goal's, where the search stopped.
proof fn no_ladder_back_is_lighter(
  atlas: Atlas,
  labels: [Label?],
  start: Int,
  goal: Int,
  from: Int,
  ladder: [Text],
) {
  require is_finished(atlas, labels, goal), 0 <= from < labels.size, 0 <= start < labels.size
  require labels[start] is not none, weight_of(labels[start]) == (0, 0)
  require joins(atlas.word_list, ladder, atlas.word(from), atlas.word(start))
  claim is_no_heavier(labels[from], atlas.prices, ladder)
    or is_no_heavier(labels[goal], atlas.prices, ladder)
  decreases ladder.size

  if ladder.size >= 2 {
    next = atlas.word_list.number(ladder[1])
    no_ladder_back_is_lighter(atlas, labels, start, goal, next, ladder[1..])
    a_step_can_be_reversed(atlas.prices, ladder[0], ladder[1])
    prove cost_of(atlas.prices, ladder)
      == atlas.price(next, from) + cost_of(atlas.prices, ladder[1..])
  }
}

spec fn is_best_ladder_back(
  atlas: Atlas,
  labels: [Label?],
  start: Int,
  goal: Int,
  ladder: [Text],
) -> Bool {
  ladder.size >= 2
    and joins(atlas.word_list, ladder, atlas.word(goal), atlas.word(start))
    and cost_of(atlas.prices, ladder) == weight_of(labels[goal]).0
    and ladder.size - 1 == weight_of(labels[goal]).1
}

// The next word of any best ladder back is lighter than the goal, so the search has settled it.
proof fn a_tie_is_seen(atlas: Atlas, labels: [Label?], start: u32, goal: u32, ladder: [Text]) {
  require is_tree(atlas, labels, start), is_finished(atlas, labels, goal)
  require is_best_ladder_back(atlas, labels, start, goal, ladder)

  spec next = atlas.word_list.number(ladder[1])
  claim is_as_good_via(atlas, labels, u32(next), goal)

  no_ladder_back_is_lighter(atlas, labels, start, goal, next, ladder[1..])
  a_step_can_be_reversed(atlas.prices, ladder[0], ladder[1])
  prove cost_of(atlas.prices, ladder)
    == atlas.price(next, goal) + cost_of(atlas.prices, ladder[1..])
  prove is_offered(atlas, labels, next, goal)
}
