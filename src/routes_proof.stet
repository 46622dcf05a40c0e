// What's true of the search for a route as it goes, and why the route that it finds is the best.
part of routes

spec fn Atlas.price(self, from: Int, to: Int) -> Int { @prices.price(@word(from), @word(to)) }

spec fn is_settled(label: Label?) -> Bool { label is some(known) and known.is_settled }

spec fn weight_of(label: Label?) -> Weight {
  if label is some(known) { known.weight } else { (0, 0) }
}

spec fn settled_count(labels: [Label?]) -> Int { labels.count(label => is_settled(label)) }

// Each label but the start's is a settled label and one more legal step, at that step's price.
spec fn is_tree(atlas: Atlas, labels: [Label?], start: Int) -> Bool {
  spellings = atlas.word_list.spellings
  labels.size == spellings.size
    and 0 <= start < labels.size
    and labels[start] is not none
    and weight_of(labels[start]) == (0, 0)
    and every word in 0..labels.size {
      if word != start and labels[word] is some(label) {
        label.previous < labels.size
          and is_settled(labels[label.previous])
          and changes_one_letter(spellings[label.previous], spellings[word])
          and label.weight.0
            == weight_of(labels[label.previous]).0 + atlas.price(label.previous, word)
          and label.weight.1 == weight_of(labels[label.previous]).1 + 1
      }
    }
}

// No settled label is heavier than `reach`, and no other is lighter.
spec fn is_settled_up_to(labels: [Label?], reach: Weight) -> Bool {
  every each in labels {
    if each is some(label) {
      if label.is_settled { label.weight <= reach } else { label.weight >= reach }
    }
  }
}

// This is why a weight can't overflow.
spec fn is_short(labels: [Label?], max_steps: Int) -> Bool {
  every each in labels {
    if each is some(label) {
      label.weight.1 <= max_steps and label.weight.0 <= toll * label.weight.1
    }
  }
}

// No label has been lost or got heavier, and the settled ones are just as they were.
spec fn improves_on(labels: [Label?], before: [Label?]) -> Bool {
  labels.size == before.size and every word in 0..labels.size {
    if is_settled(before[word]) or is_settled(labels[word]) {
      labels[word] == before[word]
    } else {
      before[word] is none
        or (labels[word] is not none and weight_of(labels[word]) <= weight_of(before[word]))
    }
  }
}

// The label of `to` is at least as good as going through `from`.
spec fn is_offered(atlas: Atlas, labels: [Label?], from: Int, to: Int) -> Bool {
  labels.size == atlas.word_list.spellings.size
    and 0 <= from < labels.size
    and 0 <= to < labels.size
    and labels[to] is not none
    and is_within(weight_of(labels[to]), weight_of(labels[from]), atlas.price(from, to), 1)
}

spec fn is_within(weight: Weight, base: Weight, cost: Int, steps: Int) -> Bool {
  weight.0 < base.0 + cost or (weight.0 == base.0 + cost and weight.1 <= base.1 + steps)
}

spec fn is_explored(atlas: Atlas, labels: [Label?], from: Int) -> Bool {
  spellings = atlas.word_list.spellings
  0 <= from < spellings.size and every to in 0..spellings.size {
    if changes_one_letter(spellings[from], spellings[to]) { is_offered(atlas, labels, from, to) }
  }
}

// Each word that's lighter than the goal has been settled and explored.
spec fn is_finished(atlas: Atlas, labels: [Label?], goal: Int) -> Bool {
  labels.size == atlas.word_list.spellings.size
    and 0 <= goal < labels.size
    and every word in 0..labels.size {
      labels[word] is none
        or (is_settled(labels[word]) and is_explored(atlas, labels, word))
        or (labels[goal] is not none and weight_of(labels[goal]) <= weight_of(labels[word]))
    }
}

spec fn is_no_heavier(label: Label?, prices: Prices, ladder: [Text]) -> Bool {
  label is not none
    and is_within(weight_of(label), (0, 0), cost_of(prices, ladder), ladder.size - 1)
}

// Once the search has finished, a ladder from any word that was reached has to pass through offered
// steps until it's as heavy as the goal.
proof fn no_ladder_is_lighter(
  atlas: Atlas,
  labels: [Label?],
  from: Int,
  goal: Int,
  ladder: [Text],
) {
  require is_finished(atlas, labels, goal), 0 <= from < labels.size, labels[from] is not none
  claim if joins(atlas.word_list, ladder, atlas.word(from), atlas.word(goal)) {
    labels[goal] is not none
      and is_within(
        weight_of(labels[goal]),
        weight_of(labels[from]),
        cost_of(atlas.prices, ladder),
        ladder.size - 1,
      )
  }

  decreases ladder.size

  if ladder.size >= 2
      and joins(atlas.word_list, ladder, atlas.word(from), atlas.word(goal))
      and is_explored(atlas, labels, from) {
    next = atlas.word_list.number(ladder[1])

    // The first step was offered, and the rest is a shorter ladder from a word that was reached.
    prove is_offered(atlas, labels, from, next)
    no_ladder_is_lighter(atlas, labels, next, goal, ladder[1..])
  }
}
