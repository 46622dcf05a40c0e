// Finds all the steps in a word list. Two words are one letter apart when they share a pattern, as
// cold and cord share co_d.
import graph { Graph }
import ./letters { letters_make_the_word, letters_of }
import ./words { changes_one_letter }

const gap: Char = '_'

pub spec fn has_no_gap(word: Str) -> Bool { not letters_of(word).has([gap]) }

// `neighbors` has the number of every word that's one letter from `word`, and of no other.
pub spec fn are_neighbors_of(word: Str, neighbors: [u32], spellings: [Text]) -> Bool {
  (every to in neighbors {
    to < spellings.size and changes_one_letter(word, spellings[to])
  })
    and every to in 0..spellings.size {
      if changes_one_letter(word, spellings[to]) {
        any neighbor in neighbors { neighbor == to }
      }
    }
}

pub spec fn has_just_the_steps(steps: Graph, spellings: [Text]) -> Bool {
  steps.node_count == spellings.size and every from in 0..spellings.size {
    are_neighbors_of(spellings[from], steps.successors(from), spellings)
  }
}

pub fn link(spellings: [Text]) -> Graph {
  proved require every word in spellings { has_no_gap(word) }
  proved require every a in 0..spellings.size {
    every b in 0..a { spellings[b] != spellings[a] }
  }

  claim has_just_the_steps(result, spellings)

  matches = index(spellings)
  var steps = Graph()
  for number in 0..spellings.size {
    invariant steps.node_count == number and steps.first_edge(number) == steps.targets.size

    // Adding a node leaves the earlier ones as they were.
    invariant every from in 0..number {
      are_neighbors_of(spellings[from], steps.successors(from), spellings)
    }

    add_node(edit steps, neighbors_of(number, spellings, matches))
  }

  steps
}

fn add_node(edit steps: Graph, neighbors: [u32]) {
  proved require steps.first_edge(steps.node_count) == steps.targets.size
  spec before = old steps
  claim steps.node_count == before.node_count + 1
  claim steps.targets == before.targets + neighbors
  claim steps.first_edge(steps.node_count) == steps.targets.size
  claim every from in 0..=before.node_count { steps.first_edge(from) == before.first_edge(from) }

  for neighbor in neighbors { steps.add(neighbor) }

  steps.end_node()
}

// The numbers of the words that fit each pattern.
type Matches = Map<Text, List<u32>>

spec fn fits(word: Str, pattern: Str) -> Bool {
  opaque
  any at in 0..letters_of(word).size {
    letters_of(pattern) == letters_of(word).with_item_at(at, [gap])
  }
}

spec fn is_matched(matches: Matches, pattern: Text, number: Int) -> Bool {
  matches.get(pattern) is some(numbers) and any each in numbers { each == number }
}

spec fn has_only_matches(matches: Matches, spellings: [Text]) -> Bool {
  every pattern, numbers in matches {
    every number in numbers { number < spellings.size and fits(spellings[number], pattern) }
  }
}

spec fn has_every_match(matches: Matches, spellings: [Text], count: Int) -> Bool {
  every number in 0..min(count, spellings.size) {
    every pattern: Text {
      if fits(spellings[number], pattern) { is_matched(matches, pattern, number) }
    }
  }
}

fn index(spellings: [Text]) -> Matches {
  claim has_only_matches(result, spellings) and has_every_match(result, spellings, spellings.size)

  var matches = Matches()
  for number, word in spellings {
    invariant has_only_matches(matches, spellings) and has_every_match(matches, spellings, number)

    all = patterns(word)
    for at, pattern in all {
      invariant has_only_matches(matches, spellings) and has_every_match(matches, spellings, number)
      invariant every done in all[..at] { is_matched(matches, done, number) }

      add_match(edit matches, pattern, u32(number))
    }
  }

  matches
}

fn add_match(edit matches: Matches, pattern: Text, number: u32) {
  claim every other: Text, each: Int {
    is_matched(matches, other, each)
      == (is_matched(old matches, other, each) or (other == pattern and each == number))
  }

  matches.get_or_insert(pattern, []).push(number)
}

fn neighbors_of(number: Size, spellings: [Text], matches: Matches) -> List<u32> {
  require number < spellings.size
  proved require every word in spellings { has_no_gap(word) }
  proved require every other in 0..spellings.size {
    other == number or spellings[other] != spellings[number]
  }

  proved require has_only_matches(matches, spellings)
  proved require has_every_match(matches, spellings, spellings.size)
  claim are_neighbors_of(spellings[number], result, spellings)

  word = spellings[number]
  all = patterns(word)
  var neighbors = List<u32>()
  for at, pattern in all {
    invariant every to in 0..spellings.size {
      if to != number and any done in all[..at] { fits(spellings[to], done) } {
        any neighbor in neighbors { neighbor == to }
      }
    }

    others = matches[pattern].filter(other => other != number)
    prove every to in others { changes_one_letter(word, spellings[to]) } by {
      sharing_is_a_step(word, spellings[to], pattern)
    }

    neighbors.extend(others)
  }

  neighbors
}

fn patterns(word: Str) -> List<Text> {
  claim every pattern in result { fits(word, pattern) }
  claim every pattern: Text {
    if fits(word, pattern) { result.has(pattern) }
  }

  claim every other: Text {
    if changes_one_letter(word, other) {
      any pattern in result { fits(other, pattern) }
    }
  }

  var parts = letters.split(word), found = List<Text>()
  for at in 0..parts.size {
    invariant parts == letters_of(word) and found.size == at
    invariant every i, pattern in found { letters_of(pattern) == parts.with_item_at(i, [gap]) }

    letter = replace(edit parts[at], [gap])
    found.push(letters.spell(parts))
    parts[at] = letter
  }

  prove every a: Text, b: Text {
    if letters_of(a) == letters_of(b) { a == b }
  } by {
    letters_make_the_word(a, b)
  }

  found
}

proof fn sharing_is_a_step(a: Str, b: Str, pattern: Str) {
  require a != b, has_no_gap(a), has_no_gap(b), fits(a, pattern), fits(b, pattern)
  claim changes_one_letter(a, b)

  letters_make_the_word(a, b)
}
