// The words that a search has reached, by their numbers, and the best way to each so far.
// graph.Search does this job too, but doesn't claim enough to prove that a route is the cheapest.

// Ways are compared by their cost, and then by their number of steps.
pub type Weight = (u32, u32)

// A way to a word, whose last step is from `previous`. Once it's settled, there's none better.
pub data Way { weight: Weight, previous: u32, is_settled: Bool = false }

type Entry = (Weight, u32)

// An entry stays in the queue when a better way is found, and is skipped when its turn comes.
pub type Frontier { pub readonly ways: List<Way?>, queue: Heap<Entry> }
  claim @ways.size <= u32.max_value()
  claim is_heap(@queue.items(), (a, b) => a < b)
  claim every (weight, word) in @queue.items() {
    word < @ways.size and @ways[word] is some(way) and way.weight <= weight
  }
  claim every word in 0..@ways.size {
    if @ways[word] is some(way) and not way.is_settled {
      any entry in @queue.items() { entry.1 == word and entry.0 == way.weight }
    }
  }

pub fn Frontier.new(word_count: u32) -> Frontier {
  claim result.ways.size == word_count and every way in result.ways { way is none }

  Frontier { ways: List.filled(word_count, none), queue: Heap() }
}

// Keeps a way to `word`, if it's the first or it's better than the last.
pub inline fn Frontier.offer(edit self, word: u32, weight: Weight, previous: u32) {
  require word < @ways.size
  claim if (old @ways)[word] is some(known) and known.weight <= weight {
    @ways == old @ways
  } else {
    @ways == (old @ways).with_item_at(word, some(Way { weight, previous }))
  }

  if @ways[word] is some(known) and known.weight <= weight { return }
  @ways[word] = Way { weight, previous }
  @queue.push((weight, word), (a, b) => a < b)
}

// Settles the lightest way that isn't settled yet, and returns its word.
pub fn Frontier.settle_next(edit self) -> u32? {
  spec before = old @ways
  claim terminates
  claim if result is none {
    @ways == before and every way in before { not is_open(way) }
  }

  claim if result is some(word) {
    word < before.size
      and before[word] is some(way)
      and not way.is_settled
      and @ways == before.with_item_at(word, some(Way { ..way, is_settled: true }))
      and every other in before {
        if other is some(open) and not open.is_settled { way.weight <= open.weight }
      }
  }

  while @queue.pop((a, b) => a < b) is some((_, word)) {
    decreases @queue.size

    if edit @ways[word] is some(way) and not way.is_settled {
      way.is_settled = true
      return word
    }
  }

  none
}

spec fn is_open(way: Way?) -> Bool { way is some(known) and not known.is_settled }
