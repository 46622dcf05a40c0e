// The words that a search has reached, by their numbers, and the best route to each so far.
// graph.Search does this job too, but doesn't claim enough to prove that a route is the cheapest.

// Routes are compared by their cost, and then by their number of steps.
pub type Weight = (u32, u32)

// What's kept of a route to a word: its weight, and where its last step is from. Once a label is
// settled, there's none better.
pub data Label { weight: Weight, previous: u32, is_settled: Bool = false }

type Entry = (Weight, u32)

// An entry stays in the queue when a better label is found, and is skipped when its turn comes.
pub type Frontier { pub readonly labels: List<Label?>, queue: Heap<Entry> }
  claim @labels.size <= u32.max_value()
  claim is_heap(@queue.items(), (a, b) => a < b)
  claim every (weight, word) in @queue.items() {
    word < @labels.size and @labels[word] is some(label) and label.weight <= weight
  }
  claim every word in 0..@labels.size {
    if @labels[word] is some(label) and not label.is_settled {
      any entry in @queue.items() { entry.1 == word and entry.0 == label.weight }
    }
  }

pub fn Frontier.new(word_count: u32) -> Frontier {
  claim result.labels.size == word_count and every label in result.labels { label is none }

  Frontier { labels: List.filled(word_count, none), queue: Heap() }
}

// Keeps a label for `word`, if it's the first or it's better than the last.
pub inline fn Frontier.offer(edit self, word: u32, weight: Weight, previous: u32) {
  require word < @labels.size
  claim if (old @labels)[word] is some(known) and known.weight <= weight {
    @labels == old @labels
  } else {
    @labels == (old @labels).with_item_at(word, some(Label { weight, previous }))
  }

  if @labels[word] is some(known) and known.weight <= weight { return }
  @labels[word] = Label { weight, previous }
  @queue.push((weight, word), (a, b) => a < b)
}

// Settles the lightest label that isn't settled yet, and returns its word.
pub fn Frontier.settle_next(edit self) -> u32? {
  spec before = old @labels
  claim terminates
  claim if result is none {
    @labels == before and every label in before { not is_open(label) }
  }

  claim if result is some(word) {
    word < before.size
      and before[word] is some(label)
      and not label.is_settled
      and @labels == before.with_item_at(word, some(Label { ..label, is_settled: true }))
      and every other in before {
        if other is some(open) and not open.is_settled { label.weight <= open.weight }
      }
  }

  while @queue.pop((a, b) => a < b) is some((_, word)) {
    decreases @queue.size

    if edit @labels[word] is some(label) and not label.is_settled {
      label.is_settled = true
      return word
    }
  }

  none
}

spec fn is_open(label: Label?) -> Bool { label is some(known) and not known.is_settled }
