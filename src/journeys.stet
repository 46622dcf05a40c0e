// Deals journeys. Across a whole word list two players would seldom meet, and nobody would pay a
// toll, so all of a race's journeys begin and end in one small district.
import random { Rng }
import ./words { WordList, changes_one_letter, have_same_length }

const district_size = 24

// If a district took all of a word's neighbors, then in a rich list its journeys would be one step.
const max_branches = 3

const max_steps = 5  // Every journey can be made in this many steps.

// Every word is listed, and each is one letter from the one before it.
pub spec fn is_ladder(word_list: WordList, ladder: [Text]) -> Bool {
  (every word in ladder { word_list.has(word) })
    and every at in 1..ladder.size { changes_one_letter(ladder[at - 1], ladder[at]) }
}

// `ladder` is one way to make the journey. Players may take any other.
pub type Journey { ladder: List<Text> } where ladder.size >= 2
  claim @ladder[0] != @ladder[@ladder.size - 1]
  claim have_same_length(@ladder[0], @ladder[@ladder.size - 1])
  claim @ladder.size - 1 <= 5

pub fn Journey.start(self) -> Str { @ladder[0] }

pub fn Journey.destination(self) -> Str { @ladder[@ladder.size - 1] }

pub spec fn Journey.can_be_made(self, word_list: WordList) -> Bool { is_ladder(word_list, @ladder) }

// Two or more words that are connected by steps among themselves.
pub type District { pub readonly word_list: Frozen<WordList>, pub readonly words: List<Text> }
  claim every word in @words { @word_list.has(word) }
  claim not @words.is_empty()
  claim every word in @words {
    any other in @words { changes_one_letter(word, other) }
  }

// Grows a district outward from a random word.
pub fn District.choose(word_list: Frozen<WordList>, edit rng: Rng) -> District {
  claim never panics
  claim terminates
  claim identical(result.word_list, word_list)

  var chosen: List<Text> = [word_list.random_word(district_size, edit rng)], done = 0
  while done < chosen.size < district_size {
    invariant every word in chosen { word_list.has(word) }
    invariant every at in 1..chosen.size {
      any from in 0..at { changes_one_letter(chosen[at], chosen[from]) }
    }

    invariant if chosen.size == 1 {
      done == 0 and any other in word_list.spellings { changes_one_letter(chosen[0], other) }
    } else {
      changes_one_letter(chosen[0], chosen[1])
    }

    decreases district_size - done

    chosen.extend(branches(word_list, chosen, chosen[done], edit rng))
    done += 1
  }

  District { word_list, words: chosen.first_items(district_size) }
}

// Chooses a few of the words next to `word` that aren't in `chosen`.
fn branches(word_list: WordList, chosen: [Text], word: Str, edit rng: Rng) -> List<Text> {
  require word_list.has(word)
  claim never panics
  claim every branch in result {
    word_list.has(branch) and changes_one_letter(word, branch) and changes_one_letter(branch, word)
  }

  claim if result.is_empty() {
    every other in word_list.spellings { chosen.has(other) or not changes_one_letter(word, other) }
  }

  var fresh = word_list.neighbors(word).filter(other => not chosen.has(other))
  rng.shuffle(edit fresh)
  fresh.first_items(max_branches)
}

// Deals a journey whose ends have as few letters in common as can be, so that all are about as
// hard. If it can, it starts on a word that isn't `occupied`, and of those, on one that isn't
// `used`.
pub fn District.deal(self, occupied: [Text], used: [Text], edit rng: Rng) -> Journey {
  claim never panics
  claim terminates
  claim result.can_be_made(@word_list)
  claim if any word in @words { not occupied.has(word) } { not occupied.has(result.start()) }

  var starts = avoiding(avoiding(@words, occupied), used)
  rng.shuffle(edit starts)

  var journeys = List<Journey>()
  for at, start in starts.first_items(3) {
    invariant at == 0 or not journeys.is_empty()
    invariant every journey in journeys {
      journey.can_be_made(@word_list) and starts.has(journey.start())
    }

    journeys.append(@journeys_from(start))
  }

  rng.shuffle(edit journeys)
  journeys.max_by(journey => journey.difficulty()) else panic("a district's words are connected")
}

// Leaves out the words in `taken`, unless that would leave none.
fn avoiding(choices: [Text], taken: [Text]) -> List<Text> {
  claim never panics
  claim terminates
  claim result.is_empty() == choices.is_empty()
  claim every word in result { choices.has(word) }
  claim if any word in choices { not taken.has(word) } {
    every word in result { not taken.has(word) }
  }

  free = choices.filter(word => not taken.has(word))
  if free.is_empty() { choices } else { free }
}

fn Journey.difficulty(self) -> Int {
  words.count_changes(@start(), @destination()) else panic("a step keeps a word's length")
}

// Returns a journey to each other word that's within `max_steps`, by a breadth-first search.
fn District.journeys_from(self, start: Text) -> List<Journey> {
  proved require @words.has(start)
  claim never panics
  claim terminates
  claim not result.is_empty()
  claim every journey in result { journey.can_be_made(@word_list) and journey.start() == start }

  var ladders: List<List<Text>> = [[start]], seen = Set.of([start]), done = 0
  while done < ladders.size and ladders[done].size <= max_steps {
    invariant are_ladders_from(start, ladders, @word_list) and seen.has(start)
    invariant ladders.size >= 2 or (done == 0 and every word in seen { word == start })
    invariant ladders.size + @words.count(word => not seen.has(word)) <= 1 + @words.size
    decreases 1 + @words.size - done

    ladder = ladders[done]
    for at, word in @words {
      invariant are_ladders_from(start, ladders, @word_list) and seen.has(start)
      invariant ladders.size + @words.count(word => not seen.has(word)) <= 1 + @words.size
      invariant ladders.size >= 2
        or ((every each in seen { each == start })
          and every other in @words[..at] { not changes_one_letter(start, other) })

      if words.is_one_letter_apart(ladder[ladder.size - 1], word) and seen.add(word) {
        ladders.push(ladder + [word])
      }
    }

    done += 1
  }

  ladders[1..].map(ladder => Journey { ladder })
}

// The first is just `start`, and each of the others could be a journey from there.
spec fn are_ladders_from(start: Str, ladders: [List<Text>], word_list: WordList) -> Bool {
  ladders.size >= 1 and every at, ladder in ladders {
    1 <= ladder.size <= max_steps + 1
      and is_ladder(word_list, ladder)
      and ladder[0] == start
      and have_same_length(start, ladder[ladder.size - 1])
      and (ladder[ladder.size - 1] == start) == (at == 0)
      and (ladder.size == 1) == (at == 0)
  }
}
