// Deals journeys. Across a whole word list two players would seldom meet, and nobody would pay a
// toll, so all of a race's journeys begin and end in one small district.
import random { Rng }
import ./words { WordList, changes_one_letter }

const district_size = 24

// If a district took all of a word's neighbors, then in a rich list its journeys would be one step.
const max_branches = 3

const max_steps = 5  // Every journey can be made in this many steps.

// Every word is listed, and each is one letter from the one before it.
pub spec fn is_ladder(word_list: WordList, ladder: [Text]) -> Bool {
  (every word in ladder { word_list.has(word) })
    and every at in 1..ladder.size { changes_one_letter(ladder[at - 1], ladder[at]) }
}

// `ladder` is one way to make the journey. Players may take any other.
pub type Journey { ladder: List<Text> } where ladder.size >= 2

pub fn Journey.start(self) -> Str { @ladder[0] }

pub fn Journey.destination(self) -> Str { @ladder[@ladder.size - 1] }

pub spec fn Journey.can_be_made(self, word_list: WordList) -> Bool { is_ladder(word_list, @ladder) }

// Two or more words that are connected by steps among themselves.
pub type District { pub readonly word_list: Frozen<WordList>, words: List<Text> }
  claim every word in @words { @word_list.has(word) }

// Grows a district outward from a random word.
pub fn District.choose(word_list: Frozen<WordList>, edit rng: Rng) -> District {
  claim identical(result.word_list, word_list)

  var chosen: List<Text> = [word_list.random_word(district_size, edit rng)], done = 0
  while done < chosen.size < district_size {
    var fresh = word_list.neighbors(chosen[done]).filter(word => not chosen.has(word))
    rng.shuffle(edit fresh)
    chosen.extend(fresh.first_items(max_branches))
    done += 1
  }

  District { word_list, words: chosen.first_items(district_size) }
}

// Deals a journey whose ends have as few letters in common as can be, so that all are about as
// hard. It avoids the starts in `taken` if there's any other.
pub fn District.deal(self, taken: [Text], edit rng: Rng) -> Journey {
  claim result.can_be_made(@word_list)

  free = @words.filter(word => not taken.has(word))
  var starts = if free.is_empty() { @words } else { free }
  rng.shuffle(edit starts)

  var journeys = List<Journey>()
  for start in starts.first_items(3) { journeys.append(@journeys_from(start)) }

  rng.shuffle(edit journeys)
  journeys.max_by(journey => journey.difficulty()) else panic("a district's words are connected")
}

fn Journey.difficulty(self) -> Int {
  words.count_changes(@start(), @destination()) else panic("a step keeps a word's length")
}

// Returns a journey to each other word that's within `max_steps`, by a breadth-first search.
fn District.journeys_from(self, start: Text) -> List<Journey> {
  proved require @word_list.has(start)
  claim every journey in result { journey.can_be_made(@word_list) }

  var ladders: List<List<Text>> = [[start]], seen = Set.of([start]), done = 0
  while done < ladders.size and ladders[done].size <= max_steps {
    invariant every ladder in ladders { is_ladder(@word_list, ladder) }

    ladder = ladders[done]
    for word in @words {
      if words.is_one_letter_apart(ladder[ladder.size - 1], word) and seen.add(word) {
        ladders.push(ladder + [word])
      }
    }

    done += 1
  }

  ladders[1..].map(ladder => Journey { ladder })
}
