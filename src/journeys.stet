// Deals journeys. Across a whole word list two players would seldom meet, and nobody would pay a
// toll, so all of a race's journeys begin and end in one small district.
import random { Rng }
import ./words { WordList, changes_one_letter }

const district_size = 24
const max_steps = 5  // Every journey can be made in this many steps.

// Every word is listed, and each is one letter from the one before it.
pub spec fn is_ladder(word_list: WordList, ladder: [Text]) -> Bool {
  (every word in ladder { word_list.has(word) })
    and every at in 1..ladder.size { changes_one_letter(ladder[at - 1], ladder[at]) }
}

// `ladder` is one way to make the journey. Players may take any other.
pub type Journey { ladder: List<Text> } where ladder.size >= 2

pub fn Journey.start(self) -> Str { @ladder[0] }

pub fn Journey.destination(self) -> Str { @ladder[@ladder.size - 1] }

pub spec fn Journey.can_be_made(self, word_list: WordList) -> Bool { is_ladder(word_list, @ladder) }

// Two or more words that are connected by steps among themselves.
pub type District { pub readonly word_list: Frozen<WordList>, words: List<Text> }
  claim every word in @words { @word_list.has(word) }

// Chooses the words that are nearest to a random one. That one is on an island of words that's
// large enough to fill the district, or else on the largest that the list has.
pub fn District.choose(word_list: Frozen<WordList>, edit rng: Rng) -> District {
  claim identical(result.word_list, word_list)

  islands = word_list.steps.connected_components().to_lists()
  largest = islands.map(island => island.size).max() else panic("a list has words")
  centers = islands.filter(island => island.size >= min(district_size, largest)).join([])
  center = rng.choice(centers) else panic("the largest island is large enough")

  // allow(slow-guard): it checks a list of one.
  nearest = word_list.steps.reachable([center]).first_items(district_size)
  District { word_list, words: nearest.map(number => word_list.spellings[number]) }
}

// Deals a journey whose ends have as few letters in common as can be, so that all are about as
// hard. It avoids the starts in `taken` if there's any other.
pub fn District.deal(self, taken: [Text], edit rng: Rng) -> Journey {
  claim result.can_be_made(@word_list)

  free = @words.filter(word => not taken.has(word))
  var starts = if free.is_empty() { @words } else { free }
  rng.shuffle(edit starts)

  var journeys = List<Journey>()
  for start in starts.first_items(3) { journeys.append(@journeys_from(start)) }

  rng.shuffle(edit journeys)
  journeys.max_by(journey => journey.difficulty()) else panic("a district's words are connected")
}

fn Journey.difficulty(self) -> Int {
  words.count_changes(@start(), @destination()) else panic("a step keeps a word's length")
}

// Returns a journey to each other word that's within `max_steps`, by a breadth-first search.
fn District.journeys_from(self, start: Text) -> List<Journey> {
  proved require @word_list.has(start)
  claim every journey in result { journey.can_be_made(@word_list) }

  var ladders: List<List<Text>> = [[start]], seen = Set.of([start]), done = 0
  while done < ladders.size and ladders[done].size <= max_steps {
    invariant every ladder in ladders { is_ladder(@word_list, ladder) }

    ladder = ladders[done]
    for word in @words {
      invariant every each in ladders { is_ladder(@word_list, each) }

      if words.is_one_letter_apart(ladder[ladder.size - 1], word) and seen.add(word) {
        ladders.push(ladder + [word])
      }
    }

    done += 1
  }

  ladders[1..].map(ladder => Journey { ladder })
}
