import ./samples { Drawn, five_words_and, list_of }

test "any list with a step in it gives journeys between two different words" (
  drawn: List<Drawn>,
  taken: List<Drawn>,
  seed: u8,
) {
  word_list = Frozen.of(list_of(drawn))
  var rng = random.new(seed)
  journey = District.choose(word_list, edit rng).deal(taken.map(word => word.spell()), [], edit rng)
  expect journey.start() != journey.destination()
  expect journey.ladder.size - 1 <= max_steps
  expect journey.ladder.all(word => word_list.has(word))
}

test "journeys are on the largest island of a small list, and avoid the starts that are taken" {
  word_list = Frozen.of(words.parse(five_words_and("at\nit\nquiz")))
  var rng = random.new(each(0..20))
  journey = District.choose(word_list, edit rng).deal(["cord", "card"], ["ward", "warm"], edit rng)
  expect journey.start() == "cold" and journey.destination() == "warm"
}

test "two words are enough, even when both are taken" {
  var rng = random.new(each(0..5))
  district = District.choose(Frozen.of(words.parse("at\nit\nquiz")), edit rng)
  expect district.deal(["at", "it"], ["at", "it"], edit rng).ladder.sorted() == ["at", "it"]
}

test "journeys aren't trivial in a list where every word has dozens of neighbors" {
  letters = "abcdefghijklmnop".char_list()
  all = letters.flat_map(a => letters.flat_map(b => letters.map(c => "{a}{b}{c}\n")))
  word_list = Frozen.of(words.parse(all.join("")))
  for seed in 0..50 {
    var rng = random.new(seed)
    expect District.choose(word_list, edit rng).deal([], [], edit rng).difficulty() == 3
  }
}

const sample_list: [u8] = embed "../words.txt"

test "the list that comes with the game deals journeys that change at least three letters, mostly" {
  word_list = Frozen.of(words.parse(sample_list.utf8_lossy()))
  var rng = random.new(1), long_journeys = 0
  for _ in 0..200 {
    journey = District.choose(word_list, edit rng).deal([], [], edit rng)
    if journey.difficulty() >= 3 { long_journeys += 1 }
  }

  expect long_journeys >= 190
}

// Every journey that could be dealt from `start`, however easy.
pub fn all_from(district: District, start: Text) -> List<Journey> { district.journeys_from(start) }
