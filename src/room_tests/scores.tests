// A table of scores has each player where they know that they are.
import tasks
import ../room { Mail, bound_for_cold }
import ./drawn { Actor, Script, after_event, cast, play }

test "the closing table has the finisher at the destination that they reached" {
  var game = bound_for_cold(journeys: 1)
  closing = """
      player  coins  journeys  at
      ann        16         1  cold
      bo         10         0  ward
    ann wins!
    """
  expect game.say("ann", "ward\ncard\ncord\ncold").contains("\n{closing}\n")
  expect game.hear(each("bo", "watcher")).contains("\n{closing}\n")
}

test "the closing table has an earlier finisher at the start of their fresh journey" {
  var game = bound_for_cold()
  told = game.say("ann", "ward\ncard\ncord\ncold").cut_text("Your secret journey: ").1
  start = told?.first_bytes(4) else panic("she's dealt another")
  _ = tasks.sleep(90s)
  expect start != "cold"
    and game.say("bo", "/look").contains("\n  ann        16         1  {start}\n")
}

// Goes by the messages alone. `places` has the word that each player last stepped to, or was last
// told that they're at.
fn expect_true_places(edit places: Map<Text, Text>, mail: Mail) {
  for envelope in mail.envelopes {
    for line in envelope.text.lines() {
      match line.words().map(word => copy word.trim_chars(ascii_set(".,"))) {
        ["You're", "at", word, ..] => places[envelope.to] = word
        ["You", "built" | "went", _, ">", word, ..] => places[envelope.to] = word
        ["You", "paid", _, _, "for", _, ">", word] => places[envelope.to] = word
        [name, coins, _, word] if cast.has(name) and coins.to_int() is not none => {
          expect word == "(left)" or places.get(name) == word
        }
        else => {}
      }
    }
  }
}

test "a table of scores has each player where they last stepped to, or were told that they are" (
  script: Script,
  finisher: Actor,
  seed: u8,
) {
  // Each pass gives a fresh journey to finish, so races often end with an arrival.
  sprint: Script = [
    (finisher, :pass),
    (finisher, :finish),
    (finisher, :finish),
    (finisher, :finish),
  ]
  var places = Map<Text, Text>()
  play(script + sprint + script, seed, (game, event) => {
    expect_true_places(edit places, after_event(game, event).mail)
  })
}
