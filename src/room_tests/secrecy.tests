// Nobody is told anything of another player's destination.
import ../race { Race, with_last_goal_of, with_other_secret, with_secret_of }
import ../room { Game }
import ../words { WordList }
import ./drawn { Act, Actor, Event, Script, after_event, cast, play }

fn is_price_list(line: Str) -> Bool {
  line.starts_with("  ") and line.contains(":") and not line.contains(", spent ")
}

// The listed words in some text, but for its price lists, which have every step from a word.
fn words_named(word_list: WordList, text: Str) -> List<Text> {
  lines = text.lines().filter(line => not is_price_list(line))
  tokens = lines.join(" ").words().map(token => copy token.trim_chars(ascii_set(".,:!")))
  tokens.filter(token => word_list.has(token))
}

// A log names where each journey began, and where it was bound unless someone else gave it up.
fn words_in_log(race: Race, whose: Str, reader: Str) -> List<Text> {
  player = race.players.first_where(each => each.name == whose) else return []
  is_own = whose == reader and not player.has_left
  var named = List<Text>()
  for entry in player.log.value {
    named.push(entry.start)
    if entry.goal is some(goal) and (is_own or not entry.is_passed) { named.push(goal.destination) }
  }

  named
}

// The words that anyone may hear of: where players stand or just stood, and a finisher's route.
fn public_words(before: Game, race: Race) -> List<Text> {
  var public = race.players.map(player => player.trip.at)
  for seat, was in before.race()?.players else [] {
    public.push(was.trip.at)
    if race.players[seat].arrivals > was.arrivals { public.extend(was.trip.cheapest.words) }
  }

  public
}

type Allowed = exactly(List<Text>) | any_of(List<Text>)

// The words that an event may name to `reader`, where `race` is the race after it. Only the
// reader's own command can add to what they know, so each command has to say here what it adds.
fn allowed_words(before: Game, event: Event, race: Race, reader: Text) -> Allowed {
  seat = race.seat_of(reader)
  var known = public_words(before, race)
  if seat is some(own) { known.push(race.players[own].trip.journey.destination()) }
  :types(typist, command) = event else return :any_of(known)
  if typist != reader { return :any_of(known) }

  match (command, seat) {
    (:look(some(word)), _) => :any_of(known + [word])
    (:hint, some(own)) => :exactly([race.best_route(own).words[1]])
    (:pass, some(own)) => :any_of(known + before.players()[own].trip.cheapest.words)
    (:log(some(whose)), _) => :exactly(words_in_log(race, whose, reader))
    (:log(none), some(_)) => :exactly(words_in_log(race, reader, reader))
    (:hint | :pass | :log(none), none) => :exactly([])
    (:step(_) | :look(none) | :scores | :start | :help | :quit, _) => :any_of(known)
  }
}

// This sees a destination that's named as it's dealt, which `expect_no_leak` can't.
fn expect_no_destination_named(before: Game, event: Event) {
  if before.room.is_race_over(Clock.monotonic()) { return }
  var after = after_event(before, event)
  race = copy after.race() else return
  for name in cast {
    named = words_named(before.setup.word_list, after.hear(name))
    match allowed_words(before, event, race, name) {
      :exactly(wanted) => expect named == wanted
      :any_of(allowed) => expect named.all(word => allowed.has(word))
    }
  }
}

test "nobody is told a word unless it's been reached, or it's their own destination" (
  script: Script,
  seed: u8,
) {
  play(script, seed, (game, event) => expect_no_destination_named(game, event))
}

// Has the event happen again in a twin of the game, where one player is bound for somewhere else.
// Everyone else has to be told exactly the same, unless that player arrives or the race ends.
fn expect_no_leak(before: Game, event: Event, choice: Int) {
  race = before.race() else return
  if before.room.is_race_over(Clock.monotonic()) { return }
  after = after_event(before, event)
  for seat, player in race.players {
    var twin = copy before
    twin.set_race(with_other_secret(race, seat, choice))
    twin = after_event(twin, event)
    (some(real_race), some(twin_race)) = (after.race(), twin.race()) else continue
    if [real_race, twin_race].any(each => each.players[seat].arrivals > player.arrivals) {
      continue
    }

    // Whoever takes the name of a player who has left isn't that player.
    outsiders = cast.filter(name => player.has_left or name != player.name)
    expect after.mail.envelopes.filter(envelope => outsiders.has(envelope.to))
      == twin.mail.envelopes.filter(envelope => outsiders.has(envelope.to))

    for name in outsiders {
      expect after.log(name, player.name) == twin.log(name, player.name)
    }

    // A pass leaves no trace of the journey that was given up, but for its goal in the log.
    has_passed = real_race.players[seat].passes_left < player.passes_left
    restored = if has_passed {
      with_last_goal_of(twin_race, seat, player.trip)
    } else {
      with_secret_of(twin_race, seat, player.trip)
    }

    expect restored.players == real_race.players
  }
}

test "what a player is told doesn't depend on anyone else's destination" (
  script: Script,
  seed: u8,
  choice: u8,
) {
  play(script, seed, (game, event) => expect_no_leak(game, event, choice))
}

test "no command leaks a destination, once players have finished journeys, left and come back" {
  var script: List<(Actor, Act)> = [
    (0, :finish),
    (1, :finish),
    (1, :finish),
    (2, :wander(0)),
    (3, :pass),
    (3, :leave),
    (3, :look),
  ]
  asker: Actor = each(0, 3, 4)  // a player, one who has left, and one who was never in the race
  for word in 0..27 { script.push((asker, :look_at(u8(word)))) }

  for act in [Act.hint, :hint, :pass, :pass, :pass] { script.push((asker, act)) }

  for whose in 0..=4 { script.push((asker, :log(Actor(whose)))) }

  for act in [Act.look, :scores, :log(none), :start, :help, :mistype, :wait, :wander(1), :leave] {
    script.push((asker, act))
  }

  play(script, 1, (game, event) => {
    expect_no_destination_named(game, event)
    expect_no_leak(game, event, 0)
  })
}
