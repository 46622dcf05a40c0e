// What the proofs in secrecy.stet need along the way. Nothing calls this code.
part of room

import ./dealing { places_of }

proof fn boards_are_the_same(a: Race, b: Race, viewer: Str, name: Str, now: MonotonicTime) {
  require races_look_alike(a, b, viewer)
  claim identical(a.board(), b.board())
  claim a.ending(now) == b.ending(now) and a.seat_of(name) == b.seat_of(name)
}

data Attempt { race: Race, outcome: Outcome }

// `try_step`, in a form that a claim can name.
fn attempt(race: Race, seat: Seat, word: Text, rng: Rng) -> Attempt {
  var after = copy race, luck = copy rng
  outcome = try_step(edit after, seat, word, edit luck)
  Attempt { race: after, outcome }
}

// The room's race has become `next` and just `envelopes` were added, unless that ended the race.
spec fn has_stepped(
  before: Room,
  after: Room,
  next: Race,
  sent: [Envelope],
  mail: Mail,
  envelopes: [Envelope],
  now: MonotonicTime,
) -> Bool {
  if next.ending(now) is not none { return identical(after, Room { ..before, race: none }) }
  identical(after, Room { ..before, race: next }) and mail.envelopes == sent + envelopes
}

// The same step has the same outcome in two races that look alike.
fn try_in_both(
  a: Race,
  b: Race,
  viewer: Str,
  name: Str,
  seat: Seat,
  word: Text,
  now: MonotonicTime,
  rng_a: Rng,
  rng_b: Rng,
) -> (Attempt, Attempt) {
  proved require races_look_alike(a, b, viewer)
    and a.seat_of(name) == seat
    and arrive_alike(a, b, name, word)
  claim attempt(a, seat, word, rng_a) returns _
    and identical(attempt(a, seat, word, rng_a), result.0)
  claim attempt(b, seat, word, rng_b) returns _
    and identical(attempt(b, seat, word, rng_b), result.1)
  claim identical(result.0.outcome, result.1.outcome)
  claim result.0.race.ending(now) == result.1.race.ending(now)
  claim seat < result.0.race.players.size and not result.0.race.players[seat].has_left
  claim if identical(rng_a, rng_b) { races_look_alike(result.0.race, result.1.race, viewer) }

  prove a.places_after(seat, word) == b.places_after(seat, word)
  x = attempt(a, seat, word, rng_a)
  y = attempt(b, seat, word, rng_b)
  prove identical(x.outcome, y.outcome)
  prove identical(x.race.roads, y.race.roads)

  // The logs are the slow part of the next step.
  prove logs_look_alike(x.race.players[seat].log.value, y.race.players[seat].log.value)
  prove if identical(rng_a, rng_b) {
    players_look_alike(x.race.players[seat], y.race.players[seat], viewer)
  }

  prove every other in 0..a.players.size {
    other == seat or players_look_alike(x.race.players[other], y.race.players[other], viewer)
  }

  // How a race ends depends only on these.
  prove every each in 0..a.players.size {
    x.race.players[each].arrivals == y.race.players[each].arrivals
      and x.race.players[each].has_left == y.race.players[each].has_left
  }

  (x, y)
}

// And if they look alike afterward, the viewer gets the same report of it.
fn report_in_both(
  a: Race,
  b: Race,
  viewer: Str,
  names: [Text],
  seat: Seat,
  outcome: Outcome,
  now: MonotonicTime,
) -> (List<Envelope>, List<Envelope>) {
  proved require seat < a.players.size and not a.players[seat].has_left
  claim report(a, names, seat, outcome, now) returns _
    and report(a, names, seat, outcome, now) == result.0
  claim report(b, names, seat, outcome, now) returns _
    and report(b, names, seat, outcome, now) == result.1
  claim if races_look_alike(a, b, viewer) { read_alike(result.0, result.1, viewer) }

  prove if races_look_alike(a, b, viewer) {
    identical(a.board(), b.board()) and a.ending(now) == b.ending(now)
  } by {
    boards_are_the_same(a, b, viewer, viewer, now)
  }

  (report(a, names, seat, outcome, now), report(b, names, seat, outcome, now))
}

data PassAttempt { race: Race, given_up: Trip? }

// `Race.pass`, in a form that a claim can name.
fn attempt_pass(race: Race, seat: Seat, rng: Rng) -> PassAttempt {
  var after = copy race, luck = copy rng
  given_up = after.pass(seat, edit luck)
  PassAttempt { race: after, given_up }
}

// Two passes are both refused or both made, and the viewer's own gives up the same trip in both.
spec fn pass_alike(a: PassAttempt, b: PassAttempt, viewer: Str, seat: Seat) -> Bool {
  seat < a.race.players.size
    and not a.race.players[seat].has_left
    and (a.given_up is none) == (b.given_up is none)
    and (a.race.players[seat].name != viewer or identical(a.given_up, b.given_up))
}

fn pass_in_both(
  a: Race,
  b: Race,
  viewer: Str,
  seat: Seat,
  rng_a: Rng,
  rng_b: Rng,
) -> (PassAttempt, PassAttempt) {
  proved require races_look_alike(a, b, viewer)
    and seat < a.players.size
    and not a.players[seat].has_left
  claim attempt_pass(a, seat, rng_a) returns _ and identical(attempt_pass(a, seat, rng_a), result.0)
  claim attempt_pass(b, seat, rng_b) returns _ and identical(attempt_pass(b, seat, rng_b), result.1)
  claim pass_alike(result.0, result.1, viewer, seat)
  claim if identical(rng_a, rng_b) { races_look_alike(result.0.race, result.1.race, viewer) }

  prove places_of(a.players) == places_of(b.players)
  prove a.players[seat].passes_left == b.players[seat].passes_left
  x = attempt_pass(a, seat, rng_a)
  y = attempt_pass(b, seat, rng_b)
  prove logs_look_alike(x.race.players[seat].log.value, y.race.players[seat].log.value)
  (x, y)
}

// If the races look alike afterward, the viewer gets the same report of the pass.
fn report_pass_in_both(
  a: PassAttempt,
  b: PassAttempt,
  viewer: Str,
  names: [Text],
  seat: Seat,
) -> (List<Envelope>, List<Envelope>) {
  proved require pass_alike(a, b, viewer, seat)
  claim report_pass(a.race, names, seat, a.given_up) returns _
    and report_pass(a.race, names, seat, a.given_up) == result.0
  claim report_pass(b.race, names, seat, b.given_up) returns _
    and report_pass(b.race, names, seat, b.given_up) == result.1
  claim if races_look_alike(a.race, b.race, viewer) { read_alike(result.0, result.1, viewer) }

  prove if races_look_alike(a.race, b.race, viewer) { identical(a.race.board(), b.race.board()) }
  (report_pass(a.race, names, seat, a.given_up), report_pass(b.race, names, seat, b.given_up))
}
