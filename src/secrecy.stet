// Proves that nobody is told anything that depends on another player's destination, until that
// player reaches it or the race is over. Nothing calls this code.
//
// Each proof has the same thing happen in two rooms that look alike to a viewer, though everyone
// else may be bound for different words. The viewer has to be told exactly the same, and the rooms
// have to look alike afterward, so the proofs cover any series of events.
part of room

spec fn races_look_alike(a: Race, b: Race, viewer: Str) -> Bool {
  identical((a.district, a.roads, a.limits), (b.district, b.roads, b.limits))
    and a.players.size == b.players.size
    and every seat in 0..a.players.size {
      players_look_alike(a.players[seat], b.players[seat], viewer)
    }
}

// Someone who takes the name of a player who has left isn't that player.
spec fn players_look_alike(a: Player, b: Player, viewer: Str) -> Bool {
  if a.name == viewer and not a.has_left { return identical(a, b) }
  a.trip.journey.start() == b.trip.journey.start()
    and logs_look_alike(a.log.value, b.log.value)
    and identical(a, Player {
      ..b,
      log: a.log,
      trip: Trip { ..b.trip, journey: a.trip.journey, cheapest: a.trip.cheapest },
    })
}

// The journeys that were given up may have been bound for different words.
spec fn logs_look_alike(a: [LogEntry], b: [LogEntry]) -> Bool {
  a.size == b.size and every at in 0..a.size {
    a[at] == if b[at].is_passed { LogEntry { ..b[at], goal: a[at].goal } } else { b[at] }
  }
}

spec fn look_alike(a: Room, b: Room, viewer: Str) -> Bool {
  identical(Room { ..a, race: none }, Room { ..b, race: none }) and match (a.race, b.race) {
    (some(in_a), some(in_b)) => races_look_alike(in_a, in_b, viewer)
    (none, none) => true
    else => false
  }
}

spec fn read_alike(a: [Envelope], b: [Envelope], viewer: Str) -> Bool {
  a.size == b.size and every at in 0..a.size {
    a[at].to == b[at].to and (a[at].to != viewer or a[at].text == b[at].text)
  }
}

pub fn joining_leaks_nothing(edit a: Room, edit b: Room, viewer: Str, name: Str) -> ProofOnly<Bool>
    fails nothing {
  proved require look_alike(a, b, viewer)
  claim result

  var mail_a = Mail {}
  var mail_b = Mail {}
  var refusal_a: JoinRefusal? = none
  var refusal_b: JoinRefusal? = none
  a.join(edit mail_a, name) catch refusal { refusal_a = refusal }
  b.join(edit mail_b, name) catch refusal { refusal_b = refusal }
  proof_only(
    refusal_a == refusal_b
      and read_alike(mail_a.envelopes, mail_b.envelopes, viewer)
      and look_alike(a, b, viewer)
  )
}

pub fn leaving_leaks_nothing(
  edit a: Room,
  edit b: Room,
  viewer: Str,
  name: Str,
  now: MonotonicTime,
) -> ProofOnly<Bool> fails nothing {
  proved require look_alike(a, b, viewer)
  claim result

  if a.race is some(x) and b.race is some(y) {
    proof boards_are_the_same(x, y, viewer, name, now)
    if x.seat_of(name) is some(seat) {
      var left_x = copy x, left_y = copy y
      left_x.leave(seat)
      left_y.leave(seat)
      proof boards_are_the_same(left_x, left_y, viewer, name, now)
    }
  }

  was_racing = a.race is not none
  var mail_a = Mail {}, mail_b = Mail {}
  a.leave(edit mail_a, name, now)
  b.leave(edit mail_b, name, now)
  is_over = was_racing and a.race is none
  prove (a.race is none) == (b.race is none)
  proof_only(
    look_alike(a, b, viewer) and (is_over or read_alike(mail_a.envelopes, mail_b.envelopes, viewer))
  )
}

// This has every command but a step, a hint, a pass, and a /start that could begin a race.
pub fn asking_leaks_nothing(
  edit a: Room,
  edit b: Room,
  viewer: Str,
  setup: Setup,
  name: Str,
  command: Command,
  now: MonotonicTime,
  rng: Rng,
) -> ProofOnly<Bool> fails nothing {
  proved require look_alike(a, b, viewer)
  proved require not a.is_race_over(now)
  proved require command is not :step(_) | :hint | :pass
  proved require command is not :start or a.race is not none
  claim result

  if a.race is some(x) and b.race is some(y) {
    proof boards_are_the_same(x, y, viewer, name, now)
    prove every seat in 0..x.players.size {
      x.players[seat].public_log() == y.players[seat].public_log()
    }
  }

  prove if command is :log(whose) { a.log(viewer, whose) == b.log(viewer, whose) }
  var mail_a = Mail {}, mail_b = Mail {}, rng_a = copy rng, rng_b = copy rng
  a.run(edit mail_a, setup, name, command, now, edit rng_a)
  b.run(edit mail_b, setup, name, command, now, edit rng_b)
  prove mail_a.envelopes.size == 1 and mail_a.envelopes[0].to == name
  prove mail_b.envelopes.size == 1 and mail_b.envelopes[0].to == name
  prove if name == viewer and command is :log(whose) {
    mail_a.envelopes[0].text == (old a).log(viewer, whose)
      and mail_b.envelopes[0].text == (old b).log(viewer, whose)
  }

  // The one reply is made from the board, the logs or the viewer's own journey.
  prove if name == viewer { mail_a.envelopes[0].text == mail_b.envelopes[0].text } by {
    cases command
  }

  proof_only(look_alike(a, b, viewer) and read_alike(mail_a.envelopes, mail_b.envelopes, viewer))
}

pub fn hinting_leaks_nothing(
  edit a: Room,
  edit b: Room,
  viewer: Str,
  setup: Setup,
  name: Str,
  now: MonotonicTime,
  rng: Rng,
) -> ProofOnly<Bool> fails nothing {
  proved require look_alike(a, b, viewer) and not a.is_race_over(now)
  claim result

  if a.race is some(x) and b.race is some(y) {
    proof boards_are_the_same(x, y, viewer, name, now)
  }

  var mail_a = Mail {}, mail_b = Mail {}, rng_a = copy rng, rng_b = copy rng
  a.run(edit mail_a, setup, name, :hint, now, edit rng_a)
  b.run(edit mail_b, setup, name, :hint, now, edit rng_b)
  prove mail_a.envelopes.size == mail_b.envelopes.size
  prove look_alike(a, b, viewer)
  prove every at, envelope in mail_a.envelopes { envelope.to == mail_b.envelopes[at].to }
  prove if name == viewer
      and (old a).race is some(was)
      and was.seat_of(name) is some(seat)
      and a.race is some(x)
      and b.race is some(y) {
    identical(x.players[seat], y.players[seat]) and x.best_route(seat) == y.best_route(seat)
  }

  prove if name == viewer { mail_a.envelopes == mail_b.envelopes }
  proof_only(look_alike(a, b, viewer) and read_alike(mail_a.envelopes, mail_b.envelopes, viewer))
}

// As with a finisher's, a passer's fresh journey looks alike in both rooms if the luck is the same.
pub fn passing_leaks_nothing(
  edit a: Room,
  edit b: Room,
  viewer: Str,
  setup: Setup,
  name: Str,
  now: MonotonicTime,
  edit rng_a: Rng,
  edit rng_b: Rng,
) -> ProofOnly<Bool> fails nothing {
  proved require look_alike(a, b, viewer) and not a.is_race_over(now)
  claim result

  spec is_same_luck = identical(rng_a, rng_b)
  var mail_a = Mail {}, mail_b = Mail {}
  if a.race is some(x) and b.race is some(y) {
    proof boards_are_the_same(x, y, viewer, name, now)
    if x.seat_of(name) is some(seat) {
      (pass_x, pass_y) = pass_in_both(x, y, viewer, seat, rng_a, rng_b)
      _ = report_pass_in_both(pass_x, pass_y, viewer, a.names, seat)
    }
  }

  a.run(edit mail_a, setup, name, :pass, now, edit rng_a)
  b.run(edit mail_b, setup, name, :pass, now, edit rng_b)
  proof_only(
    if look_alike(a, b, viewer) {
      read_alike(mail_a.envelopes, mail_b.envelopes, viewer)
    } else {
      not is_same_luck
    }
  )
}

// The end of a race shows the journeys that players were then on, but nothing from their logs,
// which is all that's left of a journey that they gave up.
pub proof fn ending_ignores_logs(a: Race, b: Race, ending: Ending) {
  require identical((a.district, a.roads, a.limits), (b.district, b.roads, b.limits))
  require a.players.size == b.players.size and every seat, player in a.players {
    identical(player, Player { ..b.players[seat], log: player.log })
  }

  require ending is not :finished(seat) or seat < a.players.size
  claim messages.ended(a, ending) == messages.ended(b, ending)

  prove identical(a.board(), b.board())
}

// Two deals may give the others different destinations, and still look alike.
pub fn starting_leaks_nothing(
  room: Room,
  viewer: Str,
  setup: Setup,
  name: Str,
  now: MonotonicTime,
  edit rng_a: Rng,
  edit rng_b: Rng,
) -> ProofOnly<Bool> fails nothing {
  proved require room.race is none
  claim result

  var a = copy room, b = copy room, mail_a = Mail {}, mail_b = Mail {}
  a.run(edit mail_a, setup, name, :start, now, edit rng_a)
  b.run(edit mail_b, setup, name, :start, now, edit rng_b)
  if a.race is some(x) and b.race is some(y) {
    prove if races_look_alike(x, y, viewer) { identical(x.board(), y.board()) }
    prove every seat in 0..x.players.size {
      if races_look_alike(x, y, viewer) and x.players[seat].name == viewer {
        journey_envelope(x, seat) == journey_envelope(y, seat)
      }
    }
  }

  prove mail_a.envelopes.size == mail_b.envelopes.size
  proof_only(not look_alike(a, b, viewer) or read_alike(mail_a.envelopes, mail_b.envelopes, viewer))
}

// A step that reaches a destination makes that journey public, so it has to be the same in both.
spec fn arrive_alike(a: Race, b: Race, name: Str, word: Str) -> Bool {
  seat = a.seat_of(name) else return true
  seat < b.players.size
    and (identical(a.players[seat], b.players[seat])
      or not changes_one_letter(a.players[seat].trip.at, word)
      or (word != a.players[seat].trip.journey.destination()
        and word != b.players[seat].trip.journey.destination()))
}

pub fn stepping_without_a_seat_leaks_nothing(
  edit a: Room,
  edit b: Room,
  viewer: Str,
  setup: Setup,
  name: Str,
  word: Text,
  now: MonotonicTime,
  rng: Rng,
) -> ProofOnly<Bool> fails nothing {
  proved require look_alike(a, b, viewer) and not a.is_race_over(now)
  proved require a.race?.seat_of(name) is none
  claim result

  if a.race is some(x) and b.race is some(y) {
    proof boards_are_the_same(x, y, viewer, name, now)
  }

  var mail_a = Mail {}, mail_b = Mail {}, rng_a = copy rng, rng_b = copy rng
  a.run(edit mail_a, setup, name, :step(word), now, edit rng_a)
  b.run(edit mail_b, setup, name, :step(word), now, edit rng_b)
  proof_only(look_alike(a, b, viewer) and mail_a == mail_b)
}

// With the same luck, a finisher's fresh journey looks alike in both rooms. With different luck it
// may not, but if only its destination differs, the viewer still can't tell.
pub fn stepping_leaks_nothing(
  edit a: Room,
  edit b: Room,
  viewer: Str,
  setup: Setup,
  name: Str,
  word: Text,
  now: MonotonicTime,
  edit rng_a: Rng,
  edit rng_b: Rng,
) -> ProofOnly<Bool> fails nothing {
  proved require look_alike(a, b, viewer) and not a.is_race_over(now)
  proved require a.race?.seat_of(name) is not none
  proved require a.race is some(x) and b.race is some(y) and arrive_alike(x, y, name, word)
  claim result

  spec is_same_luck = identical(rng_a, rng_b)
  x = copy a.race else return proof_only(false)
  y = copy b.race else return proof_only(false)
  seat = x.seat_of(name) else return proof_only(false)
  proof boards_are_the_same(x, y, viewer, name, now)
  (step_x, step_y) = try_in_both(x, y, viewer, name, seat, word, now, rng_a, rng_b)
  (envelopes_x, envelopes_y) =
    report_in_both(step_x.race, step_y.race, viewer, a.names, seat, step_x.outcome, now)

  var mail_a = Mail {}, mail_b = Mail {}
  a.run(edit mail_a, setup, name, :step(word), now, edit rng_a)
  prove has_stepped(old a, a, step_x.race, [], mail_a, envelopes_x, now)
  b.run(edit mail_b, setup, name, :step(word), now, edit rng_b)
  prove has_stepped(old b, b, step_y.race, [], mail_b, envelopes_y, now)
  proof_only(
    if look_alike(a, b, viewer) {
      a.race is none or read_alike(mail_a.envelopes, mail_b.envelopes, viewer)
    } else {
      not is_same_luck
    }
  )
}
