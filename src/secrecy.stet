// Proves that nobody is told anything that depends on another player's destination, until that
// player reaches it or the race is over. Nothing calls this code.
//
// Each proof has the same thing happen in two rooms that look alike to a viewer, though everyone
// else may be bound for different words. The viewer has to be told exactly the same, and the rooms
// have to look alike afterward, so the proofs cover any series of events.
part of room

spec fn races_look_alike(a: Race, b: Race, viewer: Str) -> Bool {
  identical((a.district, a.roads, a.limits), (b.district, b.roads, b.limits))
    and a.players.size == b.players.size
    and every seat in 0..a.players.size {
      players_look_alike(a.players[seat], b.players[seat], viewer)
    }
}

// Someone who takes the name of a player who has left isn't that player.
spec fn players_look_alike(a: Player, b: Player, viewer: Str) -> Bool {
  if a.name == viewer and not a.has_left { return identical(a, b) }
  a.trip.journey.start() == b.trip.journey.start() and identical(a, Player {
    ..b,
    trip: Trip { ..b.trip, journey: a.trip.journey, cheapest: a.trip.cheapest },
  })
}

spec fn look_alike(a: Room, b: Room, viewer: Str) -> Bool {
  identical(Room { ..a, race: none }, Room { ..b, race: none }) and match (a.race, b.race) {
    (some(in_a), some(in_b)) => races_look_alike(in_a, in_b, viewer)
    (none, none) => true
    else => false
  }
}

spec fn read_alike(a: Mail, b: Mail, viewer: Str) -> Bool {
  a.letters.size == b.letters.size and every at in 0..a.letters.size {
    a.letters[at].to == b.letters[at].to
      and (a.letters[at].to != viewer or a.letters[at].text == b.letters[at].text)
  }
}

proof fn boards_are_the_same(a: Room, b: Room, viewer: Str) {
  require look_alike(a, b, viewer)
  claim if a.race is some(in_a) and b.race is some(in_b) { identical(in_a.board(), in_b.board()) }
}

pub fn joining_gives_no_hint(edit a: Room, edit b: Room, viewer: Str, name: Str) -> ProofOnly<Bool>
    fails nothing {
  proved require look_alike(a, b, viewer)
  claim result

  var mail_a = Mail {}
  var mail_b = Mail {}
  var refusal_a: JoinRefusal? = none
  var refusal_b: JoinRefusal? = none
  a.join(edit mail_a, name) catch refusal { refusal_a = refusal }
  b.join(edit mail_b, name) catch refusal { refusal_b = refusal }
  proof_only(
    refusal_a == refusal_b and read_alike(mail_a, mail_b, viewer) and look_alike(a, b, viewer)
  )
}

pub fn leaving_gives_no_hint(
  edit a: Room,
  edit b: Room,
  viewer: Str,
  name: Str,
  now: MonotonicTime,
) -> ProofOnly<Bool> fails nothing {
  proved require look_alike(a, b, viewer)
  claim result

  if a.race is some(x) and b.race is some(y) {
    proof endings_are_the_same(x, y, viewer, name, now)
    if x.seat_of(name) is some(seat) {
      var left_x = copy x, left_y = copy y
      left_x.leave(seat)
      left_y.leave(seat)
      prove races_look_alike(left_x, left_y, viewer)
      proof endings_are_the_same(left_x, left_y, viewer, name, now)
    }
  }

  was_racing = a.race is not none
  var mail_a = Mail {}, mail_b = Mail {}
  a.leave(edit mail_a, name, now)
  b.leave(edit mail_b, name, now)
  is_over = was_racing and a.race is none
  prove (a.race is none) == (b.race is none)
  prove look_alike(a, b, viewer)
  prove is_over or read_alike(mail_a, mail_b, viewer)
  proof_only(look_alike(a, b, viewer) and (is_over or read_alike(mail_a, mail_b, viewer)))
}

pub fn asking_gives_no_hint(
  edit a: Room,
  edit b: Room,
  viewer: Str,
  setup: Setup,
  name: Str,
  command: Command,
  now: MonotonicTime,
  rng: Rng,
) -> ProofOnly<Bool> fails nothing {
  proved require look_alike(a, b, viewer)
  proved require not a.is_race_over(now) and command is not (:step(_) | :start)
  claim result

  proof boards_are_the_same(a, b, viewer)
  var mail_a = Mail {}, mail_b = Mail {}, rng_a = copy rng, rng_b = copy rng
  a.run(edit mail_a, setup, name, command, now, edit rng_a)
  b.run(edit mail_b, setup, name, command, now, edit rng_b)
  proof_only(look_alike(a, b, viewer) and read_alike(mail_a, mail_b, viewer))
}

proof fn endings_are_the_same(a: Race, b: Race, viewer: Str, name: Str, now: MonotonicTime) {
  require races_look_alike(a, b, viewer)
  claim a.ending(now) == b.ending(now) and a.seat_of(name) == b.seat_of(name)
}

pub fn starting_gives_no_hint(
  room: Room,
  viewer: Str,
  setup: Setup,
  name: Str,
  now: MonotonicTime,
  edit rng_a: Rng,
  edit rng_b: Rng,
) -> ProofOnly<Bool> fails nothing {
  proved require room.race is none
  claim result

  var a = copy room, b = copy room, mail_a = Mail {}, mail_b = Mail {}
  a.run(edit mail_a, setup, name, :start, now, edit rng_a)
  b.run(edit mail_b, setup, name, :start, now, edit rng_b)
  if a.race is some(x) and b.race is some(y) {
    prove if races_look_alike(x, y, viewer) { identical(x.board(), y.board()) }
    prove every seat in 0..x.players.size {
      if races_look_alike(x, y, viewer) and x.players[seat].name == viewer {
        journey_letter(x, seat) == journey_letter(y, seat)
      }
    }
  }

  prove mail_a.letters.size == mail_b.letters.size
  prove every at in 0..mail_a.letters.size { mail_a.letters[at].to == mail_b.letters[at].to }
  proof_only(not look_alike(a, b, viewer) or read_alike(mail_a, mail_b, viewer))
}
