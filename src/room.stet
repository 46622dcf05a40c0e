// A room of players. It uses no ports, and puts what it has to say in a Mail.
part secrecy, secrecy_steps

import random { Rng }
import shared_state { Visitor }
import ./board { Board, Limits }
import ./commands { Command }
import ./logs { LogEntry }
import ./messages
import ./players { Player, plus }
import ./race { BadStep, Ending, Move, Race, max_players, min_players }
import ./roads { Seat }
import ./trips { Trip }
import ./words { WordList, changes_one_letter }

// What the host has chosen for every room. A race ends when a player has finished `journeys`,
// or after `time`.
pub data Setup { word_list: Frozen<WordList>, journeys: Int, time: Duration }

// A message, and the name of the person who is to be told it.
pub data Envelope { to: Text, text: Text }
pub data Mail { envelopes: List<Envelope> = [] }

pub fn Mail.tell(edit self, name: Str, text: Str) { @envelopes.push(Envelope { to: name, text }) }

fn Mail.tell_all(edit self, names: [Text], text: Str) {
  @envelopes.append(envelopes_to_all(names, text))
}

fn Mail.tell_others(edit self, names: [Text], name: Str, text: Str) {
  @tell_all(names.filter(other => other != name), text)
}

fn envelopes_to_all(names: [Text], text: Str) -> List<Envelope> {
  names.map(to => Envelope { to, text })
}

// `names` has those who are connected, in the order that they joined. Those who have no seat in the
// race are watching it.
pub type Room { pub readonly title: Text, pub readonly names: List<Text> = [], race: Race? = none }
  claim @names.size <= 6

  // Only a command can change anyone's coins, place or journey, or begin a race.
  claim every pub method except [run] {
    if @race is some(after) {
      (old @race) is some(before)
        and after.keeps_players_of(before)
        and after.keeps_roads_of(before)
    }
  }

pub fn Room.new(title: Str) -> Room { Room { title } }

pub fn Room.visit_tables(edit self, edit visitor: Visitor) {
  if edit @race is some(race) { race.visit_tables(edit visitor) }
}

pub type JoinRefusal = name_taken | room_full

pub fn Room.join(edit self, edit mail: Mail, name: Str) fails JoinRefusal {
  if @names.size >= max_players { fail :room_full }
  if @names.has(name) { fail :name_taken }
  @names.push(name)
  mail.tell_all(@names, messages.joined(name, @title, @names))
  mail.tell(name, messages.help)
  if @race is not none { mail.tell(name, messages.only_watching) }
}

pub fn Room.leave(edit self, edit mail: Mail, name: Str, now: MonotonicTime) {
  claim never panics
  claim if (old @race) is some(before) and @race is some(after) {
    after.spares_all_but(before, name)
  }

  @names.retain(other => other != name)
  mail.tell_all(@names, messages.left(name))
  @end_race_if_over(edit mail, now)  // Leaving after the deadline is too late to change who won.
  if edit @race is some(race) and race.seat_of(name) is some(seat) { race.leave(seat) }
  @end_race_if_over(edit mail, now)
}

pub fn Room.run(
  edit self,
  edit mail: Mail,
  setup: Setup,
  name: Str,
  command: Command,
  now: MonotonicTime,
  edit rng: Rng,
) {
  claim never panics except [plus, shared_state.Table.put]
  claim terminates

  // In a race that goes on, a command harms nobody else, and only a step, a hint or a pass changes
  // anything.
  claim if (old @race) is some(before) and before.ending(now) is none and @race is some(after) {
    after.spares_all_but(before, name)
      and after.keeps_roads_of(before)
      and (command is :step(_) | :hint | :pass or identical(after, before))
  }

  // A hint or a pass changes no road, and nothing of anyone else's.
  claim if command is :hint | :pass and (old @race) is some(before) and before.ending(now) is none {
    @race is some(after) and match before.seat_of(name) {
      some(seat) => after.differs_only_in(before, seat)
      none => identical(after, before)
    }
  }

  // Unless the race was already over, asking for a log changes nothing, and only the asker is told.
  claim if command is :log(_) and not (old self).is_race_over(now) {
    identical(self, old self)
      and mail.envelopes.last() is some(reply)
      and reply.to == name
      and mail.envelopes == old mail.envelopes + [reply]
  }

  @end_race_if_over(edit mail, now)  // A step after the deadline is too late, even by a moment.
  match command {
    :step(word) => @step(edit mail, name, word, now, edit rng)
    :look(none) => mail.tell(name, @position(name))
    :look(some(word)) => mail.tell(name, @steps_from(setup, name, word))
    :hint => @hint(edit mail, name)
    :pass => @pass(edit mail, name, edit rng)
    :scores => mail.tell(name, @scores(now))
    :log(whose) => mail.tell(name, @log(name, whose))
    :start => @start(edit mail, setup, name, now, edit rng)
    :help => mail.tell(name, messages.help)
    :quit => mail.tell(name, messages.goodbye)
  }
}

fn Room.start(
  edit self,
  edit mail: Mail,
  setup: Setup,
  name: Str,
  now: MonotonicTime,
  edit rng: Rng,
) {
  if @race is not none { return mail.tell(name, messages.already_racing) }
  if @names.size < min_players { return mail.tell(name, messages.too_few_players) }

  limits = Limits { journeys: setup.journeys, deadline: now + setup.time }
  race = Race(setup.word_list, @names, limits, edit rng)
  mail.tell_all(@names, messages.started(name, race.board(), setup.time))
  mail.envelopes.append(List.filled_by(race.players.size, seat => journey_envelope(race, seat)))
  @race = race
}

fn journey_envelope(race: Race, seat: Seat) -> Envelope {
  require seat < race.players.size

  player = race.players[seat]
  text = "{messages.secret_journey(player.trip)}\n{position_of(race, seat)}"
  Envelope { to: player.name, text }
}

fn position_of(race: Race, seat: Seat) -> Text {
  require seat < race.players.size

  messages.position(race.board(), seat, race.players[seat].trip.journey.destination())
}

fn Room.step(edit self, edit mail: Mail, name: Str, word: Text, now: MonotonicTime, edit rng: Rng) {
  // A step tells players nothing but its report. secrecy.stet relies on this.
  claim if (old @race) is some(before)
      and before.seat_of(name) is some(seat)
      and attempt(before, seat, word, old rng) returns step
      and report(step.race, @names, seat, step.outcome, now) returns envelopes {
    has_stepped(old self, self, step.race, old mail.envelopes, mail, envelopes, now)
  }

  edit race = @race else return mail.tell(name, messages.no_race)
  seat = race.seat_of(name) else return mail.tell(name, messages.only_watching)
  outcome = try_step(edit race, seat, word, edit rng)
  mail.envelopes.append(report(race, @names, seat, outcome, now))
  @end_race_if_over(edit mail, now)
}

type Outcome = moved(Move) | refused(BadStep)

fn try_step(edit race: Race, seat: Seat, word: Text, edit rng: Rng) -> Outcome {
  require seat < race.players.size

  :moved(race.move(seat, word, edit rng) catch why { return :refused(why) })
}

// Everyone in `names` hears of a step, and the mover is told what they need for their next.
fn report(
  race: Race,
  names: [Text],
  seat: Seat,
  outcome: Outcome,
  now: MonotonicTime,
) -> List<Envelope> {
  require seat < race.players.size
  require if outcome is :moved(move) { race.board().has_seats_of(seat, move.passage) }

  Player { name: mover, trip, .. } = race.players[seat]
  move = match outcome {
    :moved(made) => made
    :refused(why) => return [Envelope { to: mover, text: messages.refused(why, trip.at) }]
  }

  news = news_of(race.board(), names, seat, move)
  finished =
    move.finished else return news + [Envelope { to: mover, text: position_of(race, seat) }]
  arrival = envelopes_to_all(names, messages.arrived(mover, finished))
  if race.ending(now) is none {
    news + arrival + [journey_envelope(race, seat)]
  } else {
    news + arrival
  }
}

fn news_of(board: Board, names: [Text], seat: Seat, move: Move) -> List<Envelope> {
  require board.has_seats_of(seat, move.passage)

  names.map(to => Envelope { to, text: messages.moved(board, seat, move, board.seat_of(to)) })
}

fn Room.hint(edit self, edit mail: Mail, name: Str) {
  edit race = @race else return mail.tell(name, messages.no_race)
  seat = race.seat_of(name) else return mail.tell(name, messages.only_watching)
  if race.buy_hint(seat) { mail.tell_others(@names, name, messages.took_hint(name)) }
  mail.tell(name, messages.hint(race.best_route(seat), race.players[seat].coins))
}

fn Room.pass(edit self, edit mail: Mail, name: Str, edit rng: Rng) {
  // A pass tells players nothing but its report. secrecy.stet relies on this.
  claim if (old @race) is some(before)
      and before.seat_of(name) is some(seat)
      and attempt_pass(before, seat, old rng) returns pass
      and report_pass(pass.race, @names, seat, pass.given_up) returns envelopes {
    identical(self, Room { ..old self, race: pass.race })
      and mail.envelopes == old mail.envelopes + envelopes
  }

  edit race = @race else return mail.tell(name, messages.no_race)
  seat = race.seat_of(name) else return mail.tell(name, messages.only_watching)
  given_up = race.pass(seat, edit rng)
  mail.envelopes.append(report_pass(race, @names, seat, given_up))
}

// The others in `names` hear only where the passer starts again.
fn report_pass(race: Race, names: [Text], seat: Seat, given_up: Trip?) -> List<Envelope> {
  require seat < race.players.size

  Player { name: passer, trip, passes_left, .. } = race.players[seat]
  ended = given_up else return [Envelope { to: passer, text: messages.no_passes }]
  news = envelopes_to_all(names.filter(other => other != passer), messages.passed(passer, trip.at))
  reply = Envelope { to: passer, text: messages.you_passed(ended, passes_left) }
  news + [reply, journey_envelope(race, seat)]
}

pub fn Room.is_race_over(self, now: MonotonicTime) -> Bool { @race?.ending(now) is not none }

pub fn Room.end_race_if_over(edit self, edit mail: Mail, now: MonotonicTime) {
  claim if (old self).is_race_over(now) {
    identical(self, Room { ..old self, race: none })
  } else {
    identical(self, old self) and mail == old mail
  }

  race = @race else return
  ending = race.ending(now) else return
  mail.tell_all(@names, messages.ended(race, ending))
  @race = none
}

fn Room.scores(self, now: MonotonicTime) -> Text {
  messages.scores(@race?.board() else return messages.no_race, now)
}

fn Room.log(self, name: Str, whose: Text?) -> Text {
  race = @race else return messages.no_race
  viewer = race.seat_of(name)
  seat = match whose {
    none => viewer else return messages.only_watching
    some(wanted) =>
      race.players.find_where(player => player.name == wanted) else return messages.no_such_player
  }

  // This goes by seat, since a watcher may have the name of a player who has left.
  player = race.players[seat]
  messages.log(player.name, if seat == viewer { player.log.value } else { player.public_log() })
}

fn Room.position(self, name: Str) -> Text {
  race = @race else return messages.no_race
  position_of(race, race.seat_of(name) else return messages.only_watching)
}

fn Room.steps_from(self, setup: Setup, name: Str, word: Str) -> Text {
  word_list = if @race is some(racing) { racing.district.word_list } else { setup.word_list }
  if not word_list.has(word) { return messages.not_listed }
  neighbors = word_list.neighbors(word)
  if neighbors.is_empty() { return messages.no_steps_from(word) }
  race = @race else return messages.steps_from(word, neighbors)
  messages.priced_steps_from(race.board(), race.seat_of(name), word)
}
