// Plays generated games, for the tests that check a rule at every event.
import random
import tasks
import ../commands { Command }
import ../room { Game, Mail, Setup }
import ../words { WordList }

// Four begin with seats, so that the race goes on when one or two of them leave.
pub const cast: List<Text> = ["ann", "bo", "cy", "di", "latecomer"]

pub type Actor = Int where 0 <= it <= 4

pub type Act =
  | wander(u8)
  | finish
  | look
  | look_at(u8)
  | hint
  | pass
  | scores
  | log(Actor?)
  | start
  | help
  | mistype
  | leave
  | wait

pub type Script = List<(Actor, Act)>
pub type Event = joins(Text) | leaves(Text) | types(Text, Command) | tick

// Words that can't be mistaken for the server's own.
fn nonsense() -> WordList {
  letters: List<Text> = ["b", "d", "f"]
  words.parse(
    letters.flat_map(a => letters.flat_map(b => letters.map(c => "{a}{b}{c}\n"))).join("")
  )
}

// Someone who isn't in the room joins it before they act.
fn events_for(game: Game, name: Text, act: Act) -> List<Event> {
  all = game.setup.word_list.spellings
  trip = game.race()?.players.first_where(player => player.name == name)?.trip
  neighbors = game.setup.word_list.neighbors(trip?.at else all[0])
  events: List<Event> = match act {
    :wander(pick) => [:types(name, :step(neighbors[Int(pick) % neighbors.size]))]
    :finish => (trip?.cheapest.words else all[..2])[1..].map(word => :types(name, :step(word)))
    :look => [:types(name, :look(none))]
    :look_at(word) => [:types(name, :look(all[Int(word) % all.size]))]
    :hint => [:types(name, :hint)]
    :pass => [:types(name, :pass)]
    :scores => [:types(name, :scores)]
    :log(whose) => [:types(name, :log(whose.map(actor => cast[actor])))]
    :start => [:types(name, :start)]
    :help => [:types(name, :help)]
    :mistype => [:types(name, :step("bbbb")), :types(name, :step("bbz"))]
    :leave => [:types(name, :quit), :leaves(name)]
    :wait => [:tick]
  }

  if game.room.names.has(name) { events } else { [Event.joins(name)] + events }
}

// Returns the game after an event, with just that event's mail.
pub fn after_event(before: Game, event: Event) -> Game {
  var game = Game { ..before, mail: Mail {} }
  now = Clock.monotonic()
  match event {
    :joins(name) => game.join(name)
    :leaves(name) => game.leave(name)
    :types(name, command) => {
      game.room.run(edit game.mail, game.setup, name, command, now, edit game.rng)
    }
    :tick => game.room.end_race_if_over(edit game.mail, now)
  }

  game
}

// Starts a race and plays a script. `check` is given each event, and the game just before it.
pub fn play(script: [(Actor, Act)], seed: u8, check: fn(Game, Event)) {
  var game = Game(cast[..4])
  game.setup = Setup { word_list: Frozen.of(nonsense()), journeys: 3, time: 10m }
  game.rng = random.new(seed)
  for (actor, act) in [(Actor(0), Act.start)] + script {
    if act is :wait { _ = tasks.sleep(3m) }
    for event in events_for(game, cast[actor], act) {
      check(game, event)
      game = after_event(game, event)

      // The lobby has an outbox for just these, and would panic at an envelope to anyone else.
      expect game.mail.envelopes.all(envelope => game.room.names.has(envelope.to))
    }
  }
}
