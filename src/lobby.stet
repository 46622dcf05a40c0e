// The state that all connections share: the rooms, and what each member has yet to be sent. A
// change runs on a draft, so if it fails or panics, the state stays as it was.
import random
import rate_limit { Bucket, BucketLimit }
import shared_state { Queue, SharedState, Table, Tx, Visitor }
import tasks
import ./commands { Command, Member }
import ./room { JoinRefusal, Mail, Room, Setup }

const batch_size = 64 << 10  // Messages are joined into writes of about this many bytes.
const mail_arrived = tasks.Notify.new()

// Everyone in a room hears of each arrival, and a new connection has a fresh burst of commands.
const join_pace = BucketLimit { n: 1, per: 1s, burst: 20 }

// It has no limit, since how much is waiting says nothing of whether the member is reading. The
// messages are frozen so that no change copies them. If `is_last` is set, the member's connection
// ends once they have been sent.
data Outbox { messages: Queue<Frozen<Text>> = Queue(), is_last: Bool = false }

fn Outbox.visit_tables(edit self, edit visitor: Visitor) { @messages.visit(edit visitor) }

// The lines of `count` messages.
pub data Batch { text: Text, count: Int, is_last: Bool }

pub shared port Shared = SharedState<Lobby>

pub type Lobby {
  rooms: Table<Text, Room> = Table(),
  joins_allowed: Table<Text, Bucket> = Table(),  // for each room
  outboxes: Table<Member, Outbox> = Table(),
}

fn Lobby.visit_tables(edit self, edit visitor: Visitor) {
  @rooms.visit_with_rows(edit visitor, Room.visit_tables)
  @joins_allowed.visit(edit visitor)
  @outboxes.visit_with_rows(edit visitor, Outbox.visit_tables)
}

pub fn new() -> SharedState<Lobby> { shared_state.new(Lobby {}, Lobby.visit_tables) }

pub fn mail_notice(member: Member) -> tasks.Notify {
  mail_arrived.derive_from_text("{member.room}/{member.name}")
}

// The room has already let in as many as `join_pace` allows for now.
pub data TooManyJoins {}

pub fn Lobby.join(edit self, edit tx: Tx, member: Member) fails JoinRefusal | TooManyJoins {
  now = Clock.monotonic()
  edit allowance = @joins_allowed.get_or_insert(member.room, Bucket.full(join_pace, now))
  if allowance.try_take(join_pace, now) is not :allowed { fail TooManyJoins {} }

  var mail = Mail {}
  @rooms.get_or_insert(member.room, Room(member.room)).join(edit mail, member.name)
  @outboxes.put(member, Outbox {})
  @deliver(edit tx, member.room, mail)
}

// A connection's cleanup calls this, so it has to be safe to repeat.
pub fn Lobby.leave(edit self, edit tx: Tx, member: Member) {
  if not @outboxes.has(member) { return }
  @outboxes.remove(member)

  var mail = Mail {}
  @rooms.at_to_edit(member.room).leave(edit mail, member.name, Clock.monotonic())
  @deliver(edit tx, member.room, mail)
  if @rooms.at(member.room).names.is_empty() {
    @rooms.remove(member.room)
    @joins_allowed.remove(member.room)
  }
}

pub fn Lobby.run(edit self, edit tx: Tx, setup: Setup, member: Member, command: Command) {
  // A fresh seed, so that the journeys that a player has seen say nothing about later ones.
  var rng = random.new(Random.bytes(8).load_le64(0)), mail = Mail {}
  edit current = @rooms.at_to_edit(member.room)
  current.run(edit mail, setup, member.name, command, Clock.monotonic(), edit rng)
  @deliver(edit tx, member.room, mail)
  if command is :quit { @outboxes.at_to_edit(member).is_last = true }
}

// Runs in the background, so that a race runs out of time even if nobody types.
pub fn keep_time() {
  while tasks.sleep(1s) is :woke {
    tasks.isolated(() => {
      shared_state.change(Shared, (lobby, tx) => lobby.end_late_races(edit tx))
    }) catch why {
      Log.line("couldn't end the races that are out of time: {why}")
    }
  }
}

fn Lobby.end_late_races(edit self, edit tx: Tx) {
  now = Clock.monotonic()
  for title in @rooms.keys_where((_, each) => each.is_race_over(now)) {
    var mail = Mail {}
    @rooms.at_to_edit(title).end_race_if_over(edit mail, now)
    @deliver(edit tx, title, mail)
  }
}

fn Lobby.deliver(edit self, edit tx: Tx, room_title: Str, mail: Mail) {
  for envelope in mail.envelopes {
    member = Member { name: envelope.to, room: room_title }
    edit outbox = @outboxes.at_to_edit(member)
    if outbox.is_last { continue }
    outbox.messages.push_back(Frozen.of(envelope.text))
    tx.wake_all(mail_notice(member))
  }
}

pub fn Lobby.has_mail(self, member: Member) -> Bool { @count_mail(member) > 0 }

pub fn Lobby.has_mail_in(self, room_title: Str) -> Bool {
  @rooms.at(room_title).names.any(name => @has_mail(Member { name, room: room_title }))
}

pub fn Lobby.count_mail(self, member: Member) -> Size { @outboxes.at(member).messages.size() }

// Takes the oldest messages. A little at a time, so that memory comes back as a slow reader reads.
pub fn Lobby.take_mail(edit self, member: Member) -> Batch {
  edit outbox = @outboxes.at_to_edit(member)
  var text = "", count = 0
  while text.size < batch_size and outbox.messages.pop_front() is some(message) {
    text.add("{message.value}\n")
    count += 1
  }

  Batch { text, count, is_last: outbox.is_last and outbox.messages.is_empty() }
}
