// Handles one connection: it admits a player, passes on their commands, and sends their mail.
import net
import rate_limit { Bucket, BucketLimit }
import shared_state
import tasks
import server/config
import server/listener
import ./commands { Member }
import ./lobby { Shared, TooManyJoins }
import ./messages
import ./room { JoinRefusal, Setup }
import ./words

// A line of more bytes than this is refused. There's room to look up the longest word.
const max_line_size = 256
expect "/look ".size + words.max_word_size <= max_line_size

// A line is read this far in search of its end. If it goes on, the connection is ended.
const max_read_size = 8192

// Far faster than anyone types. A flood of steps would bury the room's other players in news.
const pace = BucketLimit { n: 10, per: 1s, burst: 50 }

const spare_memory = 8 << 20  // for the mail of commands that have already been let through

// Nothing wakes a player when memory comes back or someone else catches up, so they ask this often.
const memory_poll_time = 100ms

pub const options: listener.Options = listener.Options {
  write_timeout: 60s,  // A client that takes none of its mail for this long has stopped reading.
  shutdown_timeout: 4s,
  files_per_connection: 0,
  limits: tasks.Limits { cpu: :per_slice(10s), memory: 256 << 20 },
}

// However a connection ends, even in a panic, its Presence is dropped, and the member leaves.
unique type Presence { member: Member } cleanup leave(member)

fn leave(member: Member) {
  shared_state.change(Shared, (state, tx) => state.leave(edit tx, member))
}

// A connection that has been admitted. `notice` wakes it when its member has mail.
type Session { presence: Presence, notice: tasks.Notify, allowance: Bucket }

fn Session.new(take presence: Presence) -> Session {
  notice = lobby.mail_notice(presence.member)
  Session { presence, notice, allowance: Bucket.full(pace, Clock.monotonic()) }
}

pub fn handle_connection(edit connection: listener.Connection, setup: Setup) {
  send_line(edit connection, messages.welcome)
  presence = admit(edit connection) else return send_line(edit connection, messages.goodbye)
  connection.idle_timeout = forever  // A player may wait for friends, or think for a long time.
  var session = Session(presence)

  // Waiting and reading both stop when mail arrives, so that it's always sent at once.
  loop {
    was_last = session.send_mail(edit connection)
    if was_last { return }

    if (session.delay_for_pace() else session.delay_for_memory()) is some(delay) {
      session.wait(edit connection, delay)
    } else if session.read_line(edit connection) is some(typed) {
      session.answer(edit connection, setup, typed)
    }
  }
}

// Sends the mail that's waiting, and returns whether that was the member's last. It doesn't go on
// to what arrives meanwhile, or a slow reader's commands might never be read.
fn Session.send_mail(self, edit connection: listener.Connection) -> Bool {
  member = @presence.member
  var left: Int = shared_state.read(Shared, state => state.count_mail(member))
  while left > 0 {
    batch = shared_state.change(Shared, (state, _) => state.take_mail(member))
    connection.send(batch.text)
    if batch.is_last { return true }
    left -= batch.count
  }

  false
}

fn Session.has_mail(self) -> Bool {
  shared_state.read(Shared, state => state.has_mail(@presence.member))
}

// A player who has used up their burst waits until `pace` allows another command.
fn Session.delay_for_pace(self) -> Duration? {
  now = Clock.monotonic()
  if @allowance.remaining(pace, now) == 0 { @allowance.time_until_refill(pace, now) } else { none }
}

// If mail filled the memory, anyone might be cut off. So when it's short, a room goes at the speed
// of its slowest reader.
fn Session.delay_for_memory(self) -> Duration? {
  if config.has_memory_for_growth(spare_memory) { return none }
  is_behind = shared_state.read(Shared, state => state.has_mail_in(@presence.member.room))
  if is_behind { memory_poll_time } else { none }
}

fn Session.wait(self, edit connection: listener.Connection, delay: Duration) {
  connection.flush()
  _ = connection.wait_for(@notice, delay, () => @has_mail())
}

// It's none if mail arrives first, or if the line is too long. Every line counts toward the pace.
fn Session.read_line(edit self, edit connection: listener.Connection) -> Text? {
  connection.mark_idle()
  line = try connection.read_line_or(max_read_size, @notice, () => @has_mail())
  _ = @allowance.try_take(pace, Clock.monotonic())
  accept_line(edit connection, line)
}

// A command is answered by mail.
fn Session.answer(self, edit connection: listener.Connection, setup: Setup, typed: Str) {
  if commands.parse(typed) is some(command) {
    shared_state.change(Shared, (state, tx) => state.run(edit tx, setup, @presence.member, command))
  } else if not typed.is_blank() {
    send_line(edit connection, messages.bad_command)
  }
}

fn send_line(edit connection: listener.Connection, message: Str) { connection.send("{message}\n") }

// Returns a line's text, or else tells the client that it's too long.
fn accept_line(edit connection: listener.Connection, line: [u8]) -> Text? {
  if line.size <= max_line_size { return line.utf8_lossy() }
  send_line(edit connection, messages.too_long)
  none
}

// Asks for a name and a room until the client gives a pair that's free. It's none if they quit.
fn admit(edit connection: listener.Connection) -> Presence? {
  loop {
    connection.mark_idle()
    line = connection.read_line(max_read_size)
    typed = accept_line(edit connection, line) else continue
    member = commands.parse_member(typed) else {
      match commands.parse(typed) {
        some(:quit) => return none
        some(:help) => send_line(edit connection, "{messages.help}\n{messages.name_prompt}")
        else => send_line(edit connection, messages.bad_name)
      }

      continue
    }

    shared_state.change(Shared, (state, tx) => state.join(edit tx, member)) catch refusal {
      why = match refusal {
        JoinRefusal(:name_taken) => messages.name_taken
        JoinRefusal(:room_full) => messages.room_full
        TooManyJoins(_) => messages.too_many_joins
      }

      send_line(edit connection, why)
      continue
    }

    return Presence { member }
  }
}

pub fn send_goodbye(socket: net.Conn, reason: listener.EndReason) {
  goodbye = match reason {
    :full => messages.server_full
    :draining => messages.shutting_down
    :idle => messages.timed_out
    :too_long => messages.far_too_long
    :stopped(_) | :closed | :aborted => return
  }

  _ = Net.write(socket, "{goodbye}\n")
}
