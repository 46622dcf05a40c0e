// Handles one connection: it admits a player, passes on their commands, and sends their mail.
import net
import rate_limit { Bucket, BucketLimit }
import shared_state
import tasks
import server/config
import server/listener
import ./commands { Member }
import ./lobby { Shared, TooManyJoins }
import ./messages
import ./room { JoinRefusal, Setup }
import ./words

const max_line_size = words.max_word_size + 56  // A longer line is refused.
const max_paste_size = 8192                     // A longer one ends the connection.

// Far faster than anyone types. A flood of steps would bury the room's other players in news.
const pace = BucketLimit { n: 10, per: 1s, burst: 50 }

const spare_memory = 8 << 20  // for the mail of commands that have already been let through

pub const options: listener.Options = listener.Options {
  write_timeout: 60s,  // A client that takes none of its mail for this long has stopped reading.
  shutdown_timeout: 4s,
  files_per_connection: 0,
  limits: tasks.Limits { cpu: :per_slice(10s), memory: 256 << 20 },
}

// However a connection ends, even in a panic, its Presence is dropped, and the member leaves.
unique type Presence { member: Member } cleanup leave(member)

fn leave(member: Member) {
  shared_state.change(Shared, (state, tx) => state.leave(edit tx, member))
}

fn has_mail(member: Member) -> Bool { shared_state.read(Shared, state => state.has_mail(member)) }

pub fn handle_connection(edit connection: listener.Connection, setup: Setup) {
  connection.send("{messages.welcome}\n")
  presence = admit(edit connection) else return connection.send("{messages.goodbye}\n")
  member = presence.member
  notice = lobby.mail_notice(member)
  connection.idle_timeout = forever  // A player may wait for friends, or think for a long time.
  var allowance = Bucket.full(pace, Clock.monotonic())
  loop {
    was_last = send_mail(edit connection, presence.member)
    if was_last { return }

    // A player who has to wait for their turn is still sent their mail.
    if time_until_turn(member, allowance) is some(delay) {
      connection.flush()
      _ = connection.wait_for(notice, delay, () => has_mail(member))
      continue
    }

    connection.mark_idle()
    line = connection.read_line_or(max_paste_size, notice, () => has_mail(member)) else continue
    _ = allowance.try_take(pace, Clock.monotonic())
    typed = accept_line(edit connection, line) else continue
    if commands.parse(typed) is some(command) {
      shared_state.change(Shared, (state, tx) => state.run(edit tx, setup, member, command))
    } else if not typed.is_blank() {
      connection.send("{messages.bad_command}\n")
    }
  }
}

// How long to wait before asking again, if the member's next command can't be read yet.
fn time_until_turn(member: Member, allowance: Bucket) -> Duration? {
  now = Clock.monotonic()
  if allowance.remaining(pace, now) == 0 { return allowance.time_until_refill(pace, now) }

  // If mail filled the memory, anyone might be cut off. So when it's short, a room goes at the
  // speed of its slowest reader.
  if config.has_memory_for_growth(spare_memory) { return none }
  is_behind = shared_state.read(Shared, state => state.has_mail_in(member.room))
  if is_behind { pace.per / pace.n } else { none }
}

// Sends the mail that's waiting, and returns whether that was the member's last. It doesn't go on
// to what arrives meanwhile, or a slow reader's commands might never be read.
fn send_mail(edit connection: listener.Connection, member: Member) -> Bool {
  var left: Int = shared_state.read(Shared, state => state.count_mail(member))
  while left > 0 {
    batch = shared_state.change(Shared, (state, _) => state.take_mail(member))
    connection.send(batch.text)
    if batch.is_last { return true }
    left -= batch.count
  }

  false
}

// Returns a line's text, or else tells the client that it's too long.
fn accept_line(edit connection: listener.Connection, line: [u8]) -> Text? {
  if line.size <= max_line_size { return line.utf8_lossy() }
  connection.send("{messages.too_long}\n")
  none
}

// Asks for a name and a room until the client gives a pair that's free. It's none if they quit.
fn admit(edit connection: listener.Connection) -> Presence? {
  loop {
    connection.mark_idle()
    line = connection.read_line(max_paste_size)
    typed = accept_line(edit connection, line) else continue
    member = commands.parse_member(typed) else {
      match commands.parse(typed) {
        some(:quit) => return none
        some(:help) => connection.send("{messages.help}\n{messages.name_prompt}\n")
        else => connection.send("{messages.bad_name}\n")
      }

      continue
    }

    shared_state.change(Shared, (state, tx) => state.join(edit tx, member)) catch refusal {
      why = match refusal {
        JoinRefusal(:name_taken) => messages.name_taken
        JoinRefusal(:room_full) => messages.room_full
        TooManyJoins(_) => messages.too_many_joins
      }

      connection.send("{why}\n")
      continue
    }

    return Presence { member }
  }
}

pub fn send_goodbye(socket: net.Conn, reason: listener.EndReason) {
  goodbye = match reason {
    :full => messages.server_full
    :draining => messages.shutting_down
    :idle => messages.timed_out
    :too_long => messages.far_too_long
    :stopped(_) | :closed | :aborted => return
  }

  _ = Net.write(socket, "{goodbye}\n")
}
