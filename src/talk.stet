// Handles one connection: it admits a player, passes on their commands, and sends their mail.
import net
import rate_limit { Bucket, BucketLimit }
import shared_state
import tasks
import server/listener
import ./commands { Member }
import ./lobby { Outbox, Shared }
import ./messages
import ./room { Setup }
import ./words

const max_line_size = words.max_word_size + 56
const write_size = 64 << 10  // Messages are joined into writes of about this size.

// Far faster than anyone types. A flood of steps would bury the room's other players in news.
const pace = BucketLimit { n: 10, per: 1s, burst: 50 }

pub const options: listener.Options = listener.Options {
  write_timeout: 60s,  // A client that takes none of its mail for this long has stopped reading.
  shutdown_timeout: 4s,
  files_per_connection: 0,
  limits: tasks.Limits { cpu: :per_slice(10s), memory: 256 << 20 },
}

// However a connection ends, even in a panic, its Presence is dropped, and the member leaves.
unique type Presence { member: Member } cleanup leave(member)

fn leave(member: Member) {
  shared_state.change(Shared, (state, tx) => state.leave(edit tx, member))
}

fn has_mail(member: Member) -> Bool { shared_state.read(Shared, state => state.has_mail(member)) }

pub fn handle_connection(edit connection: listener.Connection, setup: Setup) {
  connection.send("{messages.welcome}\n")
  presence = admit(edit connection)
  member = presence.member
  notice = lobby.mail_notice(member)
  connection.idle_timeout = forever  // A player may wait for friends, or think for a long time.
  var allowance = Bucket.full(pace, Clock.monotonic())
  loop {
    outbox = shared_state.change(Shared, (state, _) => state.take_outbox(presence.member))
    send_mail(edit connection, outbox)
    if outbox.is_last { return }

    // A player who has to wait for their turn is still sent their mail.
    now = Clock.monotonic()
    if allowance.remaining(pace, now) == 0 {
      connection.flush()
      _ = connection.wait_for(
        notice,
        allowance.time_until_refill(pace, now),
        () => has_mail(member),
      )
      continue
    }

    connection.mark_idle()
    line = connection.read_line_or(max_line_size, notice, () => has_mail(member)) else continue
    _ = allowance.try_take(pace, Clock.monotonic())
    typed = line.utf8_lossy()
    if commands.parse(typed) is some(command) {
      shared_state.change(Shared, (state, tx) => state.run(edit tx, setup, member, command))
    } else if not typed.is_blank() {
      connection.send("{messages.bad_command}\n")
    }
  }
}

fn send_mail(edit connection: listener.Connection, outbox: Outbox) {
  var text = ""
  outbox.messages.each(message => {
    text.add("{message}\n")
    if text.size >= write_size { connection.send(replace(edit text, "")) }
  })

  connection.send(text)
}

// Asks for a name and a room until the client gives a pair that's free.
fn admit(edit connection: listener.Connection) -> Presence {
  loop {
    connection.mark_idle()
    member = commands.parse_member(connection.read_line(max_line_size).utf8_lossy()) else {
      connection.send("{messages.bad_name}\n")
      continue
    }

    shared_state.change(Shared, (state, tx) => state.join(edit tx, member)) catch refusal {
      connection.send("{refusal.message}\n")
      continue
    }

    return Presence { member }
  }
}

pub fn send_goodbye(socket: net.Conn, reason: listener.EndReason) {
  goodbye = match reason {
    :full => "The server is full.\n"
    :draining => "The server is shutting down.\n"
    :idle => "You took too long. Goodbye.\n"
    :too_long => "That line is too long. Goodbye.\n"
    :stopped(_) | :closed | :aborted => return
  }

  _ = Net.write(socket, goodbye)
}
