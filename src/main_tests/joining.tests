// The name prompt, and who gets into a room.
import tasks
import server/scenarios { close, wait, write_bytes }
import ../main { gather, receive, send, too_long, with_server }
import ../messages

with scenarios

const name_prompt =
  "Type your name. To play in a room of your own, add its name, as in: ann attic\n"

test "players in a room hear who comes and goes, and other rooms don't" {
  with_server(() => {
    expect receive("ann") == "{messages.welcome}\n"
    expect send("ann", "Ann\r\n") == "ann joined room main. Here now: ann.\n{messages.help}\n"
    expect send("other", "ann attic\n").contains("ann joined room attic. Here now: ann.\n")

    gather(["bo", "cy"])
    goodbye = write_bytes("bo", "/quit\n/help\n", 1s)
    expect goodbye.bytes() == "Goodbye.\n" and goodbye.is_closed()
    close("cy")
    expect receive("ann") == """
      bo joined room main. Here now: ann, bo.
      cy joined room main. Here now: ann, bo, cy.
      bo left.
      cy left.

      """
    expect receive("other") == ""
  })
}

test "a client whose name is refused can try again" {
  with_server(() => {
    gather(["ann"])
    expect send("new", "a:b\n").ends_with("{messages.bad_name}\n")
    expect send("new", "ANN\n") == "That name is taken in this room. Try another.\n"
    close("ann")
    wait(1s)
    expect send("new", "ann\n").starts_with("ann joined room main.")
  })
}

test "a newcomer can read the rules or leave before giving a name" {
  with_server(() => {
    gather(["ann"])
    _ = receive("new")
    expect send("new", " /HELP \n") == "{messages.help}\n{name_prompt}"
    expect send("new", "/start\n")
      == "Try another name. Use up to 16 letters (a-z) or digits, and not 'you'.\n"
    expect send("new", "{"x".repeat(300)}\n") == too_long
    expect send("new", "cy\n").starts_with("cy joined room main.")

    _ = receive("other")
    goodbye = write_bytes("other", "/quit\ndi\n", 1s)
    expect goodbye.bytes() == "Goodbye.\n" and goodbye.is_closed()
    expect receive("ann") == "cy joined room main. Here now: ann, cy.\n"
  })
}

test "at the name prompt, just /help and /quit are commands, in any case and spacing" (
  capitals: u8,
  before: u8,
  after: u8,
) {
  // Every command that the help lists, and some near misses.
  listed = messages.help.lines().filter(line => line.starts_with("  /"))
  lines = listed.map(line => copy line[..14].trim())
    + ["/help", "/help me", "/quit now", "ann /quit", "/"]
  spaces: List<Str> = ["", " ", "\t", "   "]
  with_server(() => {
    for line in lines {
      var typed = copy spaces[Int(before) % 4]
      for at, c in line.char_list() {
        typed.add(if (capitals >> (at % 8)) & 1 == 1 { "{c}".upper_ascii() } else { "{c}" })
      }

      _ = receive(line)
      reply = write_bytes(line, "{typed}{spaces[Int(after) % 4]}\r\n", 1s)
      expect reply.is_closed() == (line == "/quit")
      expect reply.bytes().utf8_lossy() == match line {
        "/help" => "{messages.help}\n{name_prompt}"
        "/quit" => "Goodbye.\n"
        else => "{messages.bad_name}\n"
      }
    }
  })
}

test "help and quit without their slashes are names" {
  name = each("help", "quit")
  with_server(() => {
    expect send(name, "{name}\n").contains("\n{name} joined room main.")
  })
}

test "a player may be silent for hours, but a client with no name may not" {
  with_server(() => {
    gather(["ann"])
    _ = receive("nameless")
    wait(3h)
    expect receive("nameless") == "You took too long. Goodbye.\n"
    expect send("ann", "/help\n") == "{messages.help}\n"
  })
}

test "of eight who join at once, six get in" {
  with_server(() => {
    replies = simulate(only: [], () => tasks.map_index(8, i => send("p{i}", "p{i}\n")))
    expect replies.count(reply => reply.contains("joined room main")) == 6
    expect replies.count(reply => reply.contains("That room is full.")) == 2
  })
}

test "someone who finds a room full can name another on the same connection" {
  with_server(() => {
    gather(["ann", "bo", "cy", "di", "ed", "flo"])
    _ = receive("new")
    expect send("new", "gus\n") == "That room is full. Type your name and another room.\n"
    expect send("new", "Abcdefghijklmno7 ATTIC\n")
      .starts_with("abcdefghijklmno7 joined room attic. Here now: abcdefghijklmno7.\n")
  })
}

test "those who are turned away from a full room don't use up its arrivals" {
  with_server(() => {
    gather(["ann", "bo", "cy", "di", "ed", "flo"])
    expect send("new", "gus\n".repeat(30)).count("That room is full.") == 30
    close("flo")
    _ = receive("ann")
    expect send("new", "gus\n").starts_with("gus joined room main.")
  })
}

test "the twenty-first to join a room in a second is asked to try again, and can" {
  with_server(() => {
    _ = receive("cy")
    _ = write_bytes("ann", "ann\n", 10ms)
    for visit in 0..19 { _ = write_bytes("bo{visit}", "bo\n/quit\n", 10ms) }

    expect send("cy", "cy\n") == "Too many have just joined that room. Try again in a second.\n"
    wait(1s)
    expect send("cy", "cy\n").starts_with("cy joined room main. Here now: ann, cy.\n")
    expect receive("ann").count("bo left.\n") == 19
  })
}
