// These tests run the real main on a simulated network and clock.
import tasks
import server/scenarios {
  Checkpoint, checkpoint, close, send_sigterm, start, wait, write_bytes, write_bytes_until,
}
import ./messages
import ./samples { five_words, five_words_and }

with scenarios

// Starts the server, which may refuse to run. If `list` is none, its file is missing.
fn with_server(list: Str? = five_words_and(), options: [Str] = [], scenario: fn()) {
  usual: List<Str> = ["--listen", "127.0.0.1:8090", "--words", "words.txt"]
  files: List<(Str, [u8])> = if list is some(lines) { [("words.txt", lines.bytes)] } else { [] }
  scenarios.run(main, autostart: false, settings: usual + options, files: files, () => {
    start([])
    scenario()
  })
}

const since_start = Checkpoint {}

// Sends text on the named connection, which stays open, and returns what arrives within a second.
fn send(connection: Str, text: Str) -> Text {
  write_bytes(connection, text, 1s).bytes().utf8_lossy()
}

fn receive(connection: Str) -> Text { send(connection, "") }

// Sends text, and reads everything as it arrives until `time` has passed.
fn listen(connection: Str, time: Duration, text: Str = "") -> Text {
  write_bytes_until(connection, text, time, _ => false).bytes().utf8_lossy()
}

// Joins each name to the main room, on a connection of that name, and reads the greetings.
fn gather(names: [Str]) {
  for name in names { _ = send(name, "{name}\n") }
  for name in names { _ = receive(name) }
}

test "players in a room hear who comes and goes, and other rooms don't" {
  with_server(() => {
    expect receive("ann") == "{messages.welcome}\n"
    expect send("ann", "Ann\r\n") == "ann joined room main. Here now: ann.\n{messages.help}\n"
    expect send("other", "ann attic\n").contains("ann joined room attic. Here now: ann.\n")

    gather(["bo", "cy"])
    goodbye = write_bytes("bo", "/quit\n/help\n", 1s)
    expect goodbye.bytes() == "Goodbye.\n" and goodbye.is_closed()
    close("cy")
    expect receive("ann") == """
      bo joined room main. Here now: ann, bo.
      cy joined room main. Here now: ann, bo, cy.
      bo left.
      cy left.

      """
    expect receive("other") == ""
  })
}

test "a client whose name is refused can try again" {
  with_server(() => {
    gather(["ann"])
    expect send("new", "a:b\n").ends_with("{messages.bad_name}\n")
    expect send("new", "ANN\n") == "That name is taken in this room. Try another.\n"
    close("ann")
    wait(1s)
    expect send("new", "ann\n").starts_with("ann joined room main.")
  })
}

const name_prompt =
  "Type your name. To play in a room of your own, add its name, as in: ann attic\n"

test "a newcomer can read the rules or leave before giving a name" {
  with_server(() => {
    gather(["ann"])
    _ = receive("new")
    expect send("new", " /HELP \n") == "{messages.help}\n{name_prompt}"
    expect send("new", "/start\n")
      == "Try another name. Use up to 16 letters (a-z) or digits, and not 'you'.\n"
    expect send("new", "{"x".repeat(300)}\n") == too_long
    expect send("new", "cy\n").starts_with("cy joined room main.")

    _ = receive("other")
    goodbye = write_bytes("other", "/quit\ndi\n", 1s)
    expect goodbye.bytes() == "Goodbye.\n" and goodbye.is_closed()
    expect receive("ann") == "cy joined room main. Here now: ann, cy.\n"
  })
}

test "at the name prompt, just /help and /quit are commands, in any case and spacing" (
  capitals: u8,
  before: u8,
  after: u8,
) {
  // Every command that the help lists, and some near misses.
  listed = messages.help.lines().filter(line => line.starts_with("  /"))
  lines = listed.map(line => copy line[..14].trim())
    + ["/help", "/help me", "/quit now", "ann /quit", "/"]
  spaces: List<Str> = ["", " ", "\t", "   "]
  with_server(() => {
    for line in lines {
      var typed = copy spaces[Int(before) % 4]
      for at, c in line.char_list() {
        typed.add(if (capitals >> (at % 8)) & 1 == 1 { "{c}".upper_ascii() } else { "{c}" })
      }

      _ = receive(line)
      reply = write_bytes(line, "{typed}{spaces[Int(after) % 4]}\r\n", 1s)
      expect reply.is_closed() == (line == "/quit")
      expect reply.bytes().utf8_lossy() == match line {
        "/help" => "{messages.help}\n{name_prompt}"
        "/quit" => "Goodbye.\n"
        else => "{messages.bad_name}\n"
      }
    }
  })
}

test "help and quit without their slashes are names" {
  name = each("help", "quit")
  with_server(() => {
    expect send(name, "{name}\n").contains("\n{name} joined room main.")
  })
}

test "of eight who join at once, six get in" {
  with_server(() => {
    replies = simulate(only: [], () => tasks.map_index(8, i => send("p{i}", "p{i}\n")))
    expect replies.count(reply => reply.contains("joined room main")) == 6
    expect replies.count(reply => reply.contains("That room is full.")) == 2
  })
}

test "a player may be silent for hours, but a client with no name may not" {
  with_server(() => {
    gather(["ann"])
    _ = receive("nameless")
    wait(3h)
    expect receive("nameless") == "You took too long. Goodbye.\n"
    expect send("ann", "/help\n") == "{messages.help}\n"
  })
}

test "a mistyped line is forgiven" {
  with_server(() => {
    gather(["ann"])
    expect send("ann", "\n/dance\n") == "{messages.bad_command}\n"
    expect send("ann", "/hint cold\n/pass now\n") == "{messages.bad_command}\n".repeat(2)
    expect send("ann", "/log ann bo\n") == "{messages.bad_command}\n"
  })
}

const too_long = "That line is too long.\n"

test "a line that's too long costs a racer nothing, but one of over 8,192 bytes costs their seat" {
  with_server(() => {
    gather(["ann", "bo"])
    _ = send("ann", "/start\n")
    _ = receive("bo")
    position = send("bo", "/look\n")
    step = position.cut_text("new, 1 coin: ").1?.first_bytes(4) else panic("he has a step")

    expect send("bo", "{step}{" ".repeat(253)}\n") == too_long
    expect send("bo", "{"x".repeat(8192)}\n") == too_long
    expect receive("ann") == ""
    expect send("bo", "/look\n") == position and position.contains(", with 10 coins.")

    _ = send("bo", "{"x".repeat(8193)}\n")
    heard = receive("ann")
    expect heard.starts_with("bo left.\n") and heard.contains("\nann wins!\n")
  })
}

test "a line of over 8,192 bytes ends the connection, whether or not the line ever ends" {
  line = each("{"x".repeat(8193)}\n", "{"x".repeat(8193)}\r\n", "a".repeat(10_000))
  with_server(() => {
    gather(["ann"])
    _ = receive("nameless")
    goodbye = write_bytes(each("ann", "nameless"), line, 1s)
    expect goodbye.bytes() == "That line is too long. Goodbye.\n" and goodbye.is_closed()
  })
}

type LongSize = Int where 257 <= it <= 8192

test "any line of 257 to 8,192 bytes is refused once, and does nothing else" (
  size: LongSize,
  start: u8,
  filler: u8,
  has_cr: Bool,
  pause_at: u16,
  is_named: Bool,
) {
  starts: List<Str> = ["", "bo", "/start", "/quit", "/help", "cold", "é"]
  var line = copy starts[Int(start) % starts.size].bytes
  line.grow_to(size, if filler is '\n' | '\r' { ' ' } else { filler })
  line.extend(if has_cr { "\r\n" } else { "\n" })
  cut = line.size - 1 - Int(pause_at) % line.size
  with_server(() => {
    if is_named { gather(["ann", "bo"]) } else { gather(["ann"]) }
    _ = receive("bo")
    expect write_bytes("bo", line[..cut], 1s).bytes().is_empty()
    expect write_bytes("bo", line[cut..], 1s).bytes() == too_long
    expect receive("ann") == ""
    if not is_named {
      expect send("bo", "bo\n").starts_with("bo joined room main.")
    }

    expect send("bo", "/scores\n") == "{messages.no_race}\n"
  })
}

test "a line is measured in the bytes that were sent, without its ending" {
  ending = each("\n", "\r\n")
  with_server(() => {
    gather(["ann"])
    expect send("ann", "{"/help".pad_end(256)}{ending}") == "{messages.help}\n"
    expect send("ann", "{"x".repeat(256)}{ending}") == "{messages.bad_command}\n"
    expect write_bytes("ann", concat([List.filled(256, u8(0xff)), ending]), 1s).bytes()
      == "{messages.bad_command}\n"
    expect send("ann", "{"é".repeat(129)}{ending}") == too_long
    expect send("ann", "{" ".repeat(8192)}{ending[..ending.size - 1]}") == ""
    expect send("ann", "\n") == too_long
  })
}

test "a web page can't get a browser into a room by way of a long address" {
  with_server(() => {
    gather(["ann"])
    request = "POST /{"x".repeat(each(10, 300, 8000))} HTTP/1.1\r\nHost: here\r\n\r\nbo\n"
    expect write_bytes("browser", request, 1s).is_closed() and receive("ann") == ""
  })
}

test "a last line with no line ending is ignored" {
  with_server(() => {
    gather(["ann", "bo"])
    expect send("bo", "/start") == ""
    close("bo")
    expect receive("ann") == "bo left.\n"
  })
}

test "a player can look up the steps from a word" {
  with_server(() => {
    gather(["ann"])
    expect send("ann", "/look CORD\r\n") == "From cord: card cold\n"
    expect send("ann", "/look core\n") == "That isn't in the word list.\n"
  })
}

test "players who take the same new step at once make one road, and the rest pay its builder" {
  with_server("at\nit", () => {
    names: List<Text> = ["ann", "bo", "cy"]
    gather(names)
    _ = send("ann", "/start\n")
    goals =
      names.map(name => if send(name, "/look\n").contains("bound for at") { "at" } else { "it" })

    heard = simulate(only: [], () => tasks.map_index(3, i => send(names[i], "{goals[i]}\n")))
    expect heard.count(text => text.contains("You built")) == 1
    builder = heard.find_where(text => text.contains("You built")) else panic("one did")
    for i, name in names {
      expect heard[i].contains("You paid {names[builder]} 3") == (i != builder)
      expect send(name, "/look\n").contains(if i == builder { "25 coins" } else { "17 coins" })
    }
  })
}

test "of two who pace one road at once, one builds it and the other pays a single toll" {
  with_server("at\nit\nin\nan", () => {
    names: List<Text> = ["ann", "bo", "cy", "di"]
    gather(names)
    start = send("ann", "/start\n")

    // Each corner of the square has a player, who's bound for the opposite one.
    pair = ["at", "it"].map(
      word => names.first_where(name => start.contains("{name} at {word}"))
        else panic("one is there")
    )
    paces = ["it\nat\n".repeat(10), "at\nit\n".repeat(10)]
    heard = simulate(only: [], () => tasks.map_index(2, i => send(pair[i], paces[i])))
    expect heard.count(text => text.contains("You built")) == 1
    for i, text in heard {
      is_builder = text.contains("You built")
      expect text.count("You paid") == Int(not is_builder)
      expect send(pair[i], "/look\n").contains(if is_builder { " 12 coins" } else { " 7 coins" })
    }
  })
}

test "players who ask for hints and pass at once each pay for their own, and hear only their own" {
  with_server(() => {
    names: List<Text> = ["ann", "bo", "cy"]
    gather(names)
    _ = send("ann", "/start\n")
    for name in names { _ = receive(name) }

    lines = "/hint\n/hint\n/pass\n/hint\n/pass\n/pass\n"
    heard = simulate(only: [], () => tasks.map(names, name => send(name, lines)))
    for i, text in heard {
      expect text.count("Hint: go to ") == 3 and text.count(messages.no_passes) == 1
      expect text.count("The cheapest route") == 2 and text.count("Your secret journey") == 2
      for name in names {
        times = if name == names[i] { 0 } else { 2 }
        expect text.count("{name} took a hint.") == times and text.count("{name} passed") == times
      }

      expect send(names[i], "/look\n").contains(" with 4 coins.")
    }
  })
}

test "players who pass and read logs at once see whole entries, and just their own goals" {
  with_server(() => {
    names: List<Text> = ["ann", "bo", "cy"]
    gather(names)
    _ = send("ann", "/start\n")
    for name in names { _ = receive(name) }

    lines = "/pass\n/log ann\n/log bo\n/log cy\n".repeat(2)
    heard = simulate(only: [], () => tasks.map(names, name => send(name, lines)))
    for text in heard {
      expect names.all(name => text.count("{name}'s journeys:") == 2)

      // A player's own log has one entry, and then two.
      expect text.count(", cheapest ") == 3
      expect text.count(", passed\n") == 3 + text.count(" to (secret): 0 steps, spent 0, passed\n")
    }
  })
}

test "a log that's larger than a write arrives whole, and its reader stays connected" {
  with_server("at\nit", ["--journeys", "2000"], () => {
    gather(["ann", "bo"])

    // bo stays on one word, so ann is always dealt a journey to it from the other.
    goal = if send("ann", "/start\n").contains("bound for at") { "at" } else { "it" }
    for _ in 0..30 {
      _ = send("ann", "{goal}\n".repeat(50))
      _ = receive("bo")
      wait(5s)
    }

    heard = send("bo", "/log ann\n/log ann\n")
    expect heard.size > 2 * (64 << 10) and heard.lines().size == 2 * 1501
    expect send("bo", "/log\n") == "bo's journeys:\n  none yet\n"
  })
}

test "a journey is sent to its own connection, and not to a namesake or a successor" {
  with_server(() => {
    gather(["ann", "bo", "cy"])
    _ = send("namesake", "ann attic\n")
    start = send("ann", "/start\n")
    for name in ["ann", "bo", "cy"] {
      heard = if name == "ann" { start } else { receive(name) }
      at = heard.cut_text("{name} at ").1?.first_bytes(4) else panic("everyone's start is told")
      expect heard.count("Your secret journey") == 1 and heard.count("bound for") == 1
      expect heard.contains("Your secret journey: {at} to ")
    }

    expect send("namesake", "/look\n") == "{messages.no_race}\n"

    // She hangs up with her position still to be read, and someone else takes her name.
    _ = write_bytes("ann", "/look\n", 0s)
    close("ann")
    wait(1s)
    taken_over = send("successor", "ann\n/look\n")
    expect taken_over.ends_with("{messages.only_watching}\n{messages.only_watching}\n")
    expect not taken_over.contains("bound for")
    expect receive("bo") == "ann left.\nann joined room main. Here now: bo, cy, ann.\n"
  })
}

test "a race runs out of time though nobody types" {
  with_server(() => {
    gather(["ann", "bo"])
    expect send("ann", "/start\n").contains("5 journeys, or in 10:00.")
    wait(598s)
    expect receive("ann") == ""
    wait(2s)
    expect receive("ann").starts_with("The race is over: time is up.\n")
  })
}

test "a race's time is rounded up to a second, and all who are equally rich share the win" {
  with_server(options: ["--time", "1500ms"], () => {
    gather(["ann", "bo", "cy"])
    terms = "\nIt ends when someone finishes 5 journeys, or in 0:02. The richest player wins.\n"
    for heard in [send("ann", "/start\n"), receive("bo"), receive("cy")] {
      expect heard.contains(terms)
    }

    wait(3s)
    for name in ["ann", "bo", "cy"] {
      lines = receive(name).lines().map(line => copy line)
      expect lines is [.., last_row, "ann and bo and cy tie!", "Type /start for another race."]
        and last_row.starts_with("  cy         10         0  ")
    }
  })
}

test "a flood of commands is slowed and all answered, and a line that's too long counts as one" {
  (line, answer) = each(("/look cord", "From cord: card cold\n"), ("x".repeat(600), too_long))
  with_server(() => {
    gather(["ann"])
    var answers = listen("ann", 1s, "{line}\n".repeat(150))
    expect 55 <= answers.count(answer) <= 65
    answers.add(listen("ann", 5s))
    expect answers.count(answer) >= 100
    expect answers + listen("ann", 5s) == answer.repeat(150)
  })
}

test "a shutdown says goodbye, and doesn't wait for an idle client" {
  with_server(() => {
    gather(["ann"])
    since = checkpoint()
    send_sigterm()
    expect receive("ann") == "The server is shutting down.\n"
    expect since.exit_codes() == [0]
  })
}

// Has `count` strangers connect, one each millisecond, give a name, type `lines` and quit.
fn crowd(count: Size, lines: Str) {
  _ = tasks.map_index(count, i => {
    _ = tasks.sleep(1ms * i)
    send("s{i}", "stranger{i.zero_pad(8)}\n{lines}/quit\n")
  })
}

test "a player who's being slowed isn't cut off by the news of others" {
  with_server("at\nit", () => {
    gather(["ann"])
    (heard, _) = tasks.all(
      () => send("ann", "/help\n".repeat(55)),
      () => crowd(15, "/start\nat\nit\nat\nit\nat\nit\n".repeat(7)),
    )
    expect (heard + listen("ann", 1s)).count(messages.help) == 55
  })
}

// Each of these words is a step from all of the others, and a list of those steps is 80 KB.
fn crowded_words() -> List<Text> {
  List.filled_by(400, i => "{"𠀀".repeat(49)}{Char.of(u32(0x4e00 + i)) else panic("it's Chinese")}")
}

fn count_full_price_lists(heard: Str) -> Int {
  heard.lines().count(line => line.strip_prefix("  new, 1 coin: ")?.words().count() == 399)
}

test "players who are sent long lists of steps at once get them all, and play on" {
  with_server(crowded_words().join("\n"), () => {
    names: List<Text> = ["ann", "bo", "cy"]
    gather(names)
    lines: List<Text> = ["/start\n", "/start\n/pass\n/pass\n", ""]
    heard = tasks.map_index(3, i => listen(names[i], 1s, lines[i]))
    expect heard.map(text => count_full_price_lists(text)) == [1, 3, 1]
    expect heard.sum(text => text.count(messages.already_racing)) == 1
    for name in names { expect send(name, "/scores\n").count(" 10 ") == 3 }
  })
}

const long_words: List<Text> = ["a".repeat(200), "{"a".repeat(199)}b"]

// With `--journeys 1` on `long_words`, each of these lines' races is over in one step.
fn quick_races(count: Size) -> Text { "/start\n{long_words.join("\n")}\n".repeat(count) }

test "a burst of races on long words throws nobody out" {
  with_server(long_words.join("\n"), ["--journeys", "1"], () => {
    names: List<Text> = ["ann", "bo", "cy", "di", "ed", "flo"]
    gather(names)
    heard = tasks.map_index(6, i => listen(names[i], 1s, quick_races(if i < 2 { 16 } else { 0 })))
    endings = heard.map(text => text.lines().filter(line => line.starts_with("The race is over")))
    expect endings[0].size >= 16 and endings.all(each => each == endings[0])
    for name in names { expect send(name, "/scores\n") == "{messages.no_race}\n" }
  })
}

type Races = Int where 0 <= it <= 50
type Pause = Int where 0 <= it <= 55

// What ann and bo each send at once, and how many seconds di then takes before she reads it.
data Flood { from_ann: Races, from_bo: Races, has_visitor: Bool, pause: Pause }

type Floods = List<Flood> where it.size <= 2

// The lines that are the same for everyone who only looks on.
fn public_lines(heard: Str) -> List<Text> {
  private: List<Str> = ["Your secret journey", "You're at ", "  new, "]
  heard.lines().filter(line => not private.any(start => line.starts_with(start))).map(line => line)
}

test "whatever the others send, a player who reads it late hears all that a prompt reader does" (
  floods: Floods,
) {
  set_time_limit(120s)
  with_server(long_words.join("\n"), ["--journeys", "1"], () => {
    gather(["ann", "bo", "cy", "di"])
    for Flood { from_ann, from_bo, has_visitor, pause } in floods {
      wait(5s)  // With a whole burst to spend, the senders finish while cy is still listening.
      time = 1s * (pause + 1)
      (_, _, prompt, _) = tasks.all(
        () => listen("ann", time, quick_races(min(from_ann, 16 + 3 * pause))),
        () => listen("bo", time, quick_races(min(from_bo, 16 + 3 * pause))),
        () => listen("cy", time),
        () => if has_visitor { listen("ed", time, "ed\n{quick_races(16)}/quit\n") } else { "" },
      )
      late = listen("di", 1s)
      expect public_lines(late) == public_lines(prompt)
      for heard in [prompt, late] {
        races = heard.count(" starts a race")
        expect heard.count("Your secret journey") == races and heard.count("  new, ") == races
      }
    }

    for name in ["ann", "bo", "cy", "di"] {
      expect send(name, "/look x\n") == "{messages.not_listed}\n"
    }
  })
}

test "a player who quits while they're behind is sent all of their mail, and then Goodbye" {
  with_server(long_words.join("\n"), ["--journeys", "1"], () => {
    gather(["ann", "bo", "cy"])
    _ = tasks.map(["ann", "cy"], name => listen(name, 30s, quick_races(50)))
    races = send("bo", "/quit\n")
    expect races.size > 3 * (64 << 10) and races.ends_with("\nGoodbye.\n")
    expect races.count(" starts a race") >= 50
    expect races.count(" starts a race") == races.count("for another race.")
  })
}

test "a watcher who stops reading is dropped, and holds nobody up" {
  list = crowded_words()
  with_server(list.join("\n"), () => {
    gather(["ann", "bo"])
    _ = tasks.all(() => send("ann", "/start\n"), () => receive("bo"))
    gather(["cy"])
    _ = write_bytes_until("cy", "/look {list[0]}\n".repeat(100), 0s, _ => true)

    var heard: List<Text> = ["", ""]
    for _ in 0..65 {
      replies = tasks.map(["ann", "bo"], name => listen(name, 1s, "/scores\n"))
      for i, reply in replies {
        expect reply.count("Time left: ") == 1
        heard[i].add(reply)
      }
    }

    expect heard.all(text => text.count("cy left.\n") == 1)
  })
}

test "news reaches a player at once, however many commands they have waiting" {
  pasted = each(0, 49, 50, 51, 80)
  delay = each(5ms, 95ms, 150ms)
  with_server(() => {
    gather(["ann", "bo"])
    (heard, _) = tasks.all(
      () => write_bytes_until("ann", "/scores\n".repeat(pasted), delay + 2ms, _ => false),
      () => {
        _ = tasks.sleep(delay)
        close("bo")
      },
    )
    expect heard.bytes().utf8_lossy().count("bo left.") == 1
  })
}

test "those who are turned away from a full room don't use up its arrivals" {
  with_server(() => {
    gather(["ann", "bo", "cy", "di", "ed", "flo"])
    expect send("new", "gus\n".repeat(30)).count("That room is full.") == 30
    close("flo")
    _ = receive("ann")
    expect send("new", "gus\n").starts_with("gus joined room main.")
  })
}

test "someone who finds a room full can name another on the same connection" {
  with_server(() => {
    gather(["ann", "bo", "cy", "di", "ed", "flo"])
    _ = receive("new")
    expect send("new", "gus\n") == "That room is full. Type your name and another room.\n"
    expect send("new", "Abcdefghijklmno7 ATTIC\n")
      .starts_with("abcdefghijklmno7 joined room attic. Here now: abcdefghijklmno7.\n")
  })
}

test "the twenty-first to join a room in a second is asked to try again, and can" {
  with_server(() => {
    _ = receive("cy")
    _ = write_bytes("ann", "ann\n", 10ms)
    for visit in 0..19 { _ = write_bytes("bo{visit}", "bo\n/quit\n", 10ms) }

    expect send("cy", "cy\n") == "Too many have just joined that room. Try again in a second.\n"
    wait(1s)
    expect send("cy", "cy\n").starts_with("cy joined room main. Here now: ann, cy.\n")
    expect receive("ann").count("bo left.\n") == 19
  })
}

test "thousands of one-character words are skipped, and are answered as any unlisted word is" {
  characters = List.filled_by(20_000, i => "{Char.of(u32(0x4e00 + i)) else panic("it's Chinese")}")
  with_server((five_words + characters).join("\n"), () => {
    expect since_start.was_logged("read 5 words")
    names: List<Text> = ["ann", "bo", "cy", "di", "ed"]
    gather(names)
    expect send("ann", "/start\n/look 一\n").ends_with("\nThat isn't in the word list.\n")

    // Five players start on the five words.
    for word in five_words {
      name = names.first_where(name => send(name, "/look\n").contains("You're at {word},"))
        else panic("someone starts on each word")
      expect five_words.any(goal => send(name, "/look\n").contains("bound for {goal},"))
      expect send(name, "q\n") == "Change exactly one letter of {word}.\n"
    }
  })
}

// The server has exited with this error, and never said that it was listening.
fn expect_refusal(exit_code: Int, error: Str) {
  expect since_start.exit_codes() == [exit_code]
  expect since_start.log_lines() == ["error: {error}"] and since_start.output() == ""
}

test "a list whose only steps are between one-letter words is refused" {
  with_server("a\ni\nका\nना\ncold\n", () => {
    expect_refusal(2, "--words: no two of its words of two letters or more are one letter apart")
  })
}

test "a race of no journeys or no time is refused" {
  (option, value, why) =
    each(("--journeys", "0", "must be at least 1"), ("--time", "0s", "must be more than 0s"))
  with_server(options: [option, value], () => expect_refusal(2, "{option} {why}"))
}

test "a list that's missing is refused" {
  with_server(none, () => expect_refusal(1, `"words.txt": no such file or folder`))
}

test "a server that has started says where it's listening" {
  with_server(() => {
    expect since_start.output() == "listening on 127.0.0.1:8090\n"
  })
}

test "İ is read as i, whether it's one character or I and a dot" {
  (listed, typed) = (each("İ", "I\u{307}"), each("İ", "I\u{307}"))
  with_server("{listed}K{listed}\n{listed}L{listed}\n", () => {
    gather(["ann", "bo"])
    expect send("ann", "/look {typed}K{typed}\n") == "From iki: ili\n"

    at_iki = if send("ann", "/start\n").contains("ann at iki") { "ann" } else { "bo" }
    _ = receive(at_iki)
    expect send(at_iki, "{typed}L{typed}\n").starts_with("You built iki > ili.\n")
  })
}

test "words of two letters are played, in any alphabet" {
  (one, other) = each(("काम", "नाम"), ("中国", "美国"))
  with_server("{one}\n{other}\n", () => {
    gather(["ann", "bo"])
    goal = if send("ann", "/start\n").contains("bound for {one}") { one } else { other }
    expect send("ann", "{goal}\n").contains(" to {goal} in 1 step, spent 1 and wins 10.")
  })
}
