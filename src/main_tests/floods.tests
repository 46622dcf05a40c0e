// A player who keeps reading misses nothing, however much they're sent. One who stops is dropped.
import tasks
import server/scenarios { wait, write_bytes_until }
import /test/support/crowded
import ../main { gather, listen, receive, send, with_server }
import ../messages

with scenarios

const long_words: List<Text> = ["a".repeat(200), "{"a".repeat(199)}b"]

// With `--journeys 1` on `long_words`, each of these lines' races is over in one step.
fn quick_races(count: Size) -> Text { "/start\n{long_words.join("\n")}\n".repeat(count) }

// A list of the steps from any of these words is 80 KB.
fn crowded_words() -> List<Text> { crowded.words(crowded.long_stem, 400) }

fn count_full_price_lists(heard: Str) -> Int {
  heard.lines().count(line => line.strip_prefix("  new, 1 coin: ")?.words().count() == 399)
}

test "a log that's larger than a write arrives whole, and its reader stays connected" {
  with_server("at\nit", ["--journeys", "2000"], () => {
    gather(["ann", "bo"])

    // bo stays on one word, so ann is always dealt a journey to it from the other.
    goal = if send("ann", "/start\n").contains("bound for at") { "at" } else { "it" }
    for _ in 0..30 {
      _ = send("ann", "{goal}\n".repeat(50))
      _ = receive("bo")
      wait(5s)
    }

    heard = send("bo", "/log ann\n/log ann\n")
    expect heard.size > 2 * (64 << 10) and heard.lines().size == 2 * 1501
    expect send("bo", "/log\n") == "bo's journeys:\n  none yet\n"
  })
}

test "players who are sent long lists of steps at once get them all, and play on" {
  with_server(crowded_words().join("\n"), () => {
    names: List<Text> = ["ann", "bo", "cy"]
    gather(names)
    lines: List<Text> = ["/start\n", "/start\n/pass\n/pass\n", ""]
    heard = tasks.map_index(3, i => listen(names[i], 1s, lines[i]))
    expect heard.map(text => count_full_price_lists(text)) == [1, 3, 1]
    expect heard.sum(text => text.count(messages.already_racing)) == 1
    for name in names { expect send(name, "/scores\n").count(" 10 ") == 3 }
  })
}

test "a burst of races on long words throws nobody out" {
  with_server(long_words.join("\n"), ["--journeys", "1"], () => {
    names: List<Text> = ["ann", "bo", "cy", "di", "ed", "flo"]
    gather(names)
    heard = tasks.map_index(6, i => listen(names[i], 1s, quick_races(if i < 2 { 16 } else { 0 })))
    endings = heard.map(text => text.lines().filter(line => line.starts_with("The race is over")))
    expect endings[0].size >= 16 and endings.all(each => each == endings[0])
    for name in names { expect send(name, "/scores\n") == "{messages.no_race}\n" }
  })
}

test "a player who quits while they're behind is sent all of their mail, and then Goodbye" {
  with_server(long_words.join("\n"), ["--journeys", "1"], () => {
    gather(["ann", "bo", "cy"])
    _ = tasks.map(["ann", "cy"], name => listen(name, 30s, quick_races(50)))
    races = send("bo", "/quit\n")
    expect races.size > 3 * (64 << 10) and races.ends_with("\nGoodbye.\n")
    expect races.count(" starts a race") >= 50
    expect races.count(" starts a race") == races.count("for another race.")
  })
}

test "a watcher who stops reading is dropped, and holds nobody up" {
  list = crowded_words()
  with_server(list.join("\n"), () => {
    gather(["ann", "bo"])
    _ = tasks.all(() => send("ann", "/start\n"), () => receive("bo"))
    gather(["cy"])
    _ = write_bytes_until("cy", "/look {list[0]}\n".repeat(100), 0s, _ => true)

    var heard: List<Text> = ["", ""]
    for _ in 0..65 {
      replies = tasks.map(["ann", "bo"], name => listen(name, 1s, "/scores\n"))
      for i, reply in replies {
        expect reply.count("Time left: ") == 1
        heard[i].add(reply)
      }
    }

    expect heard.all(text => text.count("cy left.\n") == 1)
  })
}

type Races = Int where 0 <= it <= 50
type Pause = Int where 0 <= it <= 55

// What ann and bo each send at once, and how many seconds di then takes before she reads it.
data Flood { from_ann: Races, from_bo: Races, has_visitor: Bool, pause: Pause }

type Floods = List<Flood> where it.size <= 2

// The lines that are the same for everyone who only looks on.
fn public_lines(heard: Str) -> List<Text> {
  private: List<Str> = ["Your secret journey", "You're at ", "  new, "]
  heard.lines().filter(line => not private.any(start => line.starts_with(start))).map(line => line)
}

test "whatever the others send, a player who reads it late hears all that a prompt reader does" (
  floods: Floods,
) {
  set_time_limit(120s)
  with_server(long_words.join("\n"), ["--journeys", "1"], () => {
    gather(["ann", "bo", "cy", "di"])
    for Flood { from_ann, from_bo, has_visitor, pause } in floods {
      wait(5s)  // With a whole burst to spend, the senders finish while cy is still listening.
      time = 1s * (pause + 1)
      (_, _, prompt, _) = tasks.all(
        () => listen("ann", time, quick_races(min(from_ann, 16 + 3 * pause))),
        () => listen("bo", time, quick_races(min(from_bo, 16 + 3 * pause))),
        () => listen("cy", time),
        () => if has_visitor { listen("ed", time, "ed\n{quick_races(16)}/quit\n") } else { "" },
      )
      late = listen("di", 1s)
      expect public_lines(late) == public_lines(prompt)
      for heard in [prompt, late] {
        races = heard.count(" starts a race")
        expect heard.count("Your secret journey") == races and heard.count("  new, ") == races
      }
    }

    for name in ["ann", "bo", "cy", "di"] {
      expect send(name, "/look x\n") == "{messages.not_listed}\n"
    }
  })
}
