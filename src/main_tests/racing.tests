// Races over real connections: who's sent what, players who act at once, and the clock.
import tasks
import server/scenarios { close, wait, write_bytes }
import ../main { gather, receive, send, with_server }
import ../messages

with scenarios

test "a journey is sent to its own connection, and not to a namesake or a successor" {
  with_server(() => {
    gather(["ann", "bo", "cy"])
    _ = send("namesake", "ann attic\n")
    start = send("ann", "/start\n")
    for name in ["ann", "bo", "cy"] {
      heard = if name == "ann" { start } else { receive(name) }
      at = heard.cut_text("{name} at ").1?.first_bytes(4) else panic("everyone's start is told")
      expect heard.count("Your secret journey") == 1 and heard.count("bound for") == 1
      expect heard.contains("Your secret journey: {at} to ")
    }

    expect send("namesake", "/look\n") == "{messages.no_race}\n"

    // She hangs up with her position still to be read, and someone else takes her name.
    _ = write_bytes("ann", "/look\n", 0s)
    close("ann")
    wait(1s)
    taken_over = send("successor", "ann\n/look\n")
    expect taken_over.ends_with("{messages.only_watching}\n{messages.only_watching}\n")
    expect not taken_over.contains("bound for")
    expect receive("bo") == "ann left.\nann joined room main. Here now: bo, cy, ann.\n"
  })
}

test "players who take the same new step at once make one road, and the rest pay its builder" {
  with_server("at\nit", () => {
    names: List<Text> = ["ann", "bo", "cy"]
    gather(names)
    _ = send("ann", "/start\n")
    goals =
      names.map(name => if send(name, "/look\n").contains("bound for at") { "at" } else { "it" })

    heard = simulate(only: [], () => tasks.map_index(3, i => send(names[i], "{goals[i]}\n")))
    expect heard.count(text => text.contains("You built")) == 1
    builder = heard.find_where(text => text.contains("You built")) else panic("one did")
    for i, name in names {
      expect heard[i].contains("You paid {names[builder]} 3") == (i != builder)
      expect send(name, "/look\n").contains(if i == builder { "25 coins" } else { "17 coins" })
    }
  })
}

test "of two who pace one road at once, one builds it and the other pays a single toll" {
  with_server("at\nit\nin\nan", () => {
    names: List<Text> = ["ann", "bo", "cy", "di"]
    gather(names)
    start = send("ann", "/start\n")

    // Each corner of the square has a player, who's bound for the opposite one.
    pair = ["at", "it"].map(
      word => names.first_where(name => start.contains("{name} at {word}"))
        else panic("one is there")
    )
    paces = ["it\nat\n".repeat(10), "at\nit\n".repeat(10)]
    heard = simulate(only: [], () => tasks.map_index(2, i => send(pair[i], paces[i])))
    expect heard.count(text => text.contains("You built")) == 1
    for i, text in heard {
      is_builder = text.contains("You built")
      expect text.count("You paid") == Int(not is_builder)
      expect send(pair[i], "/look\n").contains(if is_builder { " 12 coins" } else { " 7 coins" })
    }
  })
}

test "players who ask for hints and pass at once each pay for their own, and hear only their own" {
  with_server(() => {
    names: List<Text> = ["ann", "bo", "cy"]
    gather(names)
    _ = send("ann", "/start\n")
    for name in names { _ = receive(name) }

    lines = "/hint\n/hint\n/pass\n/hint\n/pass\n/pass\n"
    heard = simulate(only: [], () => tasks.map(names, name => send(name, lines)))
    for i, text in heard {
      expect text.count("Hint: go to ") == 3 and text.count(messages.no_passes) == 1
      expect text.count("The cheapest route") == 2 and text.count("Your secret journey") == 2
      for name in names {
        times = if name == names[i] { 0 } else { 2 }
        expect text.count("{name} took a hint.") == times and text.count("{name} passed") == times
      }

      expect send(names[i], "/look\n").contains(" with 4 coins.")
    }
  })
}

test "players who pass and read logs at once see whole entries, and just their own goals" {
  with_server(() => {
    names: List<Text> = ["ann", "bo", "cy"]
    gather(names)
    _ = send("ann", "/start\n")
    for name in names { _ = receive(name) }

    lines = "/pass\n/log ann\n/log bo\n/log cy\n".repeat(2)
    heard = simulate(only: [], () => tasks.map(names, name => send(name, lines)))
    for text in heard {
      expect names.all(name => text.count("{name}'s journeys:") == 2)

      // A player's own log has one entry, and then two.
      expect text.count(", cheapest ") == 3
      expect text.count(", passed\n") == 3 + text.count(" to (secret): 0 steps, spent 0, passed\n")
    }
  })
}

test "a race runs out of time though nobody types" {
  with_server(() => {
    gather(["ann", "bo"])
    expect send("ann", "/start\n").contains("5 journeys, or in 10:00.")
    wait(598s)
    expect receive("ann") == ""
    wait(2s)
    expect receive("ann").starts_with("The race is over: time is up.\n")
  })
}

test "a race's time is rounded up to a second, and all who are equally rich share the win" {
  with_server(options: ["--time", "1500ms"], () => {
    gather(["ann", "bo", "cy"])
    terms = "\nIt ends when someone finishes 5 journeys, or in 0:02. The richest player wins.\n"
    for heard in [send("ann", "/start\n"), receive("bo"), receive("cy")] {
      expect heard.contains(terms)
    }

    wait(3s)
    for name in ["ann", "bo", "cy"] {
      lines = receive(name).lines().map(line => copy line)
      expect lines is [.., last_row, "ann and bo and cy tie!", "Type /start for another race."]
        and last_row.starts_with("  cy         10         0  ")
    }
  })
}
