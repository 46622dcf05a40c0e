// A player's commands are slowed, but their news isn't.
import tasks
import server/scenarios { close, write_bytes_until }
import ../main { gather, listen, send, too_long, with_server }
import ../messages

with scenarios

test "a flood of commands is slowed and all answered, and a line that's too long counts as one" {
  (line, answer) = each(("/look cord", "From cord: card cold\n"), ("x".repeat(600), too_long))
  with_server(() => {
    gather(["ann"])
    var answers = listen("ann", 1s, "{line}\n".repeat(150))
    expect 55 <= answers.count(answer) <= 65
    answers.add(listen("ann", 5s))
    expect answers.count(answer) >= 100
    expect answers + listen("ann", 5s) == answer.repeat(150)
  })
}

test "news reaches a player at once, however many commands they have waiting" {
  pasted = each(0, 49, 50, 51, 80)
  delay = each(5ms, 95ms, 150ms)
  with_server(() => {
    gather(["ann", "bo"])
    (heard, _) = tasks.all(
      () => write_bytes_until("ann", "/scores\n".repeat(pasted), delay + 2ms, _ => false),
      () => {
        _ = tasks.sleep(delay)
        close("bo")
      },
    )
    expect heard.bytes().utf8_lossy().count("bo left.") == 1
  })
}

// Has `count` strangers connect, one each millisecond, give a name, type `lines` and quit.
fn crowd(count: Size, lines: Str) {
  _ = tasks.map_index(count, i => {
    _ = tasks.sleep(1ms * i)
    send("s{i}", "stranger{i.zero_pad(8)}\n{lines}/quit\n")
  })
}

test "a player who's being slowed isn't cut off by the news of others" {
  with_server("at\nit", () => {
    gather(["ann"])
    (heard, _) = tasks.all(
      () => send("ann", "/help\n".repeat(55)),
      () => crowd(15, "/start\nat\nit\nat\nit\nat\nit\n".repeat(7)),
    )
    expect (heard + listen("ann", 1s)).count(messages.help) == 55
  })
}
