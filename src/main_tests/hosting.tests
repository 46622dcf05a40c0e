// Starting the server on a list and its options, and stopping it.
import server/scenarios { Checkpoint, checkpoint, send_sigterm }
import /test/support/crowded
import ../main { gather, receive, send, with_server }
import ../samples { five_words }

with scenarios

const since_start = Checkpoint {}

// The server has exited with this error, and never said that it was listening.
fn expect_refusal(exit_code: Int, error: Str) {
  expect since_start.exit_codes() == [exit_code]
  expect since_start.log_lines() == ["error: {error}"] and since_start.output() == ""
}

test "a server that has started says where it's listening" {
  with_server(() => {
    expect since_start.output() == "listening on 127.0.0.1:8090\n"
  })
}

test "a race of no journeys or no time is refused" {
  (option, value, why) =
    each(("--journeys", "0", "must be at least 1"), ("--time", "0s", "must be more than 0s"))
  with_server(options: [option, value], () => expect_refusal(2, "{option} {why}"))
}

test "a list that's missing is refused" {
  with_server(none, () => expect_refusal(1, `"words.txt": no such file or folder`))
}

test "a list whose only steps are between one-letter words is refused" {
  with_server("a\ni\nका\nना\ncold\n", () => {
    expect_refusal(2, "--words: no two of its words of two letters or more are one letter apart")
  })
}

test "thousands of one-character words are skipped, and are answered as any unlisted word is" {
  characters = crowded.words("", 20_000)
  with_server((five_words + characters).join("\n"), () => {
    expect since_start.was_logged("read 5 words")
    names: List<Text> = ["ann", "bo", "cy", "di", "ed"]
    gather(names)
    expect send("ann", "/start\n/look 一\n").ends_with("\nThat isn't in the word list.\n")

    // Five players start on the five words.
    for word in five_words {
      name = names.first_where(name => send(name, "/look\n").contains("You're at {word},"))
        else panic("someone starts on each word")
      expect five_words.any(goal => send(name, "/look\n").contains("bound for {goal},"))
      expect send(name, "q\n") == "Change exactly one letter of {word}.\n"
    }
  })
}

test "İ is read as i, whether it's one character or I and a dot" {
  (listed, typed) = (each("İ", "I\u{307}"), each("İ", "I\u{307}"))
  with_server("{listed}K{listed}\n{listed}L{listed}\n", () => {
    gather(["ann", "bo"])
    expect send("ann", "/look {typed}K{typed}\n") == "From iki: ili\n"

    at_iki = if send("ann", "/start\n").contains("ann at iki") { "ann" } else { "bo" }
    _ = receive(at_iki)
    expect send(at_iki, "{typed}L{typed}\n").starts_with("You built iki > ili.\n")
  })
}

test "words of two letters are played, in any alphabet" {
  (one, other) = each(("काम", "नाम"), ("中国", "美国"))
  with_server("{one}\n{other}\n", () => {
    gather(["ann", "bo"])
    goal = if send("ann", "/start\n").contains("bound for {one}") { one } else { other }
    expect send("ann", "{goal}\n").contains(" to {goal} in 1 step, spent 1 and wins 10.")
  })
}

test "a shutdown says goodbye, and doesn't wait for an idle client" {
  with_server(() => {
    gather(["ann"])
    since = checkpoint()
    send_sigterm()
    expect receive("ann") == "The server is shutting down.\n"
    expect since.exit_codes() == [0]
  })
}
