// How a line is read, and what happens to one that's mistyped, unfinished or too long.
import server/scenarios { close, write_bytes }
import ../main { gather, receive, send, too_long, with_server }
import ../messages

with scenarios

test "a player can look up the steps from a word" {
  with_server(() => {
    gather(["ann"])
    expect send("ann", "/look CORD\r\n") == "From cord: card cold\n"
    expect send("ann", "/look core\n") == "That isn't in the word list.\n"
  })
}

test "a mistyped line is forgiven" {
  with_server(() => {
    gather(["ann"])
    expect send("ann", "\n/dance\n") == "{messages.bad_command}\n"
    expect send("ann", "/hint cold\n/pass now\n") == "{messages.bad_command}\n".repeat(2)
    expect send("ann", "/log ann bo\n") == "{messages.bad_command}\n"
  })
}

test "a last line with no line ending is ignored" {
  with_server(() => {
    gather(["ann", "bo"])
    expect send("bo", "/start") == ""
    close("bo")
    expect receive("ann") == "bo left.\n"
  })
}

test "a line is measured in the bytes that were sent, without its ending" {
  ending = each("\n", "\r\n")
  with_server(() => {
    gather(["ann"])
    expect send("ann", "{"/help".pad_end(256)}{ending}") == "{messages.help}\n"
    expect send("ann", "{"x".repeat(256)}{ending}") == "{messages.bad_command}\n"
    expect write_bytes("ann", concat([List.filled(256, u8(0xff)), ending]), 1s).bytes()
      == "{messages.bad_command}\n"
    expect send("ann", "{"é".repeat(129)}{ending}") == too_long
    expect send("ann", "{" ".repeat(8192)}{ending[..ending.size - 1]}") == ""
    expect send("ann", "\n") == too_long
  })
}

type LongSize = Int where 257 <= it <= 8192

test "any line of 257 to 8,192 bytes is refused once, and does nothing else" (
  size: LongSize,
  start: u8,
  filler: u8,
  has_cr: Bool,
  pause_at: u16,
  is_named: Bool,
) {
  starts: List<Str> = ["", "bo", "/start", "/quit", "/help", "cold", "é"]
  var line = copy starts[Int(start) % starts.size].bytes
  line.grow_to(size, if filler is '\n' | '\r' { ' ' } else { filler })
  line.extend(if has_cr { "\r\n" } else { "\n" })
  cut = line.size - 1 - Int(pause_at) % line.size
  with_server(() => {
    if is_named { gather(["ann", "bo"]) } else { gather(["ann"]) }
    _ = receive("bo")
    expect write_bytes("bo", line[..cut], 1s).bytes().is_empty()
    expect write_bytes("bo", line[cut..], 1s).bytes() == too_long
    expect receive("ann") == ""
    if not is_named {
      expect send("bo", "bo\n").starts_with("bo joined room main.")
    }

    expect send("bo", "/scores\n") == "{messages.no_race}\n"
  })
}

test "a line that's too long costs a racer nothing, but one of over 8,192 bytes costs their seat" {
  with_server(() => {
    gather(["ann", "bo"])
    _ = send("ann", "/start\n")
    _ = receive("bo")
    position = send("bo", "/look\n")
    step = position.cut_text("new, 1 coin: ").1?.first_bytes(4) else panic("he has a step")

    expect send("bo", "{step}{" ".repeat(253)}\n") == too_long
    expect send("bo", "{"x".repeat(8192)}\n") == too_long
    expect receive("ann") == ""
    expect send("bo", "/look\n") == position and position.contains(", with 10 coins.")

    _ = send("bo", "{"x".repeat(8193)}\n")
    heard = receive("ann")
    expect heard.starts_with("bo left.\n") and heard.contains("\nann wins!\n")
  })
}

test "a line of over 8,192 bytes ends the connection, whether or not the line ever ends" {
  line = each("{"x".repeat(8193)}\n", "{"x".repeat(8193)}\r\n", "a".repeat(10_000))
  with_server(() => {
    gather(["ann"])
    _ = receive("nameless")
    goodbye = write_bytes(each("ann", "nameless"), line, 1s)
    expect goodbye.bytes() == "That line is too long. Goodbye.\n" and goodbye.is_closed()
  })
}

test "a web page can't get a browser into a room by way of a long address" {
  with_server(() => {
    gather(["ann"])
    request = "POST /{"x".repeat(each(10, 300, 8000))} HTTP/1.1\r\nHost: here\r\n\r\nbo\n"
    expect write_bytes("browser", request, 1s).is_closed() and receive("ann") == ""
  })
}
