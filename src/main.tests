// What the tests in main_tests/ use to run the real main, on a simulated network and clock.
import server/scenarios { start, write_bytes, write_bytes_until }
import ./samples { five_words_and }

pub const too_long = "That line is too long.\n"

// Starts the server, which may refuse to run. If `list` is none, its file is missing.
pub fn with_server(list: Str? = five_words_and(), options: [Str] = [], scenario: fn()) {
  usual: List<Str> = ["--listen", "127.0.0.1:8090", "--words", "words.txt"]
  files: List<(Str, [u8])> = if list is some(lines) { [("words.txt", lines.bytes)] } else { [] }
  scenarios.run(main, autostart: false, settings: usual + options, files: files, () => {
    start([])
    scenario()
  })
}

// Sends text on the named connection, which stays open, and returns what arrives within a second.
pub fn send(connection: Str, text: Str) -> Text {
  write_bytes(connection, text, 1s).bytes().utf8_lossy()
}

pub fn receive(connection: Str) -> Text { send(connection, "") }

// Sends text, and reads everything as it arrives until `time` has passed.
pub fn listen(connection: Str, time: Duration, text: Str = "") -> Text {
  write_bytes_until(connection, text, time, _ => false).bytes().utf8_lossy()
}

// Joins each name to the main room, on a connection of that name, and reads the greetings.
pub fn gather(names: [Str]) {
  for name in names { _ = send(name, "{name}\n") }
  for name in names { _ = receive(name) }
}
