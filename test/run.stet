// Runs the built server on real sockets. Its path is in PROGRAM, and a free port is in PORT.
import exec
import io
import net
import settings

fn main() {
  program = Env.get("PROGRAM") else panic("PROGRAM isn't set")
  port = settings.port("PORT") else panic("PORT isn't set")
  io.save("words.txt", "cold\ncord\n")
  command = exec.any_program(program, ["--listen", "127.0.0.1:{port}", "--words", "words.txt"])
  :started(server) = exec.start(command, exec.Start { output: :pipe, error: :inherit })
    else panic("the server didn't start")
  if Exec.stream(server, :output)?.next() is none { panic("the server didn't start") }

  client = net.connect("127.0.0.1", port)
  client.add("ann\n/look cold\n/quit\n".bytes)
  var heard = ""
  while client.next() is some(bytes) { heard.add(bytes.utf8_lossy()) }

  if not heard.contains("From cold: cord\n") { panic("wrong steps") }
  if exec.stop(server, :term, 10s) is not :exited(0) { panic("the server didn't stop cleanly") }
}
