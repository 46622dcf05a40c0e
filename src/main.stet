// tollroads --listen HOST:PORT --words FILE [--journeys N] [--time DURATION]
//
// Serves Toll Roads Between Words, a word-ladder race, to players with a line-by-line client.

import cli
import io
import net
import tasks
import server/config
import server/listener
import ./lobby { Shared }
import ./room { Setup }
import ./talk
import ./words { WordList }

type Journeys = Int where it >= 1
type RaceTime = Duration where it > 0s

data Options is cli.Cli {
  listen: net.Address,     // where players connect
  words: cli.File,         // the word list, with a word on each line
  journeys: Journeys = 5,  // a race ends when a player has finished this many
  time: RaceTime = 10m,    // or after this long
}

// The exit code is 2 for a bad option, and 1 for any other failure.
fn main() {
  options = cli.read<Options>("tollroads")
  setup = Setup {
    word_list: Frozen.of(load_words(options.words)),
    journeys: options.journeys,
    time: options.time,
  }

  address = options.listen
  with Shared = lobby.new() {
    has_listened = listener.serve(
      address.host,
      address.port,
      talk.options,
      port => Console.line("listening on {address.line_with_port(port)}"),
      connection => talk.handle_connection(edit connection, setup),
      talk.send_goodbye,
      background: lobby.keep_time,
    )
    if not has_listened { tasks.quit(1) }
  }
}

fn load_words(file: cli.File) -> WordList {
  word_list = words.parse(io.read_text(file.path())) catch words.NoSteps(_) {
    fail config.invalid(
      "--words",
      "no two of its words of two letters or more are one letter apart",
    )
  }

  Log.line("read {word_list.spellings.size} words")
  word_list
}
