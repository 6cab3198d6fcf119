// nursery --listen HOST:PORT [--season SECONDS] [--seed N]
//
// The Pancake Ice Nursery: one freezing bay, shared by everyone who connects.

import cli
import net
import shared_state
import tasks
import server/listener
import ./game { Shared }
import ./seasons
import ./talk

data Options is cli.Cli {
  listen: net.Address,                              // where players connect
  season: seasons.Length = seasons.default_length,  // a season's length in seconds
  seed: u64?,                                       // makes the swell and the seals repeatable
}

// The exit code is 2 for a bad option, and 1 for any other failure.
fn main() {
  Options { listen: address, season, seed } = cli.read<Options>("nursery")
  with Shared = game.new(seed else Random.bytes(8).load_le64(0), season) {
    has_listened = listener.serve(
      address.host,
      address.port,
      talk.options,
      port => Console.line("listening on {address.line_with_port(port)}"),
      talk.handle_connection,
      talk.send_goodbye,
      background: keep_time,
    )
    if not has_listened { tasks.quit(1) }
  }
}

// If the server falls behind, the bay slows down, and doesn't rush to catch up.
fn keep_time() {
  while tasks.sleep(1s) is :woke {
    tasks.isolated(run_one_second) catch why { Log.line("the bay stood still for a second: {why}") }
  }
}

fn run_one_second() {
  shared_state.change(Shared, (game, tx) => game.run_one_second(edit tx))
}
