// A scene tests what players see, by running the real main on a simulated network and clock. Here
// are the helpers for those in scenes/, and then the scenes of main's own shutdown and options.
import server/scenarios { checkpoint, send_sigterm, wait, write_bytes, write_bytes_until }

// `options` are any more arguments for main.
pub fn with_server(seed: Str = "1", options: [Str] = [], scenario: fn()) {
  settings = ["--listen", "127.0.0.1:8090", "--seed", seed] + options
  scenarios.run(main, settings: settings, scenario)
}

// The owner's cases all have this seed, and begin just after the bay's first second.
pub fn with_seed_8(scenario: fn()) {
  with_server(seed: "8", () => {
    wait(1.1s)
    scenario()
  })
}

// `write_bytes` takes a reply to be whole after this long a pause.
const pause_after_reply = 100ms

// Sends text on the named connection, which stays open, and returns all that has arrived. That
// takes `pause_after_reply`, or up to a second more if nothing arrives at once.
pub fn send(connection: Str, text: Str) -> Text {
  write_bytes(connection, text, 1s).bytes().utf8_lossy()
}

// Sends a command and waits out the rest of a second, so that a loop keeps step with the bay.
pub fn send_and_finish_second(connection: Str, command: Str) -> Text {
  reply = send(connection, command)
  wait(1s - pause_after_reply)
  reply
}

pub fn receive(connection: Str) -> Text { send(connection, "") }

// Sends text, and expects to hear some news within `patience`. Returns all that arrived.
pub fn await_news(name: Str, text: Str, news: Str, patience: Duration = 20s) -> Text {
  heard = write_bytes_until(name, text, patience, reply => reply.bytes().contains(news))
    .bytes()
    .utf8_lossy()
  expect heard.contains(news)
  heard
}

pub fn join(name: Str) { expect send(name, "{name}\n").contains("Welcome, {name}.") }

// The moves that the help suggests. Plates 1 and 2 freeze together a few seconds later.
pub const first_raft = "start 14 11\nstart 19 11\nnudge 1 to 2\n"

pub fn starts(spots: [Str]) -> Text { spots.map(spot => "start {spot}\n").join("") }

pub fn nudges(numbers: [Int], aim: Str) -> Text {
  numbers.map(number => "nudge {number} {aim}\n").join("")
}

test "a shutdown says goodbye, and doesn't wait for an idle player" with scenarios {
  with_server(() => {
    join("ann")
    since = checkpoint()
    send_sigterm()
    expect since.exit_codes() == [0]
    expect checkpoint().at - since.at < 1000
    expect receive("ann") == "* The bay is closing. Goodbye.\n"
  })
}

test "a season lasts 1200 s by default, as the map and the scores say" with scenarios {
  with_server(() => {
    join("ann")
    expect send("ann", "map\n").ends_with("\nSlush: 28000 kg.\nSeason 1 ends in 1200 s.\n")
    expect send("ann", "who\n") == "Season 1 ends in 1200 s.\nann: 0 points, no plates\n"
  })
}

test "seasons of the length that was asked for run even in an empty bay" with scenarios {
  (length, line) = each(("30", "Season 3 ends in 25 s.\n"), ("7200", "Season 1 ends in 7135 s.\n"))
  with_server(options: ["--season", length], () => {
    wait(65s)
    join("ann")
    expect send("ann", "who\n").starts_with(line)
  })
}

test "a bad length of season exits with 2, without listening" with scenarios {
  length = each("29", "7201", "soon", "-30", "30.5", "30s")
  scenarios.run(main, autostart: false, () => {
    ended = scenarios.run_command("--listen 127.0.0.1:8090 --season {length}")
    expect ended.exit_code == 2 and ended.stdout == "" and ended.stderr.contains("--season")
  })
}
