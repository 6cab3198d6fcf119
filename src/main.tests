// What players see, from the real main on a simulated network and clock.
import net
import tasks
import server/scenarios { checkpoint, close, send_sigterm, wait, write_bytes, write_bytes_until }
import ./commands
import ./reading

// `options` are any more arguments for main.
fn with_server(seed: Str = "1", options: [Str] = [], scenario: fn()) {
  settings = ["--listen", "127.0.0.1:8090", "--seed", seed] + options
  scenarios.run(main, settings: settings, scenario)
}

// The owner's cases all have this seed, and begin just after the bay's first second.
fn with_seed_8(scenario: fn()) {
  with_server(seed: "8", () => {
    wait(1.1s)
    scenario()
  })
}

// `write_bytes` takes a reply to be whole after this long a pause.
const pause_after_reply = 100ms

// Sends text on the named connection, which stays open, and returns all that has arrived. That
// takes `pause_after_reply`, or up to a second more if nothing arrives at once.
fn send(connection: Str, text: Str) -> Text {
  write_bytes(connection, text, 1s).bytes().utf8_lossy()
}

// Sends a command and waits out the rest of a second, so that a loop keeps step with the bay.
fn send_and_finish_second(connection: Str, command: Str) -> Text {
  reply = send(connection, command)
  wait(1s - pause_after_reply)
  reply
}

fn receive(connection: Str) -> Text { send(connection, "") }

// Sends text, and expects to hear some news within `patience`. Returns all that arrived.
fn await_news(name: Str, text: Str, news: Str, patience: Duration = 20s) -> Text {
  heard = write_bytes_until(name, text, patience, reply => reply.bytes().contains(news))
    .bytes()
    .utf8_lossy()
  expect heard.contains(news)
  heard
}

fn join(name: Str) { expect send(name, "{name}\n").contains("Welcome, {name}.") }

// The moves that the help suggests. Plates 1 and 2 freeze together a few seconds later.
const first_raft = "start 14 11\nstart 19 11\nnudge 1 to 2\n"

fn starts(spots: [Str]) -> Text { spots.map(spot => "start {spot}\n").join("") }

fn nudges(numbers: [Int], aim: Str) -> Text {
  numbers.map(number => "nudge {number} {aim}\n").join("")
}

test "a player starts and melts a plate, and a typo does no harm" with scenarios {
  with_server(() => {
    join("ann")
    expect send("ann", "start 5 5\r\n") == "Slush gathers into plate 1.\n"
    expect send("ann", "start -9223372036854775808 5\n") == "? That's too near the shore.\n"
    expect send("ann", "melt one\n") == "? Try: melt [raft] PLATE\n"
    expect send("ann", "melt 1\nmelt 1\n") == "Plate 1 melts into slush.\n? There is no plate 1.\n"
    expect write_bytes("ann", "quit\n", 1s).is_closed()
  })
}

test "a bad name or a line that's too long ends the connection" with scenarios {
  with_server(() => {
    reply = write_bytes("a", each("start 5 5\n", "ann\n{"x".repeat(300)}\n"), 1s)
    expect reply.bytes().ends_with("Goodbye.\n") and reply.is_closed()
  })
}

test "a client may be silent for a minute before a name, and a player for ten inside a line"
    with scenarios {
  session = "ann\nbo\nwho\n"
  said = session[..each(0..=session.size)]
  is_player = said.contains("bo\n")
  with_server(() => {
    join("ann")
    _ = send("bo", said)
    wait((if is_player { 10m } else { 1m }) - 5s)
    expect not write_bytes("bo", "", 1s).is_closed()

    wait(10s)
    is_watching = is_player and said.ends_with("\n")
    expect write_bytes("bo", "", 1s).is_closed() != is_watching
  })
}

test "a player's plates are theirs until they leave" with scenarios {
  with_server(() => {
    join("ann")
    _ = send("ann", "start 5 5\nstart 15 5\n")
    join("bo")
    expect send("bo", "melt 1\n") == "? Plate 1 belongs to ann.\n"
    expect send("bo", "nudge 1 n\n") == "? Plate 1 belongs to ann.\n"

    close("ann")
    _ = receive("bo")
    expect send("bo", "melt 1\n") == "Plate 1 melts into slush.\n"

    join("ann")
    expect send("bo", "melt 2\n").ends_with("? Plate 2 belongs to ann.\n")
  })
}

test "someone who is refused my name and hangs up doesn't put me out of the bay" with scenarios {
  with_server(() => {
    for name in ["ann", "bo"] { join(name) }
    _ = send("ann", "start 5 5\n")
    expect send("impostor", each("ann\n", " ANN \n")).contains("Pick another")
    close("impostor")
    _ = receive("bo")
    expect send("bo", "melt 1\n").contains("? Plate 1 belongs to ann.\n")
  })
}

// The simulated network takes 32 KB for a client that doesn't read, even in a partition. So ann
// asks for a little more than that, and from then on her machine takes only what she reads.
fn join_ann_with_backlog() -> net.Conn {
  :ok(ann) = Net.connect("127.0.0.1", 8090) else panic("the server is listening")
  expect Net.write(ann, "ann\nstart 14 11\n{"map\n".repeat(17)}") is :sent
  ann
}

test "a player whose machine takes nothing gets her name back, and a watcher stays" with scenarios {
  with_seed_8(() => {
    join("bo")
    ann = join_ann_with_backlog()
    wait(75s)
    expect send("ann", "ann\n").ends_with("\nWelcome, ann. Type help to learn the game.\n")
    expect send("ann", "who\n").ends_with("\nann: 0 points, plates 1\nbo: 0 points, no plates\n")
    expect Net.write(ann, "who\n") is :closed
  })
}

test "an outage of 20 s costs nothing" with scenarios {
  with_seed_8(() => {
    join("bo")
    wait(15s)  // The first news comes in second 30, and she should miss some.
    ann = join_ann_with_backlog()
    var heard = List<u8>()
    for second in 1..=200 {
      wait(1s)
      if second >= 20 { _ = Net.read_some(ann, edit heard, 1 << 20) }
      expect send("newcomer", "ann\nbo\n").count("? Someone here has that name.") == 2
    }

    text = heard.utf8_lossy()
    expect text.lines().filter(line => line.starts_with("*")) == receive("bo").lines()
    expect text.contains("* The swell has passed.")
  })
}

// After a pause of under a minute, ann's machine takes a few bytes, which is never all that waits.
data Sip { pause: Int, size: Int } where 1 <= pause < 60 and 1 <= size <= 400
type Sips = List<Sip> where it.size <= 4

// A write that has to wait learns of progress only in large steps. So if one may be waiting, she
// asks for 70 KB more, which is over the size of any write, and takes that much too.
fn take_sip(ann: net.Conn, sip: Sip, may_block: Bool) {
  helps = if may_block { 70_000 / commands.help().size } else { 0 }
  expect Net.write(ann, "help\n".repeat(helps)) is :sent

  size = sip.size + helps * (commands.help().size + 1)
  var heard = List<u8>()
  while heard.size < size {
    expect Net.read(ann, edit heard, size - heard.size) is :ok(_)
  }
}

// In this second she asks for maps, and may leave a line unfinished. Fifteen or so more fill the
// server's own buffer, and then its write has to wait.
data Typing { second: u8, maps: Int, is_unfinished: Bool } where 0 <= maps <= 20
type Typings = List<Typing> where it.size <= 250  // More could make a line that's too long.

fn expect_drop_after_last_sip(sips: [Sip], typings: [Typing]) {
  with_seed_8(() => {
    join("bo")
    ann = join_ann_with_backlog()
    var last_sip = 0, sips_taken = 0
    for second in 1..=sips.sum(sip => sip.pause) + 75 {
      for typing in typings.filter(typing => typing.second == second) {
        _ = Net.write(
          ann,
          "map\n".repeat(typing.maps) + if typing.is_unfinished { " " } else { "" },
        )
      }

      wait(1s)
      if sips.get(sips_taken) is some(sip) and second == last_sip + sip.pause {
        take_sip(ann, sip, may_block: typings.sum(typing => typing.maps) > 10)
        last_sip = second
        sips_taken += 1
      }

      if second == last_sip + 59 { expect send("bo", "who\n").contains("\nann: ") }
    }

    expect send("bo", "who\n").contains("\nann (away): 0 points, plates 1\nbo: ")
  })
}

test "a player is dropped just when she has taken nothing for a minute, whatever she types" (
  sips: Sips,
  typings: Typings,
) with scenarios {
  expect_drop_after_last_sip(sips, typings)
}

test "a byte that's taken just after news is sent still counts" with scenarios {
  expect_drop_after_last_sip(
    [Sip { pause: 36, size: 1 }, Sip { pause: 26, size: 1 }],
    [Typing { second: 1, maps: 0, is_unfinished: each(false, true) }],
  )
}

test "of those who melt a plate at once, only its owner does" with scenarios {
  with_server(() => {
    for i in 0..3 { join("p{i}") }
    _ = send("p1", "start 5 5\n")
    replies = simulate(only: [], () => tasks.map_index(3, i => send("p{i}", "melt 1\n")))
    expect replies.map(reply => reply.contains("Plate 1 melts")) == [false, true, false]
  })
}

test "a raft melts in one go, and its ice and numbers are free again" with scenarios {
  with_server(() => {
    join("ann")
    _ = await_news("ann", first_raft, "freeze")
    expect send("ann", "start 5 5\nmelt raft 2\n")
      == "Slush gathers into plate 3.\nPlates 1 2 melt into slush.\n"

    map = send("ann", "map\n")
    expect not map.contains("Raft")
    expect map.contains("\nLone plates: 3\n") and map.contains("\nSlush: 27300 kg.\n")
    expect send("ann", "start 14 11\n") == "Slush gathers into plate 1.\n"
  })
}

test "a raft can't be melted by another's plate, or by one that isn't there" with scenarios {
  with_server(() => {
    for name in ["ann", "bo"] { join(name) }
    _ = await_news("bo", first_raft, "freeze")
    expect send("ann", "melt raft 2\nmelt raft 7\n")
      == "? Plate 2 belongs to bo.\n? There is no plate 7.\n"
    expect send("ann", "map\n").contains(", stiffness 1, plates 1 2\n")
  })
}

test "a raft with a plate of another player who is in the bay stays whole" with scenarios {
  with_seed_8(() => {
    _ = send("ann", "ann\n" + first_raft)
    _ = send("bo", "bo\nstart 24 11\nnudge 3 to 2\n")
    wait(24s)
    expect send("ann", "melt raft 1\n").ends_with("\n? Plate 3 belongs to bo.\n")
    expect send("ann", "map\n").contains(", plates 1 2 3\n")
  })
}

test "of those who melt an abandoned raft at once, one melts it all" with scenarios {
  with_server(() => {
    for name in ["ann", "p0", "p1", "p2"] { join(name) }
    _ = await_news("ann", first_raft, "freeze")
    _ = send("ann", "quit\n")
    replies =
      simulate(only: [], () => tasks.map_index(3, i => send("p{i}", "melt raft {1 + i % 2}\n")))
    expect replies.count(reply => reply.contains("Plates 1 2 melt into slush.")) == 1
    expect replies.count(reply => reply.contains("? There is no plate")) == 2
  })
}

test "a shared raft that's melted as its other owner returns goes whole or stays whole"
    with scenarios {
  with_server(() => {
    for name in ["ann", "bo"] { join(name) }
    _ = send("ann", "start 14 11\n")
    _ = await_news("bo", "start 19 11\nnudge 2 to 1\n", "freeze")
    expect send("ann", "melt raft 1\n").ends_with("? Plate 2 belongs to bo.\n")

    _ = send("bo", "quit\n")
    _ = receive("bo again")
    (melter, owner) = simulate(
      only: [],
      () => tasks.all(() => send("ann", "melt raft 1\n"), () => send("bo again", "bo\nlook 2\n")),
    )
    map = send("ann", "map\n")
    if owner.contains("Plate 2 is bo's") {
      expect melter == "? Plate 2 belongs to bo.\n" and map.contains(", plates 1 2\n")
    } else {
      expect melter == "Plates 1 2 melt into slush.\n" and map.contains("Slush: 28000 kg.")
    }
  })
}

test "a mistyped melt gets a hint, and a plain one melts just its plate" with scenarios {
  with_server(() => {
    join("ann")
    _ = await_news("ann", first_raft, "1 and 2 freeze")
    _ = await_news("ann", "start 24 11\nnudge 3 to 2\n", "2 and 3 freeze")
    for line in ["melt", "melt raft", "melt raft A", "melt raft 0", "melt raft 1 2"] {
      expect send("ann", "{line}\n") == "? Try: melt [raft] PLATE\n"
    }

    expect send("ann", "map\n").contains(", stiffness 2, plates 1 2 3\n")
    expect send("ann", "melt 3\n") == "Plate 3 melts into slush.\n"
    expect send("ann", "look 1\n").contains("# Bond 1-2 ")
  })
}

test "one player can't take all the slush" with scenarios {
  with_server(() => {
    join("ann")
    for i in 0..12 { _ = send("ann", "start {3 + i % 6 * 5} {3 + i / 6 * 5}\n") }
    expect send("ann", "start 18 18\n") == "? You have 12 plates already. Melt one first.\n"
  })
}

test "of those who ask for one name at once, one gets it" with scenarios {
  with_server(() => {
    replies = simulate(only: [], () => tasks.map_index(3, i => send("client-{i}", "ann\n")))
    expect replies.count(reply => reply.contains("Welcome")) == 1
    expect replies.count(reply => reply.contains("Pick another")) == 2
  })
}

test "of those who start a plate in one spot at once, one gets it" with scenarios {
  with_server(() => {
    replies = simulate(only: [], () => tasks.map_index(3, i => send("p{i}", "p{i}\nstart 5 5\n")))
    expect replies.count(reply => reply.contains("Slush gathers into plate 1.")) == 1
    expect replies.count(reply => reply.contains("too near plate 1.")) == 2
  })
}

test "a shutdown says goodbye, and doesn't wait for an idle player" with scenarios {
  with_server(() => {
    join("ann")
    since = checkpoint()
    send_sigterm()
    expect since.exit_codes() == [0]
    expect checkpoint().at - since.at < 1000
    expect receive("ann") == "* The bay is closing. Goodbye.\n"
  })
}

test "two players' plates freeze together, and only they hear of it" with scenarios {
  with_server(() => {
    for name in ["ann", "bo", "cy"] { join(name) }
    _ = send("ann", "start 14 11\n")
    _ = send("bo", "start 19 11\n")
    expect send("ann", "nudge 1 to 3\n") == "? There is no plate 3.\n"
    expect send("ann", "nudge 1 to 2\n") == "You give plate 1 a soft nudge.\n"

    _ = await_news("bo", "", "* Plates 1 and 2 freeze together.\n")
    expect receive("ann") == "* Plates 1 and 2 freeze together.\n"
    expect receive("cy") == ""
    expect send("ann", "nudge 1 to 2\n") == "? A raft can't be nudged toward itself.\n"
  })
}

test "both owners hear every crack of a raft that breaks in three, and a watcher hears none"
    with scenarios {
  with_seed_8(() => {
    _ = send("bo", "bo\nstart 10 7\n")
    _ = send("ann", "ann\n" + starts(["18 11", "22 7", "22 11", "26 7", "26 11"]))
    _ = send("bo", "nudge 1 to 2\n")
    _ = send("ann", nudges([3, 4, 5, 6], "to 2"))
    join("cy")
    wait(119s)
    for name in ["ann", "bo"] {
      heard = receive(name)
      expect heard.lines().filter(line => line.contains("Crack!")) == [
        "* Crack! The swell breaks bond 3-4.",
        "* Crack! The swell breaks bond 4-6.",
        "* Crack! The swell breaks bond 1-3.",
      ]
    }

    overheard = receive("cy")
    expect overheard.contains("The swell has passed.")
    expect not overheard.contains("groans") and not overheard.contains("Crack!")
  })
}

test "a stiff raft outlasts a swell if melting a plate moves its middle" with scenarios {
  with_seed_8(() => {
    spots = ["14 15", "18 15", "22 7", "22 11", "22 15", "26 7", "26 11"]
    var seen = send("ann", "ann\n" + starts(spots) + nudges([1, 3, 4, 5, 6, 7], "to 2"))
    wait(99s)
    for second in 100..=120 {
      reply = send_and_finish_second("ann", if second == 108 { "melt 1\nmap\n" } else { "map\n" })
      expect reply.contains(if second < 120 { "(too stiff!)" } else { "The swell has passed." })
      seen += reply
    }

    expect ["4-7", "3-6"].all(bond => seen.contains("Bond {bond} is strained to 84%."))
    expect not seen.contains("Crack!")
  })
}

test "a hard nudge makes a knock" with scenarios {
  with_server(() => {
    join("ann")
    _ = await_news(
      "ann",
      "start 14 11\nstart 19 11\nnudge 1 e hard\n",
      "* Plates 1 and 2 knock: 100 kg piles up as rim, and 100 kg falls as slush.\n",
    )
  })
}

test "a hard nudge from far off freezes, and the help says why" with scenarios {
  with_seed_8(() => {
    _ = send("ann", "ann\nstart 14 11\nstart 19 11\nnudge 1 to 2 hard\n")
    wait(20s)
    heard = await_news("ann", "nudge 1 to 2 hard\n", "Plates 1 and 2 freeze together.", 1m)
    expect heard.count("Plates 1 and 2 knock") == 1
    expect send("ann", "look 1\n")
      .contains("\nIt's worn, with 100 kg of rough edge and 50 kg of rim.\n")

    help = send("ann", "help\n").replace("\n", " ")
    expect help.contains("the speed at which plates meet") and help.contains("knock from close by")
  })
}

test "either owner can cut a bond, and nobody else" with scenarios {
  with_server(() => {
    for name in ["ann", "bo", "cy"] { join(name) }
    _ = send("ann", "start 14 11\n")
    _ = await_news("bo", "start 19 11\nnudge 2 to 1\n", "freeze")
    expect send("cy", "cut 1 2\n") == "? Plate 1 belongs to ann.\n"
    expect send("bo", "cut 2 2\n") == "? No bond joins those plates.\n"
    expect send("bo", "cut 1 2\n") == "You cut the bond. It can't freeze again for 60 s.\n"
    expect send("bo", "cut 1 2\n") == "? No bond joins those plates.\n"
  })
}

test "everyone sees a new plate on the map" with scenarios {
  with_server(() => {
    for name in ["ann", "bo"] { join(name) }
    _ = send("ann", "start 18 11\n")
    expect send("bo", each("map\n", "\r\n")).contains("Lone plates: 1\n")
    expect send("bo", "look 1\n").starts_with("Plate 1 is ann's, at 18 11.\n")
    expect send("bo", "look 2\n") == "? There is no plate 2.\n"
  })
}

test "labels don't run together in a crush" with scenarios {
  with_seed_8(() => {
    spots = ["2 6", "6 6", "10 2", "14 2", "14 14", "18 10", "22 6", "22 10", "22 14"]
    _ = send("ann", "ann\n" + starts(spots))
    for _ in 1..=13 {
      _ = send_and_finish_second("ann", nudges([1, 2, 3, 4, 5, 6, 7, 8, 9], "nw hard"))
    }

    map = send("ann", "map\n")
    expect map.ends_with("ends in 1186 s.\n") and map.contains("\nLone plates: 1 2 4 6 7 8 9\n")
    expect reading.labels(map) == ["1", "2", "4", "6", "7", "8", "9", "A3", "A5"]
  })
}

test "a rested seal scores for all its hosts, who keep their points over a reconnect"
    with scenarios {
  with_server(() => {
    for name in ["cy", "bo", "ann"] { join(name) }
    _ = send("cy", "start 14 11\n")
    _ = await_news("bo", "start 19 11\nnudge 2 to 1\n", "A fur seal hauls out on plate 1.", 3m)
    _ = await_news("bo", "", "A fur seal leaves plate 1, well rested: bo +5, cy +5.", 3m)

    close("cy")
    wait(3s)
    join("cy")
    expect send("cy", "who\n")
      .contains("bo: 5 points, plates 2\ncy: 5 points, plates 1\nann: 0 points, no plates\n")

    _ = send("cy", "melt 1\n")
    close("cy")
    wait(3s)
    join("cy")
    expect send("cy", "who\n").contains("cy: 5 points, no plates\n")
  })
}

test "a season lasts 1200 s by default, as the map and the scores say" with scenarios {
  with_server(() => {
    join("ann")
    expect send("ann", "map\n").ends_with("\nSlush: 28000 kg.\nSeason 1 ends in 1200 s.\n")
    expect send("ann", "who\n") == "Season 1 ends in 1200 s.\nann: 0 points, no plates\n"
  })
}

test "seasons of the length that was asked for run even in an empty bay" with scenarios {
  (length, line) = each(("30", "Season 3 ends in 25 s.\n"), ("7200", "Season 1 ends in 7135 s.\n"))
  with_server(options: ["--season", length], () => {
    wait(65s)
    join("ann")
    expect send("ann", "who\n").starts_with(line)
  })
}

test "a bad length of season exits with 2, without listening" with scenarios {
  length = each("29", "7201", "soon", "-30", "30.5", "30s")
  scenarios.run(main, autostart: false, () => {
    ended = scenarios.run_command("--listen 127.0.0.1:8090 --season {length}")
    expect ended.exit_code == 2 and ended.stdout == "" and ended.stderr.contains("--season")
  })
}

test "a raft lasts until the season's time is up, and then the bay thaws" with scenarios {
  with_server(options: ["--season", "30"], () => {
    join("ann")
    heard = await_news("ann", first_raft, "thaw", 30s)
    expect heard.ends_with("* The thaw comes in 10 s.\n")

    wait(9s)
    before = send("ann", "map\n")
    expect before.contains("Raft A:") and before.ends_with("\nSeason 1 ends in 1 s.\n")
    expect not before.contains("thaw")

    expect await_news("ann", "", "thaw") == "* The bay thaws. Season 1: nobody scored.\n"
    after = send("ann", "map\n")
    expect not after.contains("plate") and not after.contains("seal")
    expect after.contains(" comes in 100 s.")
    expect after.ends_with("\nSlush: 28000 kg.\nSeason 2 ends in 30 s.\n")
    expect send("ann", "look 1\n") == "? There is no plate 1.\n"
    expect send("ann", "seasons\n") == "No season has been won yet.\n"
  })
}

test "a season that's won while nobody is in the bay goes on the record" with scenarios {
  with_server(options: ["--season", "240"], () => {
    join("ann")
    _ = await_news("ann", first_raft, "rested: ann +10.", 4m)
    close("ann")
    wait(8m)
    join("bo")
    expect send("bo", "seasons\nseasons 3\n")
      == "Season 1: ann won with 10 points.\n? Try: seasons\n"
  })
}

test "moves that race the thaw fall wholly in one season or the other" with scenarios {
  with_server(options: ["--season", "30"], () => {
    for i in 0..3 { join("p{i}") }
    _ = await_news("p0", "", "The thaw comes in 10 s.", 30s)

    // That returned 100 ms after the warning, so p1 moves at the very moment of the thaw.
    wait(9s)
    replies = simulate(only: [], () => tasks.map_index(3, i => {
      _ = tasks.sleep(400ms + 500ms * i)
      await_news("p{i}", "start {5 + 10 * i} 5\n", "Slush gathers")
    }))

    for i, reply in replies {
      expect (reply + receive("p{i}")).count("The bay thaws.") == 1
    }

    seen = send("p0", "who\nmap\n")
    expect seen.contains("p0: 0 points, no plates") and seen.contains("p2: 0 points, plates")
    expect seen.contains("Slush: {28_000 - 700 * seen.count("points, plates")} kg.")
  })
}

test "a name is lowered, and who lists digits before letters" with scenarios {
  with_seed_8(() => {
    expect send("first", "ABCDEFGHIJKLMNOP\n")
      .ends_with("\nWelcome, abcdefghijklmnop. Type help to learn the game.\n")
    for name in ["p2", "p10", "9z"] { join(name) }
    expect send("first", "who\n").lines() == [
      "Season 1 ends in 1199 s.",
      "9z: 0 points, no plates",
      "abcdefghijklmnop: 0 points, no plates",
      "p10: 0 points, no plates",
      "p2: 0 points, no plates",
    ]
  })
}

test "anyone can cut and nudge the plates of a player who has quit" with scenarios {
  with_seed_8(() => {
    _ = send("ann", "ann\n" + first_raft)
    wait(14s)
    _ = send("ann", "quit\n")
    wait(1s)
    join("bo")
    expect send("bo", "cut 2 1\n") == "You cut the bond. It can't freeze again for 60 s.\n"
    expect send("bo", "nudge 2 e firm\n") == "You give plate 2 a firm nudge.\n"
    expect send("bo", "who\n").contains("\nann (away): 0 points, plates 1 2\n")
  })
}

test "a nudge or a cut that's wrong in two ways gets the first refusal" with scenarios {
  with_seed_8(() => {
    _ = send("ann", "ann\n" + starts(["14 11", "19 11"]))
    join("bo")
    expect send("bo", "nudge 1 to 9\n") == "? Plate 1 belongs to ann.\n"
    expect send("bo", "nudge 8 to 9\n") == "? There is no plate 8.\n"
    expect send("bo", "cut 1 2\n") == "? No bond joins those plates.\n"
    expect send("bo", "cut 1 9\n") == "? No bond joins those plates.\n"
    expect send("ann", "nudge 1 to 9 1\n") == "? There is no plate 9.\n"
    expect send("ann", "nudge 1 to 1 9\n") == "? A raft can't be nudged toward itself.\n"
  })
}

test "a thirteenth plate is refused wherever it's started, until one has melted" with scenarios {
  with_seed_8(() => {
    twelve = List.filled_by(12, i => "start {3 + i % 6 * 5} {3 + i / 6 * 5}\n").join("")
    _ = send("ann", "ann\n" + twelve)
    expect send("ann", "start 0 0\n") == "? You have 12 plates already. Melt one first.\n"

    _ = send("ann", "melt 5\n")
    expect send("ann", "start 0 0\n") == "? That's too near the shore.\n"
    expect send("ann", "start 18 18\n") == "Slush gathers into plate 5.\n"
    expect send("ann", "who\n").contains("\nann: 0 points, plates 1 2 3 4 5 6 7 8 9 10 11 12\n")
  })
}

test "a nudge stops a plate that's at its goal already" with scenarios {
  with_seed_8(() => {
    moves = starts(["18 11", "14 11", "22 11"]) + "nudge 1 n hard\nnudge 1 to 2 3 hard\n"
    expect send("ann", "ann\n" + moves).ends_with("You give plate 1 a hard nudge.\n".repeat(2))
    wait(10s)
    expect send("ann", "look 1\n").starts_with("Plate 1 is ann's, at 18 11.\n")
  })
}

test "a line may have 256 bytes, and one more ends the connection and frees the name"
    with scenarios {
  with_seed_8(() => {
    join("ann")
    expect send("ann", "seasons".pad_end(256) + "\n") == "No season has been won yet.\n"

    reply = write_bytes("ann", "seasons".pad_end(257) + "\n", 1s)
    expect reply.bytes().utf8_lossy() == "? That line is too long. Goodbye.\n" and reply.is_closed()
    expect send("ann again", "ann\n").ends_with("\nWelcome, ann. Type help to learn the game.\n")
  })
}
