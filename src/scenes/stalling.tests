// Clients that stop taking what they're sent.
import net
import server/scenarios { wait }
import ../commands
import ../main { join, receive, send, with_seed_8 }

// The simulated network takes 32 KB for a client that doesn't read, even in a partition. So ann
// asks for a little more than that, and from then on her machine takes only what she reads.
fn join_ann_with_backlog() -> net.Conn {
  :ok(ann) = Net.connect("127.0.0.1", 8090) else panic("the server is listening")
  expect Net.write(ann, "ann\nstart 14 11\n{"map\n".repeat(17)}") is :sent
  ann
}

test "a player whose machine takes nothing gets her name back, and a watcher stays" with scenarios {
  with_seed_8(() => {
    join("bo")
    ann = join_ann_with_backlog()
    wait(75s)
    expect send("ann", "ann\n").ends_with("\nWelcome, ann. Type help to learn the game.\n")
    expect send("ann", "who\n").ends_with("\nann: 0 points, plates 1\nbo: 0 points, no plates\n")
    expect Net.write(ann, "who\n") is :closed
  })
}

test "an outage of 20 s costs nothing" with scenarios {
  with_seed_8(() => {
    join("bo")
    wait(15s)  // The first news comes in second 30, and she should miss some.
    ann = join_ann_with_backlog()
    var heard = List<u8>()
    for second in 1..=200 {
      wait(1s)
      if second >= 20 { _ = Net.read_some(ann, edit heard, 1 << 20) }
      expect send("newcomer", "ann\nbo\n").count("? Someone here has that name.") == 2
    }

    text = heard.utf8_lossy()
    expect text.lines().filter(line => line.starts_with("*")) == receive("bo").lines()
    expect text.contains("* The swell has passed.")
  })
}

// After a pause of under a minute, ann's machine takes a few bytes, which is never all that waits.
data Sip { pause: Int, size: Int } where 1 <= pause < 60 and 1 <= size <= 400
type Sips = List<Sip> where it.size <= 4

// A write that has to wait learns of progress only in large steps. So if one may be waiting, she
// asks for 70 KB more, which is over the size of any write, and takes that much too.
fn take_sip(ann: net.Conn, sip: Sip, may_block: Bool) {
  helps = if may_block { 70_000 / commands.help().size } else { 0 }
  expect Net.write(ann, "help\n".repeat(helps)) is :sent

  size = sip.size + helps * (commands.help().size + 1)
  var heard = List<u8>()
  while heard.size < size {
    expect Net.read(ann, edit heard, size - heard.size) is :ok(_)
  }
}

// In this second she asks for maps, and may leave a line unfinished. Fifteen or so more fill the
// server's own buffer, and then its write has to wait.
data Typing { second: u8, maps: Int, is_unfinished: Bool } where 0 <= maps <= 20
type Typings = List<Typing> where it.size <= 250  // More could make a line that's too long.

fn expect_drop_after_last_sip(sips: [Sip], typings: [Typing]) {
  with_seed_8(() => {
    join("bo")
    ann = join_ann_with_backlog()
    var last_sip = 0, sips_taken = 0
    for second in 1..=sips.sum(sip => sip.pause) + 75 {
      for typing in typings.filter(typing => typing.second == second) {
        _ = Net.write(
          ann,
          "map\n".repeat(typing.maps) + if typing.is_unfinished { " " } else { "" },
        )
      }

      wait(1s)
      if sips.get(sips_taken) is some(sip) and second == last_sip + sip.pause {
        take_sip(ann, sip, may_block: typings.sum(typing => typing.maps) > 10)
        last_sip = second
        sips_taken += 1
      }

      if second == last_sip + 59 { expect send("bo", "who\n").contains("\nann: ") }
    }

    expect send("bo", "who\n").contains("\nann (away): 0 points, plates 1\nbo: ")
  })
}

test "a player is dropped just when she has taken nothing for a minute, whatever she types" (
  sips: Sips,
  typings: Typings,
) with scenarios {
  expect_drop_after_last_sip(sips, typings)
}

test "a byte that's taken just after news is sent still counts" with scenarios {
  expect_drop_after_last_sip(
    [Sip { pause: 36, size: 1 }, Sip { pause: 26, size: 1 }],
    [Typing { second: 1, maps: 0, is_unfinished: each(false, true) }],
  )
}
