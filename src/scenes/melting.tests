// Melting a whole raft.
import tasks
import server/scenarios { wait }
import ../main { await_news, first_raft, join, receive, send, with_seed_8, with_server }

test "a raft melts in one go, and its ice and numbers are free again" with scenarios {
  with_server(() => {
    join("ann")
    _ = await_news("ann", first_raft, "freeze")
    expect send("ann", "start 5 5\nmelt raft 2\n")
      == "Slush gathers into plate 3.\nPlates 1 2 melt into slush.\n"

    map = send("ann", "map\n")
    expect not map.contains("Raft")
    expect map.contains("\nLone plates: 3\n") and map.contains("\nSlush: 27300 kg.\n")
    expect send("ann", "start 14 11\n") == "Slush gathers into plate 1.\n"
  })
}

test "a mistyped melt gets a hint, and a plain one melts just its plate" with scenarios {
  with_server(() => {
    join("ann")
    _ = await_news("ann", first_raft, "1 and 2 freeze")
    _ = await_news("ann", "start 24 11\nnudge 3 to 2\n", "2 and 3 freeze")
    for line in ["melt", "melt raft", "melt raft A", "melt raft 0", "melt raft 1 2"] {
      expect send("ann", "{line}\n") == "? Try: melt [raft] PLATE\n"
    }

    expect send("ann", "map\n").contains(", stiffness 2, plates 1 2 3\n")
    expect send("ann", "melt 3\n") == "Plate 3 melts into slush.\n"
    expect send("ann", "look 1\n").contains("# Bond 1-2 ")
  })
}

test "a raft can't be melted by another's plate, or by one that isn't there" with scenarios {
  with_server(() => {
    for name in ["ann", "bo"] { join(name) }
    _ = await_news("bo", first_raft, "freeze")
    expect send("ann", "melt raft 2\nmelt raft 7\n")
      == "? Plate 2 belongs to bo.\n? There is no plate 7.\n"
    expect send("ann", "map\n").contains(", stiffness 1, plates 1 2\n")
  })
}

test "a raft with a plate of another player who is in the bay stays whole" with scenarios {
  with_seed_8(() => {
    _ = send("ann", "ann\n" + first_raft)
    _ = send("bo", "bo\nstart 24 11\nnudge 3 to 2\n")
    wait(24s)
    expect send("ann", "melt raft 1\n").ends_with("\n? Plate 3 belongs to bo.\n")
    expect send("ann", "map\n").contains(", plates 1 2 3\n")
  })
}

test "of those who melt an abandoned raft at once, one melts it all" with scenarios {
  with_server(() => {
    for name in ["ann", "p0", "p1", "p2"] { join(name) }
    _ = await_news("ann", first_raft, "freeze")
    _ = send("ann", "quit\n")
    replies =
      simulate(only: [], () => tasks.map_index(3, i => send("p{i}", "melt raft {1 + i % 2}\n")))
    expect replies.count(reply => reply.contains("Plates 1 2 melt into slush.")) == 1
    expect replies.count(reply => reply.contains("? There is no plate")) == 2
  })
}

test "a shared raft that's melted as its other owner returns goes whole or stays whole"
    with scenarios {
  with_server(() => {
    for name in ["ann", "bo"] { join(name) }
    _ = send("ann", "start 14 11\n")
    _ = await_news("bo", "start 19 11\nnudge 2 to 1\n", "freeze")
    expect send("ann", "melt raft 1\n").ends_with("? Plate 2 belongs to bo.\n")

    _ = send("bo", "quit\n")
    _ = receive("bo again")
    (melter, owner) = simulate(
      only: [],
      () => tasks.all(() => send("ann", "melt raft 1\n"), () => send("bo again", "bo\nlook 2\n")),
    )
    map = send("ann", "map\n")
    if owner.contains("Plate 2 is bo's") {
      expect melter == "? Plate 2 belongs to bo.\n" and map.contains(", plates 1 2\n")
    } else {
      expect melter == "Plates 1 2 melt into slush.\n" and map.contains("Slush: 28000 kg.")
    }
  })
}
