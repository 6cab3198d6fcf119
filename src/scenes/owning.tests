// Starting plates, and who may nudge, cut or melt them.
import tasks
import server/scenarios { close, wait, write_bytes }
import ../main { await_news, first_raft, join, receive, send, starts, with_seed_8, with_server }

test "a player starts and melts a plate, and a typo does no harm" with scenarios {
  with_server(() => {
    join("ann")
    expect send("ann", "start 5 5\r\n") == "Slush gathers into plate 1.\n"
    expect send("ann", "start -9223372036854775808 5\n") == "? That's too near the shore.\n"
    expect send("ann", "melt one\n") == "? Try: melt [raft] PLATE\n"
    expect send("ann", "melt 1\nmelt 1\n") == "Plate 1 melts into slush.\n? There is no plate 1.\n"
    expect write_bytes("ann", "quit\n", 1s).is_closed()
  })
}

test "of those who start a plate in one spot at once, one gets it" with scenarios {
  with_server(() => {
    replies = simulate(only: [], () => tasks.map_index(3, i => send("p{i}", "p{i}\nstart 5 5\n")))
    expect replies.count(reply => reply.contains("Slush gathers into plate 1.")) == 1
    expect replies.count(reply => reply.contains("too near plate 1.")) == 2
  })
}

test "one player can't take all the slush" with scenarios {
  with_server(() => {
    join("ann")
    for i in 0..12 { _ = send("ann", "start {3 + i % 6 * 5} {3 + i / 6 * 5}\n") }
    expect send("ann", "start 18 18\n") == "? You have 12 plates already. Melt one first.\n"
  })
}

test "a thirteenth plate is refused wherever it's started, until one has melted" with scenarios {
  with_seed_8(() => {
    twelve = List.filled_by(12, i => "start {3 + i % 6 * 5} {3 + i / 6 * 5}\n").join("")
    _ = send("ann", "ann\n" + twelve)
    expect send("ann", "start 0 0\n") == "? You have 12 plates already. Melt one first.\n"

    _ = send("ann", "melt 5\n")
    expect send("ann", "start 0 0\n") == "? That's too near the shore.\n"
    expect send("ann", "start 18 18\n") == "Slush gathers into plate 5.\n"
    expect send("ann", "who\n").contains("\nann: 0 points, plates 1 2 3 4 5 6 7 8 9 10 11 12\n")
  })
}

test "a player's plates are theirs until they leave" with scenarios {
  with_server(() => {
    join("ann")
    _ = send("ann", "start 5 5\nstart 15 5\n")
    join("bo")
    expect send("bo", "melt 1\n") == "? Plate 1 belongs to ann.\n"
    expect send("bo", "nudge 1 n\n") == "? Plate 1 belongs to ann.\n"

    close("ann")
    _ = receive("bo")
    expect send("bo", "melt 1\n") == "Plate 1 melts into slush.\n"

    join("ann")
    expect send("bo", "melt 2\n").ends_with("? Plate 2 belongs to ann.\n")
  })
}

test "anyone can cut and nudge the plates of a player who has quit" with scenarios {
  with_seed_8(() => {
    _ = send("ann", "ann\n" + first_raft)
    wait(14s)
    _ = send("ann", "quit\n")
    wait(1s)
    join("bo")
    expect send("bo", "cut 2 1\n") == "You cut the bond. It can't freeze again for 60 s.\n"
    expect send("bo", "nudge 2 e firm\n") == "You give plate 2 a firm nudge.\n"
    expect send("bo", "who\n").contains("\nann (away): 0 points, plates 1 2\n")
  })
}

test "either owner can cut a bond, and nobody else" with scenarios {
  with_server(() => {
    for name in ["ann", "bo", "cy"] { join(name) }
    _ = send("ann", "start 14 11\n")
    _ = await_news("bo", "start 19 11\nnudge 2 to 1\n", "freeze")
    expect send("cy", "cut 1 2\n") == "? Plate 1 belongs to ann.\n"
    expect send("bo", "cut 2 2\n") == "? No bond joins those plates.\n"
    expect send("bo", "cut 1 2\n") == "You cut the bond. It can't freeze again for 60 s.\n"
    expect send("bo", "cut 1 2\n") == "? No bond joins those plates.\n"
  })
}

test "a nudge or a cut that's wrong in two ways gets the first refusal" with scenarios {
  with_seed_8(() => {
    _ = send("ann", "ann\n" + starts(["14 11", "19 11"]))
    join("bo")
    expect send("bo", "nudge 1 to 9\n") == "? Plate 1 belongs to ann.\n"
    expect send("bo", "nudge 8 to 9\n") == "? There is no plate 8.\n"
    expect send("bo", "cut 1 2\n") == "? No bond joins those plates.\n"
    expect send("bo", "cut 1 9\n") == "? No bond joins those plates.\n"
    expect send("ann", "nudge 1 to 9 1\n") == "? There is no plate 9.\n"
    expect send("ann", "nudge 1 to 1 9\n") == "? A raft can't be nudged toward itself.\n"
  })
}

test "of those who melt a plate at once, only its owner does" with scenarios {
  with_server(() => {
    for i in 0..3 { join("p{i}") }
    _ = send("p1", "start 5 5\n")
    replies = simulate(only: [], () => tasks.map_index(3, i => send("p{i}", "melt 1\n")))
    expect replies.map(reply => reply.contains("Plate 1 melts")) == [false, true, false]
  })
}
