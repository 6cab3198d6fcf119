// Names, and what ends a connection.
import tasks
import server/scenarios { close, wait, write_bytes }
import ../main { join, receive, send, with_seed_8, with_server }

test "a name is lowered, and who lists digits before letters" with scenarios {
  with_seed_8(() => {
    expect send("first", "ABCDEFGHIJKLMNOP\n")
      .ends_with("\nWelcome, abcdefghijklmnop. Type help to learn the game.\n")
    for name in ["p2", "p10", "9z"] { join(name) }
    expect send("first", "who\n").lines() == [
      "Season 1 ends in 1199 s.",
      "9z: 0 points, no plates",
      "abcdefghijklmnop: 0 points, no plates",
      "p10: 0 points, no plates",
      "p2: 0 points, no plates",
    ]
  })
}

test "of those who ask for one name at once, one gets it" with scenarios {
  with_server(() => {
    replies = simulate(only: [], () => tasks.map_index(3, i => send("client-{i}", "ann\n")))
    expect replies.count(reply => reply.contains("Welcome")) == 1
    expect replies.count(reply => reply.contains("Pick another")) == 2
  })
}

test "someone who is refused my name and hangs up doesn't put me out of the bay" with scenarios {
  with_server(() => {
    for name in ["ann", "bo"] { join(name) }
    _ = send("ann", "start 5 5\n")
    expect send("impostor", each("ann\n", " ANN \n")).contains("Pick another")
    close("impostor")
    _ = receive("bo")
    expect send("bo", "melt 1\n").contains("? Plate 1 belongs to ann.\n")
  })
}

test "a bad name or a line that's too long ends the connection" with scenarios {
  with_server(() => {
    reply = write_bytes("a", each("start 5 5\n", "ann\n{"x".repeat(300)}\n"), 1s)
    expect reply.bytes().ends_with("Goodbye.\n") and reply.is_closed()
  })
}

test "a line may have 256 bytes, and one more ends the connection and frees the name"
    with scenarios {
  with_seed_8(() => {
    join("ann")
    expect send("ann", "seasons".pad_end(256) + "\n") == "No season has been won yet.\n"

    reply = write_bytes("ann", "seasons".pad_end(257) + "\n", 1s)
    expect reply.bytes().utf8_lossy() == "? That line is too long. Goodbye.\n" and reply.is_closed()
    expect send("ann again", "ann\n").ends_with("\nWelcome, ann. Type help to learn the game.\n")
  })
}

test "a client may be silent for a minute before a name, and a player for ten inside a line"
    with scenarios {
  session = "ann\nbo\nwho\n"
  said = session[..each(0..=session.size)]
  is_player = said.contains("bo\n")
  with_server(() => {
    join("ann")
    _ = send("bo", said)
    wait((if is_player { 10m } else { 1m }) - 5s)
    expect not write_bytes("bo", "", 1s).is_closed()

    wait(10s)
    is_watching = is_player and said.ends_with("\n")
    expect write_bytes("bo", "", 1s).is_closed() != is_watching
  })
}
