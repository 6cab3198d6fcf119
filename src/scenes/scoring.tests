// Points, and the thaw that ends a season.
import tasks
import server/scenarios { close, wait }
import ../main { await_news, first_raft, join, receive, send, with_server }

test "a rested seal scores for all its hosts, who keep their points over a reconnect"
    with scenarios {
  with_server(() => {
    for name in ["cy", "bo", "ann"] { join(name) }
    _ = send("cy", "start 14 11\n")
    _ = await_news("bo", "start 19 11\nnudge 2 to 1\n", "A fur seal hauls out on plate 1.", 3m)
    _ = await_news("bo", "", "A fur seal leaves plate 1, well rested: bo +5, cy +5.", 3m)

    close("cy")
    wait(3s)
    join("cy")
    expect send("cy", "who\n")
      .contains("bo: 5 points, plates 2\ncy: 5 points, plates 1\nann: 0 points, no plates\n")

    _ = send("cy", "melt 1\n")
    close("cy")
    wait(3s)
    join("cy")
    expect send("cy", "who\n").contains("cy: 5 points, no plates\n")
  })
}

test "a raft lasts until the season's time is up, and then the bay thaws" with scenarios {
  with_server(options: ["--season", "30"], () => {
    join("ann")
    heard = await_news("ann", first_raft, "thaw", 30s)
    expect heard.ends_with("* The thaw comes in 10 s.\n")

    wait(9s)
    before = send("ann", "map\n")
    expect before.contains("Raft A:") and before.ends_with("\nSeason 1 ends in 1 s.\n")
    expect not before.contains("thaw")

    expect await_news("ann", "", "thaw") == "* The bay thaws. Season 1: nobody scored.\n"
    after = send("ann", "map\n")
    expect not after.contains("plate") and not after.contains("seal")
    expect after.contains(" comes in 100 s.")
    expect after.ends_with("\nSlush: 28000 kg.\nSeason 2 ends in 30 s.\n")
    expect send("ann", "look 1\n") == "? There is no plate 1.\n"
    expect send("ann", "seasons\n") == "No season has been won yet.\n"
  })
}

test "a season that's won while nobody is in the bay goes on the record" with scenarios {
  with_server(options: ["--season", "240"], () => {
    join("ann")
    _ = await_news("ann", first_raft, "rested: ann +10.", 4m)
    close("ann")
    wait(8m)
    join("bo")
    expect send("bo", "seasons\nseasons 3\n")
      == "Season 1: ann won with 10 points.\n? Try: seasons\n"
  })
}

test "moves that race the thaw fall wholly in one season or the other" with scenarios {
  with_server(options: ["--season", "30"], () => {
    for i in 0..3 { join("p{i}") }
    _ = await_news("p0", "", "The thaw comes in 10 s.", 30s)

    // That returned 100 ms after the warning, so p1 moves at the very moment of the thaw.
    wait(9s)
    replies = simulate(only: [], () => tasks.map_index(3, i => {
      _ = tasks.sleep(400ms + 500ms * i)
      await_news("p{i}", "start {5 + 10 * i} 5\n", "Slush gathers")
    }))

    for i, reply in replies {
      expect (reply + receive("p{i}")).count("The bay thaws.") == 1
    }

    seen = send("p0", "who\nmap\n")
    expect seen.contains("p0: 0 points, no plates") and seen.contains("p2: 0 points, plates")
    expect seen.contains("Slush: {28_000 - 700 * seen.count("points, plates")} kg.")
  })
}
