// The first game in README.md. If a reply here changes, change it there too.
import server/scenarios { wait }
import ../building { early_seal_seed }
import ../main { await_news, first_raft, receive, send, with_server }

test "the README's first game runs as shown" with scenarios {
  with_server(seed: "{early_seal_seed}", () => {
    wait(5.1s)
    expect receive("ann") == "The Pancake Ice Nursery. What's your name?\n"
    expect send("ann", "ann\n" + first_raft).lines() == [
      "Welcome, ann. Type help to learn the game.",
      "Slush gathers into plate 1.",
      "Slush gathers into plate 2.",
      "You give plate 1 a soft nudge.",
    ]
    expect await_news("ann", "", "hauls out").lines() == [
      "* A crabeater seal swims in. It needs 15 m2 and weighs 280 kg.",
      "* Plates 1 and 2 freeze together.",
      "* A fur seal hauls out on plate 1.",
    ]

    map = send("ann", "map\n")
    expect map.lines()[10..15] == [
      ` 8|                                                                        |`,
      `  |      ^           ^           /\/\                    v           v     |`,
      `10|                             { A1@}+/\/\                                |`,
      `  |                              \/\/ { A2 }                               |`,
      `12|                                    \/\/                                |`,
    ]
    expect map.lines()[25..] == [
      "Raft A: 8/12 m2, 100/140 kg, stiffness 1, plates 1 2",
      "  @ A fur seal rests on plate 1 for 120 s more.",
      "A crabeater seal wants 15 m2 for 280 kg, and waits 237 s.",
      "Swell of 40 m comes in 88 s. It cracks rafts stiffer than 30.",
      "Slush: 26600 kg.",
      "Season 1 ends in 1188 s.",
    ]

    expect await_news("ann", "", "well rested", 3m).ends_with(
      "* A fur seal leaves plate 1, well rested: ann +10.\n* A fur seal hauls out on plate 1.\n"
    )
    expect send("ann", "who\nquit\n")
      == "Season 1 ends in 1068 s.\nann: 10 points, plates 1 2\nGoodbye.\n"
  })
}
