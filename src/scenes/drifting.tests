// How nudges and the swell show in the news and on the map.
import server/scenarios { wait }
import ../main {
  await_news, join, nudges, receive, send, send_and_finish_second, starts, with_seed_8, with_server,
}
import ../reading

test "everyone sees a new plate on the map" with scenarios {
  with_server(() => {
    for name in ["ann", "bo"] { join(name) }
    _ = send("ann", "start 18 11\n")
    expect send("bo", each("map\n", "\r\n")).contains("Lone plates: 1\n")
    expect send("bo", "look 1\n").starts_with("Plate 1 is ann's, at 18 11.\n")
    expect send("bo", "look 2\n") == "? There is no plate 2.\n"
  })
}

test "two players' plates freeze together, and only they hear of it" with scenarios {
  with_server(() => {
    for name in ["ann", "bo", "cy"] { join(name) }
    _ = send("ann", "start 14 11\n")
    _ = send("bo", "start 19 11\n")
    expect send("ann", "nudge 1 to 3\n") == "? There is no plate 3.\n"
    expect send("ann", "nudge 1 to 2\n") == "You give plate 1 a soft nudge.\n"

    _ = await_news("bo", "", "* Plates 1 and 2 freeze together.\n")
    expect receive("ann") == "* Plates 1 and 2 freeze together.\n"
    expect receive("cy") == ""
    expect send("ann", "nudge 1 to 2\n") == "? A raft can't be nudged toward itself.\n"
  })
}

test "a hard nudge makes a knock" with scenarios {
  with_server(() => {
    join("ann")
    _ = await_news(
      "ann",
      "start 14 11\nstart 19 11\nnudge 1 e hard\n",
      "* Plates 1 and 2 knock: 100 kg piles up as rim, and 100 kg falls as slush.\n",
    )
  })
}

test "a hard nudge from far off freezes, and the help says why" with scenarios {
  with_seed_8(() => {
    _ = send("ann", "ann\nstart 14 11\nstart 19 11\nnudge 1 to 2 hard\n")
    wait(20s)
    heard = await_news("ann", "nudge 1 to 2 hard\n", "Plates 1 and 2 freeze together.", 1m)
    expect heard.count("Plates 1 and 2 knock") == 1
    expect send("ann", "look 1\n")
      .contains("\nIt's worn, with 100 kg of rough edge and 50 kg of rim.\n")

    help = send("ann", "help\n").replace("\n", " ")
    expect help.contains("the speed at which plates meet") and help.contains("knock from close by")
  })
}

test "a nudge stops a plate that's at its goal already" with scenarios {
  with_seed_8(() => {
    moves = starts(["18 11", "14 11", "22 11"]) + "nudge 1 n hard\nnudge 1 to 2 3 hard\n"
    expect send("ann", "ann\n" + moves).ends_with("You give plate 1 a hard nudge.\n".repeat(2))
    wait(10s)
    expect send("ann", "look 1\n").starts_with("Plate 1 is ann's, at 18 11.\n")
  })
}

test "labels don't run together in a crush" with scenarios {
  with_seed_8(() => {
    spots = ["2 6", "6 6", "10 2", "14 2", "14 14", "18 10", "22 6", "22 10", "22 14"]
    _ = send("ann", "ann\n" + starts(spots))
    for _ in 1..=13 {
      _ = send_and_finish_second("ann", nudges([1, 2, 3, 4, 5, 6, 7, 8, 9], "nw hard"))
    }

    map = send("ann", "map\n")
    expect map.ends_with("ends in 1186 s.\n") and map.contains("\nLone plates: 1 2 4 6 7 8 9\n")
    expect reading.labels(map) == ["1", "2", "4", "6", "7", "8", "9", "A3", "A5"]
  })
}

test "both owners hear every crack of a raft that breaks in three, and a watcher hears none"
    with scenarios {
  with_seed_8(() => {
    _ = send("bo", "bo\nstart 10 7\n")
    _ = send("ann", "ann\n" + starts(["18 11", "22 7", "22 11", "26 7", "26 11"]))
    _ = send("bo", "nudge 1 to 2\n")
    _ = send("ann", nudges([3, 4, 5, 6], "to 2"))
    join("cy")
    wait(119s)
    for name in ["ann", "bo"] {
      heard = receive(name)
      expect heard.lines().filter(line => line.contains("Crack!")) == [
        "* Crack! The swell breaks bond 3-4.",
        "* Crack! The swell breaks bond 4-6.",
        "* Crack! The swell breaks bond 1-3.",
      ]
    }

    overheard = receive("cy")
    expect overheard.contains("The swell has passed.")
    expect not overheard.contains("groans") and not overheard.contains("Crack!")
  })
}

test "a stiff raft outlasts a swell if melting a plate moves its middle" with scenarios {
  with_seed_8(() => {
    spots = ["14 15", "18 15", "22 7", "22 11", "22 15", "26 7", "26 11"]
    var seen = send("ann", "ann\n" + starts(spots) + nudges([1, 3, 4, 5, 6, 7], "to 2"))
    wait(99s)
    for second in 100..=120 {
      reply = send_and_finish_second("ann", if second == 108 { "melt 1\nmap\n" } else { "map\n" })
      expect reply.contains(if second < 120 { "(too stiff!)" } else { "The swell has passed." })
      seen += reply
    }

    expect ["4-7", "3-6"].all(bond => seen.contains("Bond {bond} is strained to 84%."))
    expect not seen.contains("Crack!")
  })
}
