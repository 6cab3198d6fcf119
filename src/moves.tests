// The helpers are in game.tests.
import vectors { vec2 }
import ./building
import ./sea

test "a lone plate sets off at the speed of its nudge" {
  (strength, speed) = each(("soft", 0.4), ("firm", 0.8), ("hard", 1.6))
  var game = new_game(building.plates_at([(18, 11)]))
  _ = game.answer("nudge 1 e {strength}")
  expect sea.distance(game.bay.ice.plates[1].velocity, vec2(speed, 0.0)) < 1e-9
}

test "a lone plate is a raft of one, and its rim melts with it" {
  var ice = building.grid(3)
  for number in [1, 2] { ice.melt(number) }
  _ = ice.chip(3, 200)
  var game = new_game(ice)
  expect ice.plates[3].rim == 100 and game.map().contains("\nSlush: 27400 kg.\n")
  expect game.answer("MELT Raft 3") == "Plate 3 melts into slush."
  expect game.map().contains("\nSlush: 28000 kg.\n")
}

test "melting a raft lists its plates in order, and leaves a piece that was cut off" {
  var ice = building.forty_plates()
  for number in 1..=40 {
    if number is not 10 | 2 | 9 | 4 | 5 { ice.melt(number) }
  }

  for pair in [Pair(10, 2), Pair(2, 9), Pair(9, 4), Pair(4, 5)] { ice.freeze(pair) }
  var game = new_game(ice)
  _ = game.answer("cut 9 4")
  expect game.answer("melt raft 10") == "Plates 2 9 10 melt into slush."
  expect game.bay.ice.plates == ice.plates.filter((number, _) => number is 4 | 5)
  expect game.bay.ice.bonds == [bonds.Bond { pair: Pair(4, 5) }]
  expect game.take_news("ann").text == ""
}

test "a raft that was left behind can be melted, and its owner keeps their points" {
  var game = new_game(building.raft_of(["ann", "ann", "bo", "bo"]))
  game.season.award([shares.Share { owner: "bo", points: 7 }])
  _ = game.answer("cut 2 3")
  expect game.answer("melt raft 4") == "Plates 3 4 melt into slush."
  expect game.standings().contains("\nbo (away): 7 points, no plates\n")
}

test "a shared raft can't be melted while another of its owners is in the bay" {
  var game = new_game(building.raft_of(["cy", "bo", "di", "bo", "ann"]))
  for name in ["bo", "di"] { _ = game.join(name) }
  before = copy game.bay.ice
  expect game.answer("melt raft {each(1, 5)}") fails :not_yours(2, "bo")
  expect game.answer("melt raft 4") fails :not_yours(4, "bo")

  game.leave("bo")
  expect game.answer("melt raft 5") fails :not_yours(3, "di")
  expect game.bay.ice == before

  game.leave("di")
  expect game.answer("melt raft 5") == "Plates 1 2 3 4 5 melt into slush."
}

test "each seal on a melted raft slides off once, and doesn't score" {
  var game = new_game(building.grid(4))
  _ = game.run(137)
  _ = game.join("bo")
  expect game.map().contains("A fur seal rests on plate 1 for 1 s more.")

  expect game.answer("melt raft 4") == "Plates 1 2 3 4 melt into slush."
  expect game.take_news(each("ann", "bo")).text.lines() == [
    "* A fur seal slides off plate 1, with too little ice under it.",
    "* A fur seal slides off plate 2, with too little ice under it.",
  ]
  expect game.map().count("A fur seal wants 8 m2 for 100 kg, and waits 240 s.") == 2

  _ = game.run(1)
  expect game.season.scorers() == []
}

test "a raft of all the bay's ice melts in one go" {
  var game = new_game(building.grid(8, 5))
  all = List.filled_by(40, i => "{i + 1}").join(" ")
  expect game.answer("melt raft {each(1, 23, 40)}") == "Plates {all} melt into slush."
  expect game.bay.ice == Ice()
}
