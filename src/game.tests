import random
import vectors { vec2 }
import ./building
import ./commands { Strength }
import ./motion
import ./sea

// Ann and Bo are in the bay, and own these plates by turns.
fn game_with(spots: [(Int, Int)]) -> Game {
  var game = Game { bay: Bay(1) }
  for at, (x, y) in spots {
    owner = if at % 2 == 0 { "ann" } else { "bo" }
    _ = game.join(owner)
    _ = game.apply(owner, :start(vec2(F64(x), F64(y))))
  }

  game
}

test "a raft's only owner scores all the points of each seal that rests on it" {
  var game = Game { bay: Bay(1, building.grid(3)) }, tx = Tx.for_test()
  game.handle_events(edit tx, [:rested(:weddell, 1), :slid_off(:fur, 2), :rested(:elephant, 3)])
  expect game.season.score("ann") == 200
}

test "a player with no plates keeps their points, even after they leave" {
  var game = game_with([(5, 5)]), tx = Tx.for_test()
  game.handle_events(edit tx, [:rested(:ross, 1)])
  _ = game.play(edit tx, "ann", :melt(1))
  game.run_one_second(edit tx)
  expect game.season.score("ann") == 20

  game.leave("ann")
  game.run_one_second(edit tx)
  expect game.season.score("ann") == 20
}

test "news of two rafts reaches the owner of either, even if the other has left" {
  var game = game_with([(5, 5), (10, 5)]), tx = Tx.for_test()
  (stays, leaves) = each(("ann", "bo"), ("bo", "ann"))
  game.leave(leaves)
  game.handle_events(edit tx, [:cracked(Pair(1, 2))])
  expect game.take_news(stays).text == "* Crack! The swell breaks bond 1-2.\n"
}

// Runs a second. Each player has to hear of just the cracks, and the other events, in the rafts in
// which they had a plate when the swell came to flex them.
fn Game.run_checking_news(edit self) {
  var uncracked = copy @bay.ice, tx = Tx.for_test()
  _ = motion.run_one_second(edit uncracked)
  happened = one_second_later(@bay).happened
  @run_one_second(edit tx)

  for player in @players.names() {
    theirs = @bay.ice.plates_of(player).flat_map(number => rafts.around(uncracked, number).plates)
    heard = @take_news(player).text.lines().map(line => "{line}")
    broken = uncracked.bonds
      .map(bond => bond.pair)
      .filter(pair => theirs.has(pair.low) and not @bay.ice.has_bond(pair))
    expect heard.filter(line => line.contains("Crack!"))
      == broken.map(pair => "* Crack! The swell breaks bond {pair.label()}.")

    news = happened.filter(
      event => theirs.any(number => event.place()?.has(number) else false) or event.place() is none
    )
    expect heard == news.map(event => "* {event.message(@bay.ice)}")
  }
}

test "owners hear of just what happens in their rafts, however the swell breaks them" (seed: u64) {
  set_time_limit(120s)
  var game = Game { bay: Bay(seed) }, rng = random.new(seed)
  for i in 0..18 {
    _ = game.apply("p{rng.below(12)}", :start(vec2(F64(8 + i % 6 * 4), F64(7 + i / 6 * 4))))
  }

  for _ in 0..120 {
    number = Number(rng.between(1, 18))
    target = Number(rng.between(1, 18))
    owner = game.bay.ice.plates[number].owner
    _ = game.apply(owner, :nudge(number, :between(target, target), :soft)) catch :same_raft {}

    visitor = "p{rng.below(13)}"
    if rng.below(4) == 0 { game.leave(visitor) } else { _ = game.join(visitor) }
    game.run_checking_news()
  }
}

test "a bond that freezes or groans as its raft cracks is news to all the pieces, as is a knock" {
  var ice = building.raft_of(["ann", "bo", "bo", "cy"]), tx = Tx.for_test()
  for pair in [Pair(1, 2), Pair(3, 4)] { ice.snap(pair, 20) }
  chips = plates.Chips { to_rim: 0, to_slush: 0 }
  event = each(Event.froze(Pair(2, 3)), :strained(Pair(2, 3)), :knocked(Pair(3, 4), chips))

  var game = game_on(ice)
  game.handle_events(edit tx, [event, :cracked(Pair(1, 2))])
  expect game.take_news("ann").text
    == "* {event.message(ice)}\n* Crack! The swell breaks bond 1-2.\n"
}

test "a lone plate sets off at the speed of its nudge" {
  (strength, speed) = each((Strength.soft, 0.4), (Strength.firm, 0.8), (Strength.hard, 1.6))
  var game = game_with([(18, 11)])
  _ = game.apply("ann", :nudge(1, :compass(:e), strength))
  expect sea.distance(game.bay.ice.plates[1].velocity, vec2(speed, 0.0)) < 1e-9
}

// Ann is alone in an empty bay.
fn game_of_seasons(length: seasons.Length) -> Game {
  var game = Game { bay: Bay(1), season: Season(length) }
  _ = game.join("ann")
  game
}

// Runs the game, and returns the lines with `topic` that ann hears, and after which second.
fn Game.run(edit self, seconds: Int, topic: Str = "") -> List<(Int, Text)> {
  var tx = Tx.for_test(), heard = List<(Int, Text)>()
  for second in 1..=seconds {
    @run_one_second(edit tx)
    news = @take_news("ann").text
    for line in news.lines() {
      if line.contains(topic) { heard.push((second, line)) }
    }
  }

  heard
}

test "the thaw is announced 120 s and 10 s ahead" {
  length = seasons.Length(each(121, 1200, 7200))
  var game = game_of_seasons(length)
  expect game.run(length, "thaw comes")
    == [(length - 120, "* The thaw comes in 120 s."), (length - 10, "* The thaw comes in 10 s.")]
}

test "each season of 120 s or less gets only the later warning" {
  length = seasons.Length(each(30, 119, 120))
  var game = game_of_seasons(length)
  for number in 1..=3 {
    expect game.map().ends_with("\nSeason {number} ends in {length} s.")
    expect game.run(length, "thaw comes") == [(length - 10, "* The thaw comes in 10 s.")]
  }
}

fn Game.build_first_raft(edit self) {
  expect @apply("ann", :start(vec2(14.0, 11.0))) == "Slush gathers into plate 1."
  expect @apply("ann", :start(vec2(19.0, 11.0))) == "Slush gathers into plate 2."
  _ = @apply("ann", :nudge(1, :between(2, 2), :soft))
}

test "neither a running swell nor a wet cut outlasts the thaw" {
  var game = game_of_seasons(110)
  game.build_first_raft()
  first_touch = game.run(105, "Plates 1 and 2 freeze")
  expect first_touch.size == 1 and game.map().contains("~~~~")

  _ = game.apply("ann", :cut(1, 2))
  expect game.run(5, "* The ") == [(5, "* The bay thaws. Season 1: nobody scored.")]
  expect not game.map().contains("~") and game.map().contains(" comes in 100 s.")

  game.build_first_raft()
  expect game.run(20, "Plates 1 and 2 freeze") == first_touch
}

// Ann and bo share a raft of two, and cy has one of three. Bo has left. With this seed, a fur seal
// boards the first raft in second 1, and a Ross seal the other in second 2.
fn game_with_two_rests(length: seasons.Length) -> Game {
  var ice = building.raft_of(["ann", "bo", "cy", "cy", "cy"])
  ice.snap(Pair(2, 3), 60)
  ice.shift([1, 2], vec2(12.5, 7.0))
  var game = Game { bay: Bay(12763, ice), season: Season(length) }
  for name in ["ann", "cy"] { _ = game.join(name) }
  game
}

test "a rest that ends in the season's last second counts, and one that needs another doesn't" {
  var game = game_with_two_rests(121), tx = Tx.for_test()
  _ = game.run(120)
  _ = game.take_news("cy")
  expect game.map().contains("A Ross seal rests on plate 3 for 2 s more.")

  game.run_one_second(edit tx)
  expect game.take_news(each("ann", "cy")).text.lines() == [
    "* A fur seal leaves plate 1, well rested: ann +5, bo +5.",
    "* A fur seal hauls out on plate 1.",  // Another was waiting, and the second plays as usual.
    "* The bay thaws. Season 1: ann, bo tied with 5 points.",
  ]
  expect game.bay.seals == []
  expect game.standings()
    == "Season 2 ends in 121 s.\nann: 0 points, no plates\ncy: 0 points, no plates"
}

test "a player who has left with points is listed as away until they join again" {
  var game = Game { bay: Bay(1, building.raft_of(["ann", "ann", "bo"])) }, tx = Tx.for_test()
  for name in ["ann", "bo"] { _ = game.join(name) }
  game.handle_events(edit tx, [:rested(:ross, 1)])
  expect game.take_news("bo").text == "* A Ross seal leaves plate 1, well rested: ann +13, bo +7.\n"

  _ = game.play(edit tx, "bo", :melt(3))
  game.leave("bo")
  _ = game.run(10)
  expect game.standings()
    == "Season 1 ends in 1190 s.\nann: 13 points, plates 1 2\nbo (away): 7 points, no plates"

  _ = game.join("bo")
  expect game.standings().ends_with("\nbo: 7 points, no plates")
}

test "absent players score, rank among the others and can win" {
  var ice = building.raft_of(["di", "di", "cy", "bo", "al"]), tx = Tx.for_test()
  ice.snap(Pair(4, 5), 60)
  var game = Game { bay: Bay(1, ice), season: Season(30) }
  for name in ["cy", "ann", "ed"] { _ = game.join(name) }
  game.leave("ed")
  game.handle_events(edit tx, [:rested(:ross, 1)])
  expect game.standings() == """
    Season 1 ends in 30 s.
    di (away): 10 points, plates 1 2
    bo (away): 5 points, plates 4
    cy: 5 points, plates 3
    al (away): 0 points, plates 5
    ann: 0 points, no plates
    """
  expect game.run(30, "thaws") == [(30, "* The bay thaws. Season 1: di won with 10 points.")]
}

test "a share of 0 doesn't keep an absent player on the list" {
  owners = List.filled(24, Text("ann")) + ["cy"]
  var game = Game { bay: Bay(1, building.raft_of(owners)) }, tx = Tx.for_test()
  game.handle_events(edit tx, [:rested(:fur, 1)])
  _ = game.play(edit tx, "ann", :melt(25))
  expect not game.standings().contains("cy")
}

test "a seal's points go to its raft as it is when the rest ends" {
  var game = Game { bay: Bay(building.early_seal_seed, building.raft_of(["ann", "bo", "cy"])) }
  var tx = Tx.for_test()
  _ = game.join("ann")
  _ = game.run(120)
  _ = game.play(edit tx, "bo", :cut(2, 3))
  expect game.run(1, "rested") == [(1, "* A fur seal leaves plate 1, well rested: ann +5, bo +5.")]
}

test "who lists a crowd of absent scorers" {
  var season = Season()
  season.award(List.filled_by(20_000, i => shares.Share { owner: "p{i}", points: i + 1 }))
  lines =
    Game { bay: Bay(1, building.forty_plates()), season }.standings().lines().map(line => "{line}")
  expect lines.size == 20_002 and lines[1] == "p19999 (away): 20,000 points, no plates"
}

// Ann is in the bay with this ice.
fn game_on(take ice: Ice, seed: u64 = 1) -> Game {
  var game = Game { bay: Bay(seed, ice) }
  _ = game.join("ann")
  game
}

// Plays a line that ann types.
fn Game.answer(edit self, line: Str) -> Text {
  some(:move(move)) = commands.parse(line) else panic("that's a move")
  var tx = Tx.for_test()
  @play(edit tx, "ann", move)
}

test "a lone plate is a raft of one, and its rim melts with it" {
  var ice = building.grid(3)
  for number in [1, 2] { ice.melt(number) }
  _ = ice.chip(3, 200)
  var game = game_on(ice)
  expect ice.plates[3].rim == 100 and game.map().contains("\nSlush: 27400 kg.\n")
  expect game.answer("MELT Raft 3") == "Plate 3 melts into slush."
  expect game.map().contains("\nSlush: 28000 kg.\n")
}

test "melting a raft lists its plates in order, and leaves a piece that was cut off" {
  var ice = building.forty_plates()
  for number in 1..=40 {
    if number is not 10 | 2 | 9 | 4 | 5 { ice.melt(number) }
  }

  for pair in [Pair(10, 2), Pair(2, 9), Pair(9, 4), Pair(4, 5)] { ice.freeze(pair) }
  var game = game_on(ice)
  _ = game.answer("cut 9 4")
  expect game.answer("melt raft 10") == "Plates 2 9 10 melt into slush."
  expect game.bay.ice.plates == ice.plates.filter((number, _) => number is 4 | 5)
  expect game.bay.ice.bonds == [bonds.Bond { pair: Pair(4, 5) }]
  expect game.take_news("ann").text == ""
}

test "a raft that was left behind can be melted, and its owner keeps their points" {
  var game = game_on(building.raft_of(["ann", "ann", "bo", "bo"]))
  game.season.award([shares.Share { owner: "bo", points: 7 }])
  _ = game.answer("cut 2 3")
  expect game.answer("melt raft 4") == "Plates 3 4 melt into slush."
  expect game.standings().contains("\nbo (away): 7 points, no plates\n")
}

test "a shared raft can't be melted while another of its owners is in the bay" {
  var game = game_on(building.raft_of(["cy", "bo", "di", "bo", "ann"]))
  for name in ["bo", "di"] { _ = game.join(name) }
  before = copy game.bay.ice
  expect game.answer("melt raft {each(1, 5)}") fails :not_yours(2, "bo")
  expect game.answer("melt raft 4") fails :not_yours(4, "bo")

  game.leave("bo")
  expect game.answer("melt raft 5") fails :not_yours(3, "di")
  expect game.bay.ice == before

  game.leave("di")
  expect game.answer("melt raft 5") == "Plates 1 2 3 4 5 melt into slush."
}

test "each seal on a melted raft slides off once, and doesn't score" {
  var game = game_on(building.grid(4))
  _ = game.run(137)
  _ = game.join("bo")
  expect game.map().contains("A fur seal rests on plate 1 for 1 s more.")

  expect game.answer("melt raft 4") == "Plates 1 2 3 4 melt into slush."
  expect game.take_news(each("ann", "bo")).text.lines() == [
    "* A fur seal slides off plate 1, with too little ice under it.",
    "* A fur seal slides off plate 2, with too little ice under it.",
  ]
  expect game.map().count("A fur seal wants 8 m2 for 100 kg, and waits 240 s.") == 2

  _ = game.run(1)
  expect game.season.scorers() == []
}

test "a raft of all the bay's ice melts in one go" {
  var game = game_on(building.grid(8, 5))
  all = List.filled_by(40, i => "{i + 1}").join(" ")
  expect game.answer("melt raft {each(1, 23, 40)}") == "Plates {all} melt into slush."
  expect game.bay.ice == Ice()
}
