// Here and in moves.tests, a test makes its game by `new_game` and its moves by `answer`. To skip
// the wait for an event, it hands that straight to `handle_events`.
import random
import vectors { vec2 }
import ./building
import ./motion

// Those who are `present` have joined. Any other owner of the ice is away.
fn new_game(
  take ice: Ice = Ice(),
  present: [Str] = ["ann"],
  seed: u64 = 1,
  season_length: seasons.Length = seasons.default_length,
) -> Game {
  var game = Game { bay: Bay(seed, ice), season: Season(season_length) }
  for player in present { _ = game.join(player) }
  game
}

// Plays a move as a player types it, and returns the reply.
fn Game.answer(edit self, line: Str, player: Str = "ann") -> Text {
  some(:move(move)) = commands.parse(line) else panic("that's a move")
  var tx = Tx.for_test()
  @play(edit tx, player, move)
}

// Runs the game, and returns the lines with `topic` that ann hears, and after which second.
fn Game.run(edit self, seconds: Int, topic: Str = "") -> List<(Int, Text)> {
  var tx = Tx.for_test(), heard = List<(Int, Text)>()
  for second in 1..=seconds {
    @run_one_second(edit tx)
    news = @take_news("ann").text
    for line in news.lines() {
      if line.contains(topic) { heard.push((second, line)) }
    }
  }

  heard
}

// Who hears which news

test "news of two rafts reaches the owner of either, even if the other has left" {
  var game = new_game(present: ["ann", "bo"]), tx = Tx.for_test()
  _ = game.answer("start 5 5")
  _ = game.answer("start 10 5", player: "bo")
  (stays, leaves) = each(("ann", "bo"), ("bo", "ann"))
  game.leave(leaves)
  game.handle_events(edit tx, [:cracked(Pair(1, 2))])
  expect game.take_news(stays).text == "* Crack! The swell breaks bond 1-2.\n"
}

// Runs a second. Each player has to hear of just the cracks, and the other events, in the rafts in
// which they had a plate when the swell came to flex them.
fn Game.run_checking_news(edit self) {
  var uncracked = copy @bay.ice, tx = Tx.for_test()
  _ = motion.run_one_second(edit uncracked)
  happened = one_second_later(@bay).happened
  @run_one_second(edit tx)

  for player in @players.names() {
    theirs = @bay.ice.plates_of(player).flat_map(number => rafts.around(uncracked, number).plates)
    heard = @take_news(player).text.lines().map(line => "{line}")
    broken = uncracked.bonds
      .map(bond => bond.pair)
      .filter(pair => theirs.has(pair.low) and not @bay.ice.has_bond(pair))
    expect heard.filter(line => line.contains("Crack!"))
      == broken.map(pair => "* Crack! The swell breaks bond {pair.label()}.")

    news = happened.filter(
      event => theirs.any(number => event.place()?.has(number) else false) or event.place() is none
    )
    expect heard == news.map(event => "* {event.message(@bay.ice)}")
  }
}

test "owners hear of just what happens in their rafts, however the swell breaks them" (seed: u64) {
  set_time_limit(120s)
  var game = new_game(present: [], seed: seed), rng = random.new(seed)
  for i in 0..18 {
    _ = game.answer("start {8 + i % 6 * 4} {7 + i / 6 * 4}", player: "p{rng.below(12)}")
  }

  for _ in 0..120 {
    number = Number(rng.between(1, 18))
    target = Number(rng.between(1, 18))
    owner = game.bay.ice.plates[number].owner
    _ = game.answer("nudge {number} to {target}", player: owner) catch :same_raft {}

    visitor = "p{rng.below(13)}"
    if rng.below(4) == 0 { game.leave(visitor) } else { _ = game.join(visitor) }
    game.run_checking_news()
  }
}

test "a bond that freezes or groans as its raft cracks is news to all the pieces, as is a knock" {
  var ice = building.raft_of(["ann", "bo", "bo", "cy"]), tx = Tx.for_test()
  for pair in [Pair(1, 2), Pair(3, 4)] { ice.snap(pair, 20) }
  chips = plates.Chips { to_rim: 0, to_slush: 0 }
  event = each(Event.froze(Pair(2, 3)), :strained(Pair(2, 3)), :knocked(Pair(3, 4), chips))

  var game = new_game(ice)
  game.handle_events(edit tx, [event, :cracked(Pair(1, 2))])
  expect game.take_news("ann").text
    == "* {event.message(ice)}\n* Crack! The swell breaks bond 1-2.\n"
}

// Scores, and how `who` lists them

test "a raft's only owner scores all the points of each seal that rests on it" {
  var game = new_game(building.grid(3), present: []), tx = Tx.for_test()
  game.handle_events(edit tx, [:rested(:weddell, 1), :slid_off(:fur, 2), :rested(:elephant, 3)])
  expect game.season.score("ann") == 200
}

test "a seal's points go to its raft as it is when the rest ends" {
  var game = new_game(building.raft_of(["ann", "bo", "cy"]), seed: building.early_seal_seed)
  _ = game.run(120)
  _ = game.answer("cut 2 3", player: "bo")
  expect game.run(1, "rested") == [(1, "* A fur seal leaves plate 1, well rested: ann +5, bo +5.")]
}

test "a player with no plates keeps their points, even after they leave" {
  var game = new_game(building.plates_at([(5, 5)])), tx = Tx.for_test()
  game.handle_events(edit tx, [:rested(:ross, 1)])
  _ = game.answer("melt 1")
  game.run_one_second(edit tx)
  expect game.season.score("ann") == 20

  game.leave("ann")
  game.run_one_second(edit tx)
  expect game.season.score("ann") == 20
}

test "a player who has left with points is listed as away until they join again" {
  var game = new_game(building.raft_of(["ann", "ann", "bo"]), present: ["ann", "bo"])
  var tx = Tx.for_test()
  game.handle_events(edit tx, [:rested(:ross, 1)])
  expect game.take_news("bo").text == "* A Ross seal leaves plate 1, well rested: ann +13, bo +7.\n"

  _ = game.answer("melt 3", player: "bo")
  game.leave("bo")
  _ = game.run(10)
  expect game.standings()
    == "Season 1 ends in 1190 s.\nann: 13 points, plates 1 2\nbo (away): 7 points, no plates"

  _ = game.join("bo")
  expect game.standings().ends_with("\nbo: 7 points, no plates")
}

test "absent players score, rank among the others and can win" {
  var ice = building.raft_of(["di", "di", "cy", "bo", "al"]), tx = Tx.for_test()
  ice.snap(Pair(4, 5), 60)
  var game = new_game(ice, present: ["cy", "ann", "ed"], season_length: 30)
  game.leave("ed")
  game.handle_events(edit tx, [:rested(:ross, 1)])
  expect game.standings() == """
    Season 1 ends in 30 s.
    di (away): 10 points, plates 1 2
    bo (away): 5 points, plates 4
    cy: 5 points, plates 3
    al (away): 0 points, plates 5
    ann: 0 points, no plates
    """
  expect game.run(30, "thaws") == [(30, "* The bay thaws. Season 1: di won with 10 points.")]
}

test "a share of 0 doesn't keep an absent player on the list" {
  owners = List.filled(24, Text("ann")) + ["cy"]
  var game = new_game(building.raft_of(owners), present: []), tx = Tx.for_test()
  game.handle_events(edit tx, [:rested(:fur, 1)])
  _ = game.answer("melt 25")
  expect not game.standings().contains("cy")
}

test "who lists a crowd of absent scorers" {
  var game = new_game(building.forty_plates(), present: [])
  game.season.award(List.filled_by(20_000, i => shares.Share { owner: "p{i}", points: i + 1 }))
  lines = game.standings().lines().map(line => "{line}")
  expect lines.size == 20_002 and lines[1] == "p19999 (away): 20,000 points, no plates"
}

// The end of a season

test "the thaw is announced 120 s and 10 s ahead" {
  length = seasons.Length(each(121, 1200, 7200))
  var game = new_game(season_length: length)
  expect game.run(length, "thaw comes")
    == [(length - 120, "* The thaw comes in 120 s."), (length - 10, "* The thaw comes in 10 s.")]
}

test "each season of 120 s or less gets only the later warning" {
  length = seasons.Length(each(30, 119, 120))
  var game = new_game(season_length: length)
  for number in 1..=3 {
    expect game.map().ends_with("\nSeason {number} ends in {length} s.")
    expect game.run(length, "thaw comes") == [(length - 10, "* The thaw comes in 10 s.")]
  }
}

fn Game.build_first_raft(edit self) {
  expect @answer("start 14 11") == "Slush gathers into plate 1."
  expect @answer("start 19 11") == "Slush gathers into plate 2."
  _ = @answer("nudge 1 to 2")
}

test "neither a running swell nor a wet cut outlasts the thaw" {
  var game = new_game(season_length: 110)
  game.build_first_raft()
  first_touch = game.run(105, "Plates 1 and 2 freeze")
  expect first_touch.size == 1 and game.map().contains("~~~~")

  _ = game.answer("cut 1 2")
  expect game.run(5, "* The ") == [(5, "* The bay thaws. Season 1: nobody scored.")]
  expect not game.map().contains("~") and game.map().contains(" comes in 100 s.")

  game.build_first_raft()
  expect game.run(20, "Plates 1 and 2 freeze") == first_touch
}

// Ann and bo share a raft of two, and cy has one of three. Bo has left. With this seed, a fur seal
// boards the first raft in second 1, and a Ross seal the other in second 2.
fn game_with_two_rests(length: seasons.Length) -> Game {
  var ice = building.raft_of(["ann", "bo", "cy", "cy", "cy"])
  ice.snap(Pair(2, 3), 60)
  ice.shift([1, 2], vec2(12.5, 7.0))
  new_game(ice, present: ["ann", "cy"], seed: 12763, season_length: length)
}

test "a rest that ends in the season's last second counts, and one that needs another doesn't" {
  var game = game_with_two_rests(121), tx = Tx.for_test()
  _ = game.run(120)
  _ = game.take_news("cy")
  expect game.map().contains("A Ross seal rests on plate 3 for 2 s more.")

  game.run_one_second(edit tx)
  expect game.take_news(each("ann", "cy")).text.lines() == [
    "* A fur seal leaves plate 1, well rested: ann +5, bo +5.",
    "* A fur seal hauls out on plate 1.",  // Another was waiting, and the second plays as usual.
    "* The bay thaws. Season 1: ann, bo tied with 5 points.",
  ]
  expect game.bay.seals == []
  expect game.standings()
    == "Season 2 ends in 121 s.\nann: 0 points, no plates\ncy: 0 points, no plates"
}
