import random
import ./bay { Bay }
import ./building { plates_at }

const east: Vector = vec2(1.0, 0.0)
const north: Vector = vec2(0.0, -1.0)

fn run(edit ice: Ice, seconds: Int) -> List<Event> {
  var happened = List<Event>()
  for _ in 0..seconds { happened += run_one_second(edit ice) }
  happened
}

expect contact_at(0.5) == :gentle
expect contact_at(0.51) == :knock(40)
expect contact_at(1.5) == :knock(110)
expect contact_at(each(3.0, 1e300, F64.infinity())) == :knock(200)

test "the current carries plates clockwise" {
  var ice = plates_at([(18, 3), (33, 11), (18, 19)])
  expect run(edit ice, 30) == []
  expect ice.plates[1].position.x > 20.0
  expect ice.plates[2].position.y > 12.0
  expect ice.plates[3].position.x < 16.0
}

test "a gentle contact freezes and chips nothing, and the two then move as one" {
  var ice = plates_at([(14, 11), (19, 11)])
  nudge(edit ice, 1, east, 0.4)
  expect run(edit ice, 15) == [:froze(Pair(1, 2))]
  expect ice.plates.all((_, plate) => plate.edge == 200)

  nudge(edit ice, 2, north, 1.6)
  expect run(edit ice, 30) == []
  expect ice.plates[1].position.y < 3.0
  expect (sea.distance(ice.plates[1].position, ice.plates[2].position) - 3.0).abs() < 0.001
}

test "a hard knock chips both plates into rim and slush, and doesn't freeze" {
  var ice = plates_at([(14, 11), (19, 11)])
  nudge(edit ice, 1, east, 1.6)
  expect run(edit ice, 15) == [:knocked(Pair(1, 2), Chips { to_rim: 100, to_slush: 100 })]
  expect ice.plates.all((_, plate) => plate.edge == 100 and plate.rim == 50)
  expect ice.slush == 26_700
}

test "what counts is the speed between two plates, and not their speed over the ground" {
  (low, high, should_freeze) = each((1.5, 1.2, true), (0.3, -0.3, false), (0.2, -0.2, true))
  var ice = plates_at([(15, 11), (19, 11)])
  ice.shift([1], east)
  ice.set_velocity([1], east * low)
  ice.set_velocity([2], east * high)
  _ = run(edit ice, 1)
  expect ice.has_bond(Pair(1, 2)) == should_freeze
  expect ice.plates.all((_, plate) => (plate.edge == 200) == should_freeze)
}

test "plates at the very same spot part" {
  var ice = plates_at([(14, 11), (18, 11)])
  ice.shift([1], east * 4.0)
  expect meet(edit ice, Pair(1, 2)) is not some(:knocked(_, _))
  expect sea.distance(ice.plates[1].position, ice.plates[2].position) == 3.0
}

test "a fast glancing blow is a knock" {
  var ice = plates_at([(14, 11)])
  _ = ice.start("ann", vec2(18.0, 13.8))
  nudge(edit ice, 1, east, 1.6)
  expect run(edit ice, 10) is [:knocked(_, _)]
}

test "a knock against the shore doesn't freeze on the rebound" {
  var ice = plates_at([(30, 11), (34, 11)])
  nudge(edit ice, 1, east, 1.6)
  expect run(edit ice, 5) is [:knocked(_, _)]
}

test "rafts that knock don't freeze on the rebound by their other plates" {
  var ice = plates_at([(14, 2), (18, 2), (15, 6), (19, 6)])
  ice.shift([1, 3], east)
  ice.freeze(Pair(1, 2))
  ice.freeze(Pair(3, 4))
  nudge(edit ice, 3, north, 1.6)
  expect run(edit ice, 5) is [:knocked(_, _)]
}

test "in crowded play, no two rafts freeze within 5 s of knocking" {
  seed = u64(each(0..12))
  var bay = Bay(seed, building.forty_plates()), rng = random.new(seed)
  var knocks = List<(Int, Raft, Raft)>()
  spot = vec2(36.0 * rng.float(), 22.0 * rng.float())
  for second in 0..90 {
    building.herd(edit bay, edit rng, spot)
    before = copy bay.ice
    bay.run_one_second()
    for event in bay.take_events() {
      if event is :knocked(pair, _) {
        knocks.push((second, rafts.around(before, pair.low), rafts.around(before, pair.high)))
      }

      :froze(Pair { low, high }) = event else continue
      for (knocked_at, one, other) in knocks {
        if one.has(low) and other.has(high) or one.has(high) and other.has(low) {
          expect second - knocked_at >= 5
        }
      }
    }
  }

  expect knocks.size > 0 and bay.ice.bonds.size > 0
}

test "a round plate has nothing more to chip" {
  var ice = plates_at([(14, 11)])
  expect ice.chip(1, 151) == Chips { to_rim: 75, to_slush: 76 }
  expect ice.chip(1, 151) == Chips { to_rim: 24, to_slush: 25 }
  expect ice.chip(1, 151) == Chips { to_rim: 0, to_slush: 0 }
}

test "a plate that settles in a notch freezes to both sides" {
  var ice = plates_at([(15, 11), (19, 11), (18, 15)])
  ice.shift([1], vec2(1.0, 0.0))
  ice.shift([3], vec2(-0.5, 0.0))
  ice.freeze(Pair(1, 2))
  nudge(edit ice, 3, north, 0.4)
  _ = run(edit ice, 15)
  expect ice.bonds.size == 3
}

test "in a crowded bay, plates stay off the shore and off each other" (seed: u8) {
  var ice = building.forty_plates(), rng = random.new(seed)
  for _ in 0..20 {
    for _ in 0..5 {
      angle = 7.0 * rng.float()
      nudge(edit ice, rng.between(1, 40), vec2(angle.cos(), angle.sin()), 1.6)
    }

    _ = run_one_second(edit ice)
    for number, plate in ice.plates {
      expect sea.distance(plates.off_the_shore(plate.position), plate.position) < 0.001
      for other, neighbor in ice.plates {
        if other < number { expect sea.distance(neighbor.position, plate.position) > 2.3 }
      }
    }
  }
}

test "a cut inside a raft heals once it's dry" {
  var ice = building.grid(2, 2)
  ice.snap(Pair(1, 2), 60)
  expect run(edit ice, 59) == []
  expect run(edit ice, 1) == [:froze(Pair(1, 2))]
}

test "a new plate isn't wet because an old one with its number was" {
  var ice = building.grid(2)
  ice.snap(Pair(1, 2), 60)
  ice.melt(2)
  expect not ice.is_wet(Pair(1, 2))
}

test "a knock wets its plates for 5 s, and doesn't shorten a longer wait" {
  var ice = plates_at([(14, 11), (19, 11)])
  (low, high) = (rafts.around(ice, 1), rafts.around(ice, 2))
  collision = Collision { pair: Pair(1, 2), low, high, normal: east, overlap: 0.0 }
  _ = knock(edit ice, collision, 40)
  expect building.seconds_wet(ice, Pair(1, 2)) == 5

  ice.splash(Pair(1, 2), 60)
  _ = knock(edit ice, collision, 40)
  expect building.seconds_wet(ice, Pair(1, 2)) == 60
}

test "plates freeze across 0.7 m inside a raft, but two rafts have to touch" {
  (rows, gap, should_freeze) =
    each((2, 0.69, true), (2, 0.71, false), (1, 0.0, true), (1, 0.01, false))
  var ice = building.grid(2, rows)
  ice.snap(Pair(1, 2), 1)
  ice.age_one_second()
  ice.shift([2], east * gap)
  ice.set_velocity([1], east * 0.2)
  _ = meet(edit ice, Pair(1, 2))
  expect ice.has_bond(Pair(1, 2)) == should_freeze
}

test "nudges don't add up, and four plates move half as fast as one" {
  var ice = building.grid(2, 2)
  for _ in 0..each(1, 3) { nudge(edit ice, 1, east, 1.6) }
  expected = sea.current(vec2(5.5, 5.5)) + east * 0.8
  expect ice.plates.all((_, plate) => sea.distance(plate.velocity, expected) < 1e-9)
}
