import vectors { vec2 }
import ./building { grid, hard_grid }
import ./seals { Kind }

fn bay_with(kind: Kind, take ice: Ice) -> Bay {
  var bay = Bay { ..Bay(1, ice), seals: [Seal { kind }], swell: Swell { wavelength: 120 } }
  bay.run_one_second()
  bay
}

fn Bay.run(edit self, seconds: Int) -> List<Event> {
  for _ in 0..seconds { @run_one_second() }
  @take_events()
}

test "a seal rests for two minutes on a raft that lasts" {
  var bay = bay_with(:fur, grid(2))
  expect bay.take_events().has(:boarded(:fur, 1))
  expect not bay.run(119).has(:rested(:fur, 1))
  expect bay.run(1).has(:rested(:fur, 1))
}

test "a seal gives up after four minutes without a raft" {
  var bay = bay_with(:fur, grid(1))
  expect not bay.run(238).has(:gave_up(:fur))
  expect bay.run(1).has(:gave_up(:fur))
}

test "rims let seven plates float an elephant seal" {
  var ice = grid(7)
  expect bay_with(:elephant, ice).seals[0].plate is none
  for number in 1..=7 { _ = ice.chip(number, 200) }
  expect bay_with(:elephant, ice).seals[0].plate == 1
}

test "a seal slides off when the swell cracks its raft" {
  var bay = bay_with(:weddell, hard_grid(7))
  happened = bay.run(121)
  expect happened.has(:slid_off(:weddell, 1)) and not happened.has(:rested(:weddell, 1))
}

test "the swell cracks a square raft that's adrift" {
  var ice = hard_grid(2, 2)
  ice.shift([1, 2, 3, 4], vec2(11.9, 0.0))
  swell = Swell { wavelength: 120, is_running: true, seconds_left: 20 }
  var bay = Bay { ..Bay(1, ice), swell }
  expect bay.run(20).count(event => event is :cracked(_)) == 2
}

test "a seal slides off at once when its raft is cut or melted" {
  var bay = bay_with(:fur, grid(2))
  if each(true, false) { bay.cut(Pair(1, 2)) } else { bay.melt([each(1, 2)]) }
  expect bay.take_events().has(:slid_off(:fur, 1)) and bay.seals[0].plate is none
}

test "a seal stays on a piece that can still carry it" {
  var bay = bay_with(:fur, grid(3))
  bay.cut(Pair(2, 3))
  expect bay.seals[0].plate == 1
}

test "a seal whose own plate melts starts its rest over on what's left" {
  var bay = bay_with(:fur, grid(3))
  _ = bay.run(10)
  bay.melt([1])
  expect bay.take_events() == [:slid_off(:fur, 1)]
  expect bay.run(1).has(:boarded(:fur, 2)) and bay.seals[0].seconds_left == 120
}

test "plates that melt together tip their seal off once, and it looks for another raft" {
  var ice = grid(5)
  ice.snap(Pair(2, 3), 60)
  var bay = bay_with(:fur, ice)
  expect bay.take_events().has(:boarded(:fur, 1))

  bay.melt([2, 1])
  expect bay.take_events() == [:slid_off(:fur, 1)] and bay.ice.slush == 25_900
  expect bay.run(1).has(:boarded(:fur, 3)) and bay.seals[0].seconds_left == 120
}

test "a cut can't freeze over for a minute" {
  var bay = Bay(1, grid(2))
  bay.cut(Pair(1, 2))
  expect building.seconds_wet(bay.ice, Pair(1, 2)) == 60
}

test "the rules hold through five minutes of random play" {
  seed = u64(each(0..12))
  var bay = Bay(seed), rng = random.new(seed), boardings = 0
  for _ in 0..300 {
    bay.play_at_random(edit rng)
    boardings += bay.run(1).count(event => event is :boarded(_, _))
    ice = bay.ice
    expect ice.slush + ice.plates.values().sum(plate => 500 + plate.edge + plate.rim) == 28_000
    for seal in bay.seals {
      number = seal.plate else continue
      under = rafts.around(ice, number).plates
      aboard = bay.seals.filter(other => other.plate is some(plate) and under.has(plate))
      expect aboard.count(other => other.plate == number) == 1
      expect aboard.sum(other => other.kind.room) <= under.sum(plate => ice.plates[plate].room())
      expect aboard.sum(other => other.kind.weight)
        <= under.sum(plate => ice.plates[plate].flotation())
    }
  }

  expect boardings > 0
}

fn Bay.play_at_random(edit self, edit rng: Rng) {
  _ = @start("ann", vec2(36.0 * rng.float(), 22.0 * rng.float())) catch _ {}
  number = rng.choice(@ice.plates.keys()) else return
  angle = 7.0 * rng.float()
  match rng.below(20) {
    0 => @melt([number])
    1 => @cut((rng.choice(@ice.bonds) else return).pair)
    else => @nudge(number, vec2(angle.cos(), angle.sin()), 1.6 * rng.float())
  }
}
