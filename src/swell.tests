import ./bonds { Pair }
import ./building { grid, hard_grid }

fn ride(edit ice: Ice, wavelength: Wavelength, seconds: Int = 20) -> List<Event> {
  var happened = List<Event>()
  for _ in 0..seconds {
    happened += Swell { wavelength, is_running: true }.flex(edit ice)
  }

  happened
}

test "bonds harden for two minutes" {
  var ice = grid(4)
  for expected in [3, 6, 9, 9] {
    expect rafts.around(ice, 1).stiffness(ice) == expected
    for _ in 0..60 { ice.age_one_second() }
  }
}

test "a swell is announced, runs and ends" {
  var rng = random.new(1), swell = Swell { wavelength: 80 }, news = List<(Int, Text)>()
  for second in 1..=150 {
    if swell.run_one_second(edit rng) is some(event) { news.push((second, event.message(Ice()))) }
  }

  expect news == [
    (70, "Swell of 80 m comes in 30 s. It cracks rafts stiffer than 15."),
    (100, "Swell of 80 m is running for 20 s. It cracks rafts stiffer than 15."),
    (120, "The swell has passed."),
  ]
}

test "a raft at the limit rides the swell, and longer waves crack it in the middle" {
  var ice = hard_grid(6)
  expect ride(edit ice, 80) == []
  expect ride(edit ice, 85) == [:strained(Pair(3, 4)), :cracked(Pair(3, 4))]
}

test "a young raft rides waves that would crack an old one" {
  var ice = grid(6)
  expect ride(edit ice, 120) == []
}

test "a crack runs right across a wide raft" {
  var ice = hard_grid(2, 4)
  _ = ride(edit ice, 60)
  expect rafts.all(ice).map(raft => raft.plates.sorted()) == [[1, 2, 3, 4], [5, 6, 7, 8]]
}

test "cutting a spare bond in time saves a raft, and its strain eases" {
  var ice = hard_grid(2, 2)
  expect ride(edit ice, 120, 10) == [:strained(Pair(1, 2)), :strained(Pair(3, 4))]
  ice.snap(Pair(1, 3), 60)
  expect ride(edit ice, 120) == []
  expect rafts.all(ice).size == 1 and ice.bonds.all(bond => bond.strain == 0)
}

test "a stiff chain cracks in the middle whichever way it lies, and is then wet for 20 s" {
  var ice = hard_grid(6)
  angle = F64(each(0..12) * 30).to_radians()
  for number in 1..=6 {
    spot = vec2(18.0, 11.0) + vec2(angle.cos(), angle.sin()) * (3.0 * F64(number) - 10.5)
    ice.shift([number], spot - ice.plates[number].position)
  }

  expect ride(edit ice, 85) == [:strained(Pair(3, 4)), :cracked(Pair(3, 4))]
  expect building.seconds_wet(ice, Pair(3, 4)) == 20
}

test "strain eases in a calm sea, even on a stiff raft" {
  var ice = hard_grid(6)
  expect ride(edit ice, 120, 9) == [:strained(Pair(3, 4))]
  for _ in 0..18 { expect Swell { wavelength: 120 }.flex(edit ice) == [] }
  expect ice.bonds.all(bond => bond.strain == 0)
}

test "a swell cracks every raft that's too stiff, in the same way however it drifts" (seed: u64) {
  var rng = random.new(seed)
  before = random_rafts(edit rng)
  swell = Swell(edit rng)

  var still = copy before, adrift = copy before, happened = List<Event>()
  for _ in 0..20 {
    adrift.shift(adrift.plates.keys(), vec2(rng.float(), rng.float()) * 0.4)
    happened += ride(edit adrift, swell.wavelength, 1)
  }

  expect happened == ride(edit still, swell.wavelength)
  for raft in rafts.all(before) {
    is_split = rafts.around(adrift, raft.plates[0]).plates.size < raft.plates.size
    expect is_split == (raft.stiffness(before) * swell.wavelength > 1200)
  }
}

// A grid with some of its plates melted, at one of 24 slants.
fn random_rafts(edit rng: Rng) -> Ice {
  var ice = hard_grid(rng.between(2, 4), rng.between(2, 4))
  angle = F64(15 * rng.below(24)).to_radians()
  for number, plate in copy ice.plates {
    ice.shift([number], plate.position.rotate(vec2(angle.cos(), angle.sin())) - plate.position)
    if rng.below(5) == 0 { ice.melt(number) }
  }

  ice
}

test "even the stiffest raft is warned five seconds before it cracks" {
  var ice = hard_grid(8, 4)
  expect ride(edit ice, 120, 2).has(:strained(Pair(4, 5)))
  expect ride(edit ice, 120, 4) == []
  expect ride(edit ice, 120, 1).has(:cracked(Pair(4, 5)))
}
