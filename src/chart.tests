import random
import ./bonds { Bond, Pair }
import ./building { early_seal_seed, grid, hard_grid }
import ./ice { Ice }
import ./reading

test "plates are drawn with their outlines, rafts and bonds" {
  var ice = grid(3)
  ice.snap(Pair(2, 3), 60)
  _ = ice.chip(2, 100)
  _ = ice.chip(3, 200)
  lines = map(Bay(1, ice)).lines().map(line => "{line}")
  expect lines[5].starts_with(`  |      /\/\  .^-.  .--. `)
  expect lines[6].starts_with(` 4|     { A1 }+ A2 ](  3 )`)
  expect lines[7].starts_with(`  |      \/\/  '-v'  '--' `)
  expect lines.has("Raft A: 0/11 m2, 0/185 kg, stiffness 1, plates 1 2")
  expect lines.has("Lone plates: 3")
  expect lines.all(line => line.size <= 80)
}

test "plates in the corners are drawn whole" {
  var bay = Bay(1)
  _ = bay.start("ann", vec2(each(1.5, 34.5), each(1.5, 20.5)))
  expect [`/\/\`, `{  1 }`, `\/\/`].all(part => map(bay).contains(part))
}

// Expects every raft, strained bond and seal both in the picture and in the list below it, and the
// labels to read as just the plates, once each. Returns the picture.
fn checked_picture(bay: Bay) -> Text {
  lines = map(bay).lines().map(line => "{line}\n")
  drawn = lines[2..24].join("")
  below = lines[25..].join("")
  entries = below.split_text("Raft ").list()[1..]
  for at, raft in rafts.all(bay.ice).filter(raft => raft.plates.size > 1) {
    expect entries[at].contains("plates {raft.plates.sorted().map(n => "{n}").join(" ")}\n")
    expect raft.plates.all(number => drawn.contains("{letter(at)}{number}"))
    for bond in raft.bonds(bay.ice) {
      expect entries[at].contains("! Bond {bond.pair.label()} ") == bond.is_strained()
    }

    expect entries[at].count("@") == bay.seals.count(seal => seal.is_on(raft))
  }

  numbers =
    reading.labels(drawn).map(text => text.bytes.filter(byte => byte.is_digit()).utf8_lossy())
  expect numbers.sorted() == bay.ice.plates.map((number, _) => "{number}").sorted()

  lone =
    bay.ice.plates.keys().filter(number => not bay.ice.bonds.any(bond => bond.pair.has(number)))
  expect below.contains("Lone plates: {lone.sorted().map(n => "{n}").join(" ")}\n")
    != lone.is_empty()

  strained = bay.ice.bonds.filter(bond => bond.is_strained())
  for bond in strained {
    joint = (bay.ice.plates[bond.pair.low].position + bay.ice.plates[bond.pair.high].position) / 2.0
    expect surroundings(drawn, joint).contains("!!")
  }

  for seal in bay.seals {
    number = seal.plate else continue
    expect surroundings(drawn, bay.ice.plates[number].position).contains("{number}@")
    expect below.contains("{seal.kind.title} rests on plate {number} for {seal.seconds_left} s")
  }

  expect drawn.count("!!") == strained.size and drawn.count("!") == 2 * strained.size
  expect drawn.count("@") == bay.seals.count(seal => seal.plate is not none)
  expect below.count(" wants ") == bay.seals.count(seal => seal.plate is none)
  drawn
}

// The three rows of six characters around a spot. A row begins after three of the frame's.
fn surroundings(drawn: Str, spot: Vector) -> Text {
  row = spot.y.to_int_clamped()
  column = 3 + (2.0 * spot.x).round().to_int_clamped()
  drawn.lines()[row - 1..row + 2].map(line => line[column - 3..column + 3]).join("\n")
}

test "every raft, strained bond and seal is on the map, all through a swell" {
  var bay = Bay(u64(each(1..4)), hard_grid(6, 3)), strains = 0, rests = 0
  for _ in 0..130 {
    bay.run_one_second()
    drawn = checked_picture(bay)
    strains += drawn.count("!!")
    rests += drawn.count("@")
  }

  expect strains > 0 and rests > 0
}

test "no mark hides another in crowded play" {
  set_time_limit(120s)
  seed = u64(each(0..12))
  var bay = Bay(seed, building.forty_plates()), rng = random.new(seed), strains = 0, rests = 0
  spot = vec2(36.0 * rng.float(), 22.0 * rng.float())
  for _ in 0..360 {
    building.herd(edit bay, edit rng, spot)
    bay.run_one_second()
    if not bay.swell.is_running { continue }
    drawn = checked_picture(bay)
    strains += drawn.count("!!")
    rests += drawn.count("@")
  }

  expect strains > 0 and rests > 0
}

test "the labels read as just the plates, however a full bay is heaped up" (seed: u64) {
  var ice = grid(8, 5), rng = random.new(seed)
  heap = vec2(36.0 * rng.float(), 22.0 * rng.float())
  spread = 20.0 * rng.float()
  for number, plate in copy ice.plates {
    spot = heap + vec2(rng.float() - 0.5, rng.float() - 0.5) * spread
    ice.shift([number], plates.off_the_shore(spot) - plate.position)
  }

  share_cut = rng.float()
  for bond in copy ice.bonds {
    ice.replace_bond(Bond { ..bond, strain: rng.below(100) })
    if rng.float() < share_cut { ice.snap(bond.pair, 60) }
  }

  bay = Bay(seed, ice)
  joined = rafts.all(ice).filter(raft => raft.plates.size > 1)
  drawn = map(bay)
  expect reading.labels(drawn) == ice.plates.map((number, _) => label(bay, joined, number)).sorted()
  expect drawn.count("!!") == ice.bonds.count(bond => bond.is_strained())
}

test "a strained bond is drawn whole beside a long label, at any slant" {
  var ice = grid(6, 2)
  for number in 1..=10 { ice.melt(number) }
  angle = F64(each(0..24) * 15).to_radians()
  ice.shift([12], vec2(2.8 * angle.cos() - 3.0, 2.8 * angle.sin()))
  ice.shift([11, 12], vec2(F64(each(0..5)) / 10.0, 0.5))
  ice.replace_bond(Bond { pair: Pair(11, 12), strain: 90 })

  var bay = Bay(early_seal_seed, ice)
  bay.run_one_second()
  drawn = checked_picture(bay)
  expect drawn.contains("A11@") and drawn.contains("!!")
}

test "the most rafts that the ice can make each get a letter" {
  var ice = Ice()
  for i in 0..46 {
    number = building.place(edit ice, "ann", 2 + i % 10 * 3, 2 + i / 10 * 3)
    _ = ice.chip(number, 200)
    if i % 2 == 1 { ice.freeze(Pair(number - 1, number)) }
  }

  expect ice.start("ann", building.empty_corner) fails :no_slush
  expect checked_picture(Bay(1, ice)).contains("W46")
}

test "a raft's line gives its load, and warns only if it's over the swell's limit" {
  var bay = Bay(early_seal_seed, grid(2))
  bay.run_one_second()
  expect map(bay).contains("Raft A: 8/12 m2, 100/140 kg, stiffness 1, plates 1 2\n")

  excess = each(0, 1)
  var ice = grid(6, 4)
  while ice.bonds.size > bay.swell.stiffness_limit() + excess {
    ice.snap(ice.bonds[ice.bonds.size - 1].pair, 60)
  }

  expect map(Bay(early_seal_seed, ice)).count("(too stiff!)") == excess
}

test "a look gives a plate's ice and its raft's bonds" {
  expect look(Bay(1, hard_grid(2)), 2) == """
    Plate 2 is ann's, at 7 4.
    It's jagged, with 200 kg of rough edge and 0 kg of rim.
    It has 6 m2 of room, and floats 70 kg.
    Its raft: 0/12 m2, 0/140 kg, stiffness 3, plates 1 2
      # Bond 1-2 adds 3 to the stiffness.
    """
  expect look(Bay(1), 2) fails :no_such_plate(2)
}
