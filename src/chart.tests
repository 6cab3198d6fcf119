import ./bonds { Pair }
import ./building { grid, hard_grid }

test "plates are drawn with their outlines, rafts and bonds" {
  var ice = grid(3)
  ice.snap(Pair(2, 3), 60)
  _ = ice.chip(2, 100)
  _ = ice.chip(3, 200)
  lines = map(Bay(1, ice)).lines().map(line => "{line}")
  expect lines[5].starts_with(`  |      /\/\  .^-.  .--. `)
  expect lines[6].starts_with(` 4|     { A1 }+ A2 ](  3 )`)
  expect lines[7].starts_with(`  |      \/\/  '-v'  '--' `)
  expect lines.has("Raft A: 0/11 m2, 0/185 kg, stiffness 1, plates 1 2")
  expect lines.has("Lone plates: 3")
  expect lines.all(line => line.size <= 80)
}

test "plates in the corners are drawn whole" {
  var bay = Bay(1)
  _ = bay.start("ann", vec2(each(1.5, 34.5), each(1.5, 20.5)))
  expect [`/\/\`, `{  1 }`, `\/\/`].all(part => map(bay).contains(part))
}

test "every raft, strained bond and seal is on the map, all through a swell" {
  var bay = Bay(u64(each(1..4)), hard_grid(6, 3)), strains = 0, rests = 0
  for _ in 0..130 {
    bay.run_one_second()
    (drawn, below) = map(bay).cut_text("+\nRaft ")
    entries = (below else "").split_text("Raft ").list()
    for at, raft in rafts.all(bay.ice).filter(raft => raft.plates.size > 1) {
      expect entries[at].contains("plates {raft.plates.sorted().map(n => "{n}").join(" ")}\n")
      expect raft.plates.all(number => drawn.contains("{letter(at)}{number}"))
      for bond in raft.bonds(bay.ice) {
        expect entries[at].contains("! Bond {bond.pair.label()} ") == bond.is_strained()
      }

      expect entries[at].count("@") == bay.seals.count(seal => seal.is_on(raft))
    }

    expect drawn.count("!!") == bay.ice.bonds.count(bond => bond.is_strained())
    expect drawn.count("@") == bay.seals.count(seal => seal.plate is not none)
    expect (below else "").count(" wants ") == bay.seals.count(seal => seal.plate is none)
    strains += drawn.count("!!")
    rests += drawn.count("@")
  }

  expect strains > 0 and rests > 0
}

test "a look gives a plate's ice and its raft's bonds" {
  expect look(Bay(1, hard_grid(2)), 2) == """
    Plate 2 is ann's, at 7 4.
    It's jagged, with 200 kg of rough edge and 0 kg of rim.
    It has 6 m2 of room, and floats 70 kg.
    Its raft: 0/12 m2, 0/140 kg, stiffness 3, plates 1 2
      # Bond 1-2 adds 3 to the stiffness.
    """
  expect look(Bay(1), 2) fails :no_such_plate(2)
}
