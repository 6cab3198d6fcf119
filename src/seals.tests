fn raft(first: Number, room: Size, flotation: Size) -> Raft {
  Raft { plates: List.filled_by(8, i => Number(first + i)), room, flotation }
}

// Has each seal look for a raft in turn, and returns where they end up.
fn places(kinds: [Kind], afloat: [Raft]) -> List<Number?> {
  var seals = kinds.map(kind => Seal { kind }), rng = random.new(1), happened = List<Event>()
  run_one_second(edit seals, afloat, edit rng, edit happened)
  seals[..kinds.size].map(seal => seal.plate)
}

test "a seal needs both the room and the flotation" {
  (kind, room, weight) = each(
    (Kind.fur, 8, 100),
    (Kind.ross, 12, 190),
    (Kind.crabeater, 15, 280),
    (Kind.weddell, 20, 450),
    (Kind.elephant, 35, 1100),
  )
  expect places([kind], [raft(1, room, weight)]) == [1]
  expect places([kind], [raft(1, room - 1, weight)]) == [none]
  expect places([kind], [raft(1, room, weight - 1)]) == [none]
  expect places([kind], []) == [none]
}

test "the seals that are aboard count against a newcomer" {
  expect places([:ross, :fur], [raft(1, 20, 290)]) == [1, 2]
  expect places([:ross, :fur], [raft(1, 19, 290)]) == [1, none]
  expect places([:ross, :fur], [raft(1, 20, 289)]) == [1, none]
}

test "a small seal leaves the large raft for a large one" {
  expect places([:fur, :elephant], [raft(1, 35, 1120), raft(11, 12, 140)]) == [11, 1]
}

test "on a raft that has shrunk, the first to come keep their places, and other rests start over" {
  var seals: List<Seal> = [
    Seal { kind: :ross, plate: 3, seconds_left: 50 },
    Seal { kind: :weddell, plate: 1, seconds_left: 5 },
    Seal { kind: :fur, plate: 2, seconds_left: 70 },
  ]
  var happened = List<Event>()
  settle(edit seals, [raft(1, 30, 500)], edit happened)
  expect seals.map(seal => (seal.plate, seal.seconds_left)) == [(3, 50), (none, 240), (2, 70)]
  expect happened == [:slid_off(:weddell, 1)]
}

test "one seal of each kind comes looking, and no more" {
  var seals = List<Seal>(), rng = random.new(1), happened = List<Event>()
  for _ in 0..20 { arrive(edit seals, edit rng, edit happened) }
  expect Kind.all.all(kind => seals.count(seal => seal.kind == kind) == 1)
}

test "the snuggest raft is the one with the least room to spare, however large it is" {
  expect places([:weddell, :fur], [raft(1, 12, 140), raft(11, 30, 600)]) == [11, 12]
}
