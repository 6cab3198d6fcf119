fn raft(first: Number, room: Size, flotation: Size) -> Raft {
  Raft { plates: List.filled_by(8, i => Number(first + i)), room, flotation }
}

// Has each seal look for a raft in turn, and returns where they end up.
fn places(kinds: [Kind], afloat: [Raft]) -> List<Number?> {
  var seals = kinds.map(kind => Seal { kind }), rng = random.new(1), happened = List<Event>()
  run_one_second(edit seals, afloat, edit rng, edit happened)
  seals[..kinds.size].map(seal => seal.plate)
}

test "a seal needs both the room and the flotation" {
  expect places([:weddell], [raft(1, 20, 450)]) == [1]
  expect places([:weddell], [raft(1, 19, 450)]) == [none]
  expect places([:weddell], [raft(1, 20, 449)]) == [none]
  expect places([:fur], []) == [none]
}

test "the seals that are aboard count against a newcomer" {
  expect places([:ross, :fur], [raft(1, 20, 290)]) == [1, 2]
  expect places([:ross, :fur], [raft(1, 19, 290)]) == [1, none]
  expect places([:ross, :fur], [raft(1, 20, 289)]) == [1, none]
}

test "a small seal leaves the large raft for a large one" {
  expect places([:fur, :elephant], [raft(1, 35, 1120), raft(11, 12, 140)]) == [11, 1]
}
