import vectors { vec2 }
import ./bonds { Pair }

type Few = Int where 1 <= it <= 7

fn seven_plates() -> Ice {
  var ice = Ice()
  for i in 1..=7 { _ = ice.start("ann", vec2(F64(4 * i), 5.0)) }
  ice
}

fn groups(ice: Ice) -> List<List<Number>> { all(ice).map(raft => raft.plates.sorted()) }

test "bonds join plates into rafts, and melting a link parts them" {
  var ice = seven_plates()
  for pair in [Pair(5, 1), Pair(5, 3), Pair(2, 7)] { ice.freeze(pair) }
  expect groups(ice) == [[1, 3, 5], [2, 7], [4], [6]]

  ice.melt(5)
  expect groups(ice) == [[1], [2, 7], [3], [4], [6]]
}

test "two plates share a raft exactly if a chain of bonds joins them" (links: List<(Few, Few)>) {
  var ice = seven_plates(), reaches = [[false; 8]; 8]
  for (one, other) in links {
    if one != other and not ice.has_bond(Pair(one, other)) { ice.freeze(Pair(one, other)) }
    reaches[one][other] = true
    reaches[other][one] = true
  }

  for via in 1..8 {
    for from in 1..8 {
      for to in 1..8 {
        if reaches[from][via] and reaches[via][to] { reaches[from][to] = true }
      }
    }
  }

  found = all(ice)
  for from in 1..8 {
    for to in 1..8 {
      expected = if from == to or reaches[from][to] { 1 } else { 0 }
      expect found.count(raft => raft.has(from) and raft.has(to)) == expected
    }
  }
}
