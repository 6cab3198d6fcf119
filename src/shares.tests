import random
import ./bonds { Pair }
import ./building { raft_of }

fn news(kind: Kind, owners: [Text], plate: Number = 1) -> Text {
  describe(of_rest(kind, plate, raft_of(owners)))
}

expect Kind.all.map(kind => news(kind, ["ann", "ann"]))
  == ["ann +10", "ann +20", "ann +30", "ann +50", "ann +150"]

test "a leftover point goes to the largest remainder" {
  expect news(:ross, ["ann", "ann", "bo"]) == "ann +13, bo +7"
  expect news(:fur, ["bo", "ann", "ann"]) == "ann +7, bo +3"
}

test "among equal remainders the lowest plate comes first, wherever the seal lies" {
  plate = Number(each(1..=3))
  expect news(:fur, ["cy", "ann", "bo"], plate) == "cy +4, ann +3, bo +3"
  expect news(:ross, ["cy", "ann", "bo"], plate) == "ann +7, cy +7, bo +6"
  expect news(:fur, ["bo", "ann", "ann", "ann"], plate) == "ann +7, bo +3"
}

test "a share of 0 is left out of the news" {
  owners = List.filled(12, Text("ann")) + List.filled(12, Text("bo")) + ["cy"]
  expect news(:fur, owners) == "ann +5, bo +5"
  expect news(:elephant, owners) == "ann +72, bo +72, cy +6"
}

test "a plate outside the raft earns nothing, and settles no tie" {
  var ice = raft_of(["bo", "di", "cy", "ann", "bo"])
  ice.snap(Pair(2, 3), 60)
  expect describe(of_rest(:fur, 5, ice)) == "cy +4, ann +3, bo +3"
}

// Works out one owner's share alone, by counting the owners who come before them for a leftover.
fn model_share(points: Int, owners: [Text], owner: Str) -> Int {
  var leftover = points, ahead = 0
  due = points * owners.count(name => name == owner)
  for rival in Set.of(owners) {
    rival_due = points * owners.count(name => name == rival)
    leftover -= rival_due / owners.size
    lead = rival_due % owners.size - due % owners.size
    has_lower_plate = owners.first_where(name => name == rival or name == owner) != owner
    if lead > 0 or lead == 0 and has_lower_plate { ahead += 1 }
  }

  due / owners.size + if ahead < leftover { 1 } else { 0 }
}

test "shares match a plain model, for rafts of any size" (kind: Kind, seed: u64) {
  var rng = random.new(seed)
  players = rng.between(1, 40)
  owners = List.filled_by(rng.between(1, 40), _ => "p{rng.below(players)}")
  shares = of_rest(kind, Number(rng.between(1, owners.size)), raft_of(owners))
  expect shares.map(share => share.owner).sorted() == Set.of(owners).keys().sorted()
  for share in shares {
    expect share.points == model_share(kind.points, owners, share.owner)
  }
}
