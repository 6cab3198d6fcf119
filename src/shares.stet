// How a rested seal's points are shared among the owners of its raft.
import ./ice { Ice }
import ./plates { Number }
import ./rafts
import ./seals { Kind }

pub data Share { owner: Text, points: Size }

spec fn plates_of(owner: Text, owners: [Text]) -> Int { owners.count(name => name == owner) }

// `owners` has the owner of each plate in a raft. Each of them has one share, and nobody else does.
spec fn go_to_owners(shares: [Share], owners: [Text]) -> Bool {
  every share in shares { owners.has(share.owner) }
    and every owner in owners { shares.count(share => share.owner == owner) == 1 }
}

// More plates never earn less.
spec fn reward_plates(shares: [Share], owners: [Text]) -> Bool {
  every one in shares {
    every other in shares {
      plates_of(one.owner, owners) <= plates_of(other.owner, owners) or one.points >= other.points
    }
  }
}

// Each share is its owner's part of the points, rounded down, or one point more.
spec fn are_in_proportion(shares: [Share], owners: [Text], points: Int) -> Bool {
  owners.size > 0 and every share in shares {
    0 <= share.points - points * plates_of(share.owner, owners) / owners.size <= 1
  }
}

spec fn are_fair(shares: [Share], owners: [Text], points: Int) -> Bool {
  shares.sum(share => share.points) == points
    and go_to_owners(shares, owners)
    and reward_plates(shares, owners)
    and are_in_proportion(shares, owners, points)
}

pub spec fn earned_by(player: Str, shares: [Share]) -> Int {
  shares.sum(share => if share.owner == player { share.points } else { 0 })
}

// The shares of a seal that ends its rest on this plate.
pub fn of_rest(kind: Kind, number: Number, ice: Ice) -> List<Share> {
  require ice.plates.has(number)
  spec numbers = rafts.around(ice, number).plates.sorted()
  claim are_fair(result, numbers.map(each => ice.plates[each].owner), kind.points)
  claim never panics
  claim terminates

  divide(kind, rafts.around(ice, number).plates.sorted().map(each => ice.plates[each].owner))
}

// `owners` has the owner of each plate, from the lowest number up. Each owner gets one share, which
// may be 0.
fn divide(kind: Kind, owners: [Text]) -> List<Share> {
  require 1 <= owners.size <= plates.max_number
  claim are_fair(result, owners, kind.points)

  // The sort is stable, so equal remainders stay in the order of their owners' lowest plates.
  stakes = stakes_of(owners).sorted_by(stake => -stake.remainder(kind, owners.size))
  proof leftover_is_small(stakes, kind, owners.size)
  leftover = kind.points - stakes.sum(stake => stake.whole_points(kind, owners.size))

  var shares = List<Share>()
  for at, stake in stakes {
    invariant shares.size == at and every i, share in shares {
      share.owner == stakes[i].owner
        and share.points
          == stakes[i].whole_points(kind, owners.size) + if i < leftover { 1 } else { 0 }
    }

    invariant shares.sum(share => share.points)
      == stakes[..at].sum(done => done.whole_points(kind, owners.size)) + min(at, leftover)

    extra = if at < leftover { 1 } else { 0 }
    shares.push(Share { owner: stake.owner, points: stake.whole_points(kind, owners.size) + extra })
  }

  prove are_stakes(stakes, owners)
  prove go_to_owners(shares, owners)
  prove every i in 0..stakes.size {
    every j in 0..stakes.size {
      stakes[i].plates <= stakes[j].plates or shares[i].points >= shares[j].points
    }
  } by {
    more_is_due(stakes[i], stakes[j], kind, owners.size)
  }

  prove reward_plates(shares, owners)
  shares
}

type Count = Int where 1 <= it <= plates.max_number

// How many of a raft's plates one player owns.
data Stake { owner: Text, plates: Count }

fn Stake.whole_points(self, kind: Kind, size: Count) -> Int { kind.points * @plates / size }

fn Stake.remainder(self, kind: Kind, size: Count) -> Int { kind.points * @plates % size }

spec fn are_stakes(stakes: [Stake], owners: [Text]) -> Bool {
  stakes.sum(stake => stake.plates) == owners.size
    and every stake in stakes {
      owners.has(stake.owner) and stake.plates == plates_of(stake.owner, owners)
    }
    and every owner in owners { stakes.count(stake => stake.owner == owner) == 1 }
}

// Lists each owner once, in the order that they first appear.
fn stakes_of(owners: [Text]) -> List<Stake> {
  require owners.size <= plates.max_number
  claim are_stakes(result, owners)

  var stakes = List<Stake>()
  for at, owner in owners {
    invariant are_stakes(stakes, owners[..at])

    match stakes.find_where(stake => stake.owner == owner) {
      some(found) => stakes[found].plates += 1
      none => stakes.push(Stake { owner, plates: 1 })
    }
  }

  stakes
}

// Lists the largest share first, and leaves out those of 0.
pub fn describe(shares: [Share]) -> Text {
  shares
    .filter(share => share.points > 0)
    .sorted_by(share => (-share.points, share.owner[..]))
    .map(share => "{share.owner} +{share.points}")
    .join(", ")
}

// Rounding down takes at most a point from each owner.
proof fn leftover_is_small(stakes: [Stake], kind: Kind, size: Count) {
  spec whole = stakes.sum(stake => stake.whole_points(kind, size))
  claim 0 <= kind.points * stakes.sum(stake => stake.plates) - whole * size <= stakes.size * size

  if stakes.size > 0 { leftover_is_small(stakes[..stakes.size - 1], kind, size) }
}

// A larger stake has more whole points, or else as many and a larger remainder.
proof fn more_is_due(one: Stake, other: Stake, kind: Kind, size: Count) {
  spec lead = one.whole_points(kind, size) - other.whole_points(kind, size)
  claim if one.plates > other.plates {
    lead > 0 or lead == 0 and one.remainder(kind, size) > other.remainder(kind, size)
  }
}
