// How a rested seal's points are shared among the owners of its raft.
import ./ice { Ice }
import ./plates { Number }
import ./rafts
import ./seals { Kind }

pub data Share { owner: Text, points: Int }

// The shares of a seal that ends its rest on this plate.
pub fn of_rest(kind: Kind, number: Number, ice: Ice) -> List<Share> {
  require ice.plates.has(number)

  divide(kind, rafts.around(ice, number).plates.sorted().map(each => ice.plates[each].owner))
}

// `owners` has the owner of each plate, from the lowest number up. Each owner gets one share, which
// may be 0.
fn divide(kind: Kind, owners: [Text]) -> List<Share> {
  require 1 <= owners.size <= plates.max_number

  // The sort is stable, so equal remainders stay in the order of their owners' lowest plates.
  stakes = stakes_of(owners).sorted_by(stake => -(kind.points * stake.plates % owners.size))
  leftover = kind.points - stakes.sum(stake => kind.points * stake.plates / owners.size)
  List.filled_by(stakes.size, at => Share {
    owner: stakes[at].owner,
    points: kind.points * stakes[at].plates / owners.size + if at < leftover { 1 } else { 0 },
  })
}

// How many of a raft's plates one player owns.
data Stake { owner: Text, plates: Size }

// Lists each owner once, in the order that they first appear.
fn stakes_of(owners: [Text]) -> List<Stake> {
  var stakes = List<Stake>()
  for owner in owners {
    match stakes.find_where(stake => stake.owner == owner) {
      some(found) => stakes[found].plates += 1
      none => stakes.push(Stake { owner, plates: 1 })
    }
  }

  stakes
}

// Lists the largest share first, and leaves out those of 0.
pub fn describe(shares: [Share]) -> Text {
  shares
    .filter(share => share.points > 0)
    .sorted_by(share => (-share.points, share.owner[..]))
    .map(share => "{share.owner} +{share.points}")
    .join(", ")
}
