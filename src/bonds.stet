// Bonds, and the groups of plates that they join.
import ./plates { Number }

pub data Pair { low: Number, high: Number } where low < high

pub fn Pair.new(one: Number, other: Number) -> Pair {
  require one != other

  Pair { low: min(one, other), high: max(one, other) }
}

pub fn Pair.has(self, number: Number) -> Bool { @low == number or @high == number }

pub fn Pair.label(self) -> Text { "{@low}-{@high}" }

pub const breaking_strain = 100
const visible_strain = 25
const seconds_per_hardening = 60
const fully_hard_age = 2 * seconds_per_hardening

pub type Age = Int where 0 <= it <= fully_hard_age
pub type Strain = Int where 0 <= it < breaking_strain
pub data Bond { pair: Pair, age: Age = 0, strain: Strain = 0 }

// What a bond adds to its raft's stiffness.
pub fn Bond.hardness(self) -> Int { 1 + @age / seconds_per_hardening }

pub fn Bond.one_second_older(self) -> Bond { Bond { ..self, age: min(@age + 1, fully_hard_age) } }

pub fn Bond.is_strained(self) -> Bool { @strain >= visible_strain }

pub spec fn are_bonded(bonds: [Bond], one: Number, other: Number) -> Bool {
  any bond in bonds {
    bond.pair.low == one and bond.pair.high == other
      or bond.pair.low == other and bond.pair.high == one
  }
}

// No bond leads out of the group.
pub spec fn is_whole(group: [Number], bonds: [Bond]) -> Bool {
  every bond in bonds { group.has(bond.pair.low) == group.has(bond.pair.high) }
}

// Each plate is bonded to one that's listed before it, so a chain of bonds leads back to the first.
pub spec fn is_joined(group: [Number], bonds: [Bond]) -> Bool {
  group.size > 0 and every i in 1..group.size {
    any j in 0..i { are_bonded(bonds, group[i], group[j]) }
  }
}

pub spec fn has_no_repeats(group: [Number]) -> Bool {
  every i in 0..group.size {
    every j in 0..i { group[i] != group[j] }
  }
}

pub spec fn is_raft(group: [Number], bonds: [Bond]) -> Bool {
  is_whole(group, bonds) and is_joined(group, bonds) and has_no_repeats(group)
}

// Returns a plate and all the plates that bonds join to it.
pub fn group_around(number: Number, bonds: [Bond]) -> List<Number> {
  claim is_raft(result, bonds) and result[0] == number
  claim result.size <= plates.max_number

  var group: List<Number> = [number]
  loop {
    invariant is_joined(group, bonds) and has_no_repeats(group) and group[0] == number
    decreases plates.max_number - group.size

    way_out = bonds.first_where(bond => group.has(bond.pair.low) != group.has(bond.pair.high))
      else return group
    group.push(if group.has(way_out.pair.low) { way_out.pair.high } else { way_out.pair.low })

    // No number repeats, so the group can only grow until it has them all.
    proof pigeonhole_in_range(group, member => member, 1, plates.max_number + 1)
  }
}

// A joined group lies all inside a whole group, or all outside it.
pub proof fn never_straddles(joined: [Number], whole: [Number], bonds: [Bond], count: Int) {
  require is_joined(joined, bonds), is_whole(whole, bonds), 1 <= count <= joined.size
  claim every i in 0..count { whole.has(joined[i]) == whole.has(joined[0]) }

  if count > 1 { never_straddles(joined, whole, bonds, count - 1) }
}
