// Rafts are never stored. They're worked out from the bonds, so they can't go out of date.
import vectors { vec2 }
import ./bonds { Bond, is_raft }
import ./ice { Ice }
import ./plates { Number, Plate }
import ./sea { Vector }

// A lone plate is a raft of one.
pub data Raft { plates: List<Number>, room: Size, flotation: Size }

pub fn Raft.has(self, number: Number) -> Bool { @plates.has(number) }

pub fn Raft.bonds(self, ice: Ice) -> List<Bond> { ice.bonds.filter(bond => @has(bond.pair.low)) }

pub fn Raft.stiffness(self, ice: Ice) -> Int { @bonds(ice).sum(bond => bond.hardness()) }

pub fn Raft.mass(self, ice: Ice) -> Int {
  proved require @is_in(ice)

  @plates.sum(number => ice.plates[number].mass())
}

pub fn Raft.center(self, ice: Ice) -> Vector {
  proved require @is_in(ice)

  @mean_by_mass(ice, plate => plate.position)
}

pub fn Raft.velocity(self, ice: Ice) -> Vector {
  proved require @is_in(ice)

  @mean_by_mass(ice, plate => plate.velocity)
}

fn Raft.mean_by_mass(self, ice: Ice, value: fn(Plate) -> Vector) -> Vector {
  proved require @is_in(ice)

  var total: Vector = vec2(0.0, 0.0)
  for number in @plates {
    total += value(ice.plates[number]) * F64(ice.plates[number].mass())
  }

  total / F64(@mass(ice))
}

// The raft's room and flotation are those of its plates.
spec fn is_measured(raft: Raft, ice: Ice) -> Bool {
  raft.room == raft.plates.sum(number => ice.plates.get(number)?.room() else 0)
    and raft.flotation == raft.plates.sum(number => ice.plates.get(number)?.flotation() else 0)
}

// No plate counts twice, or for more room than a plate can have.
pub spec fn Raft.is_plausible(self) -> Bool {
  bonds.has_no_repeats(@plates) and @room <= plates.max_room * @plates.size
}

pub spec fn Raft.is_in(self, ice: Ice) -> Bool {
  every number in @plates { ice.plates.has(number) }
}

pub fn around(ice: Ice, number: Number) -> Raft {
  require ice.plates.has(number)
  claim is_raft(result.plates, ice.bonds) and result.plates[0] == number
  claim is_measured(result, ice) and result.is_in(ice) and result.is_plausible()

  group = bonds.group_around(number, ice.bonds)
  Raft {
    plates: group,
    room: group.sum(member => ice.plates[member].room()),
    flotation: group.sum(member => ice.plates[member].flotation()),
  }
}

// No plate is in two of these rafts.
pub spec fn are_apart(rafts: [Raft]) -> Bool {
  every i in 0..rafts.size {
    every j in 0..i {
      every number in rafts[i].plates { not rafts[j].plates.has(number) }
    }
  }
}

// Returns the rafts in order of their lowest plates.
pub fn all(ice: Ice) -> List<Raft> {
  claim every raft in result { is_raft(raft.plates, ice.bonds) and is_measured(raft, ice) }
  claim every raft in result { raft.is_in(ice) and raft.is_plausible() }
  claim every number, _ in ice.plates {
    any raft in result { raft.plates.has(number) }
  }

  claim are_apart(result)
  claim never panics
  claim terminates

  var found = List<Raft>()
  for number in 1..plates.max_number + 1 {
    invariant every raft in found { is_raft(raft.plates, ice.bonds) and is_measured(raft, ice) }
    invariant every done, _ in ice.plates {
      done >= number or any raft in found { raft.has(done) }
    }

    if not ice.plates.has(number) or found.any(raft => raft.has(number)) { continue }
    next = around(ice, number)
    prove every raft in found {
      every member in next.plates { not raft.plates.has(member) }
    } by {
      bonds.never_straddles(next.plates, raft.plates, ice.bonds, next.plates.size)
    }

    found.push(next)
  }

  found
}
