// All the ice in the bay. Only this module can move ice between the slush and the plates.
import ./bonds { Bond, Pair }
import ./plates { Chips, Number, Plate, fresh_mass }
import ./refusals { Refusal }
import ./sea { Vector }

pub const total_mass = 40 * fresh_mass

// A new plate starts this far from any other, so that a raft can only be built by nudging.
const starting_gap = 1.0

pub type Ice {
  pub readonly plates: Map<Number, Plate> = Map(),
  pub readonly slush: Int = total_mass,
  pub readonly bonds: List<Bond> = [],
  wet: Map<Pair, Int> = Map(),  // the seconds until each of these pairs can freeze
}
  // No ice is ever lost or made.
  claim @slush >= 0 and @slush + @plates.values().sum(plate => plate.mass()) == total_mass

  // A bond never outlives its plates.
  claim every bond in @bonds { @plates.has(bond.pair.low) and @plates.has(bond.pair.high) }

  // Two plates have at most one bond.
  claim every one in @bonds {
    every other in @bonds { one.pair != other.pair or one == other }
  }

  // Plates come and go only by `start` and `melt`, and bonds break only by `melt` and `snap`.
  claim every method except [start, melt] { has_same_plates(old self, self) }
  claim every method except [melt, snap] { keeps_bonds(old self, self) }

// This is none if there's no such plate.
pub spec fn Ice.owner_of(self, number: Number) -> Text? { @plates.get(number)?.owner }

pub spec fn Ice.has_plates(self, pair: Pair) -> Bool {
  @plates.has(pair.low) and @plates.has(pair.high)
}

// No plate has come, gone or changed hands.
pub spec fn has_same_plates(before: Ice, after: Ice) -> Bool {
  every number: Number { after.owner_of(number) == before.owner_of(number) }
}

pub spec fn adds_plate(before: Ice, after: Ice, added: Number, owner: Str) -> Bool {
  not before.plates.has(added) and after.owner_of(added) == owner and every number: Number {
    number == added or after.owner_of(number) == before.owner_of(number)
  }
}

// These plates and their bonds are gone, and every other plate and bond is just as it was.
pub spec fn removes_plates(before: Ice, after: Ice, gone: [Number]) -> Bool {
  every number: Number {
    if gone.has(number) {
      not after.plates.has(number)
    } else {
      identical(after.plates.get(number), before.plates.get(number))
    }
  }
    and every bond: Bond {
      after.bonds.has(bond)
        == (before.bonds.has(bond) and not gone.has(bond.pair.low) and not gone.has(bond.pair.high))
    }
}

pub spec fn removes_bond(before: Ice, after: Ice, gone: Pair) -> Bool {
  every bond in before.bonds { after.has_bond(bond.pair) == (bond.pair != gone) }
}

pub spec fn keeps_bonds(before: Ice, after: Ice) -> Bool {
  every bond in before.bonds { after.has_bond(bond.pair) }
}

// The plates differ in nothing but their positions and velocities.
pub spec fn have_only_moved(before: Map<Number, Plate>, after: Map<Number, Plate>) -> Bool {
  every number: Number {
    after.get(number)?.owner == before.get(number)?.owner
      and after.get(number)?.edge == before.get(number)?.edge
      and after.get(number)?.rim == before.get(number)?.rim
  }
}

// If the plate is there both before and after, nothing about it has changed.
pub spec fn is_untouched(before: Ice, after: Ice, number: Number) -> Bool {
  if before.plates.get(number) is some(was) and after.plates.get(number) is some(now) {
    identical(now, was)
  } else {
    true
  }
}

pub fn Ice.new() -> Ice { Ice {} }

// Returns the numbers of a player's plates, lowest first.
pub fn Ice.plates_of(self, player: Str) -> List<Number> {
  @plates.filter((_, plate) => plate.owner == player).keys().sorted()
}

// Gathers slush into a new plate, which takes the lowest free number.
pub fn Ice.start(edit self, owner: Str, position: Vector) -> Number {
  claim if fails {
    has_same_plates(old self, self)
  } else {
    adds_plate(old self, self, result, owner)
  }

  if plates.off_the_shore(position) != position { fail Refusal.too_near_shore }
  for number, plate in @plates {
    if sea.distance(plate.position, position) < plates.diameter + starting_gap {
      fail Refusal.too_near_plate(number)
    }
  }

  if @slush < fresh_mass { fail Refusal.no_slush }
  number = @free_number()
  @slush -= fresh_mass
  @plates[number] = Plate { owner, position, velocity: sea.current(position) }
  number
}

fn Ice.free_number(self) -> Number {
  claim not @plates.has(result)

  for number in 1..plates.max_number + 1 {
    if not @plates.has(number) { return number }
  }

  // A plate for every number would weigh more than all the ice.
  proof pigeonhole(
    range_list(1, plates.max_number + 1),
    number => number,
    @plates.keys().map(number => Int(number)),
  )
  panic("the slush runs out before the numbers do")
}

// Turns a plate back into slush.
pub fn Ice.melt(edit self, number: Number) {
  require @plates.has(number)
  claim removes_plates(old self, self, [number])

  @slush += @plates[number].mass()
  @plates.swap_remove(number)
  @bonds.retain(bond => not bond.pair.has(number))
  @wet.retain((pair, _) => not pair.has(number))
}

pub fn Ice.has_bond(self, pair: Pair) -> Bool { @bonds.any(bond => bond.pair == pair) }

pub fn Ice.freeze(edit self, pair: Pair) {
  require @plates.has(pair.low), @plates.has(pair.high)
  proved require not @has_bond(pair), not @is_wet(pair)

  @bonds.push(Bond { pair })
}

// Breaks a bond, and keeps its plates from freezing together again for a while.
pub fn Ice.snap(edit self, pair: Pair, wet_seconds: Int) {
  claim removes_bond(old self, self, pair)

  @bonds.retain(bond => bond.pair != pair)
  @splash(pair, wet_seconds)
}

pub fn Ice.replace_bond(edit self, replacement: Bond) {
  @bonds = @bonds.map(bond => if bond.pair == replacement.pair { replacement } else { bond })
}

pub fn Ice.chip(edit self, number: Number, mass: Size) -> Chips {
  require @plates.has(number)
  claim @slush == old @slush + result.to_slush
  claim @plates[number].rim == old @plates[number].rim + result.to_rim
  claim result.to_rim + result.to_slush == min(mass, old @plates[number].edge)

  chips = @plates[number].chip(mass)
  @slush += chips.to_slush
  chips
}

pub fn Ice.shift(edit self, numbers: [Number], offset: Vector) {
  proved require every number in numbers { @plates.has(number) }
  claim have_only_moved(old @plates, @plates)

  for number in numbers { @plates[number].position += offset }
}

pub fn Ice.set_velocity(edit self, numbers: [Number], velocity: Vector) {
  proved require every number in numbers { @plates.has(number) }
  claim have_only_moved(old @plates, @plates)
  claim every number: Number { numbers.has(number) or is_untouched(old self, self, number) }

  for number in numbers { @plates[number].velocity = velocity }
}

pub fn Ice.is_wet(self, pair: Pair) -> Bool { @wet.has(pair) }

pub spec fn Ice.is_wet_between(self, ones: [Number], others: [Number]) -> Bool {
  every one in ones {
    every other in others { one == other or @is_wet(Pair(one, other)) }
  }
}

// Keeps two plates from freezing together for at least this long.
pub fn Ice.splash(edit self, pair: Pair, seconds: Int) {
  @wet[pair] = max(seconds, @wet.get(pair) else 0)
}

// Keeps every plate of one group from freezing to any of another.
pub fn Ice.splash_between(edit self, ones: [Number], others: [Number], seconds: Int) {
  claim @is_wet_between(ones, others)

  for one in ones {
    for other in others {
      if one != other { @splash(Pair(one, other), seconds) }
    }
  }
}

pub fn Ice.age_one_second(edit self) {
  @bonds = @bonds.map(bond => bond.one_second_older())
  var still_wet = Map<Pair, Int>()
  for pair, seconds in @wet {
    if seconds > 1 { still_wet[pair] = seconds - 1 }
  }

  @wet = still_wet
}
