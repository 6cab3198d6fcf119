// One plate of pancake ice. Ice is counted in whole kilograms, so that rounding can't lose any.
import vectors { vec2 }
import ./sea { Vector }

pub const radius = 1.5
pub const diameter = 2.0 * radius
pub const max_number = 99  // A plate's number has to fit on the map.
pub const max_room = 6

const core_mass = 500
pub const fresh_edge = 200
pub const fresh_mass = core_mass + fresh_edge

pub type Number = Int where 1 <= it <= max_number
pub type EdgeMass = Int where 0 <= it <= fresh_edge

// Several plates' numbers as players see them, such as "1 2 10".
pub fn list_numbers(numbers: [Number]) -> Text { numbers.map(number => "{number}").join(" ") }

pub data Plate {
  owner: Text,
  position: Vector,
  velocity: Vector,             // in meters a second
  edge: EdgeMass = fresh_edge,  // the jagged ice that can still be chipped off
  rim: EdgeMass = 0,
} where edge + rim <= fresh_edge

pub fn Plate.mass(self) -> Int { core_mass + @edge + @rim }

pub fn Plate.is_jagged(self) -> Bool { @edge > fresh_edge / 2 }

// The square meters that a seal can lie on. A plate shrinks as it's rounded.
pub fn Plate.room(self) -> Size {
  if @is_jagged() { max_room } else { 5 }
}

// The kilograms that it can carry. Ice floats a tenth of its own weight, and a rim adds far more
// than that, since it keeps the water out as a boat's sides do.
pub fn Plate.flotation(self) -> Size { @mass() / 10 + @rim }

// Where the ice went that a knock took off.
pub data Chips { to_rim: EdgeMass, to_slush: EdgeMass }

// Knocks up to `mass` off the edge. Half piles up as rim, and the rest falls in the water.
pub fn Plate.chip(edit self, mass: Size) -> Chips {
  claim @edge == max(old @edge - mass, 0)
  claim 0 <= result.to_rim <= result.to_slush <= result.to_rim + 1
  claim result.to_rim + result.to_slush == old @edge - @edge
  claim @rim == old @rim + result.to_rim

  chipped = min(mass, @edge)
  to_rim = chipped / 2
  @edge -= chipped
  @rim += to_rim
  Chips { to_rim, to_slush: chipped - to_rim }
}

// Returns the nearest position at which a whole plate lies in the bay.
pub fn off_the_shore(position: Vector) -> Vector {
  position.max(vec2(radius, radius)).min(vec2(F64(sea.width) - radius, F64(sea.height) - radius))
}
