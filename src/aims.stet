// Which way a nudge sends a plate.
import vectors { vec2 }
import ./ice { Ice }
import ./plates { Number }
import ./rafts
import ./refusals { Refusal }
import ./sea { Vector }

// To aim at one plate, give it twice.
pub type Aim = compass(Direction) | between(Number, Number)

pub table Direction | east: F64 | south: F64 {
  n                 | 0.0       | -1.0
  ne                | 1.0       | -1.0
  e                 | 1.0       | 0.0
  se                | 1.0       | 1.0
  s                 | 0.0       | 1.0
  sw                | -1.0      | 1.0
  w                 | -1.0      | 0.0
  nw                | -1.0      | -1.0
}

// The result has a length of 1, or of 0 if the plate is at its goal already, which stops it there.
pub fn Aim.heading(self, ice: Ice, number: Number) -> Vector {
  match self {
    :compass(direction) => vec2(direction.east, direction.south).normalize_or_zero()
    :between(one, other) => {
      for target in [one, other] {
        if not ice.plates.has(target) { fail Refusal.no_such_plate(target) }
        if rafts.around(ice, number).has(target) { fail Refusal.same_raft }
      }

      goal = ice.plates[one].position.mix(ice.plates[other].position, 0.5)
      (goal - ice.plates[number].position).normalize_or_zero()
    }
  }
}
