// Ready-made ice for tests.
import random { Rng }
import vectors { vec2 }
import ./bay { Bay }
import ./bonds { Pair }
import ./ice { Ice }
import ./plates { Number }
import ./sea { Vector }

// In a bay with this seed, a fur seal arrives in the first second, and boards if a raft will do.
pub const early_seal_seed = 40

// No layout here has a plate near this spot.
pub const empty_corner: Vector = vec2(34.0, 20.0)

// Lone plates of ann's.
pub fn plates_at(spots: [(Int, Int)]) -> Ice {
  var ice = Ice()
  for (x, y) in spots { _ = ice.start("ann", vec2(F64(x), F64(y))) }
  ice
}

// All the slush, made into lone plates of ann's in rows of nine.
pub fn forty_plates() -> Ice {
  plates_at(List.filled_by(40, i => (2 + i % 9 * 4, 2 + i / 9 * 4)))
}

// Adds a plate that may touch others. A plate can only start in open water, so this starts it in
// the empty corner and then moves it.
pub fn place(edit ice: Ice, owner: Str, x: Int, y: Int) -> Number {
  number = ice.start(owner, empty_corner)
  ice.shift([number], vec2(F64(x), F64(y)) - empty_corner)
  number
}

// The grid begins at 4 4. A plate is 3 m across, so it just touches its neighbors.
fn place_on_grid(edit ice: Ice, owner: Str, column: Int, row: Int) -> Number {
  place(edit ice, owner, 4 + 3 * column, 4 + 3 * row)
}

// One raft of ann's, numbered along its rows, with each plate bonded to its neighbors.
pub fn grid(columns: Int, rows: Int = 1) -> Ice {
  var ice = Ice()
  for row in 0..rows {
    for column in 0..columns {
      number = place_on_grid(edit ice, "ann", column, row)
      if column > 0 { bond(edit ice, Pair(number - 1, number)) }
      if row > 0 { bond(edit ice, Pair(number - columns, number)) }
    }
  }

  ice
}

// The same, once its bonds are as hard as they get.
pub fn hard_grid(columns: Int, rows: Int = 1) -> Ice {
  var ice = grid(columns, rows)
  for _ in 0..120 { ice.age_one_second() }
  ice
}

// One raft that winds to and fro in rows of eight, with a plate for each of these owners in turn.
pub fn raft_of(owners: [Text]) -> Ice {
  var ice = Ice()
  for at, owner in owners {
    row = at / 8
    column = if row % 2 == 0 { at % 8 } else { 7 - at % 8 }
    number = place_on_grid(edit ice, owner, column, row)
    if at > 0 { bond(edit ice, Pair(number - 1, number)) }
  }

  ice
}

fn bond(edit ice: Ice, pair: Pair) {
  if not ice.has_bond(pair) { ice.freeze(pair) }
}

// Nudges a few plates toward a spot. Over time that jams them into rafts of every shape.
pub fn herd(edit bay: Bay, edit rng: Rng, spot: Vector) {
  for _ in 0..3 {
    number = rng.choice(bay.ice.plates.keys()) else return
    heading = (spot - bay.ice.plates[number].position).normalize_or_zero()
    bay.nudge(number, heading, 1.6 * rng.float())
  }
}

// How long it will be until two plates can freeze together.
pub fn seconds_wet(take ice: Ice, pair: Pair) -> Int {
  var seconds = 0
  while ice.is_wet(pair) {
    ice.age_one_second()
    seconds += 1
  }

  seconds
}
