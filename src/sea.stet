// The water of the bay. Lengths are in meters, with x running east and y running south.
import math { pi }
import vectors { Vec2, vec2 }

pub const width = 36
pub const height = 22
const fastest_current = 0.1  // meters a second

pub type Vector = Vec2<F64>

pub fn distance(from: Vector, to: Vector) -> F64 { (to - from).length() }

// The current is one slow clockwise gyre. It runs along the shore, and is still in the middle.
pub fn current(at: Vector) -> Vector {
  east = pi * at.x / F64(width)
  south = pi * at.y / F64(height)
  aspect = F64(height) / F64(width)
  vec2(east.sin() * south.cos(), -aspect * east.cos() * south.sin()) * fastest_current
}
