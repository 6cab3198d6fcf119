// The water of the bay. Lengths are in meters, with x running east and y running south.
import vectors { Vec2 }

pub const width = 36
pub const height = 22

pub type Vector = Vec2<F64>

pub fn distance(from: Vector, to: Vector) -> F64 { (to - from).length() }
