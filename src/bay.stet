// The bay as a whole. It knows nothing of connections, and its only time is `run_one_second`.
import random { Rng }
import ./bonds { Pair }
import ./events { Event }
import ./ice { Ice }
import ./motion
import ./plates { Number }
import ./sea { Vector }
import ./swell { Swell }

// A bond that's cut at the warning of a swell stays open until that swell has passed.
pub const wet_after_cut = 60

pub type Bay { pub readonly ice: Ice, pub readonly swell: Swell, rng: Rng }

pub fn Bay.new(seed: u64, take ice: Ice = Ice()) -> Bay {
  var rng = random.new(seed)
  swell = Swell(edit rng)
  Bay { ice, swell, rng }
}

pub fn Bay.start(edit self, owner: Str, position: Vector) -> Number { @ice.start(owner, position) }

pub fn Bay.nudge(edit self, number: Number, heading: Vector, speed: F64) {
  motion.nudge(edit @ice, number, heading, speed)
}

pub fn Bay.cut(edit self, pair: Pair) { @ice.snap(pair, wet_after_cut) }

pub fn Bay.melt(edit self, number: Number) { @ice.melt(number) }

pub fn Bay.run_one_second(edit self) -> List<Event> {
  var happened = motion.run_one_second(edit @ice)
  happened += @swell.flex(edit @ice)
  if @swell.run_one_second(edit @rng) is some(event) { happened.push(event) }
  happened
}
