// The bay as a whole. It knows nothing of connections, and its only time is `run_one_second`.
import random { Rng }
import ./bonds { Pair }
import ./events { Event }
import ./ice { Ice }
import ./motion
import ./plates { Number }
import ./rafts
import ./sea { Vector }
import ./seals { Seal }
import ./swell { Swell }

// A bond that's cut at the warning of a swell stays open until that swell has passed.
pub const wet_after_cut = 60

pub type Bay {
  pub readonly ice: Ice,
  pub readonly swell: Swell,
  pub readonly seals: List<Seal> = [],
  rng: Rng,
  happened: List<Event> = [],
}
  // No raft is ever overloaded. So each change to the ice ends by settling the seals.
  claim if rafts.all(@ice) returns afloat { seals.are_carried(@seals, afloat) }

pub fn Bay.new(seed: u64, take ice: Ice = Ice()) -> Bay {
  var rng = random.new(seed)
  swell = Swell(edit rng)
  Bay { ice, swell, rng }
}

pub fn Bay.start(edit self, owner: Str, position: Vector) -> Number {
  number = @ice.start(owner, position)
  seals.settle(edit @seals, rafts.all(@ice), edit @happened)
  number
}

pub fn Bay.nudge(edit self, number: Number, heading: Vector, speed: F64) {
  motion.nudge(edit @ice, number, heading, speed)
  seals.settle(edit @seals, rafts.all(@ice), edit @happened)
}

pub fn Bay.cut(edit self, pair: Pair) {
  @ice.snap(pair, wet_after_cut)
  seals.settle(edit @seals, rafts.all(@ice), edit @happened)
}

pub fn Bay.melt(edit self, number: Number) {
  @ice.melt(number)
  seals.settle(edit @seals, rafts.all(@ice), edit @happened)
}

pub fn Bay.run_one_second(edit self) {
  @happened += motion.run_one_second(edit @ice)
  @happened += @swell.flex(edit @ice)
  if @swell.run_one_second(edit @rng) is some(event) { @happened.push(event) }
  seals.run_one_second(edit @seals, rafts.all(@ice), edit @rng, edit @happened)
}

// Returns what has happened since the last call.
pub fn Bay.take_events(edit self) -> List<Event> { replace(edit @happened, []) }
