// The bay as a whole. It knows nothing of connections, and its only time is `run_one_second`.
//
// A second that panics is undone, so it would panic again each time and stop the bay for good.
must not panic

import random { Rng }
import ./bonds { Pair }
import ./events { Event }
import ./ice { Ice, adds_plate, has_same_plates, keeps_bonds, removes_bond, removes_plates }
import ./motion
import ./plates { Number }
import ./rafts
import ./sea { Vector }
import ./seals { Seal }
import ./swell { Swell }

// A bond that's cut at the warning of a swell stays open until that swell has passed.
pub const wet_after_cut = 60

pub type Bay {
  pub readonly ice: Ice,
  pub readonly swell: Swell,
  pub readonly seals: List<Seal> = [],
  rng: Rng,
  pub readonly happened: List<Event> = [],
}
  // No raft is ever overloaded. So each change to the ice ends by settling the seals.
  claim if rafts.all(@ice) returns afloat { seals.are_carried(@seals, afloat) }

  // Each seal that isn't swimming has a plate of its own, which is still there.
  claim every seal in @seals {
    if seal.plate is some(number) { @ice.plates.has(number) }
  }
  claim seals.lie_apart(@seals)

  // No move tips a seal off a raft that can still carry its seals.
  claim every method except [run_one_second] {
    seals.rest_on(old @seals, @seals, rafts.all(@ice), 0)
  }

  // Only these methods can add or remove a plate, or break a bond. Each says which.
  claim every method except [start, melt, thaw] { has_same_plates(old @ice, @ice) }
  claim every method except [cut, melt, run_one_second, thaw] { keeps_bonds(old @ice, @ice) }

  // Only a nudge or time can move or chip a plate.
  claim every method except [nudge, run_one_second] {
    every number: Number { ice.is_untouched(old @ice, @ice, number) }
  }

  // A move's news can be passed on even if the move has melted a plate.
  claim every method except [run_one_second] { events.need_no_more(old @happened, @happened) }

// A bond that's gone after a second was strained before it began, when the map could show that.
// Its raft is judged with any bonds that froze in that second.
pub spec fn cracks_fairly(before: Bay, after: Bay) -> Bool {
  every bond in before.ice.bonds {
    after.ice.has_bond(bond.pair) or before.swell.may_crack(drifted(before.ice), bond)
  }
}

// The ice as the next second's swell will find it. Only claims use this.
fn drifted(ice: Ice) -> Ice {
  claim never panics
  claim terminates

  var later = copy ice
  _ = motion.run_one_second(edit later)
  later
}

pub fn Bay.new(seed: u64, take ice: Ice = Ice()) -> Bay {
  var rng = random.new(seed)
  swell = Swell(edit rng)
  Bay { ice, swell, rng }
}

pub fn Bay.start(edit self, owner: Str, position: Vector) -> Number {
  claim if fails {
    has_same_plates(old @ice, @ice)
  } else {
    adds_plate(old @ice, @ice, result, owner)
  }

  number = @ice.start(owner, position)
  seals.settle(edit @seals, rafts.all(@ice), edit @happened)
  number
}

pub fn Bay.nudge(edit self, number: Number, heading: Vector, speed: F64) {
  require @ice.plates.has(number)
  claim every other: Number {
    ice.is_untouched(old @ice, @ice, other) or rafts.around(old @ice, number).has(other)
  }

  motion.nudge(edit @ice, number, heading, speed)
  seals.settle(edit @seals, rafts.all(@ice), edit @happened)
}

pub fn Bay.cut(edit self, pair: Pair) {
  claim removes_bond(old @ice, @ice, pair)

  @ice.snap(pair, wet_after_cut)
  seals.settle(edit @seals, rafts.all(@ice), edit @happened)
}

// The seals are settled just once, when all of these plates are gone.
pub fn Bay.melt(edit self, numbers: [Number]) {
  proved require bonds.has_no_repeats(numbers), every number in numbers { @ice.plates.has(number) }
  claim removes_plates(old @ice, @ice, numbers)

  for at, number in numbers {
    invariant removes_plates(old @ice, @ice, numbers[..at])

    @ice.melt(number)
  }

  seals.settle(edit @seals, rafts.all(@ice), edit @happened)
}

pub fn Bay.run_one_second(edit self) {
  claim cracks_fairly(old self, self)
  claim seals.rest_on(old @seals, @seals, rafts.all(@ice), 1)
  claim seals.are_served(@seals, rafts.all(@ice))
  claim if events.are_traceable(old @happened, old @ice) { events.are_traceable(@happened, @ice) }
  claim terminates

  @happened += motion.run_one_second(edit @ice)
  @happened += @swell.flex(edit @ice)
  if @swell.run_one_second(edit @rng) is some(event) { @happened.push(event) }
  seals.run_one_second(edit @seals, rafts.all(@ice), edit @rng, edit @happened)
}

// All the ice is slush, and no seal is left.
pub spec fn Bay.is_open_water(self) -> Bool {
  @ice.plates.is_empty()
    and @ice.bonds.is_empty()
    and @ice.slush == ice.total_mass
    and @seals.is_empty()
}

// Melts every plate, sends every seal away and calms the sea. None of that is an event.
pub fn Bay.thaw(edit self) {
  claim @is_open_water()

  @ice = Ice()
  @seals = []
  @swell = Swell(edit @rng)
}

// Returns what has happened since the last call.
pub fn Bay.take_events(edit self) -> List<Event> { replace(edit @happened, []) }
