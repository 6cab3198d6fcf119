// Long waves come in sets. A raft that's too stiff to ride them strains across its middle, and
// then cracks there.
import random { Rng }
import vectors { vec2 }
import ./bonds { Bond, breaking_strain }
import ./countdown { Countdown }
import ./events { Event }
import ./ice { Ice, has_same_plates }
import ./rafts { Raft }
import ./sea { Vector }

// These are in seconds.
const calm_time = 100
const warning_time = 30
const running_time = 20
const wet_after_crack = 20

const easing = 5  // the strain that an unloaded bond loses in a second

// A regular raft has lengths that are equal. This extra centimeter settles such a tie, where
// rounding would settle it now one way and now the other as the raft drifts.
const tie_breaker = 0.01

pub type Wavelength = Int where 40 <= it <= 120

// `seconds_left` is the time until the swell starts, or until it ends if it's running.
pub data Swell {
  wavelength: Wavelength,
  is_running: Bool = false,
  seconds_left: Countdown = calm_time,
}

pub fn Swell.new(edit rng: Rng) -> Swell { Swell { wavelength: 10 * rng.between(4, 12) } }

// The stiffest raft that can ride these waves.
pub fn Swell.stiffness_limit(self) -> Int { 1200 / @wavelength }

pub fn Swell.forecast(self) -> Text {
  timing = if @is_running { "is running for" } else { "comes in" }
  "Swell of {@wavelength} m {timing} {@seconds_left} s. It cracks rafts stiffer than {@stiffness_limit()}."
}

// Returns the news, if the swell is now near, has begun or has ended.
pub fn Swell.run_one_second(edit self, edit rng: Rng) -> Event? {
  if @seconds_left > 1 {
    @seconds_left -= 1
    return if not @is_running and @seconds_left == warning_time { :swell_near(self) } else { none }
  }

  if @is_running {
    self = Swell(edit rng)
    return :swell_over
  }

  self = Swell { ..self, is_running: true, seconds_left: running_time }
  :swell_began(self)
}

// A bond breaks only in a running swell, if it was already strained and its raft is too stiff.
pub spec fn Swell.may_crack(self, ice: Ice, bond: Bond) -> Bool {
  @is_running
    and bond.is_strained()
    and rafts.around(ice, bond.pair.low).stiffness(ice) > @stiffness_limit()
}

// Strains or eases every bond for a second, and breaks those that can take no more.
pub fn Swell.flex(self, edit ice: Ice) -> List<Event> {
  claim every bond in old ice.bonds { ice.has_bond(bond.pair) or @may_crack(old ice, bond) }
  claim has_same_plates(old ice, ice)
  claim events.are_traceable(result, old ice)

  // Every bond is judged by the rafts as they were, so that a crack runs right across at once.
  before = copy ice
  var happened = List<Event>()
  for bond in before.bonds {
    invariant every earlier in before.bonds {
      ice.has_bond(earlier.pair)
        or earlier.strain + @strain_added(before, earlier) >= breaking_strain
    }

    strain = bond.strain + @strain_added(before, bond)
    if strain >= breaking_strain {
      ice.snap(bond.pair, wet_after_crack)
      happened.push(:cracked(bond.pair))
    } else {
      flexed = Bond { ..bond, strain: max(strain, 0) }
      ice.replace_bond(flexed)
      if flexed.is_strained() and not bond.is_strained() { happened.push(:strained(bond.pair)) }
    }
  }

  happened
}

// A bond that stays across the middle of a raft that's even slightly too stiff breaks before a
// whole swell has passed. If the middle moves, that bond eases and others begin to strain, so the
// raft may outlast the swell.
fn Swell.strain_added(self, ice: Ice, bond: Bond) -> Int {
  proved require ice.has_plates(bond.pair)

  if not @is_running { return -easing }

  raft = rafts.around(ice, bond.pair.low)
  excess = raft.stiffness(ice) - @stiffness_limit()
  if excess > 0 and crosses_middle(ice, raft, bond) { min(5 + excess, 15) } else { -easing }
}

fn crosses_middle(ice: Ice, raft: Raft, bond: Bond) -> Bool {
  proved require raft.is_in(ice), raft.plates.size > 0, ice.has_plates(bond.pair)

  axis = long_axis(raft.plates.map(number => ice.plates[number].position))
  middle = raft.center(ice).dot(axis) + tie_breaker
  low = ice.plates[bond.pair.low].position.dot(axis)
  high = ice.plates[bond.pair.high].position.dot(axis)
  (low < middle) != (high < middle)
}

// Returns east or south, whichever way the positions spread further.
fn long_axis(positions: [Vector]) -> Vector {
  require positions.size > 0

  var least = positions[0], most = positions[0]
  for position in positions {
    least = least.min(position)
    most = most.max(position)
  }

  spread = most - least
  if spread.x + tie_breaker >= spread.y { vec2(1.0, 0.0) } else { vec2(0.0, 1.0) }
}
