// How rafts drift and meet. A raft moves as one piece, and doesn't turn.
import vectors { vec2 }
import ./bonds { Pair }
import ./events { Event }
import ./ice { Ice }
import ./plates { Chips, Number }
import ./rafts { Raft }
import ./sea { Vector }

const steps_per_second = 4
const speed_kept_per_step = 0.98  // of a raft's speed through the water
const bounce = 0.8                // the share of their closing speed at which rafts part
const gentle_speed = 0.5          // meters a second
const bridged_gap = 0.7           // Sheltered water this narrow freezes over inside a raft.
const wet_after_knock = 5         // seconds

type Contact = gentle | knock(chipped_mass: Size)

fn contact_at(speed: F64) -> Contact {
  if speed <= gentle_speed { return :gentle }
  :knock(10 * ((speed * 7.0).round().to_int() else panic("speeds are finite")))
}

// Sets the speed through the water of a plate's raft, so nudges don't add up. A larger raft is
// harder to move. `heading` has a length of 1, or 0 to stop it.
pub fn nudge(edit ice: Ice, number: Number, heading: Vector, speed: F64) {
  raft = rafts.around(ice, number)
  push = heading * (speed / F64(raft.plates.size).sqrt())
  ice.set_velocity(raft.plates, sea.current(raft.center(ice)) + push)
}

pub fn run_one_second(edit ice: Ice) -> List<Event> {
  var happened = List<Event>()
  numbers = ice.plates.keys().sorted()
  ice.age_one_second()
  for _ in 0..steps_per_second {
    for raft in rafts.all(ice) { drift(edit ice, raft) }
    for at, one in numbers {
      for other in numbers[at + 1..] {
        if meet(edit ice, Pair(one, other)) is some(event) { happened.push(event) }
      }
    }
  }

  happened
}

fn drift(edit ice: Ice, raft: Raft) {
  current = sea.current(raft.center(ice))
  velocity = current + (raft.velocity(ice) - current) * speed_kept_per_step
  moved = slide(edit ice, raft, velocity / F64(steps_per_second))
  ice.set_velocity(raft.plates, moved * F64(steps_per_second))
}

// Moves a raft by as much of `wanted` as the shore allows, and returns that.
fn slide(edit ice: Ice, raft: Raft, wanted: Vector) -> Vector {
  var offset = wanted
  for number in raft.plates {
    position = ice.plates[number].position
    offset = plates.off_the_shore(position + offset) - position
  }

  ice.shift(raft.plates, offset)
  offset
}

// Freezes or knocks two plates, if they're close enough.
fn meet(edit ice: Ice, pair: Pair) -> Event? {
  between = ice.plates[pair.high].position - ice.plates[pair.low].position
  gap = between.length() - plates.diameter
  if gap > bridged_gap or ice.has_bond(pair) { return none }

  low = rafts.around(ice, pair.low)
  if low.has(pair.high) { return freeze_if_dry(edit ice, pair) }
  if gap > 0.0 { return none }

  // Plates at the very same spot can part in any direction.
  normal = between.normalize() else vec2(1.0, 0.0)
  collide(edit ice, Collision {
    pair,
    low,
    high: rafts.around(ice, pair.high),
    normal,
    overlap: -gap,
  })
}

// Two rafts that touch at a pair of plates. `normal` points from the low plate to the high one.
data Collision { pair: Pair, low: Raft, high: Raft, normal: Vector, overlap: F64 }

fn collide(edit ice: Ice, collision: Collision) -> Event? {
  proved require not ice.has_bond(collision.pair)

  // No collision both freezes and chips.
  claim ice.bonds == old ice.bonds or ice.slush == old ice.slush

  Collision { pair, low, high, normal, overlap } = collision

  // The lighter raft gives way more.
  low_share = F64(high.mass(ice)) / F64(low.mass(ice) + high.mass(ice))
  low_recoil = normal * -low_share
  high_recoil = normal * (1.0 - low_share)
  _ = slide(edit ice, low, low_recoil * overlap)
  _ = slide(edit ice, high, high_recoil * overlap)

  approach = low.velocity(ice) - high.velocity(ice)
  closing_speed = approach.dot(normal)
  if closing_speed <= 0.0 { return none }

  // The whole speed counts, so a fast glancing blow is a knock too.
  contact = contact_at(approach.length())
  if contact is :gentle and freeze_if_dry(edit ice, pair) is some(event) { return event }

  rebound = closing_speed * (1.0 + bounce)
  ice.set_velocity(low.plates, low.velocity(ice) + low_recoil * rebound)
  ice.set_velocity(high.plates, high.velocity(ice) + high_recoil * rebound)
  if contact is :knock(mass) { knock(edit ice, pair, mass) } else { none }
}

fn freeze_if_dry(edit ice: Ice, pair: Pair) -> Event? {
  proved require not ice.has_bond(pair)

  if ice.is_wet(pair) { return none }
  ice.freeze(pair)
  :froze(pair)
}

fn knock(edit ice: Ice, pair: Pair, mass: Size) -> Event {
  low = ice.chip(pair.low, mass)
  high = ice.chip(pair.high, mass)
  ice.splash(pair, wet_after_knock)
  :knocked(pair, Chips { to_rim: low.to_rim + high.to_rim, to_slush: low.to_slush + high.to_slush })
}
