// How rafts drift and meet. A raft moves as one piece, and doesn't turn.
import vectors { vec2 }
import ./bonds { Pair }
import ./events { Event }
import ./ice { Ice, has_same_plates, have_only_moved }
import ./plates { Chips, Number }
import ./rafts { Raft }
import ./sea { Vector }

const steps_per_second = 4
const speed_kept_per_step = 0.98  // of a raft's speed through the water
const bounce = 0.8                // the share of their closing speed at which rafts part
const gentle_speed = 0.5          // meters a second
const bridged_gap = 0.7           // Sheltered water this narrow freezes over inside a raft.
const wet_after_knock = 5         // seconds

type Contact = gentle | knock(chipped_mass: Size)

// Even the lightest knock chips something, and none can chip more than a whole edge.
fn contact_at(speed: F64) -> Contact {
  if speed <= gentle_speed { return :gentle }
  :knock(10 * (speed * 7.0).round().to_int_clamped(1, plates.fresh_edge / 10))
}

// Sets the speed through the water of a plate's raft, so nudges don't add up. A larger raft is
// harder to move. `heading` has a length of 1, or 0 to stop it.
pub fn nudge(edit ice: Ice, number: Number, heading: Vector, speed: F64) {
  require ice.plates.has(number)

  raft = rafts.around(ice, number)
  push = heading * (speed / F64(raft.plates.size).sqrt())
  ice.set_velocity(raft.plates, sea.current(raft.center(ice)) + push)
}

// Every plate keeps its owner, and every bond keeps its strain. New bonds are listed last.
pub spec fn breaks_nothing(before: Ice, after: Ice) -> Bool {
  has_same_plates(before, after)
    and before.bonds.size <= after.bonds.size
    and every at, bond in before.bonds {
      after.bonds[at].pair == bond.pair and after.bonds[at].strain == bond.strain
    }
}

pub fn run_one_second(edit ice: Ice) -> List<Event> {
  claim events.are_traceable(result, old ice)
  claim breaks_nothing(old ice, ice)

  var happened = List<Event>()
  numbers = ice.plates.keys().sorted()
  ice.age_one_second()
  for _ in 0..steps_per_second {
    invariant breaks_nothing(old ice, ice) and events.are_traceable(happened, old ice)

    for raft in rafts.all(ice) { drift(edit ice, raft) }
    for at, one in numbers {
      for other in numbers[at + 1..] {
        if meet(edit ice, Pair(one, other)) is some(event) { happened.push(event) }
      }
    }
  }

  happened
}

fn drift(edit ice: Ice, raft: Raft) {
  proved require raft.is_in(ice)
  claim breaks_nothing(old ice, ice)

  // Neither the water nor the shore does a plate any harm.
  claim have_only_moved(old ice.plates, ice.plates)

  current = sea.current(raft.center(ice))
  velocity = current + (raft.velocity(ice) - current) * speed_kept_per_step
  moved = slide(edit ice, raft, velocity / F64(steps_per_second))
  ice.set_velocity(raft.plates, moved * F64(steps_per_second))
}

// Moves a raft by as much of `wanted` as the shore allows, and returns that.
fn slide(edit ice: Ice, raft: Raft, wanted: Vector) -> Vector {
  proved require raft.is_in(ice)
  claim have_only_moved(old ice.plates, ice.plates)

  var offset = wanted
  for number in raft.plates {
    position = ice.plates[number].position
    offset = plates.off_the_shore(position + offset) - position
  }

  ice.shift(raft.plates, offset)
  offset
}

// Freezes or knocks two plates, if they're close enough.
fn meet(edit ice: Ice, pair: Pair) -> Event? {
  proved require ice.has_plates(pair)
  claim if result is some(event) { event.place() == pair }
  claim breaks_nothing(old ice, ice)

  between = ice.plates[pair.high].position - ice.plates[pair.low].position
  gap = between.length() - plates.diameter
  if gap > bridged_gap or ice.has_bond(pair) { return none }

  low = rafts.around(ice, pair.low)
  if low.has(pair.high) { return freeze_if_dry(edit ice, pair) }
  if gap > 0.0 { return none }

  // Plates at the very same spot can part in any direction.
  normal = between.normalize() else vec2(1.0, 0.0)
  collide(edit ice, Collision {
    pair,
    low,
    high: rafts.around(ice, pair.high),
    normal,
    overlap: -gap,
  })
}

// Two rafts that touch at a pair of plates. `normal` points from the low plate to the high one.
data Collision { pair: Pair, low: Raft, high: Raft, normal: Vector, overlap: F64 }

fn Collision.approach(self, ice: Ice) -> Vector {
  proved require @low.is_in(ice), @high.is_in(ice)

  @low.velocity(ice) - @high.velocity(ice)
}

spec fn edge_of(ice: Ice, number: Number) -> Int { ice.plates.get(number)?.edge else 0 }

spec fn chips_nothing(before: Ice, after: Ice) -> Bool {
  every number: Number { edge_of(after, number) == edge_of(before, number) }
}

// Each plate of the pair has lost some of its edge, if it had any, and no other plate has.
spec fn chips_just(pair: Pair, before: Ice, after: Ice) -> Bool {
  every number: Number {
    (edge_of(after, number) < edge_of(before, number))
      == (pair.has(number) and edge_of(before, number) > 0)
  }
}

fn collide(edit ice: Ice, collision: Collision) -> Event? {
  proved require ice.has_plates(collision.pair), not ice.has_bond(collision.pair)
  proved require collision.low.is_in(ice), collision.high.is_in(ice)
  spec speed = collision.approach(old ice).length()
  spec is_closing = collision.approach(old ice).dot(collision.normal) > 0.0
  claim breaks_nothing(old ice, ice)

  // No collision both freezes and chips.
  claim ice.bonds == old ice.bonds or ice.slush == old ice.slush

  // A gentle contact never chips, and a hard knock never freezes.
  claim if speed <= 0.5 { chips_nothing(old ice, ice) } else { ice.bonds == old ice.bonds }

  // A gentle contact does freeze, unless its plates are wet, and a hard knock does chip.
  claim if is_closing and speed <= 0.5 {
    ice.has_bond(collision.pair) != (old ice).is_wet(collision.pair)
  }

  claim if is_closing and speed > 0.5 { chips_just(collision.pair, old ice, ice) }

  // Rafts that knock can't freeze on the rebound, by any of their plates.
  claim if is_closing and speed > 0.5 {
    ice.is_wet_between(collision.low.plates, collision.high.plates)
  }

  Collision { pair, low, high, normal, overlap } = collision
  approach = collision.approach(ice)

  // The lighter raft gives way more.
  low_share = F64(high.mass(ice)) / F64(low.mass(ice) + high.mass(ice))
  low_recoil = normal * -low_share
  high_recoil = normal * (1.0 - low_share)
  _ = slide(edit ice, low, low_recoil * overlap)
  _ = slide(edit ice, high, high_recoil * overlap)

  closing_speed = approach.dot(normal)
  if closing_speed <= 0.0 { return none }

  // The whole speed counts, so a fast glancing blow is a knock too.
  contact = contact_at(approach.length())
  if contact is :gentle and freeze_if_dry(edit ice, pair) is some(event) { return event }

  rebound = closing_speed * (1.0 + bounce)
  ice.set_velocity(low.plates, low.velocity(ice) + low_recoil * rebound)
  ice.set_velocity(high.plates, high.velocity(ice) + high_recoil * rebound)
  if contact is :knock(mass) { knock(edit ice, collision, mass) } else { none }
}

fn freeze_if_dry(edit ice: Ice, pair: Pair) -> Event? {
  proved require ice.has_plates(pair)
  proved require not ice.has_bond(pair)

  if ice.is_wet(pair) { return none }
  ice.freeze(pair)
  :froze(pair)
}

fn knock(edit ice: Ice, collision: Collision, mass: Size) -> Event {
  proved require ice.has_plates(collision.pair)
  claim breaks_nothing(old ice, ice)
  claim if mass > 0 { chips_just(collision.pair, old ice, ice) }
  claim ice.is_wet_between(collision.low.plates, collision.high.plates)

  pair = collision.pair
  low = ice.chip(pair.low, mass)
  high = ice.chip(pair.high, mass)
  ice.splash_between(collision.low.plates, collision.high.plates, wet_after_knock)
  :knocked(pair, Chips { to_rim: low.to_rim + high.to_rim, to_slush: low.to_slush + high.to_slush })
}
