// Seals swim in, choose rafts that can carry them, rest and leave.
import random { Rng }
import ./countdown { Countdown }
import ./events { Event }
import ./plates { Number }
import ./rafts { Raft, are_apart }

// These are in seconds. A rest is as long as the swell's whole cycle, so every rest meets a swell.
const rest_time = 120
const patience = 240
const mean_time_between_arrivals = 15

// Weight is in kilograms, and room in square meters.
pub table Kind | title: Str         | weight: Int | room: Int | points: Int {
  fur          | "A fur seal"       | 100         | 8         | 10
  ross         | "A Ross seal"      | 190         | 12        | 20
  crabeater    | "A crabeater seal" | 280         | 15        | 30
  weddell      | "A Weddell seal"   | 450         | 20        | 50
  elephant     | "An elephant seal" | 1100        | 35        | 150
}

// `plate` is where it lies, or none while it swims. It leaves when `seconds_left` runs out.
pub data Seal { kind: Kind, plate: Number? = none, seconds_left: Countdown = patience }

pub fn Seal.is_on(self, raft: Raft) -> Bool { @plate is some(number) and raft.has(number) }

pub fn room_used(seals: [Seal], raft: Raft) -> Int {
  seals.sum(seal => if seal.is_on(raft) { seal.kind.room } else { 0 })
}

pub fn weight_on(seals: [Seal], raft: Raft) -> Int {
  seals.sum(seal => if seal.is_on(raft) { seal.kind.weight } else { 0 })
}

// This is kept apart from `is_on`, so that a slip there can't also change what's claimed.
spec fn lies_on(seal: Seal, raft: Raft) -> Bool {
  seal.plate is some(number) and raft.plates.has(number)
}

// The raft has at least this much room and flotation left, beside what its seals take up.
spec fn can_spare(raft: Raft, seals: [Seal], room: Int, weight: Int) -> Bool {
  room_taken(seals, raft) + room <= raft.room
    and weight_borne(seals, raft) + weight <= raft.flotation
}

spec fn room_taken(seals: [Seal], raft: Raft) -> Int {
  seals.sum(seal => if lies_on(seal, raft) { seal.kind.room } else { 0 })
}

spec fn weight_borne(seals: [Seal], raft: Raft) -> Int {
  seals.sum(seal => if lies_on(seal, raft) { seal.kind.weight } else { 0 })
}

// No raft has more seals on it than it has the room and the flotation for.
pub spec fn are_carried(seals: [Seal], afloat: [Raft]) -> Bool {
  every raft in afloat { can_spare(raft, seals, 0, 0) }
}

// No seal lies on a plate that's gone.
pub spec fn are_on_ice(seals: [Seal], afloat: [Raft]) -> Bool {
  every seal in seals {
    seal.plate is none or any raft in afloat { lies_on(seal, raft) }
  }
}

// No two seals lie on one plate.
pub spec fn lie_apart(seals: [Seal]) -> Bool {
  every i in 0..seals.size {
    every j in 0..i { seals[i].plate is none or seals[i].plate != seals[j].plate }
  }
}

// If a raft can carry the seals that it had, each stays on its plate until its rest is over.
pub spec fn rest_on(before: [Seal], after: [Seal], afloat: [Raft], seconds: Int) -> Bool {
  every raft in afloat {
    every seal in before {
      if can_spare(raft, before, 0, 0) and lies_on(seal, raft) {
        is_still_there(seal, after, seconds)
      }
    }
  }
}

spec fn is_still_there(seal: Seal, later: [Seal], seconds: Int) -> Bool {
  seal.seconds_left <= seconds or any now in later {
    now.kind == seal.kind
      and now.plate == seal.plate
      and now.seconds_left == seal.seconds_left - seconds
  }
}

// The seal swims only if no raft has the room and the flotation for it.
spec fn is_served(seal: Seal, seals: [Seal], afloat: [Raft]) -> Bool {
  seal.plate is not none
    or every raft in afloat { not can_spare(raft, seals, seal.kind.room, seal.kind.weight) }
}

pub spec fn are_served(seals: [Seal], afloat: [Raft]) -> Bool {
  every seal in seals { is_served(seal, seals, afloat) }
}

spec fn load_no_more(fewer: [Seal], more: [Seal], raft: Raft) -> Bool {
  room_taken(fewer, raft) <= room_taken(more, raft)
    and weight_borne(fewer, raft) <= weight_borne(more, raft)
}

// What has happened since `before` needs only plates on which these seals lay.
pub spec fn need_just_their_plates(seals: [Seal], before: [Event], after: [Event]) -> Bool {
  every number: Number {
    if events.need_plate(after, number) {
      events.need_plate(before, number) or any seal in seals { seal.plate == number }
    }
  }
}

fn can_board(kind: Kind, raft: Raft, seals: [Seal]) -> Bool {
  claim result == can_spare(raft, seals, kind.room, kind.weight)

  room_used(seals, raft) + kind.room <= raft.room
    and weight_on(seals, raft) + kind.weight <= raft.flotation
}

// Puts in the water each seal whose raft can't carry it any more. The first to have come to the
// bay keep their places.
pub fn settle(edit seals: List<Seal>, afloat: [Raft], edit happened: List<Event>) {
  proved require are_apart(afloat), lie_apart(seals)
  claim are_carried(seals, afloat) and are_on_ice(seals, afloat) and lie_apart(seals)
  claim rest_on(old seals, seals, afloat, 0)
  claim seals.size == old seals.size
  claim events.need_no_more(old happened, happened)

  var settled = List<Seal>()
  for at, seal in seals {
    invariant are_carried(settled, afloat) and settled.size == at
    invariant are_on_ice(settled, afloat)
    invariant every i in 0..at { settled[i] == seals[i] or settled[i].plate is none }
    invariant every raft in afloat { load_no_more(settled, seals[..at], raft) }
    invariant every raft in afloat {
      every i in 0..at {
        if can_spare(raft, seals, 0, 0) and lies_on(seals[i], raft) { settled[i] == seals[i] }
      }
    }

    prove every raft in afloat { load_no_more(seals[..at + 1], seals, raft) }
    if seal.plate is some(number)
        and not afloat.any(raft => raft.has(number) and can_board(seal.kind, raft, settled)) {
      settled.push(Seal { kind: seal.kind })
      happened.push(:slid_off(seal.kind, number))
    } else {
      settled.push(seal)
    }
  }

  seals = settled
}

pub fn run_one_second(
  edit seals: List<Seal>,
  afloat: [Raft],
  edit rng: Rng,
  edit happened: List<Event>,
) {
  proved require every raft in afloat { raft.is_plausible() }
  proved require are_apart(afloat), lie_apart(seals)
  claim are_carried(seals, afloat) and are_on_ice(seals, afloat) and lie_apart(seals)
  claim rest_on(old seals, seals, afloat, 1)
  claim are_served(seals, afloat)
  claim need_just_their_plates(old seals, old happened, happened)

  depart(edit seals, edit happened)
  if rng.below(mean_time_between_arrivals) == 0 { arrive(edit seals, edit rng, edit happened) }
  settle(edit seals, afloat, edit happened)
  for at in 0..seals.size {
    invariant are_carried(seals, afloat) and are_on_ice(seals, afloat) and lie_apart(seals)
    invariant rest_on(old seals, seals, afloat, 1)
    invariant every i in 0..at { is_served(seals[i], seals, afloat) }

    if seals[at].plate is none { board(edit seals, at, afloat, edit happened) }
  }
}

fn depart(edit seals: List<Seal>, edit happened: List<Event>) {
  proved require lie_apart(seals)
  claim lie_apart(seals)
  claim every raft: Raft { load_no_more(seals, old seals, raft) }
  claim every seal in old seals { is_still_there(seal, seals, 1) }
  claim need_just_their_plates(old seals, old happened, happened)

  var staying = List<Seal>()
  for at, seal in seals {
    invariant every kept in staying {
      any i in 0..at { seals[i].plate == kept.plate }
    }

    invariant every raft: Raft { load_no_more(staying, seals[..at], raft) }

    if seal.seconds_left > 1 {
      staying.push(Seal { ..seal, seconds_left: seal.seconds_left - 1 })
    } else if seal.plate is some(number) {
      happened.push(:rested(seal.kind, number))
    } else {
      happened.push(:gave_up(seal.kind))
    }
  }

  seals = staying
}

// No seal comes while one of its kind is still looking, so that the bay can't fill with them.
fn arrive(edit seals: List<Seal>, edit rng: Rng, edit happened: List<Event>) {
  absent = Kind.all.filter(kind => not seals.any(seal => seal.kind == kind and seal.plate is none))
  kind = rng.choice(absent) else return
  seals.push(Seal { kind })
  happened.push(:arrived(kind))
}

// A seal takes the snuggest raft that will do, which leaves the large ones for large seals.
fn board(edit seals: List<Seal>, at: Size, afloat: [Raft], edit happened: List<Event>) {
  require at < seals.size, seals[at].plate is none
  proved require every raft in afloat { raft.is_plausible() }
  proved require are_apart(afloat),
    are_carried(seals, afloat),
    are_on_ice(seals, afloat),
    lie_apart(seals)
  claim are_carried(seals, afloat) and are_on_ice(seals, afloat) and lie_apart(seals)
  claim seals.size == old seals.size and every i, seal in old seals { i == at or seals[i] == seal }
  claim is_served(seals[at], seals, afloat)
  claim events.need_no_more(old happened, happened)
  claim every raft in afloat { load_no_more(old seals, seals, raft) }

  kind = seals[at].kind
  suitable = afloat.filter(raft => can_board(kind, raft, seals))
  chosen = suitable.min_by(raft => raft.room - room_used(seals, raft)) else return
  proof has_free_plate(chosen, seals)
  plate = chosen.plates.first_where(number => not seals.any(seal => seal.plate == number))
    else panic("every seal needs more room than one plate has")

  // The seal adds to the load of no other raft.
  prove every raft in afloat { raft == chosen or not raft.plates.has(plate) }
  seals[at] = Seal { kind, plate, seconds_left: rest_time }
  happened.push(:boarded(kind, plate))
}

// Every seal needs more room than one plate has, so a raft runs out of room before plates.
proof fn has_free_plate(raft: Raft, seals: [Seal]) {
  require raft.is_plausible(), room_taken(seals, raft) < raft.room
  claim any number in raft.plates {
    every seal in seals { seal.plate != number }
  }

  aboard = seals.filter(seal => lies_on(seal, raft))
  occupied = aboard.map(seal => Int(seal.plate else 1))
  if every number in raft.plates { occupied.has(number) } {
    pigeonhole(raft.plates, number => Int(number), occupied)
  }
}
