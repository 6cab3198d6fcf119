// Seals swim in, choose rafts that can carry them, rest and leave.
import random { Rng }
import ./events { Event }
import ./plates { Number }
import ./rafts { Raft, are_apart }

// These are in seconds. A rest is as long as the swell's whole cycle, so every rest meets a swell.
const rest_time = 120
const patience = 240
const mean_time_between_arrivals = 15

// Weight is in kilograms, and room in square meters.
pub table Kind | title: Str         | weight: Int | room: Int | points: Int {
  fur          | "A fur seal"       | 100         | 8         | 1
  ross         | "A Ross seal"      | 190         | 12        | 2
  crabeater    | "A crabeater seal" | 280         | 15        | 3
  weddell      | "A Weddell seal"   | 450         | 20        | 5
  elephant     | "An elephant seal" | 1100        | 35        | 15
}

// `plate` is where it lies, or none while it swims. It leaves when `seconds_left` runs out.
pub data Seal { kind: Kind, plate: Number? = none, seconds_left: Int = patience }

pub fn Seal.is_on(self, raft: Raft) -> Bool { @plate is some(number) and raft.has(number) }

pub fn room_used(seals: [Seal], raft: Raft) -> Int {
  seals.sum(seal => if seal.is_on(raft) { seal.kind.room } else { 0 })
}

pub fn weight_on(seals: [Seal], raft: Raft) -> Int {
  seals.sum(seal => if seal.is_on(raft) { seal.kind.weight } else { 0 })
}

// This is kept apart from `is_on`, so that a slip there can't also change what's claimed.
spec fn lies_on(seal: Seal, raft: Raft) -> Bool {
  seal.plate is some(number) and raft.plates.has(number)
}

// No raft has more seals on it than it has the room and the flotation for.
pub spec fn are_carried(seals: [Seal], afloat: [Raft]) -> Bool {
  every raft in afloat {
    seals.sum(seal => if lies_on(seal, raft) { seal.kind.room } else { 0 }) <= raft.room
      and seals.sum(seal => if lies_on(seal, raft) { seal.kind.weight } else { 0 })
        <= raft.flotation
  }
}

fn can_board(kind: Kind, raft: Raft, seals: [Seal]) -> Bool {
  room_used(seals, raft) + kind.room <= raft.room
    and weight_on(seals, raft) + kind.weight <= raft.flotation
}

// Puts in the water each seal whose raft can't carry it any more. The first to have come to the
// bay keep their places.
pub fn settle(edit seals: List<Seal>, afloat: [Raft], edit happened: List<Event>) {
  proved require are_apart(afloat)
  claim are_carried(seals, afloat)
  claim seals.size == old seals.size

  var settled = List<Seal>()
  for at, seal in seals {
    invariant are_carried(settled, afloat) and settled.size == at

    if seal.plate is some(number)
        and not afloat.any(raft => raft.has(number) and can_board(seal.kind, raft, settled)) {
      settled.push(Seal { kind: seal.kind })
      happened.push(:slid_off(seal.kind, number))
    } else {
      settled.push(seal)
    }
  }

  seals = settled
}

pub fn run_one_second(
  edit seals: List<Seal>,
  afloat: [Raft],
  edit rng: Rng,
  edit happened: List<Event>,
) {
  proved require are_apart(afloat)
  claim are_carried(seals, afloat)

  depart(edit seals, edit happened)
  if rng.below(mean_time_between_arrivals) == 0 { arrive(edit seals, edit rng, edit happened) }
  settle(edit seals, afloat, edit happened)
  for at in 0..seals.size {
    if seals[at].plate is none { board(edit seals, at, afloat, edit happened) }
  }
}

fn depart(edit seals: List<Seal>, edit happened: List<Event>) {
  for edit seal in seals {
    seal.seconds_left -= 1
    if seal.seconds_left > 0 { continue }
    happened.push(
      if seal.plate is some(number) { :rested(seal.kind, number) } else { :gave_up(seal.kind) }
    )
  }

  seals.retain(seal => seal.seconds_left > 0)
}

// No seal comes while one of its kind is still looking, so that the bay can't fill with them.
fn arrive(edit seals: List<Seal>, edit rng: Rng, edit happened: List<Event>) {
  absent = Kind.all.filter(kind => not seals.any(seal => seal.kind == kind and seal.plate is none))
  kind = rng.choice(absent) else return
  seals.push(Seal { kind })
  happened.push(:arrived(kind))
}

// A seal takes the snuggest raft that will do, which leaves the large ones for large seals.
fn board(edit seals: List<Seal>, at: Size, afloat: [Raft], edit happened: List<Event>) {
  require at < seals.size, seals[at].plate is none
  proved require are_apart(afloat), are_carried(seals, afloat)
  claim are_carried(seals, afloat)

  kind = seals[at].kind
  suitable = afloat.filter(raft => can_board(kind, raft, seals))
  chosen = suitable.min_by(raft => raft.room - room_used(seals, raft)) else return
  plate = chosen.plates.first_where(number => not seals.any(seal => seal.plate == number))
    else panic("every seal needs more room than one plate has")
  seals[at] = Seal { kind, plate, seconds_left: rest_time }
  happened.push(:boarded(kind, plate))
}
