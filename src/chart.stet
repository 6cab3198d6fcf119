// The bay's map: a picture that fits 80 columns, and a list of the rafts and seals below it.
import vectors { vec2 }
import ./bay { Bay }
import ./bonds { Bond, Pair }
import ./canvas { Canvas }
import ./plates { Number, Plate }
import ./rafts { Raft }
import ./refusals { Refusal }
import ./sea { Vector }
import ./seals { Seal }

table Outline | top: Str | middle: Str | bottom: Str {
  jagged      | `/\/\`   | `{    }`    | `\/\/`
  worn        | `.^-.`   | `[    ]`    | `'-v'`
  round       | `.--.`   | `(    )`    | `'--'`
}

fn outline_of(plate: Plate) -> Outline {
  if plate.is_jagged() { :jagged } else if plate.edge > 0 { :worn } else { :round }
}

pub fn map(bay: Bay) -> Text {
  afloat = rafts.all(bay.ice)
  joined = afloat.filter(raft => raft.plates.size > 1)
  var lines = picture(bay, joined).framed() + listing(bay, afloat, joined)
  lines.push(bay.swell.forecast())
  lines.push("Slush: {bay.ice.slush} kg.")
  lines.join("\n")
}

fn listing(bay: Bay, afloat: [Raft], joined: [Raft]) -> List<Text> {
  proved require afloat == rafts.all(bay.ice), joined == afloat.filter(raft => raft.plates.size > 1)

  // Every raft of two or more plates, every strained bond and every seal has its line.
  claim every at, raft in joined { result.has(heading(bay, raft, at)) }
  claim every bond in bay.ice.bonds {
    if bond.is_strained() { result.has(describe_strain(bond)) }
  }

  claim every seal in bay.seals { result.has(describe_seal(seal)) }

  var lines = List<Text>()
  for at, raft in joined {
    invariant every done in 0..at { lines.has(heading(bay, joined[done], done)) }
    invariant every done in 0..at { lists_all_on(joined[done], bay, lines) }

    lines.push(heading(bay, raft, at))
    lines += strains_and_seals(bay, raft)
  }

  prove every raft in afloat { lists_all_on(raft, bay, lines) } by {
    if raft.plates.size == 1 { lone_plate_is_bare(bay, raft) }
  }

  prove every bond in bay.ice.bonds {
    if bond.is_strained() { lines.has(describe_strain(bond)) }
  }

  prove every seal in bay.seals { seal.plate is none or lines.has(describe_seal(seal)) }

  lone = afloat.filter(raft => raft.plates.size == 1).map(raft => raft.plates[0])
  if not lone.is_empty() { lines.push("Lone plates: {plates.list_numbers(lone)}") }
  lines + bay.seals.filter(seal => seal.plate is none).map(seal => describe_seal(seal))
}

// A lone plate has no bond, and too little room for a seal.
proof fn lone_plate_is_bare(bay: Bay, raft: Raft) {
  require rafts.all(bay.ice).has(raft), raft.plates.size == 1
  claim every bond in bay.ice.bonds { not raft.plates.has(bond.pair.low) }
  claim every seal in bay.seals { not seal.is_on(raft) }
}

// There's ice for at most 46 plates, so the rafts of two or more can't use up the alphabet.
fn letter(index: Int) -> Str { "ABCDEFGHIJKLMNOPQRSTUVWXYZ"[index..index + 1] }

// Labels and strained bonds are pinned, so that nothing can hide them.
fn picture(bay: Bay, joined: [Raft]) -> Canvas {
  claim every number, _ in bay.ice.plates {
    if label(bay, joined, number) returns text { result.times_pinned(:label, text) >= 1 }
  }

  claim result.times_pinned(:strain, "!!") >= bay.ice.bonds.count(bond => bond.is_strained())

  // The canvas keeps labels from touching, and every mark but a `!!` counts as one.
  claim every mark in result.pinned { mark.kind is :label or mark.text == "!!" }

  var drawn = Canvas()
  draw_water(edit drawn, bay)
  for _, plate in bay.ice.plates {
    outline = outline_of(plate)
    drawn.write(plate.position, outline.top, -1)
    drawn.write(plate.position, outline.middle)
    drawn.write(plate.position, outline.bottom, 1)
  }

  for bond in bay.ice.bonds {
    if not bond.is_strained() { drawn.write(joint(bay, bond.pair), "+") }
  }

  for number, plate in bay.ice.plates {
    invariant every done, _ in bay.ice.plates {
      if not _rest.has(done) and label(bay, joined, done) returns text {
        drawn.times_pinned(:label, text) >= 1
      }
    }

    drawn.pin(plate.position, :label, label(bay, joined, number))
  }

  for at, bond in bay.ice.bonds {
    invariant drawn.times_pinned(:strain, "!!")
      >= bay.ice.bonds[..at].count(each => each.is_strained())

    if bond.is_strained() { drawn.pin(joint(bay, bond.pair), :strain, "!!") }
  }

  drawn
}

fn joint(bay: Bay, pair: Pair) -> Vector {
  bay.ice.plates[pair.low].position.mix(bay.ice.plates[pair.high].position, 0.5)
}

fn label(bay: Bay, joined: [Raft], number: Number) -> Text {
  raft = if joined.find_where(each => each.has(number)) is some(at) { letter(at) } else { "" }
  seal = if bay.seals.any(each => each.plate == number) { "@" } else { "" }
  "{raft}{number}{seal}"
}

// Marks are left out near plates, where they would look like part of an outline.
fn draw_water(edit drawn: Canvas, bay: Bay) {
  proved require drawn.pinned.is_empty()

  for y in 1..sea.height by 4 {
    for x in 3..sea.width by 6 {
      spot = vec2(F64(x), F64(y))
      if bay.ice.plates.any((_, plate) => sea.distance(plate.position, spot) < plates.diameter) {
        continue
      }

      drawn.write(spot, if bay.swell.is_running { "~~~~" } else { arrow(sea.current(spot)) })
    }
  }
}

fn arrow(flow: Vector) -> Str {
  if flow.x.abs() > flow.y.abs() {
    return if flow.x > 0.0 { ">" } else { "<" }
  }

  if flow.y > 0.0 { "v" } else { "^" }
}

spec fn lists_all_on(raft: Raft, bay: Bay, lines: [Text]) -> Bool {
  every bond in bay.ice.bonds {
    if bond.is_strained() and raft.plates.has(bond.pair.low) { lines.has(describe_strain(bond)) }
  }
    and every seal in bay.seals {
      if seal.plate is some(number) and raft.plates.has(number) { lines.has(describe_seal(seal)) }
    }
}

fn heading(bay: Bay, raft: Raft, index: Int) -> Text {
  "Raft {letter(index)}: {summary(bay, raft)}"
}

fn summary(bay: Bay, raft: Raft) -> Text {
  room = "{seals.room_used(bay.seals, raft)}/{raft.room} m2"
  load = "{seals.weight_on(bay.seals, raft)}/{raft.flotation} kg"
  stiffness = raft.stiffness(bay.ice)
  warning = if stiffness > bay.swell.stiffness_limit() { " (too stiff!)" } else { "" }
  numbers = plates.list_numbers(raft.plates.sorted())
  "{room}, {load}, stiffness {stiffness}{warning}, plates {numbers}"
}

fn strains_and_seals(bay: Bay, raft: Raft) -> List<Text> {
  claim lists_all_on(raft, bay, result)

  strained = raft.bonds(bay.ice).filter(bond => bond.is_strained())
  aboard = bay.seals.filter(seal => seal.is_on(raft))
  strained.map(bond => describe_strain(bond)) + aboard.map(seal => describe_seal(seal))
}

fn describe_strain(bond: Bond) -> Text {
  "  ! Bond {bond.pair.label()} is strained to {bond.strain}%."
}

fn describe_seal(seal: Seal) -> Text {
  Seal { kind, plate, seconds_left } = seal
  match plate {
    some(number) => "  @ {kind.title} rests on plate {number} for {seconds_left} s more."
    none => "{kind.title} wants {kind.room} m2 for {kind.weight} kg, and waits {seconds_left} s."
  }
}

// A closer look at one plate and its raft, with what a player needs to choose a bond to cut.
pub fn look(bay: Bay, number: Number) -> Text {
  plate = bay.ice.plates.get(number) else fail Refusal.no_such_plate(number)
  raft = rafts.around(bay.ice, number)
  var lines: List<Text> = [
    "Plate {number} is {plate.owner}'s, at {plate.position.x.round()} {plate.position.y.round()}.",
    "It's {outline_of(plate).name}, with {plate.edge} kg of rough edge and {plate.rim} kg of rim.",
    "It has {plate.room()} m2 of room, and floats {plate.flotation()} kg.",
  ]
  if raft.plates.size > 1 {
    lines.push("Its raft: {summary(bay, raft)}")
    lines += strains_and_seals(bay, raft)
  }

  for bond in raft.bonds(bay.ice) {
    lines.push("  # Bond {bond.pair.label()} adds {bond.hardness()} to the stiffness.")
  }

  lines.join("\n")
}
