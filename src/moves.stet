// The moves that a player can make, and who may make them.
part of game

import ./bay { wet_after_cut }
import ./bonds { Pair }
import ./commands { Move }
import ./ice { Ice, is_untouched, removes_plates }
import ./plates { Number }
import ./rafts
import ./refusals { Refusal }

const max_plates_each = 12

// Anyone may handle the plates of a player who has left, or those would tie up the slush for good.
fn Game.refusal_to_handle(self, player: Str, number: Number) -> Refusal? {
  plate = @bay.ice.plates.get(number) else return :no_such_plate(number)
  if plate.owner != player and @players.has(plate.owner) { return :not_yours(number, plate.owner) }
  none
}

// This is kept apart from `refusal_to_handle`, so that a slip there can't change what's claimed.
spec fn Game.may_handle(self, player: Str, number: Number) -> Bool {
  @bay.ice.owner_of(number) is some(owner) and (owner == player or not @players.has(owner))
}

// Makes a player's move, passes on its news, and returns what to tell them.
pub fn Game.play(edit self, edit tx: Tx, player: Str, move: Move) -> Text {
  claim respects_plates(old self, @bay.ice, player, move)
  claim respects_bonds(old self, @bay.ice, player, move)
  claim pushes_fairly(old self, @bay.ice, player, move)
  claim if move is :nudge(number, _, _) and succeeds { (old self).may_handle(player, number) }

  // Whoever may melt a plate can do so.
  claim if move is :melt(number) and (old self).may_handle(player, number) {
    succeeds and not @bay.ice.plates.has(number)
  }

  // A raft melts just when the player may handle all of it. Then nothing outside it changes, and
  // the reply names its plates.
  claim if move is :melt_raft(number) {
    if (old self).may_melt_raft(player, number) {
      raft = rafts.around(old @bay.ice, number).plates
      succeeds
        and removes_plates(old @bay.ice, @bay.ice, raft)
        and result == describe_melting(raft.sorted())
    } else {
      fails and identical(self, old self)
    }
  }

  reply = @apply(player, move)
  @handle_events(edit tx, @bay.take_events())
  reply
}

// Every plate stays with its owner, unless the move melts it and the player may do that.
spec fn respects_plates(before: Game, after: Ice, player: Str, move: Move) -> Bool {
  every number, _ in before.bay.ice.plates {
    after.owner_of(number) == before.bay.ice.owner_of(number)
      or melts_fairly(before, player, move, number)
  }
}

// A plate that stays is just as it was, unless the player nudges its raft by a plate that they may.
spec fn pushes_fairly(before: Game, after: Ice, player: Str, move: Move) -> Bool {
  every number: Number {
    is_untouched(before.bay.ice, after, number) or match move {
      :nudge(handled, _, _) =>
        before.may_handle(player, handled) and rafts.around(before.bay.ice, handled).has(number)
      :start(_) | :cut(_, _) | :melt(_) | :melt_raft(_) => false
    }
  }
}

// Every bond stays, unless the move cuts it or melts one of its plates, and the player may do that.
spec fn respects_bonds(before: Game, after: Ice, player: Str, move: Move) -> Bool {
  every bond in before.bay.ice.bonds {
    after.has_bond(bond.pair) or match move {
      :cut(one, other) => bond.pair.low == min(one, other)
        and bond.pair.high == max(one, other)
        and (before.may_handle(player, one) or before.may_handle(player, other))
      :melt(_) | :melt_raft(_) => melts_fairly(before, player, move, bond.pair.low)
        or melts_fairly(before, player, move, bond.pair.high)
      :start(_) | :nudge(_, _, _) => false
    }
  }
}

// The move asks for this plate to be melted, by itself or with its raft.
spec fn asks_to_melt(move: Move, ice: Ice, number: Number) -> Bool {
  match move {
    :melt(named) => named == number
    :melt_raft(named) => ice.plates.has(named) and rafts.around(ice, named).has(number)
    :start(_) | :nudge(_, _, _) | :cut(_, _) => false
  }
}

spec fn melts_fairly(before: Game, player: Str, move: Move, number: Number) -> Bool {
  asks_to_melt(move, before.bay.ice, number) and before.may_handle(player, number)
}

// The player may handle the plate, and every other in its raft.
spec fn Game.may_melt_raft(self, player: Str, named: Number) -> Bool {
  @may_handle(player, named)
    and every number in rafts.around(@bay.ice, named).plates { @may_handle(player, number) }
}

// Makes the move, but leaves its news in the bay.
fn Game.apply(edit self, player: Str, move: Move) -> Text {
  // These are steps toward `play`'s claims, whose proof is too long without them.
  claim respects_plates(old self, @bay.ice, player, move)
  claim respects_bonds(old self, @bay.ice, player, move)
  claim pushes_fairly(old self, @bay.ice, player, move)

  match move {
    :start(position) => {
      if @bay.ice.plates_of(player).size >= max_plates_each {
        fail Refusal.too_many_plates(max_plates_each)
      }

      "Slush gathers into plate {@bay.start(player, position)}."
    }
    :nudge(number, aim, strength) => {
      if @refusal_to_handle(player, number) is some(refusal) { fail refusal }
      @bay.nudge(number, aim.heading(@bay.ice, number), strength.speed)
      "You give plate {number} a {strength.name} nudge."
    }
    :cut(one, other) => {
      @cut(player, one, other)
      "You cut the bond. It can't freeze again for {wet_after_cut} s."
    }
    :melt(number) => @melt(player, [number])
    :melt_raft(number) => @melt_raft(player, number)
  }
}

// A bond can be cut from either end.
fn Game.cut(edit self, player: Str, one: Number, other: Number) {
  if one == other or not @bay.ice.has_bond(Pair(one, other)) { fail Refusal.no_such_bond }
  if @refusal_to_handle(player, one) is some(refusal)
      and @refusal_to_handle(player, other) is not none {
    fail refusal
  }

  @bay.cut(Pair(one, other))
}

fn Game.melt_raft(edit self, player: Str, number: Number) -> Text {
  if @refusal_to_handle(player, number) is some(refusal) { fail refusal }
  raft = rafts.around(@bay.ice, number).plates
  numbers = raft.sorted()
  prove every each: Number { numbers.has(each) == raft.has(each) }
  @melt(player, numbers)
}

// Melts all of these plates, or none if there's one that the player may not handle.
fn Game.melt(edit self, player: Str, numbers: [Number]) -> Text {
  proved require bonds.has_no_repeats(numbers)

  claim if every number in numbers { (old self).may_handle(player, number) } {
    succeeds and removes_plates(old @bay.ice, @bay.ice, numbers)
  } else {
    fails and identical(self, old self)
  }

  for number in numbers {
    if @refusal_to_handle(player, number) is some(refusal) { fail refusal }
  }

  @bay.melt(numbers)
  describe_melting(numbers)
}

fn describe_melting(numbers: [Number]) -> Text {
  if numbers is [only] { return "Plate {only} melts into slush." }
  "Plates {plates.list_numbers(numbers)} melt into slush."
}
