// The state that all connections share: the bay, who is in it, and what each of them may do.
import shared_state { SharedState }
import ./commands { Move }
import ./ice { Ice }
import ./plates { Number }
import ./refusals { Refusal }

const max_plates_each = 12

pub shared port Shared = SharedState<Game>

pub type Game { ice: Ice = Ice(), present: Set<Text> = Set() }

pub fn new() -> SharedState<Game> { shared_state.new(Game {}) }

// Returns false if someone in the bay has that name.
pub fn Game.join(edit self, player: Str) -> Bool { @present.add(player) }

pub fn Game.leave(edit self, player: Str) { @present.swap_remove(player) }

// Makes a player's move, and returns what to tell them.
pub fn Game.play(edit self, player: Str, move: Move) -> Text {
  match move {
    :start(position) => {
      if @ice.plates.count((_, plate) => plate.owner == player) >= max_plates_each {
        fail Refusal.too_many_plates(max_plates_each)
      }

      "Slush gathers into plate {@ice.start(player, position)}."
    }
    :melt(number) => {
      @melt(player, number)
      "Plate {number} melts into slush."
    }
  }
}

fn Game.melt(edit self, player: Str, number: Number) {
  if @refusal_to_handle(player, number) is some(refusal) { fail refusal }
  @ice.melt(number)
}

// Anyone may handle the plates of a player who has left, or those would tie up the slush for good.
fn Game.refusal_to_handle(self, player: Str, number: Number) -> Refusal? {
  plate = @ice.plates.get(number) else return :no_such_plate(number)
  if plate.owner != player and @present.has(plate.owner) { return :not_yours(number, plate.owner) }
  none
}
