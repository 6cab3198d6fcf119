// The reasons that a player's move can be refused, and how each is put to them.
import ./plates { Number }

pub type Refusal =
  | too_near_shore
  | too_near_plate(Number)
  | no_slush
  | too_many_plates(limit: Int)
  | no_such_plate(Number)
  | not_yours(Number, owner: Text)
  | same_raft
  | no_such_bond

pub fn Refusal.message(self) -> Text {
  match self {
    :too_near_shore => "That's too near the shore."
    :too_near_plate(number) => "That's too near plate {number}. A new plate needs open water."
    :no_slush => "There isn't enough slush. Melt a plate, or knock some edges off."
    :too_many_plates(limit) => "You have {limit} plates already. Melt one first."
    :no_such_plate(number) => "There is no plate {number}."
    :not_yours(number, owner) => "Plate {number} belongs to {owner}."
    :same_raft => "A raft can't be nudged toward itself."
    :no_such_bond => "No bond joins those plates."
  }
}
