// What happens in the bay that players may want to hear of.
import ./bonds { Pair }
import ./plates { Chips }

pub type Event = froze(Pair) | knocked(Pair, Chips)

// An event at a pair of plates is news only to those who share their rafts.
pub fn Event.place(self) -> Pair? {
  match self {
    :froze(pair) | :knocked(pair, _) => pair
  }
}

pub fn Event.message(self) -> Text {
  match self {
    :froze(pair) => "Plates {pair.low} and {pair.high} freeze together."
    :knocked(pair, chips) => "Plates {pair.low} and {pair.high} knock: {describe_chips(chips)}."
  }
}

fn describe_chips(chips: Chips) -> Text {
  if chips.to_rim + chips.to_slush == 0 { return "both are round already" }
  "{chips.to_rim} kg piles up as rim, and {chips.to_slush} kg falls as slush"
}
