// What happens in the bay that players may want to hear of.
import ./bonds { Pair }
import ./ice { Ice }
import ./plates { Chips, Number }
import ./seals { Kind }
import ./shares
import ./swell { Swell }

pub type Event =
  | froze(Pair)
  | knocked(Pair, Chips)
  | strained(Pair)
  | cracked(Pair)
  | swell_near(Swell)
  | swell_began(Swell)
  | swell_over
  | arrived(Kind)
  | boarded(Kind, Number)
  | slid_off(Kind, Number)
  | rested(Kind, Number)
  | gave_up(Kind)

// An event at a pair of plates is news only to those who share their rafts.
pub fn Event.place(self) -> Pair? {
  match self {
    :froze(pair) | :knocked(pair, _) | :strained(pair) | :cracked(pair) => pair
    :swell_near(_) | :swell_began(_) | :swell_over => none
    :arrived(_) | :boarded(_, _) | :slid_off(_, _) | :rested(_, _) | :gave_up(_) => none
  }
}

// To pass this event on or to score it, the game has to look up the plate's raft.
spec fn Event.needs_plate(self, number: Number) -> Bool {
  if self is :rested(_, plate) {
    plate == number
  } else {
    @place() is some(pair) and pair.has(number)
  }
}

pub spec fn need_plate(happened: [Event], number: Number) -> Bool {
  any event in happened { event.needs_plate(number) }
}

// The ice has every plate that these events need.
pub spec fn are_traceable(happened: [Event], ice: Ice) -> Bool {
  every number: Number { ice.plates.has(number) or not need_plate(happened, number) }
}

// What has happened since `before` needs no more plates.
pub spec fn need_no_more(before: [Event], after: [Event]) -> Bool {
  every number: Number { need_plate(before, number) or not need_plate(after, number) }
}

// A player's shares of all the rests that have ended.
pub spec fn earnings(player: Str, happened: [Event], ice: Ice) -> Int {
  happened.sum(event => if event is :rested(kind, number) and ice.plates.has(number) {
    shares.earned_by(player, shares.of_rest(kind, number, ice))
  } else {
    0
  })
}

pub fn Event.message(self, ice: Ice) -> Text {
  proved require if self is :rested(_, number) { ice.plates.has(number) }

  match self {
    :froze(pair) => "Plates {pair.low} and {pair.high} freeze together."
    :knocked(pair, chips) => "Plates {pair.low} and {pair.high} knock: {describe_chips(chips)}."
    :strained(pair) => "Bond {pair.label()} groans. Its raft is too stiff for this swell."
    :cracked(pair) => "Crack! The swell breaks bond {pair.label()}."
    :swell_near(swell) | :swell_began(swell) => swell.forecast()
    :swell_over => "The swell has passed."
    :arrived(kind) => "{kind.title} swims in. It needs {kind.room} m2 and weighs {kind.weight} kg."
    :boarded(kind, number) => "{kind.title} hauls out on plate {number}."
    :slid_off(kind, number) =>
      "{kind.title} slides off plate {number}, with too little ice under it."
    :rested(kind, number) => {
      earned = shares.describe(shares.of_rest(kind, number, ice))
      "{kind.title} leaves plate {number}, well rested: {earned}."
    }
    :gave_up(kind) => "{kind.title} finds no raft, and swims away."
  }
}

fn describe_chips(chips: Chips) -> Text {
  if chips.to_rim + chips.to_slush == 0 { return "both are round already" }
  "{chips.to_rim} kg piles up as rim, and {chips.to_slush} kg falls as slush"
}
