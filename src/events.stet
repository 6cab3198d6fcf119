// What happens in the bay that players may want to hear of.
import ./bonds { Pair }
import ./plates { Chips }

pub type Event = froze(Pair) | knocked(Pair, Chips)
