// The state that all connections share: the bay, who is in it, and what each of them may do.
import shared_state { SharedState, Tx, Visitor }
import ./audience
import ./bay { Bay, cracks_fairly, wet_after_cut }
import ./bonds { Bond, Pair }
import ./chart
import ./commands { Move }
import ./events { Event }
import ./ice { Ice, has_same_plates, is_untouched, keeps_bonds, removes_plates }
import ./plates { Number }
import ./players { Outbox, Players }
import ./rafts
import ./refusals { Refusal }
import ./seasons { Season }
import ./shares
import ./standings

const max_plates_each = 12

pub shared port Shared = SharedState<Game>

pub type Game {
  pub readonly bay: Bay,
  pub readonly season: Season = Season(),
  pub readonly players: Players = Players(),
}
  // Only a move or the thaw can take a plate away, and only those or the swell can break a bond.
  claim every pub method except [play, run_one_second] { has_same_plates(old @bay.ice, @bay.ice) }
  claim every pub method except [play, run_one_second] { keeps_bonds(old @bay.ice, @bay.ice) }

  // Only time can change a score, the season's clock or the record.
  claim every pub method except [run_one_second] { identical(@season, old @season) }

  // A player is in the bay until they leave.
  claim every pub method except [leave] { players.all_stay(old @players, @players) }

  // No event is left waiting while a plate that it needs could be melted.
  claim events.need_no_more([], @bay.happened)

// This is kept apart from `refusal_to_handle`, so that a slip there can't change what's claimed.
spec fn Game.may_handle(self, player: Str, number: Number) -> Bool {
  @bay.ice.owner_of(number) is some(owner) and (owner == player or not @players.has(owner))
}

// The move asks for this plate to be melted, by itself or with its raft.
spec fn asks_to_melt(move: Move, ice: Ice, number: Number) -> Bool {
  match move {
    :melt(named) => named == number
    :melt_raft(named) => ice.plates.has(named) and rafts.around(ice, named).has(number)
    :start(_) | :nudge(_, _, _) | :cut(_, _) => false
  }
}

spec fn melts_fairly(before: Game, player: Str, move: Move, number: Number) -> Bool {
  asks_to_melt(move, before.bay.ice, number) and before.may_handle(player, number)
}

// Every plate stays with its owner, unless the move melts it and the player may do that.
spec fn respects_plates(before: Game, after: Ice, player: Str, move: Move) -> Bool {
  every number, _ in before.bay.ice.plates {
    after.owner_of(number) == before.bay.ice.owner_of(number)
      or melts_fairly(before, player, move, number)
  }
}

// A plate that stays is just as it was, unless the player nudges its raft by a plate that they may.
spec fn pushes_fairly(before: Game, after: Ice, player: Str, move: Move) -> Bool {
  every number: Number {
    is_untouched(before.bay.ice, after, number) or match move {
      :nudge(handled, _, _) =>
        before.may_handle(player, handled) and rafts.around(before.bay.ice, handled).has(number)
      :start(_) | :cut(_, _) | :melt(_) | :melt_raft(_) => false
    }
  }
}

// Every bond stays, unless the move cuts it or melts one of its plates, and the player may do that.
spec fn respects_bonds(before: Game, after: Ice, player: Str, move: Move) -> Bool {
  every bond in before.bay.ice.bonds {
    after.has_bond(bond.pair) or match move {
      :cut(one, other) => bond.pair.low == min(one, other)
        and bond.pair.high == max(one, other)
        and (before.may_handle(player, one) or before.may_handle(player, other))
      :melt(_) | :melt_raft(_) => melts_fairly(before, player, move, bond.pair.low)
        or melts_fairly(before, player, move, bond.pair.high)
      :start(_) | :nudge(_, _, _) => false
    }
  }
}

// The player may handle the plate, and every other in its raft.
spec fn Game.may_melt_raft(self, player: Str, named: Number) -> Bool {
  @may_handle(player, named)
    and every number in rafts.around(@bay.ice, named).plates { @may_handle(player, number) }
}

// Each score has grown by just that player's shares of the rests that ended in the second.
spec fn scores_fairly(before: Game, after: Season) -> Bool {
  later = one_second_later(before.bay)
  every player: Text {
    after.score(player)
      == before.season.score(player) + events.earnings(player, later.happened, later.ice)
  }
}

// Only claims use this.
fn one_second_later(now: Bay) -> Bay {
  claim never panics
  claim terminates

  var later = copy now
  later.run_one_second()
  later
}

fn Game.visit_tables(edit self, edit visitor: Visitor) { @players.visit_tables(edit visitor) }

pub fn new(seed: u64, season_length: seasons.Length) -> SharedState<Game> {
  shared_state.new(Game { bay: Bay(seed), season: Season(season_length) }, Game.visit_tables)
}

// Returns false if someone in the bay has that name.
pub fn Game.join(edit self, player: Str) -> Bool {
  claim result != (old @players).has(player) and @players.has(player)

  if @players.has(player) { return false }
  @players.add(player)
  true
}

pub fn Game.leave(edit self, player: Str) {
  claim every name: Text {
    @players.has(name) == (name != player and (old @players).has(name))
  }

  @players.remove(player)
}

pub fn Game.take_news(edit self, player: Str) -> Outbox { @players.take_news(player) }

pub fn Game.run_one_second(edit self, edit tx: Tx) {
  // The thaw comes just when the season's time is up, and no plate, bond, seal or point outlasts
  // it.
  claim if old @season.seconds_left == 1 {
    @bay.is_open_water() and seasons.starts_afresh(old @season, @season)
  } else {
    seasons.goes_on(old @season, @season, 1)
      and has_same_plates(old @bay.ice, @bay.ice)
      and cracks_fairly(old @bay, @bay)
      and scores_fairly(old self, @season)
  }

  // No state of the game can stop its clock.
  claim never panics except [seasons.count_overflows]
  claim terminates

  @run_bay(edit tx)
  if @season.seconds_left == 1 {
    @bay.thaw()
    @players.tell_all(edit tx, "The bay thaws. {@season.end()}")
  } else if @season.count_down() is some(warning) {
    @players.tell_all(edit tx, warning)
  }
}

// A season's last second plays like any other.
fn Game.run_bay(edit self, edit tx: Tx) {
  claim has_same_plates(old @bay.ice, @bay.ice) and cracks_fairly(old @bay, @bay)
  claim scores_fairly(old self, @season)

  @bay.run_one_second()
  @handle_events(edit tx, @bay.take_events())
}

fn Game.handle_events(edit self, edit tx: Tx, happened: [Event]) {
  proved require events.are_traceable(happened, @bay.ice)
  claim identical(@bay.ice, old @bay.ice) and players.all_stay(old @players, @players)
  claim seasons.goes_on(old @season, @season, 0)
  claim if events.need_no_more([], happened) { identical(@season, old @season) }

  // Each score grows by just that player's shares, whether they're in the bay or not.
  claim every player: Text {
    @season.score(player)
      == (old @season).score(player) + events.earnings(player, happened, @bay.ice)
  }

  for event in happened {
    if event is :rested(kind, number) { @season.award(shares.of_rest(kind, number, @bay.ice)) }

    message = event.message(@bay.ice)
    for player in audience.of(event, happened, @bay.ice, @players) {
      @players.tell(edit tx, player, message)
    }
  }
}

pub fn Game.map(self) -> Text { "{chart.map(@bay)}\n{@season.describe()}" }

pub fn Game.standings(self) -> Text { standings.describe(@season, @players, @bay.ice) }

// Makes a player's move, and returns what to tell them.
pub fn Game.play(edit self, edit tx: Tx, player: Str, move: Move) -> Text {
  claim respects_plates(old self, @bay.ice, player, move)
  claim respects_bonds(old self, @bay.ice, player, move)
  claim pushes_fairly(old self, @bay.ice, player, move)
  claim if move is :nudge(number, _, _) and succeeds { (old self).may_handle(player, number) }

  // Whoever may melt a plate can do so.
  claim if move is :melt(number) and (old self).may_handle(player, number) {
    succeeds and not @bay.ice.plates.has(number)
  }

  // A raft melts just when the player may handle all of it. Then nothing outside it changes, and
  // the reply names its plates.
  claim if move is :melt_raft(number) {
    if (old self).may_melt_raft(player, number) {
      raft = rafts.around(old @bay.ice, number).plates
      succeeds
        and removes_plates(old @bay.ice, @bay.ice, raft)
        and result == describe_melting(raft.sorted())
    } else {
      fails and identical(self, old self)
    }
  }

  reply = @apply(player, move)
  @handle_events(edit tx, @bay.take_events())
  reply
}

fn Game.apply(edit self, player: Str, move: Move) -> Text {
  claim respects_plates(old self, @bay.ice, player, move)
  claim respects_bonds(old self, @bay.ice, player, move)
  claim pushes_fairly(old self, @bay.ice, player, move)

  match move {
    :start(position) => {
      if @bay.ice.plates_of(player).size >= max_plates_each {
        fail Refusal.too_many_plates(max_plates_each)
      }

      "Slush gathers into plate {@bay.start(player, position)}."
    }
    :nudge(number, aim, strength) => {
      if @refusal_to_handle(player, number) is some(refusal) { fail refusal }
      @bay.nudge(number, aim.heading(@bay.ice, number), strength.speed)
      "You give plate {number} a {strength.name} nudge."
    }
    :cut(one, other) => {
      @cut(player, one, other)
      "You cut the bond. It can't freeze again for {wet_after_cut} s."
    }
    :melt(number) => @melt(player, [number])
    :melt_raft(number) => @melt_raft(player, number)
  }
}

// A bond can be cut from either end.
fn Game.cut(edit self, player: Str, one: Number, other: Number) {
  if one == other or not @bay.ice.has_bond(Pair(one, other)) { fail Refusal.no_such_bond }
  if @refusal_to_handle(player, one) is some(refusal)
      and @refusal_to_handle(player, other) is not none {
    fail refusal
  }

  @bay.cut(Pair(one, other))
}

fn Game.melt_raft(edit self, player: Str, number: Number) -> Text {
  claim if (old self).may_melt_raft(player, number) {
    raft = rafts.around(old @bay.ice, number).plates
    succeeds
      and removes_plates(old @bay.ice, @bay.ice, raft)
      and result == describe_melting(raft.sorted())
  } else {
    fails and identical(self, old self)
  }

  if @refusal_to_handle(player, number) is some(refusal) { fail refusal }
  raft = rafts.around(@bay.ice, number).plates
  numbers = raft.sorted()
  prove every each: Number { numbers.has(each) == raft.has(each) }
  @melt(player, numbers)
}

// Melts all of these plates, or none if there's one that the player may not handle.
fn Game.melt(edit self, player: Str, numbers: [Number]) -> Text {
  proved require bonds.has_no_repeats(numbers)

  // Nobody melts the plate of another player who is in the bay.
  claim every kept, plate in old @bay.ice.plates {
    @bay.ice.plates.has(kept) or plate.owner == player or not @players.has(plate.owner)
  }

  claim if every number in numbers { (old self).may_handle(player, number) } {
    succeeds and removes_plates(old @bay.ice, @bay.ice, numbers)
  } else {
    fails and identical(self, old self)
  }

  for number in numbers {
    if @refusal_to_handle(player, number) is some(refusal) { fail refusal }
  }

  @bay.melt(numbers)
  describe_melting(numbers)
}

fn describe_melting(numbers: [Number]) -> Text {
  if numbers is [only] { return "Plate {only} melts into slush." }
  "Plates {numbers.map(each => "{each}").join(" ")} melt into slush."
}

// Anyone may handle the plates of a player who has left, or those would tie up the slush for good.
fn Game.refusal_to_handle(self, player: Str, number: Number) -> Refusal? {
  plate = @bay.ice.plates.get(number) else return :no_such_plate(number)
  if plate.owner != player and @players.has(plate.owner) { return :not_yours(number, plate.owner) }
  none
}
