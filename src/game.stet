// The state that all connections share: the bay, who is in it, and the clock that runs it.
part moves

import shared_state { SharedState, Tx, Visitor }
import ./audience
import ./bay { Bay, cracks_fairly }
import ./chart
import ./events { Event }
import ./ice { has_same_plates, keeps_bonds }
import ./players { Outbox, Players }
import ./seasons { Season }
import ./shares
import ./standings

pub shared port Shared = SharedState<Game>

pub type Game {
  pub readonly bay: Bay,
  pub readonly season: Season = Season(),
  pub readonly players: Players = Players(),
}
  // Only a move or the thaw can take a plate away, and only those or the swell can break a bond.
  claim every pub method except [play, run_one_second] { has_same_plates(old @bay.ice, @bay.ice) }
  claim every pub method except [play, run_one_second] { keeps_bonds(old @bay.ice, @bay.ice) }

  // Only time can change a score, the season's clock or the record.
  claim every pub method except [run_one_second] { identical(@season, old @season) }

  // A player is in the bay until they leave.
  claim every pub method except [leave] { players.all_stay(old @players, @players) }

  // No event is left waiting while a plate that it needs could be melted.
  claim events.need_no_more([], @bay.happened)

fn Game.visit_tables(edit self, edit visitor: Visitor) { @players.visit_tables(edit visitor) }

pub fn new(seed: u64, season_length: seasons.Length) -> SharedState<Game> {
  shared_state.new(Game { bay: Bay(seed), season: Season(season_length) }, Game.visit_tables)
}

// Returns false if someone in the bay has that name.
pub fn Game.join(edit self, player: Str) -> Bool {
  claim result != (old @players).has(player) and @players.has(player)

  if @players.has(player) { return false }
  @players.add(player)
  true
}

pub fn Game.leave(edit self, player: Str) {
  claim every name: Text {
    @players.has(name) == (name != player and (old @players).has(name))
  }

  @players.remove(player)
}

pub fn Game.take_news(edit self, player: Str) -> Outbox { @players.take_news(player) }

pub fn Game.map(self) -> Text { "{chart.map(@bay)}\n{@season.describe()}" }

pub fn Game.standings(self) -> Text { standings.describe(@season, @players, @bay.ice) }

pub fn Game.run_one_second(edit self, edit tx: Tx) {
  // The thaw comes just when the season's time is up, and no plate, bond, seal or point outlasts
  // it.
  claim if old @season.seconds_left == 1 {
    @bay.is_open_water() and seasons.starts_afresh(old @season, @season)
  } else {
    seasons.goes_on(old @season, @season, 1)
      and has_same_plates(old @bay.ice, @bay.ice)
      and cracks_fairly(old @bay, @bay)
      and scores_fairly(old self, @season)
  }

  // No state of the game can stop its clock.
  claim never panics except [seasons.count_overflows]
  claim terminates

  @run_bay(edit tx)
  if @season.seconds_left == 1 {
    @bay.thaw()
    @players.tell_all(edit tx, "The bay thaws. {@season.end()}")
  } else if @season.count_down() is some(warning) {
    @players.tell_all(edit tx, warning)
  }
}

// Each score has grown by just that player's shares of the rests that ended in the second.
spec fn scores_fairly(before: Game, after: Season) -> Bool {
  later = one_second_later(before.bay)
  every player: Text {
    after.score(player)
      == before.season.score(player) + events.earnings(player, later.happened, later.ice)
  }
}

// The bay as the next second will leave it, with its events. Only claims and tests use this.
fn one_second_later(now: Bay) -> Bay {
  claim never panics
  claim terminates

  var later = copy now
  later.run_one_second()
  later
}

// A season's last second plays like any other.
fn Game.run_bay(edit self, edit tx: Tx) {
  claim has_same_plates(old @bay.ice, @bay.ice) and cracks_fairly(old @bay, @bay)
  claim scores_fairly(old self, @season)

  @bay.run_one_second()
  @handle_events(edit tx, @bay.take_events())
}

fn Game.handle_events(edit self, edit tx: Tx, happened: [Event]) {
  proved require events.are_traceable(happened, @bay.ice)
  claim identical(@bay.ice, old @bay.ice) and players.all_stay(old @players, @players)
  claim seasons.goes_on(old @season, @season, 0)
  claim if events.need_no_more([], happened) { identical(@season, old @season) }

  // Each score grows by just that player's shares, whether they're in the bay or not.
  claim every player: Text {
    @season.score(player)
      == (old @season).score(player) + events.earnings(player, happened, @bay.ice)
  }

  for event in happened {
    if event is :rested(kind, number) { @season.award(shares.of_rest(kind, number, @bay.ice)) }

    message = event.message(@bay.ice)
    for player in audience.of(event, happened, @bay.ice, @players) {
      @players.tell(edit tx, player, message)
    }
  }
}
