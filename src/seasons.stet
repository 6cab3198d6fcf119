// The season that's being played: its clock, its scores, and the record of those before it.
import ./countdown { Countdown }
import ./shares { Share }

// These are in seconds.
pub type Length = Int where 30 <= it <= 7200
pub const default_length = 1200
const warning_times = [120, 10]

const record_size = 10

type Points = Int where it >= 1

// The winners are in order of name, and each has `points`.
data Win { season: Int, winners: List<Text>, points: Points }

fn Win.describe(self) -> Text {
  verb = if @winners.size == 1 { "won" } else { "tied" }
  "Season {@season}: {@winners.join(", ")} {verb} with {@points.with_noun("point", "points")}."
}

pub type Season {
  pub readonly length: Length,
  pub readonly number: Int = 1,
  pub readonly seconds_left: Countdown,
  scores: Map<Text, Points> = Map(),
  record: List<Win> = [],  // newest first
}
  // Only the end of a season touches the record, and only that or an award touches a score.
  claim every method except [end] { @record == old @record and @number == old @number }
  claim every method except [end, award] { identical(@scores, old @scores) }

// The winners are exactly those with the most points.
spec fn is_won_by(season: Season, win: Win) -> Bool {
  win.season == season.number and win.winners.size > 0 and every player: Text {
    season.score(player) <= win.points
      and win.winners.has(player) == (season.score(player) == win.points)
  }
}

// The season has run this much longer, and the record is as it was.
pub spec fn goes_on(before: Season, after: Season, seconds: Int) -> Bool {
  after.number == before.number
    and after.length == before.length
    and after.seconds_left == before.seconds_left - seconds
    and after.record == before.record
}

// The next season has all its time, and nobody has points.
pub spec fn starts_afresh(before: Season, after: Season) -> Bool {
  after.number == before.number + 1
    and after.length == before.length
    and after.seconds_left == before.length
    and after.scores.is_empty()
}

pub fn Season.new(length: Length = default_length) -> Season {
  Season { length, seconds_left: length }
}

pub fn Season.describe(self) -> Text { "Season {@number} ends in {@seconds_left} s." }

pub fn Season.describe_record(self) -> Text {
  if @record.is_empty() { return "No season has been won yet." }
  @record.map(win => win.describe()).join("\n")
}

pub fn Season.score(self, player: Str) -> Int { @scores.get(player) else 0 }

pub fn Season.scorers(self) -> List<Text> { @scores.keys() }

pub fn Season.award(edit self, earned: [Share]) {
  claim every player: Text {
    @score(player) == (old self).score(player) + shares.earned_by(player, earned)
  }

  for at, share in earned {
    invariant every player: Text {
      @score(player) == (old self).score(player) + shares.earned_by(player, earned[..at])
    }

    if share.points > 0 {
      @scores[share.owner] = @score(share.owner).checked_add(share.points) else count_overflows()
    }
  }
}

// Counts off any second but the last. Returns the warning, if the thaw is now near.
pub fn Season.count_down(edit self) -> Text? {
  require @seconds_left > 1

  @seconds_left -= 1
  if warning_times.has(@seconds_left) { "The thaw comes in {@seconds_left} s." } else { none }
}

// Counts off the last second, and starts the next season. Returns the result to announce.
pub fn Season.end(edit self) -> Text {
  require @seconds_left == 1
  claim starts_afresh(old self, self)

  // A result never changes, and only leaves the record when ten newer ones are there.
  claim if old @scores.is_empty() {
    @record == old @record
  } else {
    @record.size == min(old @record.size + 1, 10)
      and is_won_by(old self, @record[0])
      and every at in 1..@record.size { @record[at] == (old @record)[at - 1] }
  }

  win = @win()
  announcement = win?.describe() else "Season {@number}: nobody scored."
  if win is some(newest) {
    @record.insert(0, newest)
    @record.truncate(record_size)
  }

  @number = @number.checked_add(1) else count_overflows()
  @seconds_left = @length
  @scores.clear()
  announcement
}

// This is none if nobody has scored.
fn Season.win(self) -> Win? {
  claim if result is some(win) { is_won_by(self, win) } else { @scores.is_empty() }

  most = try @scores.values().max()
  winners = @scores.filter((_, points) => points == most).keys().sorted()
  Win { season: @number, winners, points: most }
}

pub fn count_overflows() -> never { panic("nobody lives to see 2^63 points or seasons") }
