// The season that's being played.
import ./sea { Countdown }

// These are in seconds.
pub type Length = Int where 30 <= it <= 7200
pub const default_length = 1200
const warning_times = [120, 10]

pub type Season {
  pub readonly length: Length,
  pub readonly number: Int = 1,
  pub readonly seconds_left: Countdown,
}

pub fn Season.new(length: Length = default_length) -> Season {
  Season { length, seconds_left: length }
}

pub fn Season.describe(self) -> Text { "Season {@number} ends in {@seconds_left} s." }

// Counts off any second but the last. Returns the warning, if the thaw is now near.
pub fn Season.count_down(edit self) -> Text? {
  require @seconds_left > 1

  @seconds_left -= 1
  if warning_times.has(@seconds_left) { "The thaw comes in {@seconds_left} s." } else { none }
}

// Counts off the last second, and starts the next season.
pub fn Season.end(edit self) {
  require @seconds_left == 1

  @number = @number.checked_add(1) else count_overflows()
  @seconds_left = @length
}

pub fn count_overflows() -> never { panic("nobody lives to see 2^63 seasons") }
