// How the swell, the seals and the seasons are timed.

// The seconds until something that hasn't happened yet.
pub type Countdown = Int where it >= 1
