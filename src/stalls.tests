// When a client stalls, if it's sent this much and takes this much in each second of an hour.
fn second_of_stall(sent: Int, taken: Int) -> Int? {
  var watch = WatchState(), output = Output {}
  for second in 1..=3600 {
    output = Output { written: output.written + sent, waiting: output.waiting + sent - taken }
    watch.observe_between_writes(output)
    watch.observe_after_second(output)
    if watch.has_stalled() { return second }
  }

  none
}

test second_of_stall {
  0, 0    => none
  50, 50  => none
  2000, 1 => none
  1, 0    => 61
  2000, 0 => 61
}
