// Plays a season to its end, in which these shares are earned. Returns its result.
fn Season.play(edit self, earned: [(Str, Int)]) -> Text {
  @award(earned.map(((owner, points)) => Share { owner, points }))
  while @seconds_left > 1 { _ = @count_down() }
  @end()
}

test "the winners are those with the most points in that season" {
  var season = Season(30)
  expect season.play([("bo", 20), ("ann", 13), ("ann", 17)]) == "Season 1: ann won with 30 points."
  expect season.play([("cy", 5), ("di", 4), ("ann", 5), ("bo", 5)])
    == "Season 2: ann, bo, cy tied with 5 points."
  expect season.play([("bo", 1), ("ann", 0)]) == "Season 3: bo won with 1 point."
  expect season.play([]) == "Season 4: nobody scored."
  expect season.play([("ann", 0)]) == "Season 5: nobody scored."
  expect season.play([("ann", 1200)]) == "Season 6: ann won with 1,200 points."
}

test "the record has the last ten seasons in which someone scored, newest first" {
  var season = Season(30)
  for number in 1..=12 {
    _ = season.play([("ann", if number == 7 { 0 } else { 10 * number })])
  }

  expect season.describe_record()
    == [12, 11, 10, 9, 8, 6, 5, 4, 3, 2]
      .map(number => "Season {number}: ann won with {10 * number} points.")
      .join("\n")
}
