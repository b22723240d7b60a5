fn lineup_of(heights: Heights, repeats: Count = 1, recovery: Recovery = 1000) -> Lineup {
  Lineup { count: heights.size, heights, repeats, recovery }
}

test "each gap suits the later picture, even from the last back to the first" {
  expect closest(lineup_of([128, 1], repeats: 2), 100_000) == [100_000, 158_100, 233_246, 291_346]
  expect closest(lineup_of([1, 27], recovery: 500_000), 100_000) == [100_000, 168_719]
}

test "a show may end on the timer's last instant, and no later" {
  expect closest(lineup_of([1, 1]), latest_instant - 58_100).last() == latest_instant
  expect closest(lineup_of([1, 1]), latest_instant - 58_099) fails :outlasts_timer

  huge = Lineup { ..lineup_of([1], repeats: Int.max_value()), count: Int.max_value() }
  expect closest(huge, 100_000) fails :outlasts_timer
}
