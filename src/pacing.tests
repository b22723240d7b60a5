fn lineup_of(heights: Heights, repeats: Count = 1, recovery: Recovery = 1000) -> Lineup {
  Lineup { count: heights.size, heights, repeats, recovery }
}

test "each gap suits the later picture, even from the last back to the first" {
  expect closest(lineup_of([128, 1], repeats: 2), 100_000) == [100_000, 158_100, 233_246, 291_346]
  expect closest(lineup_of([1, 27], recovery: 500_000), 100_000) == [100_000, 168_719]
}

test "a show may end on the timer's last instant, and no later" {
  expect closest(lineup_of([1, 1]), latest_instant - 58_100).last() == latest_instant
  expect closest(lineup_of([1, 1]), latest_instant - 58_099) fails :outlasts_timer

  huge = Lineup { ..lineup_of([1], repeats: Int.max_value()), count: Int.max_value() }
  expect closest(huge, 100_000) fails :outlasts_timer
}

test "an even gap has to suit the first picture only if that's played again" {
  expect evenly(lineup_of([128, 1]), 100_000, 58_100) == [100_000, 158_100]
  expect evenly(lineup_of([128, 1]), 100_000, 58_099) fails :gap_too_short(58_100, false)
  expect evenly(lineup_of([128, 1], repeats: 2), 100_000, 75_145) fails :gap_too_short(
    75_146,
    false,
  )
  expect evenly(lineup_of([1, 100, 128, 1]), 100_000, 0) fails :gap_too_short(75_146, false)
  expect evenly(Lineup { ..lineup_of([128]), count: 2 }, 100_000, 0) fails :gap_too_short(
    75_146,
    false,
  )
}

test "one picture has no gaps" {
  expect evenly(lineup_of([128]), latest_instant, each(0, Int.max_value())) == [latest_instant]
}

test "even gaps may end on the timer's last instant, and no later" {
  expect evenly(lineup_of([1, 1, 1]), latest_instant - 200_000, 100_000).last() == latest_instant
  expect evenly(lineup_of([1, 1, 1]), latest_instant - 199_999, 100_000) fails :outlasts_timer

  huge = Lineup { ..lineup_of([1], repeats: Int.max_value()), count: Int.max_value() }
  expect evenly(huge, 100_000, each(58_100, Int.max_value())) fails :outlasts_timer
  expect evenly(huge, 100_000, 0) fails :gap_too_short(58_100, true)
}

test "each cue has to suit its own picture, and the first that doesn't is named" {
  lineup = lineup_of([1, 128], repeats: 2)
  check_cues(lineup, [20_598, 95_744, 153_844, 228_990])
  expect check_cues(lineup, [20_597, 95_744, 153_844, 0]) fails :early_cue(1, 20_598)
  expect check_cues(lineup, [20_598, 95_743, 153_844, 0]) fails :early_cue(2, 95_744)
  expect check_cues(lineup, [20_598, 95_744, 95_744, 0]) fails :early_cue(3, 153_844)
  expect check_cues(lineup, [20_598, 95_744, 153_844, 0]) fails :early_cue(4, 228_990)
}
