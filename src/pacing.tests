fn lineup_of(heights: Heights, repeats: Count = 1, recovery: Recovery = 1000) -> Lineup {
  Lineup { count: heights.size, heights, repeats, recovery }
}

test "each gap suits the later picture, even from the last back to the first" {
  expect closest(lineup_of([128, 1], repeats: 2), 100_000) == [100_000, 158_100, 233_246, 291_346]
  expect closest(lineup_of([1, 27], recovery: 500_000), 100_000) == [100_000, 168_719]
}

test "a show may end on the timer's last instant, and no later" {
  expect closest(lineup_of([1, 1]), latest_instant - 58_100).last() == latest_instant
  expect closest(lineup_of([1, 1]), latest_instant - 58_099) fails :outlasts_timer

  huge = Lineup { ..lineup_of([1], repeats: Int.max_value()), count: Int.max_value() }
  expect closest(huge, 100_000) fails :outlasts_timer
}

test "an even gap has to suit the first picture only if that's played again" {
  expect evenly(lineup_of([128, 1]), 100_000, 58_100) == [100_000, 158_100]
  expect evenly(lineup_of([128, 1]), 100_000, 58_099) fails :gap_too_short(58_100, false)
  expect evenly(lineup_of([128, 1], repeats: 2), 100_000, 75_145) fails :gap_too_short(
    75_146,
    false,
  )
  expect evenly(lineup_of([1, 100, 128, 1]), 100_000, 0) fails :gap_too_short(75_146, false)
  expect evenly(Lineup { ..lineup_of([128]), count: 2 }, 100_000, 0) fails :gap_too_short(
    75_146,
    false,
  )
}

test "one picture has no gaps" {
  expect evenly(lineup_of([128]), latest_instant, each(0, Int.max_value())) == [latest_instant]
}

test "even gaps may end on the timer's last instant, and no later" {
  expect evenly(lineup_of([1, 1, 1]), latest_instant - 200_000, 100_000).last() == latest_instant
  expect evenly(lineup_of([1, 1, 1]), latest_instant - 199_999, 100_000) fails :outlasts_timer

  huge = Lineup { ..lineup_of([1], repeats: Int.max_value()), count: Int.max_value() }
  expect evenly(huge, 100_000, each(58_100, Int.max_value())) fails :outlasts_timer
  expect evenly(huge, 100_000, 0) fails :gap_too_short(58_100, true)
}

test "each cue has to suit its own picture, and the first that doesn't is named" {
  lineup = lineup_of([1, 128], repeats: 2)
  check_cues(lineup, [20_598, 95_744, 153_844, 228_990])
  expect check_cues(lineup, [20_597, 95_744, 153_844, 0]) fails :early_cue(1, 20_598, false)
  expect check_cues(lineup, [20_598, 95_743, 153_844, 0]) fails :early_cue(2, 95_744, false)
  expect check_cues(lineup, [20_598, 95_744, 95_744, 0]) fails :early_cue(3, 153_844, false)
  expect check_cues(lineup, [20_598, 95_744, 153_844, 0]) fails :early_cue(4, 228_990, false)
}

// Follows a refusal's advice, and puts each later picture as early as it can be.
fn retimed(lineup: Lineup, cues: [Instant], picture: Int, earliest: Int) -> List<Int> {
  var times = cues[..picture - 1].map(cue => Int(cue)) + [earliest]
  for index in picture..cues.size {
    times.push(times[index - 1] + firmware.least_gap(lineup.height(index), lineup.recovery))
  }

  times
}

test "a refusal names a cue that can be played, or else says that the show outlasts the timer" (
  first_height: Height,
  other_heights: List<Height>,
  recovery: Recovery,
  position: u8,
) {
  lineup = lineup_of([first_height] + other_heights, repeats: each(2, 3), recovery: recovery)
  packed = closest(lineup, 100_000)
  early = 1 + Int(position) % (packed.size - 1)

  // The cues before the early one leave the rest this many ticks to spare.
  spare = each(-50_000, -1, 0, 1, 50_000)
  shift = latest_instant - packed[packed.size - 1] - spare
  cues = List.filled_by<Instant>(packed.size, at => packed[min(at, early - 1)] + shift)
  check_cues(lineup, cues) catch problem {
    :early_cue(picture, earliest, _) = problem else panic("a cue is early")
    advised = retimed(lineup, cues, picture, earliest).filter_map(time => Instant.of(time))
    expect "{problem}".contains("outlasts") == (advised.size < cues.size)
    if advised.size == cues.size { check_cues(lineup, advised) }
    return
  }

  panic("two pictures share an instant")
}
