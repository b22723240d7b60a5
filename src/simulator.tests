import sim
import tasks

fn curtain_with_lag(lag: Lag) -> Curtain {
  Curtain { solenoids: [Solenoid { lag, jitter_counter: 1 }], recovery: 1000 }
}

// Fires a valve whose lag is 2 ms, and again at this tick.
fn fire_twice(tick: Tick, restart_between: Bool) {
  var curtain = curtain_with_lag(2000)
  curtain.fire(0, 0)
  if restart_between { curtain.restart_timer() }
  curtain.fire(0, tick)
}

test "a drop is in the air from when it leaves until it reaches the pool" {
  var curtain = curtain_with_lag(2000)
  curtain.fire(0, 0)
  curtain.flash(190)
  expect curtain.photo.is_empty()

  // Half a second's fall is 1,226.25 mm, and the jitter is worth a quarter of a millimeter.
  curtain.flash(50_200)
  expect curtain.photo.size == 1 and (curtain.photo[0].depth - 1226.25).abs() < 0.25

  curtain.restart_timer()
  curtain.flash(28_100)
  expect curtain.photo.size == 1
  curtain.flash(28_300)
  expect curtain.photo.is_empty()
}

test "a flash forgets the drops that have landed, but not their valves" {
  var curtain = curtain_with_lag(2000)
  for second in 1..=3 {
    curtain.fire(0, u32(second * 100_000))
    curtain.flash(u32(second * 100_000 + 50_000))
    expect curtain.drops.size == 1 and curtain.photo.size == 1
  }

  curtain.flash(400_000)
  expect curtain.drops.is_empty() and curtain.beam_capture(0) is not none

  // This would be too soon, if the valve's latest drop were still dated by the old timer.
  curtain.restart_timer()
  curtain.fire(0, 0)
}

// A fall of 50 mm takes 100,964 microseconds.
test "the beam captures a drop once it has crossed, until the timer restarts" {
  var curtain = curtain_with_lag(2000)
  expect curtain.beam_capture(0) is none
  curtain.fire(0, 0)
  curtain.wait_until(10_290)
  expect curtain.beam_capture(0) is none
  curtain.wait_until(10_310)
  expect curtain.beam_capture(0) is some(tick) and 10_291 <= tick <= 10_301
  curtain.restart_timer()
  expect curtain.beam_capture(0) is none
}

test "firing a valve that hasn't recovered is caught, even across a restart of the timer" {
  restart_between = each(false, true)
  fire_twice(305, restart_between)
  sim.allow_panics(1)
  expect tasks.isolated(() => fire_twice(each(0, 294), restart_between)) fails _
}

// Fires a valve whose lag is 2 ms twice, restarts the timer, and fires it again at this tick.
fn fire_across_restart(tick: Tick) {
  var curtain = Curtain { ..curtain_with_lag(2000), recovery: rig.max_recovery }
  curtain.fire(0, 0)
  curtain.fire(0, 60_000)
  curtain.wait_until(100_000)
  curtain.restart_timer()
  curtain.fire(0, tick)
}

test "a restart remembers a valve's latest drop, though an earlier one has landed" {
  fire_across_restart(10_205)
  sim.allow_panics(1)
  expect tasks.isolated(() => fire_across_restart(10_194)) fails _
}

test "a tick that has passed is caught" {
  sim.allow_panics(1)
  expect tasks.isolated(() => {
    var curtain = curtain_with_lag(2000)
    curtain.wait_until(10)
    curtain.fire(0, 9)
  }) fails _
}

test "valves differ, within the datasheet's range" (seed: u64) {
  lags = Curtain(50, 1000, seed).solenoids.map(solenoid => solenoid.lag)
  expect lags.all(lag => 1000 <= lag <= 4000) and lags.any(lag => lag != lags[0])
}

// A saved trigger list only suits the lags that it was made for, so these must never change.
test "each seed keeps its valves' true lags, however many valves there are" {
  (seed, first_lags, total) = each(
    (0, [2804, 3244, 1309, 2250, 3199], 163_547_676),
    (1, [3109, 2561, 2722, 2174, 3092], 163_624_222),
    (7, [3102, 1836, 3519, 3944, 3973], 163_699_908),
    (4_294_967_298, [2529, 1933, 3673, 2082, 3931], 163_863_440),
  )

  narrow = Curtain(5, 0, u64(seed))
  widest = Curtain(rig.max_valves, 0, u64(seed))
  for valve, lag in first_lags {
    expect narrow.true_lag(u16(valve)) == lag and widest.true_lag(u16(valve)) == lag
  }

  expect widest.solenoids.sum(solenoid => Int(solenoid.lag)) == total
}

// Calibration measures the jitter along with the lag, so a seed's triggers depend on these too.
test "each seed keeps its valves' jitter" {
  (seed, jitters) = each(
    (0, [[14, 2, 33, -12], [-19, 39, -38, -18]]),
    (1, [[50, -9, -13, -23], [-26, -39, 9, -12]]),
    (7, [[44, -31, -9, -40], [41, -19, -29, -38]]),
    (4_294_967_298, [[-16, 35, 36, -43], [-50, -47, -16, 21]]),
  )

  var curtain = Curtain(2, 0, u64(seed))
  for valve, edit solenoid in curtain.solenoids {
    expect List.filled_by(4, _ => solenoid.next_jitter()) == jitters[valve]
  }
}

// A gentler simulation would let a careless firmware through.
test "lags and jitter reach both ends of the datasheet's ranges, and go no further" {
  lags = Curtain(30_000, 0, 1).solenoids.map(solenoid => solenoid.lag)
  expect lags.min() == 1000 and lags.max() == 4000

  var curtain = curtain_with_lag(2000)
  for shot in 0..2000 { curtain.fire(0, u32(shot * 1000)) }
  delays = List.filled_by(2000, shot => curtain.drops[shot].released - shot * 10_000)
  expect delays.min() == 1950 and delays.max() == 2050
}

// Otherwise calibration would be off by the same amount for every valve, or for every seed.
test "each valve of each seed has its own jitter" {
  var sequences = Set<List<Int>>()
  for seed in 0..10 {
    var curtain = Curtain(100, 0, u64(seed))
    for edit solenoid in curtain.solenoids {
      sequences.add(List.filled_by(8, _ => solenoid.next_jitter()))
    }
  }

  expect sequences.size == 1000
}
