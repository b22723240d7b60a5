import random
import ./simulator { Curtain }
import ./snapshot

// Judges by the photo and the report alone. The simulator panics if a valve is fired too soon.
fn expect_faithful(picture: Bitmap, curtain: Curtain, skipped: [Shot]) {
  var counts = List.filled(picture.width * picture.height, 0)
  for speck in curtain.photo {
    row = ((speck.depth - 200.0) / 20.0).round().to_int() else panic("a depth is finite")
    expect (speck.depth - F64(200 + 20 * row)).abs() <= 1.0
    counts[row * picture.width + speck.valve] += 1
  }

  for shot in skipped { counts[Int(shot.row) * picture.width + shot.valve] += 1 }
  for at, count in counts {
    expect count == Int(picture.is_lit(at % picture.width, at / picture.width))
  }
}

test "one picture after another forms in the air" (seed: u64, recovery: Recovery, late: Instant) {
  var rng = random.new(seed)
  rating = each(recovery, recovery % 5000)
  var curtain = Curtain(8, rating, seed)
  var firmware = with Controller = edit curtain { Firmware.calibrate(8, rating) }
  for height in [128, 128, 1, 1 + rng.below(128)] {
    density = random_density(edit rng)
    picture = Bitmap.drawn_by(rng.between(7, 8), height, (_, _) => rng.chance(density))
    instant = max(earliest_instant(height), if rng.chance(0.5) { late } else { 0 })
    plan = with Controller = edit curtain { firmware.play(picture, instant, ends_timer: true) }
    expect_faithful(picture, curtain, plan.skipped)
  }
}

test "pictures that share a timer form in the air, however close" (seed: u64, recovery: Recovery) {
  var rng = random.new(seed)
  rating = each(recovery, 0, 200_000, 200_001, rig.max_recovery)
  var curtain = Curtain(8, rating, seed)
  var firmware = with Controller = edit curtain { Firmware.calibrate(8, rating) }
  for at, height in [1, 128, 1, 1, 128, 128, 1 + rng.below(128), 1 + rng.below(128)] {
    // A top row is the hardest to follow, and a slow valve only fires it if nothing else is lit.
    density = if rng.chance(0.5) { 0.0 } else { random_density(edit rng) }
    edge = if at % 2 == 0 { 0 } else { height - 1 }
    picture =
      Bitmap.drawn_by(rng.between(7, 8), height, (_, row) => row == edge or rng.chance(density))
    instant = earliest_after(firmware.previous, height, rating)
    plan = with Controller = edit curtain {
      firmware.play(picture, instant, ends_timer: at % 4 == 3)
    }

    expect_faithful(picture, curtain, plan.skipped)
    expect plan == Timetable(firmware.lags[..picture.width], rating, height).schedule(picture)
  }
}

test least_gap {
  1, 1000      => 58_100
  128, 1000    => 75_146
  128, 200_000 => 75_146
  128, 200_001 => 75_147
  1, 500_000   => 58_100
  27, 500_000  => 68_719
}

fn random_density(edit rng: random.Rng) -> F64 {
  if rng.chance(0.5) { 1.0 } else { rng.float() }
}

// Plays the shots on a new curtain, and returns the worst error.
fn error_of(shots: [Shot]) -> F64? {
  var curtain = Curtain(20, 0, 1)
  with Controller = edit curtain { send_to_controller(shots, 100_000) }
  snapshot.worst_error(curtain.photo, shots)
}

test "the simulation shows what goes wrong without the allowance for gravity or for lag" {
  // Rows at even intervals are right at the top and the bottom, and rows apart in between.
  even = [(74_990, 127), (47_500, 63), (20_440, 0)].map(((lead, row)) => {
    Shot { lead: u32(lead), valve: 0, row: u8(row) }
  })

  expect error_of(even) is some(error) and error > 300.0

  average_lags = List.filled<MeasuredLag>(20, 2500)
  bottom_row = Bitmap.drawn_by(20, 128, (_, row) => row == 127)
  uncalibrated = Timetable(average_lags, 0, 128).schedule(bottom_row)
  expect error_of(uncalibrated.fired) is some(error) and error > 5.0
}
