// These come from t = sqrt(2 d / g), on a calculator.
test fall_micros {
  0    => 0
  200  => 201_927
  1000 => 451_523
  3000 => 782_061
}

test lead_ticks {
  0, 1000  => 20_293
  0, 4000  => 20_593
  40, 2500 => 45_402
}

test busy_ticks {
  1000, 0    => 111
  2495, 1000 => 360
  2496, 1000 => 361
}

test "lower rows leave earlier, and closer together" {
  gaps = List.filled_by(rig.max_rows - 1, row => {
    Int(lead_ticks(u8(row + 1), 2000)) - lead_ticks(u8(row), 2000)
  })

  expect gaps.all(gap => gap > 0)
  expect gaps.first() == 985 and gaps.last() == 273
}
