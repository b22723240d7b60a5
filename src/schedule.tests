import random

fn rows_of(shots: [Shot]) -> List<Int> { shots.map(shot => Int(shot.row)) }

test "the bottom row leaves first, and a slow valve is triggered earlier" {
  plan = Timetable([1000, 4000], 1000, 2).schedule(Bitmap.drawn_by(2, 2, (_, _) => true))
  expect plan.skipped.is_empty()
  expect plan.fired == [
    Shot { lead: 21_578, valve: 1, row: 1 },
    Shot { lead: 21_278, valve: 0, row: 1 },
    Shot { lead: 20_593, valve: 1, row: 0 },
    Shot { lead: 20_293, valve: 0, row: 0 },
  ]
}

// The top two rows are 985 ticks apart, and this valve's drop may take 1,105 microseconds to leave.
test "a valve that recovers just in time fires, and one that's a microsecond slower doesn't" {
  picture = Bitmap.drawn_by(1, 2, (_, _) => true)
  expect rows_of(Timetable([1000], 8745, 2).schedule(picture).fired) == [1, 0]

  late = Timetable([1000], 8746, 2).schedule(picture)
  expect rows_of(late.fired) == [1] and rows_of(late.skipped) == [0]
}

test "a blank picture has nothing to fire or to skip" {
  plan = Timetable([1000], 1000, 128).schedule(Bitmap.drawn_by(1, 128, (_, _) => false))
  expect plan == Schedule { fired: [], skipped: [] }
}

// The plain version uses floats and none of the real code's timing.
fn plain_lead(row: Int, lag: Int) -> Int {
  seconds = (2.0 * (0.2 + 0.02 * F64(row)) / 9.81).sqrt()
  (((seconds * 1e6).floor() + F64(lag)) / 10.0).round().to_int() else panic("the lead is finite")
}

fn plain_is_ready(earlier_lead: Int, lead: Int, lag: Int, recovery: Int) -> Bool {
  (earlier_lead - lead) * 10 >= lag + 105 + recovery
}

fn plain_schedule(picture: Bitmap, lags: [MeasuredLag], recovery: Int) -> Schedule {
  var fired = List<Shot>(), skipped = List<Shot>()
  for valve, lag in lags {
    var previous: Int? = none
    for row in reverse 0..picture.height {
      if not picture.is_lit(valve, row) { continue }
      lead = plain_lead(row, lag)
      shot = Shot { lead: u32(lead), valve: u16(valve), row: u8(row) }
      if previous is some(earlier) and not plain_is_ready(earlier, lead, lag, recovery) {
        skipped.push(shot)
      } else {
        fired.push(shot)
        previous = lead
      }
    }
  }

  Schedule { fired: in_time_order(fired), skipped: in_time_order(skipped) }
}

fn in_time_order(shots: [Shot]) -> List<Shot> {
  shots.sorted_by(shot => (-Int(shot.lead), shot.row, shot.valve))
}

test "matches the plain version" (seed: u32, height: Height, recovery: Recovery) {
  var rng = random.new(seed)
  lags = List.filled_by<MeasuredLag>(1 + rng.below(12), _ => rng.between(945, 4055))
  density = rng.float()
  picture = Bitmap.drawn_by(lags.size, height, (_, _) => rng.chance(density))
  rating = each(recovery, recovery % 5000)
  expect Timetable(lags, rating, height).schedule(picture) == plain_schedule(picture, lags, rating)
}

test "no other choice of pixels would release more drops" (pattern: u8, lag: MeasuredLag) {
  recovery = each(1000, 4000, 9000)
  picture = Bitmap.drawn_by(1, 128, (_, row) => row >= 120 and (pattern >> (row - 120)) & 1 == 1)
  var most = 0
  for choice in 0..256 {
    if choice & ~Int(pattern) != 0 { continue }
    rows = [7, 6, 5, 4, 3, 2, 1, 0].filter(bit => (choice >> bit) & 1 == 1)
    leads = rows.map(bit => plain_lead(120 + bit, lag))
    if every i in 1..leads.size { plain_is_ready(leads[i - 1], leads[i], lag, recovery) } {
      most = max(most, leads.size)
    }
  }

  expect Timetable([lag], recovery, 128).schedule(picture).fired.size == most
}
