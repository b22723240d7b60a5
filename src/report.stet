// Words what the technician is told.
import ./rig
import ./schedule { Schedule, Shot }
import ./skip_list
import ./timing { MeasuredLag }

fn milliseconds(micros: Size) -> Text { "{micros / 1000}.{(micros % 1000).zero_pad(3)}" }

pub fn calibration(lags: [MeasuredLag]) -> Text {
  (some(shortest), some(longest)) = (lags.min(), lags.max()) else panic("there's a valve")
  valves = lags.size.with_noun("valve", "valves")
  "Calibrated {valves}, with lags from {milliseconds(shortest)} to {milliseconds(longest)} ms.\n"
}

// Lists the triggers in the order that they're sent, with their times on the timer.
pub fn triggers(shots: [Shot], lags: [MeasuredLag], instant: Int) -> Text {
  var text = "   time ms  valve  row  lag ms\n"
  for shot in shots {
    time = milliseconds((instant - shot.lead) * rig.tick_micros).pad_start(10)
    valve = "{shot.valve}".pad_start(6)
    row = "{shot.row}".pad_start(4)
    text.add("{time} {valve} {row} {milliseconds(lags[shot.valve]).pad_start(7)}\n")
  }

  text
}

// Says how many drops fell and how accurately, and lists every skipped pixel.
pub fn outcome(plan: Schedule, worst_error: F64) -> Text {
  claim result.starts_with("Released {plan.fired.size.with_noun("drop", "drops")}. ")
  claim skip_list.ends_with_list(result, plan.skipped)

  var text = "Released {plan.fired.size.with_noun("drop", "drops")}. "
  text.add("Worst error {worst_error.to_fixed(2)} mm, of {rig.tolerance} mm allowed.\n")
  text + skip_list.text(plan.skipped)
}

// Sums up a show, whose last picture was whole at this tick.
pub fn totals(pictures: Int, drops: Int, skips: Int, last_instant: Int) -> Text {
  counts = "{drops.with_noun("drop", "drops")}, {skips.with_noun("pixel", "pixels")} skipped"
  empty = rig.duration(last_instant + timing.drain_ticks)
  "Show of {pictures.with_noun("picture", "pictures")}: {counts}. The curtain is empty at {empty}.\n"
}

test "skipped pixels are listed by row, with neighbors as ranges" {
  skipped = [(9, 4), (2, 7), (0, 7), (5, 7), (1, 7), (8, 7), (7, 7)].map(((valve, row)) => {
    Shot { lead: 0, valve: u16(valve), row: u8(row) }
  })

  expect outcome(Schedule { fired: [], skipped }, 0.0).lines() == [
    "Released 0 drops. Worst error 0.00 mm, of 1 mm allowed.",
    "Skipped 7 pixels while valves recovered:",
    "  row 4: column 9",
    "  row 7: columns 0-2 5 7-8",
  ]
}
