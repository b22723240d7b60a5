// Decides which valve to trigger when, working backwards from the instant.
//
// The time of a pixel's trigger depends on its row and its valve, but not on the picture. So a
// Timetable sorts the triggers of all pixels once, and scheduling a picture is one pass over them.
import ./bitmap { Bitmap, Height, Width }
import ./rig { Recovery, Row, Valve }
import ./timing { MeasuredLag }

// The trigger for one pixel, `lead` ticks before the instant.
pub data Shot { lead: u32, valve: Valve, row: Row }

// Both lists are in order of time, so each valve's bottom row comes first.
pub data Schedule { fired: List<Shot>, skipped: List<Shot> }

// Serves every picture of one size.
pub type Timetable {
  pub readonly width: Width,
  pub readonly height: Height,
  shots: List<Shot>,
  busy_ticks: List<u32>,
}

// There's a lag for each column.
pub fn Timetable.new(lags: [MeasuredLag], recovery: Recovery, height: Height) -> Timetable {
  require 1 <= lags.size <= rig.max_valves

  var shots = List<Shot>()
  for row in 0..height {
    for valve, lag in lags {
      shots.push(Shot { lead: timing.lead_ticks(u8(row), lag), valve: u16(valve), row: u8(row) })
    }
  }

  shots.sort_by_int(shot => -Int(shot.lead))
  busy_ticks = lags.map(lag => timing.busy_ticks(lag, recovery))
  Timetable { width: lags.size, height, shots, busy_ticks }
}

pub fn Timetable.fits(self, picture: Bitmap) -> Bool {
  picture.width == @width and picture.height == @height
}

// Fires each lit pixel whose valve is ready. Taking the earliest each time skips as few as
// possible.
pub fn Timetable.schedule(self, picture: Bitmap) -> Schedule {
  require @fits(picture)

  var fired = List<Shot>(), skipped = List<Shot>()

  // The longest lead at which each valve may next be triggered.
  var ready = List.filled(@width, Int.max_value())
  for shot in @shots {
    if not picture.is_lit(shot.valve, shot.row) { continue }
    if shot.lead <= ready[shot.valve] {
      fired.push(shot)
      ready[shot.valve] = Int(shot.lead) - @busy_ticks[shot.valve]
    } else {
      skipped.push(shot)
    }
  }

  Schedule { fired, skipped }
}
