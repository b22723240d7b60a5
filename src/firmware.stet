// The controller's program: calibrates the valves once, and then shows one picture after another.
import ./bitmap { Bitmap, Height, Width }
import ./calibration
import ./rig { Controller, Recovery }
import ./schedule { Schedule, Shot, Timetable }
import ./timing { MeasuredLag, settle_ticks }

// The timer mustn't overflow while the curtain settles.
pub const latest_instant = 0xffff_ffff - settle_ticks

// The tick at which the picture is whole.
pub type Instant = Int where 0 <= it <= latest_instant

// Allows for the slowest valve that calibration would accept, so it's known before any water falls.
pub fn earliest_instant(height: Height) -> Int {
  timing.lead_ticks(u8(height - 1), rig.max_lag + timing.lag_error)
}

pub type Firmware {
  pub readonly lags: List<MeasuredLag>,
  recovery: Recovery,

  // For the latest picture's size, which the next one usually shares.
  timetable: Timetable,
}

pub fn Firmware.calibrate(valves: Width, recovery: Recovery) -> Firmware {
  lags = calibration.measure_lags(valves)
  Firmware { timetable: Timetable(lags, recovery, 1), lags, recovery }
}

// Shows the picture on the leftmost valves, and leaves the curtain settled.
pub fn Firmware.show(edit self, picture: Bitmap, instant: Instant) -> Schedule {
  require picture.width <= @lags.size, instant >= earliest_instant(picture.height)

  if not @timetable.fits(picture) {
    @timetable = Timetable(@lags[..picture.width], @recovery, picture.height)
  }

  plan = @timetable.schedule(picture)
  play(plan.fired, instant)
  plan
}

fn play(shots: [Shot], instant: Instant) {
  Controller.restart_timer()
  for shot in shots { Controller.fire(shot.valve, u32(instant - shot.lead)) }
  Controller.flash(u32(instant))
  Controller.wait_until(u32(instant + settle_ticks))
}
