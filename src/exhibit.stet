// Wires the firmware to a simulated curtain, and plays pictures on it. It prints nothing.
import io
import ./bitmap { Bitmap, Width }
import ./firmware { Firmware, Instant }
import ./instants { Instants }
import ./pacing { Count }
import ./rig { Controller, Recovery }
import ./schedule { Schedule }
import ./simulator { Curtain, Speck }
import ./snapshot { Snapshot }
import ./timing { MeasuredLag }

pub type Exhibit { pub readonly firmware: Firmware, curtain: Curtain }
  // The curtain holds the firmware to the recovery time that it was given.
  claim @curtain.recovery == @firmware.recovery

// What the firmware did for one picture, and how far off its worst drop was, in millimeters.
pub data Outcome { instant: Instant, plan: Schedule, worst_error: F64 }

// All that can be printed about the picture that has just been played.
pub type Played {
  pub readonly number: Int,  // counted from 1
  pub readonly picture: read Bitmap,
  pub readonly instant: Instant,
  pub readonly plan: read Schedule,
  pub readonly lags: [MeasuredLag],
  pub readonly photo: [Speck],
  pub readonly worst_error: F64,
}
  claim @plan.accounts_for(@picture), snapshot.is_faithful(@photo, @plan.fired)

pub fn Played.snapshot(self) -> Snapshot {
  claim result.shows(@picture, @plan.fired)

  prove every i, shot in @plan.fired { snapshot.is_nearest(@photo[i], shot.row) } by {
    snapshot.near_is_nearest(@photo[i], shot.row)
  }

  Snapshot(@photo, @picture.width, @picture.height)
}

// Builds the seed's curtain, and calibrates its valves.
pub fn Exhibit.new(valves: Width, recovery: Recovery, seed: u64) -> Exhibit {
  claim if succeeds {
    result.firmware.lags.size == valves
      and result.firmware.recovery == recovery
      and result.firmware.previous is none
  }

  var curtain = Curtain(valves, recovery, seed)
  calibrated = with Controller = edit curtain { Firmware.calibrate(valves, recovery) }
  Exhibit { firmware: calibrated, curtain }
}

fn Exhibit.play(edit self, picture: Bitmap, instant: Instant, ends_timer: Bool) -> Outcome {
  // The result is just what `Firmware.play` claims to have sent to the controller.
  claim Firmware.play.calls.size == 1
  claim last Firmware.play(_, _, flashed) returned plan
    and result.plan == plan
    and result.instant == flashed
  claim result.plan.accounts_for(picture)

  // The photo has passed its check, against the schedule that was played.
  claim snapshot.is_faithful(@curtain.photo, result.plan.fired)

  claim @firmware.lags == old @firmware.lags, @firmware.recovery == old @firmware.recovery
  claim if ends_timer { @firmware.previous is none } else { @firmware.previous == instant }

  // allow(slow-guard): checking the instant takes one square root for each picture.
  plan = with Controller = edit @curtain { @firmware.play(picture, instant, ends_timer) }
  worst_error = snapshot.checked_error(@curtain.photo, plan.fired)
  Outcome { instant, plan, worst_error }
}

// Plays a series of `count` pictures, and hands each to `print`. A show goes round the series until
// it has had each instant.
pub fn Exhibit.play_each(
  edit self,
  chosen: Instants,
  count: Count,
  picture_at: fn(Int) -> Bitmap,
  print: fn(Played) fails io.Error,
) {
  require @firmware.previous is none
  claim if succeeds { @firmware.previous is none }

  total = if chosen is :show(instants) { instants.size } else { count }
  for index in 0..total {
    invariant Exhibit.play.calls.size == index
    invariant Firmware.play.calls.size == index
    invariant if chosen is :show(instants) and 0 < index < total {
      @firmware.previous == instants[index - 1]
    } else {
      @firmware.previous is none
    }

    (instant, ends_timer) = match chosen {
      :apart(instant) => (instant, true)
      :show(instants) => (instants[index], index == total - 1)
    }

    picture = picture_at(index % count)
    outcome = @play(picture, instant, ends_timer)
    print(Played {
      number: index + 1,
      picture,
      instant,
      plan: outcome.plan,
      lags: @firmware.lags,
      photo: @curtain.photo,
      worst_error: outcome.worst_error,
    })
  }
}
