// The controller's program: calibrates the valves once, and then plays one picture after another.
import ./bitmap { Bitmap, Height, Width }
import ./calibration
import ./rig { Controller, Recovery }
import ./schedule { Schedule, Shot, Timetable }
import ./timing { MeasuredLag, settle_ticks }

// The timer mustn't overflow while the curtain settles.
pub const latest_instant = 0xffff_ffff - settle_ticks

// The tick at which the picture is whole.
pub type Instant = Int where 0 <= it <= latest_instant

// Allows for the slowest valve that calibration would accept, so it's known before any water falls.
pub fn earliest_instant(height: Height) -> Int {
  timing.lead_ticks(u8(height - 1), rig.max_lag + timing.lag_error)
}

// Returns how many ticks a picture's instant has to follow the one before by, on the same timer.
// That picture must have landed by this one's instant, and its valves must have recovered by this
// one's first trigger.
pub fn least_gap(height: Height, recovery: Recovery) -> Int {
  spec needed = max(581_000, earliest_instant(height) * 10 + max(recovery - 200_000, 0))
  claim (result - 1) * 10 < needed <= result * 10

  max(timing.drain_ticks, earliest_instant(height) + timing.overrun_ticks(recovery))
}

// Returns the earliest instant for a picture that follows this one, or is the first on its timer.
pub fn earliest_after(previous: Instant?, height: Height, recovery: Recovery) -> Int {
  if previous is some(instant) {
    instant + least_gap(height, recovery)
  } else {
    earliest_instant(height)
  }
}

pub type Firmware {
  pub readonly lags: List<MeasuredLag>,
  pub readonly recovery: Recovery,

  // The latest instant, if the next picture is to share its timer. Otherwise the curtain has
  // settled.
  pub readonly previous: Instant? = none,

  // The valve and the tick of each trigger since the curtain last settled.
  unsettled: ProofOnly<List<(rig.Valve, Int)>> = proof_only([]),

  // For the latest picture's size, which the next one usually shares.
  timetable: Timetable,
}
  claim @timetable.lags.is_prefix_of(@lags), @timetable.recovery == @recovery

  // However slow it was, each of those drops left over 201.4 ms before the latest instant.
  claim every (valve, tick) in @unsettled {
    valve < @lags.size
      and @previous is some(instant)
      and (instant - tick) * 10 - timing.longest_delay(@lags[valve]) > 201_400
  }

pub fn Firmware.calibrate(valves: Width, recovery: Recovery) -> Firmware {
  claim if succeeds {
    result.recovery == recovery
      and last calibration.measure_lags returned measured
      and result.lags == measured
  }

  claim if succeeds { result.lags.size == valves and result.previous is none }
  claim fails == (calibration.measure_lags failed _)

  // A valve fires once for each start of the timer. The curtain has settled before the next start,
  // and at the end, even if a valve was faulty.
  claim before Controller.fire(valve, _) {
    Controller.restart_timer called
      and after Controller.fire(earlier, _) returned _ {
        earlier != valve or Controller.restart_timer called
      }
  }

  claim before Controller.restart_timer() { timing.has_settled() }
  claim timing.has_settled()

  lags = calibration.measure_lags(valves)
  Firmware { timetable: Timetable(lags, recovery, 1), lags, recovery }
}

// Whether the timer has just restarted, or else the tick isn't before the previous picture's flash.
spec fn is_on_timer(tick: Int, previous: Instant?) -> Bool {
  if previous is some(instant) { tick >= instant } else { Controller.restart_timer called }
}

spec fn is_after_triggers(tick: Int) -> Bool {
  every Controller.fire(_, earlier) returned _ { earlier <= tick }
}

// Whether the valve has recovered from each of its triggers so far, however slow those shots were.
spec fn has_recovered(valve: rig.Valve, tick: Int, lags: [MeasuredLag], recovery: Int) -> Bool {
  valve < lags.size
    and every Controller.fire(fired, earlier) returned _ {
      fired != valve or (tick - earlier) * 10 >= timing.longest_delay(lags[valve]) + recovery
    }
}

// Plays the picture on the leftmost valves. `ends_timer` says that no later picture shares its
// timer, as after a show's last picture or any picture outside a show. This then leaves the curtain
// settled, and the next picture restarts the timer.
pub fn Firmware.play(edit self, picture: Bitmap, instant: Instant, ends_timer: Bool) -> Schedule {
  require picture.width <= @lags.size
  require instant >= earliest_after(@previous, picture.height, @recovery)
  claim @lags == old @lags, @recovery == old @recovery
  claim if ends_timer { @previous is none } else { @previous == instant }
  claim result.accounts_for(picture)
  claim result.hits_its_pixels(@lags)
  claim result.lets_valves_recover(@lags, @recovery)
  claim result.skips_only_busy_valves(@lags, @recovery)

  // The valves get exactly the schedule's triggers, and the strobe flashes at the instant.
  claim Controller.fire.calls.map(call => (call.args.valve, Int(call.args.tick)))
    == result.fired.map(shot => (shot.valve, instant - shot.lead))
  claim Controller.flash.calls.map(call => Int(call.args.tick)) == [instant]

  // The timer restarts first, unless it's shared with the picture before. The triggers and then the
  // flash follow in order of time.
  claim before Controller.restart_timer() { old @previous is none and Controller.fire never called }
  claim before Controller.fire(_, tick) {
    is_on_timer(tick, old @previous) and Controller.flash never called and is_after_triggers(tick)
  }

  claim before Controller.flash(tick) {
    is_on_timer(tick, old @previous) and is_after_triggers(tick)
  }

  // No valve is fired before it has recovered, and the next timer finds the curtain settled.
  claim before Controller.fire(valve, tick) { has_recovered(valve, tick, old @lags, old @recovery) }
  claim if ends_timer { timing.has_settled() }

  // The same goes for the triggers of earlier pictures on this timer, and their drops have all
  // fallen for the 782,062 microseconds to the pool by this picture's flash.
  claim before Controller.fire(valve, tick) {
    every (fired, earlier) in old @unsettled {
      fired != valve
        or (tick - earlier) * 10 >= timing.longest_delay((old @lags)[fired]) + old @recovery
    }
  }

  claim before Controller.flash(tick) {
    every (fired, earlier) in old @unsettled {
      (tick - earlier) * 10 >= timing.longest_delay((old @lags)[fired]) + 782_062
    }
  }

  claim before Controller.restart_timer() { (old @unsettled).is_empty() }
  claim if not ends_timer {
    @unsettled
      == old @unsettled + Controller.fire.calls.map(call => (call.args.valve, Int(call.args.tick)))
  }

  if not @timetable.fits(picture) {
    @timetable = Timetable(@lags[..picture.width], @recovery, picture.height)
  }

  plan = @timetable.schedule(picture)
  prove every shot in plan.fired { shot.lead <= earliest_instant(picture.height) } by {
    timing.lead_grows(
      shot.row,
      @lags[shot.valve],
      u8(picture.height - 1),
      rig.max_lag + timing.lag_error,
    )
  }

  prove every shot in plan.fired {
    shot.lead * 10 - timing.longest_delay(@lags[shot.valve]) > 201_400
  }

  if @previous is none { Controller.restart_timer() }
  send_to_controller(plan.fired, instant)
  if ends_timer { Controller.wait_until(u32(instant + settle_ticks)) }
  @previous = if ends_timer { none } else { instant }
  @unsettled = proof_only(
    if ends_timer {
      []
    } else {
      @unsettled + plan.fired.map(shot => (shot.valve, instant - shot.lead))
    }
  )
  plan
}

fn send_to_controller(shots: [Shot], instant: Instant) {
  // No trigger falls before the timer's start.
  proved require every shot in shots { shot.lead <= instant }

  for at, shot in shots {
    invariant every Controller.fire(valve, tick) returned _ {
      any i in 0..at { shots[i].valve == valve and instant - shots[i].lead == tick }
    }

    Controller.fire(shot.valve, u32(instant - shot.lead))
  }

  Controller.flash(u32(instant))
}
