// Measures each valve's lag, by firing it and timing its drop to the light beam.
import ./rig { Controller, Tick, Valve, tick_micros }
import ./timing { MeasuredLag, lag_error, settle_ticks }

const rounds = 8

// A valve that doesn't meet the datasheet, so that its drops couldn't be trusted.
pub data FaultyValve { valve: Valve, fault: Fault }

pub table Fault | message: Str {
  no_drop       | "let no drop through the beam"
  out_of_range  | "has a lag outside its rating"
  erratic       | "varies by more than its rated jitter"
}

pub FaultyValve is Shown {
  fn text(self) -> Text { "calibration failed: valve {@valve} {@fault.message}" }
}

// The shortest and the longest of a valve's samples.
type Spread { shortest: MeasuredLag, longest: MeasuredLag }

// Whether a valve with this lag, give or take its jitter, could have broken the beam in this tick.
// A fall of 50 mm takes 100,963 microseconds and a fraction.
spec fn could_capture(lag: Int, tick: Int) -> Bool {
  (lag - 50 + 100_963) / 10 <= tick <= (lag + 50 + 100_963) / 10
}

// Whether every capture so far came from valves that have these lags, and meet the datasheet.
spec fn valves_have(lags: [Int]) -> Bool {
  every Controller.beam_capture(valve) returned capture {
    valve < lags.size
      and rig.min_lag <= lags[valve] <= rig.max_lag
      and capture is some(tick)
      and could_capture(lags[valve], tick)
  }
}

spec fn are_near(spreads: [Spread], lags: [Int]) -> Bool {
  spreads.size <= lags.size and every valve, spread in spreads {
    lags[valve] - lag_error <= spread.shortest <= spread.longest <= lags[valve] + lag_error
  }
}

spec fn has_fired_since_restart(valve: Valve) -> Bool {
  Controller.restart_timer called
    and after Controller.restart_timer() returned _ { Controller.fire(valve) called }
}

// Returns a lag for each valve, and leaves the curtain settled.
pub fn measure_lags(valves: Size) -> List<MeasuredLag> {
  require valves <= rig.max_valves
  claim if succeeds { result.size == valves }
  claim every true_lags: List<Int> {
    if true_lags.size == valves and valves_have(true_lags) {
      succeeds and every valve, lag in result { (lag - true_lags[valve]).abs() <= lag_error }
    }
  }

  // The beam is read as `could_capture` supposes: after a trigger at tick 0, and a wait for its
  // drop.
  claim before Controller.fire(_, tick) { tick == 0 }
  claim before Controller.beam_capture(valve) { has_fired_since_restart(valve) }
  claim before Controller.beam_capture(_) { timing.has_settled() }
  claim timing.has_settled()

  fire_all(valves)
  var spreads = List<Spread>()
  for valve in 0..valves {
    lag = sample(u16(valve))
    spreads.push(Spread { shortest: lag, longest: lag })
  }

  for _ in 1..rounds {
    invariant every true_lags: List<Int> {
      if valves_have(true_lags) { are_near(spreads, true_lags) }
    }

    fire_all(valves)
    for valve, edit spread in spreads {
      lag = sample(u16(valve))
      spread = Spread { shortest: min(spread.shortest, lag), longest: max(spread.longest, lag) }
      if spread.longest - spread.shortest > 2 * lag_error {
        fail FaultyValve { valve: u16(valve), fault: :erratic }
      }
    }
  }

  // Jitter has hard limits, so the middle of the extremes is a better estimate than the mean.
  spreads.map<MeasuredLag>(spread => (spread.shortest + spread.longest) / 2)
}

fn fire_all(valves: Size) {
  require valves <= rig.max_valves

  Controller.restart_timer()
  for valve in 0..valves {
    invariant every done in 0..valve { has_fired_since_restart(u16(done)) }

    Controller.fire(u16(valve), 0)
  }

  Controller.wait_until(settle_ticks)
}

fn sample(valve: Valve) -> MeasuredLag {
  tick = Controller.beam_capture(valve) else fail FaultyValve { valve, fault: :no_drop }
  MeasuredLag.of(lag_from_capture(tick)) else fail FaultyValve { valve, fault: :out_of_range }
}

// The timer rounds down, so the middle of the tick is the best guess at when the drop crossed.
fn lag_from_capture(tick: Tick) -> Int {
  Int(tick) * tick_micros + tick_micros / 2 - timing.fall_micros(rig.beam_depth)
}
