import ./simulator { Curtain }

// Drops cross the beam at these ticks, in turn. A fall to the beam takes 10,096 ticks.
type ScriptedBeam { captures: List<Tick?>, next: Size = 0 }

ScriptedBeam is Controller {
  fn restart_timer(edit self) {}
  fn wait_until(edit self, _tick: Tick) {}
  fn fire(edit self, _valve: Valve, _tick: Tick) {}
  fn flash(edit self, _tick: Tick) {}

  fn beam_capture(edit self, _valve: Valve) -> Tick? {
    @next += 1
    @captures[(@next - 1) % @captures.size]
  }
}

fn measure(valves: Size, captures: List<Tick?>) -> List<MeasuredLag> {
  with Controller = ScriptedBeam { captures } { measure_lags(valves) }
}

test "a lag is the middle of its samples, less the fall to the beam" {
  expect measure(2, [10_296, 10_396]) == [2002, 3002]
  expect measure(1, [10_291, 10_291, 10_301, 10_291]) == [2002]
}

test "a valve that doesn't meet the datasheet is named" {
  expect measure(2, [10_296, none]) fails FaultyValve { valve: 1, fault: :no_drop }
  expect measure(1, [each<Tick>(0, 10_190, 10_502)]) fails FaultyValve { fault: :out_of_range, .. }
  expect measure(1, [10_290, 10_302]) fails FaultyValve { valve: 0, fault: :erratic }
}

test "simulated valves are measured to within 55 microseconds" (seed: u64) {
  var curtain = Curtain(40, each(0, rig.max_recovery), seed)
  lags = with Controller = edit curtain { measure_lags(40) }
  expect lags.size == 40
  for valve, lag in lags { expect (lag - curtain.true_lag(u16(valve))).abs() <= 55 }
}

fn measure_simulated(valves: Size, seed: u64) -> List<MeasuredLag> {
  var curtain = Curtain(valves, 1000, seed)
  with Controller = edit curtain { measure_lags(valves) }
}

// The widest picture in a file sets the number of valves, and mustn't change the others' triggers.
test "a valve measures the same, however many others there are" (seed: u64, few: u8, more: u16) {
  narrow = measure_simulated(few, seed)
  expect narrow == measure_simulated(max(Int(few), Int(more)), seed)[..few]
}
