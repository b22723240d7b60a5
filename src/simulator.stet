// A simulated curtain. It keeps its valves' true lags to itself, works out its physics in floats
// without the firmware's help, and panics if the firmware breaks one of the hardware's rules.
must only panic explicitly

import random
import ./rig { Controller, Recovery, Tick, Valve, tick_micros }

// A drop as the strobe shows it, with its depth in millimeters.
pub data Speck { valve: Valve, depth: F64 }

// Times are in microseconds since the power came on, so they carry across restarts of the timer.
type Drop { valve: Valve, released: Int }
type Solenoid { lag: Int, last_release: Int? = none }

pub type Curtain {
  solenoids: List<Solenoid>,
  pub readonly recovery: Recovery,
  rng: random.Rng,
  now: Int = 0,
  timer_start: Int = 0,
  drops: List<Drop> = [],

  // The drops that were in the air at the latest flash, in the order of their triggers.
  pub readonly photo: List<Speck> = [],
}

// The seed picks each valve's lag, and each shot's jitter.
pub fn Curtain.new(valves: Size, recovery: Recovery, seed: u64) -> Curtain {
  claim result.recovery == recovery

  var rng = random.new(seed)
  solenoids = List.filled_by(valves, _ => Solenoid { lag: rng.between(rig.min_lag, rig.max_lag) })
  Curtain { solenoids, recovery, rng }
}

// This is for judging a calibration. The firmware only has the port, and so can't call it.
pub fn Curtain.true_lag(self, valve: Valve) -> Int { @solenoids[valve].lag }

// Returns the depth in millimeters of a drop that has been falling for this long.
fn depth_after(micros: Int) -> F64 {
  seconds = F64(micros) * 1e-6
  0.5 * F64(rig.gravity) * seconds * seconds
}

fn has_landed(falling_micros: Int) -> Bool {
  falling_micros > 0 and depth_after(falling_micros) >= F64(rig.pool_depth)
}

const micros_to_beam = 1e6 * (2.0 * F64(rig.beam_depth) / F64(rig.gravity)).sqrt()

pub Curtain is Controller {
  fn restart_timer(edit self) {
    now = @now
    @timer_start = now
    @drops.retain(drop => not has_landed(now - drop.released))
  }

  fn wait_until(edit self, tick: Tick) {
    time = @timer_start + Int(tick) * tick_micros
    if time < @now { panic("the firmware asked for a tick that has passed") }
    @now = time
  }

  fn fire(edit self, valve: Valve, tick: Tick) {
    // This only returns if the valve had recovered.
    claim if (old @solenoids)[valve].last_release is some(last) { @now >= last + @recovery }

    @wait_until(tick)
    edit solenoid = @solenoids[valve]
    if solenoid.last_release is some(last) and @now < last + @recovery {
      panic("a valve was fired before it had recovered")
    }

    released = @now + solenoid.lag + @rng.between(-rig.jitter, rig.jitter)
    solenoid.last_release = released
    @drops.push(Drop { valve, released })
  }

  fn flash(edit self, tick: Tick) {
    @wait_until(tick)
    @photo.clear()
    for drop in @drops {
      falling = @now - drop.released
      if falling >= 0 and not has_landed(falling) {
        @photo.push(Speck { valve: drop.valve, depth: depth_after(falling) })
      }
    }
  }

  fn beam_capture(edit self, valve: Valve) -> Tick? {
    released = try @solenoids[valve].last_release
    crossed = F64(released - @timer_start) + micros_to_beam
    if crossed < 0.0 or crossed > F64(@now - @timer_start) { return none }
    u32((crossed / F64(tick_micros)).floor().to_int() else panic("a time is finite"))
  }
}
