// A simulated curtain. It keeps its valves' true lags to itself, works out its physics in floats
// without the firmware's help, and panics if the firmware breaks one of the hardware's rules.
must only panic explicitly

import random
import splitmix
import ./rig { Controller, Recovery, Tick, Valve, tick_micros }

// A drop as the strobe shows it, with its depth in millimeters.
pub data Speck { valve: Valve, depth: F64 }

// Times are in microseconds since the timer last restarted. A drop from before then is remembered
// until it lands.
const timer_end = 0xffff_ffff * tick_micros
type TimerTime = Int where 0 <= it <= timer_end
type ReleaseTime = Int where -micros_to_pool < it <= timer_end + rig.max_lag + rig.jitter

// So a valve has recovered by the time that its drop is forgotten.
claim micros_to_pool >= rig.max_recovery

type Lag = u16 where rig.min_lag <= it <= rig.max_lag
type Drop { valve: Valve, released: ReleaseTime }

// Each valve draws its own jitter, by scrambling a counter that starts where the seed says and goes
// up with each shot. With one generator for all, a valve's calibration, and so a picture's triggers
// and skips, would depend on how many valves there are.
// Keep this small: a whole `random.Rng` for each valve slows the widest curtain by a tenth.
type Solenoid { lag: Lag, jitter_counter: u32, last_release: ReleaseTime? = none }

// Returns a number of microseconds from -rig.jitter to rig.jitter, each about as often as another.
fn Solenoid.next_jitter(edit self) -> Int {
  @jitter_counter = @jitter_counter +% 1

  // The top 32 scrambled bits are a fraction of 2^32, and the same fraction of the choices, rounded
  // down, picks one of them. A remainder would be as fair, but would change every seed's jitter.
  fraction = Int(splitmix.mix(@jitter_counter) >> 32)
  choices = 2 * rig.jitter + 1
  ((fraction * choices) >> 32) - rig.jitter
}

pub type Curtain {
  solenoids: List<Solenoid>,
  pub readonly recovery: Recovery,
  now: TimerTime = 0,
  drops: List<Drop> = [],

  // The valves that have a `last_release`, so that a restart needn't visit the others.
  fired_valves: List<Valve> = [],

  // The drops that were in the air at the latest flash, in the order of their triggers.
  pub readonly photo: List<Speck> = [],
}

// The seed picks each valve's lag, and each shot's jitter.
pub fn Curtain.new(valves: Size, recovery: Recovery, seed: u64) -> Curtain {
  claim result.recovery == recovery

  // These are two streams, so that drawing a counter's start doesn't change the next valve's lag.
  var lags = random.new(seed), counter_starts = random.stream(seed, 1)
  solenoids = List.filled_by(valves, _ => {
    lag = u16(lags.between(rig.min_lag, rig.max_lag))
    Solenoid { lag, jitter_counter: u32.wrap(counter_starts.next()) }
  })

  Curtain { solenoids, recovery }
}

// This is for judging a calibration. The firmware only has the port, and so can't call it.
pub fn Curtain.true_lag(self, valve: Valve) -> Int { @solenoid(valve).lag }

fn Curtain.solenoid(self, valve: Valve) -> edit Solenoid {
  if valve >= @solenoids.size { panic("the curtain has no such valve") }
  @solenoids[valve]
}

// Returns the depth in millimeters of a drop that has been falling for this long.
fn depth_after(micros: Int) -> F64 {
  seconds = F64(micros) * 1e-6
  0.5 * F64(rig.gravity) * seconds * seconds
}

fn micros_to_fall(depth: rig.Depth) -> F64 { 1e6 * (2.0 * F64(depth) / F64(rig.gravity)).sqrt() }

const micros_to_beam = micros_to_fall(rig.beam_depth)
const micros_to_pool = micros_to_fall(rig.pool_depth).ceil().to_int() else panic("it's finite")

pub Curtain is Controller {
  fn restart_timer(edit self) {
    // A release is too early to be a ReleaseTime just when its drop has landed.
    @drops = @drops.filter_map(drop => {
      Drop { ..drop, released: try ReleaseTime.of(drop.released - @now) }
    })

    for valve in replace(edit @fired_valves, []) {
      last = @solenoid(valve).last_release else panic("the valve has been fired")
      released = ReleaseTime.of(last - @now)
      @solenoid(valve).last_release = released
      if released is not none { @fired_valves.push(valve) }
    }

    @now = 0
  }

  fn wait_until(edit self, tick: Tick) {
    time = Int(tick) * tick_micros
    if time < @now { panic("the firmware asked for a tick that has passed") }
    @now = time
  }

  fn fire(edit self, valve: Valve, tick: Tick) {
    // This only returns if the valve had recovered.
    claim if (old @solenoids)[valve].last_release is some(last) { @now >= last + @recovery }

    @wait_until(tick)
    edit solenoid = @solenoid(valve)
    if solenoid.last_release is some(last) and @now < last + @recovery {
      panic("a valve was fired before it had recovered")
    }

    released = @now + solenoid.lag + solenoid.next_jitter()
    if replace(edit solenoid.last_release, released) is none { @fired_valves.push(valve) }
    @drops.push(Drop { valve, released })
  }

  fn flash(edit self, tick: Tick) {
    @wait_until(tick)

    // The timer may run for hours, so drops that have landed can't wait for its next restart.
    @drops.retain(drop => @now - drop.released < micros_to_pool)
    @photo.clear()
    for drop in @drops {
      falling = @now - drop.released
      if falling >= 0 {
        @photo.push(Speck { valve: drop.valve, depth: depth_after(falling) })
      }
    }
  }

  fn beam_capture(edit self, valve: Valve) -> Tick? {
    released = try @solenoid(valve).last_release
    crossed = F64(released) + micros_to_beam
    if crossed < 0.0 or crossed > F64(@now) { return none }
    u32((crossed / F64(tick_micros)).floor().to_int(0, 0xffff_ffff) else panic("it's on the timer"))
  }
}
