// The datasheet of the curtain: all that the firmware may assume without measuring it.
//
// A row of valves hangs above a pool, with one valve for each column of the picture. A valve lets
// go of one drop, at rest, for each trigger. Depths are in millimeters below the nozzles, and times
// are in microseconds unless they're called ticks.

pub const gravity = 9_810  // in millimeters per second squared

pub const top_row_depth = 200
pub const pixel_size = 20  // the distance between rows, and between valves
pub const max_rows = 128
pub const pool_depth = 3_000
pub const beam_depth = 50      // Each valve's drops cross a light beam here.
pub const max_valves = 65_535  // The controller addresses a valve with 16 bits.

// At the chosen instant, no drop is farther than this from its pixel.
pub const tolerance = 1

pub const tick_micros = 10

// A valve's lag is the time from its trigger until its drop leaves. Each valve has a lag of its
// own, and each shot differs from that by up to the jitter.
pub const min_lag = 1_000
pub const max_lag = 4_000
pub const jitter = 50

// Once its drop has left, a valve needs some time to recover. The technician gives the rating.
pub const max_recovery = 500_000

pub type Depth = Int where 0 <= it <= pool_depth
pub type Row = u8 where it < max_rows  // Row 0 is the top one.
pub type Valve = u16                   // Valve 0 is the leftmost, and makes column 0.
pub type Tick = u32                    // A reading of the controller's timer.
pub type Recovery = Int where 0 <= it <= max_recovery

pub fn row_depth(row: Row) -> Depth { top_row_depth + pixel_size * Int(row) }

pub fn duration(ticks: Int) -> Duration { ticks * tick_micros * 1us }

// How many whole ticks there are in this time.
pub fn ticks_in(time: Duration) -> Int { time.micros() / tick_micros }

// The controller's operations, which are the firmware's only way to the curtain. Those that take a
// tick wait for it, so they have to be called in order of time.
pub port Controller {
  restart_timer()
  wait_until(tick: Tick)
  fire(valve: Valve, tick: Tick)

  // Sets off the strobe, which shows the drops where they are.
  flash(tick: Tick)

  // When the valve's latest drop crossed the beam, if that was since the timer restarted.
  beam_capture(valve: Valve) -> Tick?
}
