// Works out, in whole numbers, how early to trigger a valve and how long to leave it alone.
import ./rig { Controller, Depth, Recovery, Row, gravity, jitter, tick_micros }

// A measured lag is off by at most the jitter, and half a tick for the timer's rounding.
pub const lag_error = jitter + tick_micros / 2

pub type MeasuredLag = Int where rig.min_lag - lag_error <= it <= rig.max_lag + lag_error

// This long after a trigger, its drop is in the pool and its valve has recovered.
pub const settle_ticks = 100_000

claim settle_ticks * tick_micros
  > rig.max_lag + jitter + max(rig.max_recovery, fall_micros(rig.pool_depth))

// This long after an instant, the picture's top row is in the pool, and so are all its other drops.
pub const drain_ticks = 58_100

// Whether each trigger so far was followed by a wait that's long enough for any valve to recover,
// and for its drop to reach the pool. In microseconds, the slowest drop that calibration accepts
// leaves after 4,160, and falls for 782,062.
pub spec fn has_settled() -> Bool {
  after Controller.fire(_, fired) returned _ {
    any Controller.wait_until(waited) returned _ {
      (waited - fired) * 10 >= 4_160 + max(rig.max_recovery, 782_062)
    }
  }
}

// A drop falls g t² / 2. With t in microseconds, that's g t² / fall_scale.
const fall_scale = 2_000_000_000_000

pub spec fn longest_delay(lag: Int) -> Int { lag + lag_error + jitter }

// Whether one shot of a valve that was measured at `lag` can let its drop go after `delay`.
pub spec fn is_possible_delay(delay: Int, lag: Int) -> Bool {
  lag - lag_error - jitter <= delay <= longest_delay(lag)
}

// Whether a drop that has been falling for this long is within 1 mm of the row. The figures are
// written out, so that a slip in the constants can't change the code and its claim together.
pub spec fn is_at_row(falling_micros: Int, row: Int) -> Bool {
  fallen = 9_810 * falling_micros * falling_micros
  depth = 200 + 20 * row
  falling_micros > 0
    and (depth - 1) * 2_000_000_000_000 <= fallen <= (depth + 1) * 2_000_000_000_000
}

// Returns how long a drop takes to fall this far, rounded down to a microsecond.
pub fn fall_micros(depth: Depth) -> Int {
  claim 0 <= result < 800_000
  claim gravity * result * result <= depth * fall_scale < gravity * (result + 1) * (result + 1)

  (depth * fall_scale / gravity).isqrt()
}

// Returns how many ticks before the instant a valve is triggered, to have its drop at this row.
pub fn lead_ticks(row: Row, lag: MeasuredLag) -> u32 {
  claim every delay: Int {
    if is_possible_delay(delay, lag) { is_at_row(result * tick_micros - delay, row) }
  }

  u32((fall_micros(rig.row_depth(row)) + lag + tick_micros / 2) / tick_micros)
}

// A lower row or a slower valve never needs a shorter lead.
pub proof fn lead_grows(row: Row, lag: MeasuredLag, lower_row: Row, longer_lag: MeasuredLag) {
  require row <= lower_row, lag <= longer_lag
  claim lead_ticks(row, lag) <= lead_ticks(lower_row, longer_lag)
}

// Returns how many ticks after a trigger a valve is sure to have recovered.
pub fn busy_ticks(lag: MeasuredLag, recovery: Recovery) -> u32 {
  // By then the slowest possible shot has recovered, and a tick sooner it hadn't.
  claim (result - 1) * tick_micros < longest_delay(lag) + recovery <= result * tick_micros

  u32((lag + lag_error + jitter + recovery).ceil_div(tick_micros))
}

// Returns how many ticks after an instant every valve is sure to have recovered. The top row is the
// last to leave, a little more than 200 ms before the instant.
pub fn overrun_ticks(recovery: Recovery) -> Int { max(recovery - 200_000, 0).ceil_div(tick_micros) }
