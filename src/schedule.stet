// Decides which valve to trigger when, working backwards from the instant.
//
// The time of a pixel's trigger depends on its row and its valve, but not on the picture. So a
// Timetable sorts the triggers of all pixels once, and scheduling a picture is one pass over them.
import ./bitmap { Bitmap, Height, Width }
import ./rig { Recovery, Row, Valve }
import ./timing { MeasuredLag }

// The trigger for one pixel, `lead` ticks before the instant.
pub data Shot { lead: u32, valve: Valve, row: Row }

// Both lists are in order of time, so each valve's bottom row comes first.
pub data Schedule { fired: List<Shot>, skipped: List<Shot> }

// Each lit pixel is fired or skipped, just once, and nothing else is.
pub spec fn Schedule.accounts_for(self, picture: Bitmap) -> Bool {
  (every shot in @fired + @skipped { shot.valve < picture.width and shot.row < picture.height })
    and every valve in 0..picture.width {
      every row in 0..picture.height {
        count_at(@fired, valve, row) + count_at(@skipped, valve, row)
          == Int(picture.is_lit(valve, row))
      }
    }
}

// However long each valve really takes, within its measurement's error and its jitter, its drop is
// at its row at the instant.
pub spec fn Schedule.hits_its_pixels(self, lags: [MeasuredLag]) -> Bool {
  every shot in @fired {
    shot.valve < lags.size and every delay: Int {
      if timing.is_possible_delay(delay, lags[shot.valve]) {
        timing.is_at_row(shot.lead * rig.tick_micros - delay, shot.row)
      }
    }
  }
}

pub spec fn Schedule.lets_valves_recover(self, lags: [MeasuredLag], recovery: Int) -> Bool {
  every j, later in @fired {
    later.valve < lags.size and every i in 0..j {
      not is_too_soon(@fired[i], later, lags[later.valve], recovery)
    }
  }
}

pub spec fn Schedule.skips_only_busy_valves(self, lags: [MeasuredLag], recovery: Int) -> Bool {
  every shot in @skipped {
    shot.valve < lags.size and any earlier in @fired {
      earlier.lead >= shot.lead and is_too_soon(earlier, shot, lags[shot.valve], recovery)
    }
  }
}

pub spec fn is_in_order(shots: [Shot]) -> Bool {
  every j in 0..shots.size {
    every i in 0..j { shots[i].lead >= shots[j].lead }
  }
}

pub spec fn count_at(shots: [Shot], valve: Int, row: Int) -> Int {
  shots.count(shot => shot.valve == valve and shot.row == row)
}

// Whether the later shot may find the valve still recovering from the earlier one.
spec fn is_too_soon(earlier: Shot, later: Shot, lag: Int, recovery: Int) -> Bool {
  later.valve == earlier.valve
    and (earlier.lead - later.lead) * rig.tick_micros < timing.longest_delay(lag) + recovery
}

// Serves every picture of one size.
pub type Timetable {
  pub readonly width: Width,
  pub readonly height: Height,
  pub readonly lags: List<MeasuredLag>,
  pub readonly recovery: Recovery,
  shots: List<Shot>,
  busy_ticks: List<u32>,
}
  claim @lags.size == @width, @busy_ticks.size == @width
  claim every valve in 0..@width {
    @busy_ticks[valve] == timing.busy_ticks(@lags[valve], @recovery)
  }
  claim every shot in @shots {
    shot.valve < @width
      and shot.row < @height
      and shot.lead == timing.lead_ticks(shot.row, @lags[shot.valve])
  }
  claim is_in_order(@shots)
  claim every valve in 0..@width {
    every row in 0..@height { count_at(@shots, valve, row) == 1 }
  }

// There's a lag for each column.
pub fn Timetable.new(lags: [MeasuredLag], recovery: Recovery, height: Height) -> Timetable {
  require 1 <= lags.size <= rig.max_valves
  claim result.lags == lags, result.recovery == recovery, result.height == height

  var shots = List<Shot>()
  for row in 0..height {
    for valve, lag in lags {
      invariant every v in 0..lags.size {
        every r in 0..height {
          count_at(shots, v, r) == Int(r < row or (r == row and v < valve))
        }
      }

      shots.push(Shot { lead: timing.lead_ticks(u8(row), lag), valve: u16(valve), row: u8(row) })
    }
  }

  shots.sort_by_int(shot => -Int(shot.lead))
  busy_ticks = lags.map(lag => timing.busy_ticks(lag, recovery))
  Timetable { width: lags.size, height, lags, recovery, shots, busy_ticks }
}

pub fn Timetable.fits(self, picture: Bitmap) -> Bool {
  picture.width == @width and picture.height == @height
}

// Fires each lit pixel whose valve is ready. Taking the earliest each time skips as few as
// possible.
pub fn Timetable.schedule(self, picture: Bitmap) -> Schedule {
  require @fits(picture)
  claim result.accounts_for(picture)
  claim result.hits_its_pixels(@lags)
  claim result.lets_valves_recover(@lags, @recovery)
  claim result.skips_only_busy_valves(@lags, @recovery)
  claim is_in_order(result.fired)
  claim every shot in result.fired { shot.lead == timing.lead_ticks(shot.row, @lags[shot.valve]) }

  var fired = List<Shot>(), skipped = List<Shot>()

  // The longest lead at which each valve may next be triggered.
  var ready = List.filled(@width, Int.max_value())
  for at, shot in @shots {
    invariant every v in 0..@width {
      every r in 0..@height {
        count_at(fired, v, r) + count_at(skipped, v, r)
          == if picture.is_lit(v, r) { count_at(@shots[..at], v, r) } else { 0 }
      }
    }

    // A valve's `ready` is past every one of its shots, and was set by one of them.
    invariant every done in fired {
      done.valve < @width and ready[done.valve] <= done.lead - @busy_ticks[done.valve]
    }

    invariant every v in 0..@width {
      ready[v] == Int.max_value()
        or any done in fired { done.valve == v and ready[v] == done.lead - @busy_ticks[v] }
    }

    invariant if at < @shots.size {
      every done in fired { done.lead >= @shots[at].lead }
    }

    if not picture.is_lit(shot.valve, shot.row) { continue }
    if shot.lead <= ready[shot.valve] {
      fired.push(shot)
      ready[shot.valve] = Int(shot.lead) - @busy_ticks[shot.valve]
    } else {
      skipped.push(shot)
    }
  }

  Schedule { fired, skipped }
}
