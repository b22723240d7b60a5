// Works out the instants of a show, whose pictures share one timer, or says why it can't be played.
import ./bitmap { Height }
import ./firmware { Instant, latest_instant }
import ./rig { Recovery, tick_micros }

pub type Count = Int where it >= 1
pub type Gap = Int where it >= 0  // in ticks
pub type Heights = List<Height> where it.size > 0

// All that the timing depends on. A series of `count` pictures is played `repeats` times, and its
// pictures take turns at the heights, so a long series of one height needs no long list.
pub data Lineup { heights: Heights, count: Count, repeats: Count, recovery: Recovery }

// How many pictures are played.
fn Lineup.size(self) -> i128 { i128(@count) * @repeats }

pub fn Lineup.height(self, index: Size) -> Height { @heights[index % @heights.size] }

fn Lineup.gap_before(self, index: Size) -> Int { firmware.least_gap(@height(index), @recovery) }

// Times are in ticks.
pub type Problem = outlasts_timer | gap_too_short(least: Int, would_outlast: Bool)

const outlasting =
  "the show outlasts the timer, whose last instant is {rig.duration(latest_instant)}"

pub Problem is Shown {
  fn text(self) -> Text {
    match self {
      :outlasts_timer => outlasting
      :gap_too_short(least, would_outlast) => {
        advice = "the pictures are too close: --every must be at least {rig.duration(least)}"
        if would_outlast { "{advice}, and then {outlasting}" } else { advice }
      }
    }
  }
}

// Puts each picture after its least gap. The timer runs out within 74,000 pictures, so this ends
// quickly however many there are.
pub fn closest(lineup: Lineup, first: Instant) -> List<Instant> {
  var instants: List<Instant> = [first]
  while instants.size < lineup.size() {
    next = instants[instants.size - 1] + lineup.gap_before(instants.size)
    instants.push(Instant.of(next) else fail Problem.outlasts_timer)
  }

  instants
}

// Puts each picture the same time after the one before.
pub fn evenly(lineup: Lineup, first: Instant, gap: Gap) -> List<Instant> {
  least = least_even_gap(lineup)
  if gap < least {
    fail Problem.gap_too_short(least, outlasts_timer(lineup, first, least))
  }

  if outlasts_timer(lineup, first, gap) { fail Problem.outlasts_timer }
  List.filled_by<Instant>(Int(lineup.size()), index => first + index * gap)
}

// Returns 0 for one picture, which has no gaps.
fn least_even_gap(lineup: Lineup) -> Gap {
  var least = 0

  // The gaps repeat once the first height has come round again.
  for index in 1..Int(min(lineup.size(), lineup.heights.size + 1)) {
    least = max(least, lineup.gap_before(index))
  }

  least
}

// This divides, since the show's length may not even fit in 128 bits.
fn outlasts_timer(lineup: Lineup, first: Instant, gap: Gap) -> Bool {
  gap > 0 and lineup.size() - 1 > (latest_instant - first) / gap
}
