// Works out the instants of a show, whose pictures share one timer, or says why it can't be played.
import ./bitmap { Height }
import ./firmware { Instant, latest_instant }
import ./rig { Recovery, tick_micros }

pub type Count = Int where it >= 1
pub type Heights = List<Height> where it.size > 0

// All that the timing depends on. A series of `count` pictures is played `repeats` times, and its
// pictures take turns at the heights, so a long series of one height needs no long list.
pub data Lineup { heights: Heights, count: Count, repeats: Count, recovery: Recovery }

// How many pictures are played.
fn Lineup.size(self) -> i128 { i128(@count) * @repeats }

pub fn Lineup.height(self, index: Size) -> Height { @heights[index % @heights.size] }

fn Lineup.gap_before(self, index: Size) -> Int { firmware.least_gap(@height(index), @recovery) }

pub type Problem = outlasts_timer

const outlasting =
  "the show outlasts the timer, whose last instant is {rig.duration(latest_instant)}"

pub Problem is Shown {
  fn text(self) -> Text {
    match self {
      :outlasts_timer => outlasting
    }
  }
}

// Puts each picture after its least gap. The timer runs out within 74,000 pictures, so this ends
// quickly however many there are.
pub fn closest(lineup: Lineup, first: Instant) -> List<Instant> {
  var instants: List<Instant> = [first]
  while instants.size < lineup.size() {
    next = instants[instants.size - 1] + lineup.gap_before(instants.size)
    instants.push(Instant.of(next) else fail Problem.outlasts_timer)
  }

  instants
}
