// Works out the instants of a show, whose pictures share one timer, or says why it can't be played.
import ./bitmap { Height }
import ./firmware { Instant, latest_instant }
import ./rig { Recovery, tick_micros }

pub type Count = Int where it >= 1
pub type Gap = Int where it >= 0  // in ticks
pub type Heights = List<Height> where it.size > 0

// A time that the technician gives. One that breaks two of these rules is refused for the first, so
// the limit is a parameter: in a type that refined WholeTicks, it would be tested last.
type TicksUpTo<limit> = Duration
  where it.micros() >= 0, "can't be negative",
    limit == no_limit or rig.ticks_in(it) <= limit,
    "must be within the timer's range, from 0s to 42948s",
    it.micros() % tick_micros == 0, "must be a whole number of the timer's 10us ticks"

const no_limit = 0  // A type's parameter can't be as large as the longest Duration.

pub type WholeTicks = TicksUpTo<no_limit>
pub type InstantTime = TicksUpTo<latest_instant>

// All that the timing depends on. A series of `count` pictures is played `repeats` times, and its
// pictures take turns at the heights, so a long series of one height needs no long list.
pub data Lineup { heights: Heights, count: Count, repeats: Count, recovery: Recovery }

// How many pictures are played.
fn Lineup.size(self) -> i128 { i128(@count) * @repeats }

pub fn Lineup.height(self, index: Size) -> Height { @heights[index % @heights.size] }

fn Lineup.gap_before(self, index: Size) -> Int { firmware.least_gap(@height(index), @recovery) }

// Whether there's an instant for each picture played, and none is too early for its picture.
pub spec fn Lineup.allows(self, instants: [Instant]) -> Bool {
  instants.size == @count * @repeats
    and every index, instant in instants { instant >= @earliest(instants, index) }
}

pub spec fn Lineup.earliest(self, instants: [Instant], index: Size) -> Int {
  firmware.earliest_after(instants.get(index - 1), @height(index), @recovery)
}

// The instant of the picture at this index, if each comes after its least gap.
spec fn Lineup.closest_instant(self, first: Int, index: Int) -> Int {
  if 0 < index <= 1 << 56 { @closest_instant(first, index - 1) + @gap_before(index) } else { first }
}

// The sum of the least gaps before the pictures at these indexes.
spec fn Lineup.total_gap(self, from: Size, to: Size) -> Int {
  if from < to { @total_gap(from, to - 1) + @gap_before(to - 1) } else { 0 }
}

// Times are in ticks, and pictures are counted from 1.
pub type Problem =
  | outlasts_timer
  | gap_too_short(least: Int, would_outlast: Bool)
  | wrong_cue_count(cues: Int, pictures: i128)
  | early_cue(picture: Int, earliest: Int, would_outlast: Bool)

pub const outlasting =
  "the show outlasts the timer, whose last instant is {rig.duration(latest_instant)}"

pub Problem is Shown {
  fn text(self) -> Text {
    match self {
      :outlasts_timer => outlasting
      :gap_too_short(least, would_outlast) =>
        "the pictures are too close: --every {advice(least, would_outlast)}"
      :wrong_cue_count(cues, pictures) =>
        "--cues needs a time for each picture: it has {cues}, and the show has {pictures}"
      :early_cue(picture, earliest, would_outlast) =>
        "the cue for picture {picture} is too early: it {advice(earliest, would_outlast)}"
    }
  }
}

// Says what a time has to be, and whether the show would outlast the timer with that.
fn advice(least: Int, would_outlast: Bool) -> Text {
  needed = "must be at least {rig.duration(least)}"
  if would_outlast { "{needed}, and then {outlasting}" } else { needed }
}

// Puts each picture after its least gap. The timer runs out within 74,000 pictures, so this ends
// quickly however many there are.
pub fn closest(lineup: Lineup, first: Instant) -> List<Instant> {
  claim if succeeds {
    result.size == lineup.count * lineup.repeats and result[0] == first
  }

  claim if succeeds {
    every index in 1..result.size {
      result[index] == result[index - 1] + lineup.gap_before(index)
    }
  }

  claim if fails {
    any index in 0..lineup.count * lineup.repeats {
      lineup.closest_instant(first, index) > latest_instant
    }
  }

  var instants: List<Instant> = [first]
  while instants.size < lineup.size() {
    next = instants[instants.size - 1] + lineup.gap_before(instants.size)
    prove next == lineup.closest_instant(first, instants.size)
    instants.push(Instant.of(next) else fail Problem.outlasts_timer)
  }

  instants
}

// Puts each picture the same time after the one before.
pub fn evenly(lineup: Lineup, first: Instant, gap: Gap) -> List<Instant> {
  spec size = lineup.count * lineup.repeats
  claim succeeds == (lineup.suits(gap) and first + (size - 1) * gap <= latest_instant)
  claim if succeeds { result.size == size and result[0] == first }
  claim if succeeds {
    every index in 1..result.size { result[index] == result[index - 1] + gap }
  }

  // The gap that a refusal names is the least that would do.
  claim if fails :gap_too_short(least, _) { lineup.suits(least) and not lineup.suits(least - 1) }

  least = least_even_gap(lineup)
  if gap < least {
    fail Problem.gap_too_short(least, even_gaps_outlast_timer(lineup, first, least))
  }

  if even_gaps_outlast_timer(lineup, first, gap) { fail Problem.outlasts_timer }
  List.filled_by<Instant>(Int(lineup.size()), index => first + index * gap)
}

// Whether this gap is long enough before every picture but the first.
pub spec fn Lineup.suits(self, gap: Int) -> Bool {
  every index in 1..@count * @repeats {
    gap >= firmware.least_gap(@heights[index % @heights.size], @recovery)
  }
}

// Returns 0 for one picture, which has no gaps.
fn least_even_gap(lineup: Lineup) -> Gap {
  claim lineup.suits(result)
  claim result == 0 or not lineup.suits(result - 1)

  var least = 0

  // The gaps repeat once the first height has come round again.
  for index in 1..Int(min(lineup.size(), lineup.heights.size + 1)) {
    least = max(least, lineup.gap_before(index))
  }

  least
}

// Whether the last instant is past the timer's end, if the pictures are all this far apart. This
// divides, since the show's length may not even fit in 128 bits.
fn even_gaps_outlast_timer(lineup: Lineup, first: Instant, gap: Gap) -> Bool {
  claim result == (first + (lineup.count * lineup.repeats - 1) * gap > latest_instant)

  gap > 0 and lineup.size() - 1 > (latest_instant - first) / gap
}

// Fails unless there's one cue for each picture, and none is too early.
pub fn check_cues(lineup: Lineup, cues: [Instant]) {
  claim succeeds == lineup.allows(cues)

  // A refusal names the first cue that's too early, and the earliest that it could be.
  claim if fails :early_cue(picture, earliest, _) {
    1 <= picture <= cues.size
      and cues[picture - 1] < earliest
      and earliest == lineup.earliest(cues, picture - 1)
      and every index in 0..picture - 1 { cues[index] >= lineup.earliest(cues, index) }
  }

  // It says whether the later pictures, each after its least gap, would then run past the timer.
  claim if fails :early_cue(picture, earliest, would_outlast) {
    would_outlast == (earliest + lineup.total_gap(picture, cues.size) > latest_instant)
  }

  if cues.size != lineup.size() { fail Problem.wrong_cue_count(cues.size, lineup.size()) }
  for index, cue in cues {
    earliest = firmware.earliest_after(cues.get(index - 1), lineup.height(index), lineup.recovery)
    if cue < earliest {
      would_outlast = least_gaps_outlast_timer(lineup, cues.size, index, earliest)
      fail Problem.early_cue(index + 1, earliest, would_outlast)
    }
  }
}

// Whether the last of `size` pictures is past the timer's end, if the one at this index is at this
// instant, and each later one follows after its least gap.
fn least_gaps_outlast_timer(lineup: Lineup, size: Size, index: Size, instant: Int) -> Bool {
  require index < size
  claim result == (instant + lineup.total_gap(index + 1, size) > latest_instant)

  var last = instant
  for later in index + 1..size { last += lineup.gap_before(later) }

  last > latest_instant
}
