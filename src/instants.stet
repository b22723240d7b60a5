// Chooses each picture's instant from the times that were asked for, or refuses them.
import cli
import io
import ./bitmap { Height }
import ./cue_file
import ./failure { Refusal }
import ./firmware { Instant }
import ./pacing { InstantTime, Lineup, WholeTicks }
import ./rig

// All but `apart` ask for a show.
pub type Request =
  | apart(at: InstantTime)
  | closest(first: InstantTime)
  | even(first: InstantTime, gap: WholeTicks)
  | cued(cli.File)

// When the pictures are whole: each at this tick of its own timer, or at these ticks of one timer.
pub type Instants = apart(Instant) | show(List<Instant>)

pub fn choose(request: Request, lineup: Lineup) -> Instants {
  claim if succeeds { (result is :apart(_)) == (request is :apart(_)) }
  claim if succeeds and result is :apart(instant) {
    every height in lineup.heights { instant >= firmware.earliest_instant(height) }
  }

  claim if succeeds and result is :show(instants) { lineup.allows(instants) }

  // It's these pictures, and the cues that were read, that are judged.
  claim before pacing.closest(judged, _) { judged == lineup }
  claim before pacing.evenly(judged, _, _) { judged == lineup }
  claim before pacing.check_cues(judged, cues) {
    judged == lineup and last cue_file.parse returned parsed and parsed == cues
  }

  {
    match request {
      :apart(at) => {
        tallest = lineup.heights.max() else panic("there's a picture")
        :apart(checked_instant(at, tallest))
      }
      :closest(first) => :show(pacing.closest(lineup, checked_instant(first, lineup.height(0))))
      :even(first, gap) =>
        :show(pacing.evenly(lineup, checked_instant(first, lineup.height(0)), rig.ticks_in(gap)))
      :cued(file) => :show(checked_cues(file, lineup))
    }
  } catch pacing.Problem(e) {
    fail Refusal { message: "{e}" }
  }
}

fn checked_instant(at: InstantTime, tallest: Height) -> Instant {
  claim succeeds == (at.micros() >= firmware.earliest_instant(tallest) * 10)
  claim if succeeds { result * 10 == at.micros() }
  claim if succeeds {
    every height in 1..=tallest { result >= firmware.earliest_instant(height) }
  }

  earliest = rig.duration(firmware.earliest_instant(tallest))
  if at < earliest {
    fail Refusal { message: "the bottom row can't fall in time: --at must be at least {earliest}" }
  }

  rig.ticks_in(at)
}

fn checked_cues(file: cli.File, lineup: Lineup) -> List<Instant> {
  claim if succeeds { lineup.allows(result) }

  cues = cue_file.parse(io.read(file.path())) catch e { fail Refusal { message: "--cues: {e}" } }
  pacing.check_cues(lineup, cues)
  cues
}
