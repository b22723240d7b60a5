// Reads a show's instants from a file, which has a line for each, written as for --at.
import cli
import ./firmware { Instant }
import ./pacing { WholeTicks }
import ./rig

pub table Problem | message: Str {
  bad_time        | "expected a time such as 250ms or 1m30s, in whole ticks of 10us"
  too_late        | pacing.outlasting
}

// Lines are counted from 1.
pub data BadCue { line: Int, problem: Problem }

pub BadCue is Shown {
  fn text(self) -> Text { "line {@line}: {@problem.message}" }
}

pub fn parse(input: [u8]) -> List<Instant> {
  var cues = List<Instant>()
  text = input.utf8_lossy()
  for index, line in text.lines() {
    if line.trim().is_empty() { continue }
    cues.push(read_cue(line.trim()) catch problem { fail BadCue { line: index + 1, problem } })
  }

  cues
}

data Cue { at: WholeTicks }
Cue is cli.Cli

// This uses the command line's parser, since `time.parse_duration` would round 1.0000001s to 1s.
fn read_cue(text: Str) -> Instant {
  cue = cli.parse<Cue>("waterfall", ["--at={text}"]) catch _ { fail Problem.bad_time }
  Instant.of(rig.ticks_in(cue.at)) else fail Problem.too_late
}
