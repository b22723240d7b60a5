// The command line. The comments on Options, its fields and its commands are the text of --help.
import cli
import ./bitmap { Height, Width }
import ./gallery { Shape }
import ./instants
import ./pacing { Count, InstantTime, WholeTicks }
import ./report
import ./rig

// Times a simulated water curtain's valves, so that falling drops form a picture for one instant.
pub data Options {
  at: InstantTime?,  // the instant on each picture's timer, or a show's first (1s by default)
  show: Bool,  // play the pictures on one timer, as close as the water allows
  gap: WholeTicks?,  // the time from each instant of a show to the next
  cues: cli.File?,  // a show's instants, with a line for each picture
  repeat: Count?,  // play the whole series N times, as a show
  csv: Bool,  // print only a show's triggers and flashes, for a controller to load
  recovery: RecoveryTime = 1ms,  // how long a valve needs after its drop has left
  seed: u64 = 1,  // picks the simulated valves
  schedule: Bool,  // list every trigger
  braille: Bool,  // draw the snapshots small, with a braille dot for each drop
  quiet: Bool,  // leave out the snapshots
  command: Command,
}
  where cues is none or (at is none and gap is none),
    "--cues gives every instant, so it can't go with --at or --every"

pub fn Options.is_show(self) -> Bool {
  @show or @gap is not none or @cues is not none or @repeat is not none or @csv
}

pub fn Options.times(self) -> instants.Request {
  at: InstantTime = @at else 1s
  if not @is_show() { return :apart(at) }
  if @cues is some(file) { return :cued(file) }
  if @gap is some(gap) { :even(at, gap) } else { :closest(at) }
}

pub fn Options.layout(self) -> report.Layout {
  report.Layout {
    lists_triggers: @schedule,
    snapshot: if @quiet { :left_out } else if @braille { :braille } else { :full_size },
  }
}

pub type Command =
  | print(file: cli.FileOrDash)  // print the pictures in a file
  | draw(Drawing)                // print pictures of its own

pub data Drawing {
  shape: Shape?,       // if left out, the shapes take turns
  count: Count = 1,    // how many pictures
  valves: Width = 39,  // the pictures' width
  rows: Height = 27,   // the pictures' height
}

pub Drawing is cli.Cli { shape as "--shape", count as "-n --count" }

pub Options is cli.Cli {
  at as "--at TIME",
  gap as "--every TIME",
  cues as "--cues FILE",
  recovery as "--recovery TIME",
  quiet as "-q --quiet",
  command as "COMMAND"
}

type RecoveryTime = Duration where 0 <= it.micros() <= rig.max_recovery, "must be from 0s to 500ms"
