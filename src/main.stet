// The command: checks what was asked for, and then runs the firmware on a simulated curtain.
import cli
import io
import system
import ./bitmap { Bitmap, Height, Width }
import ./calibration { FaultyValve }
import ./firmware { Firmware, Instant }
import ./gallery { Shape }
import ./picture_file
import ./report
import ./rig { Controller, Recovery, tick_micros }
import ./simulator { Curtain }
import ./skip_list
import ./snapshot { Snapshot }

// Only these two drive the valves. Each restarts the timer first, and leaves the curtain settled,
// so no valve is still recovering when the next one begins.
claim never uses Controller except [Firmware.calibrate, Firmware.show]

// A lag is only known from the calibration run.
claim never uses Curtain.true_lag

// The options reach the curtain and the firmware as they were given.
claim before Curtain.new(_, recovery, seed) {
  any cli.read<Options> returned options {
    recovery == options.recovery.micros() and seed == options.seed
  }
}

claim before Firmware.show(firmware, _, instant) {
  any cli.read<Options> returned options {
    firmware.recovery == options.recovery.micros() and instant * 10 == options.at.micros()
  }
}

// No picture is found to be too large or too late once the water is running.
claim before Exhibit.show(exhibit, picture, instant, _) {
  picture.width <= exhibit.firmware.lags.size
    and instant >= firmware.earliest_instant(picture.height)
}

// Times a simulated water curtain's valves, so that falling drops form a picture for one instant.
data Options {
  at: InstantTime = 1s,          // the instant, from the start of each picture's run
  recovery: RecoveryTime = 1ms,  // how long a valve needs after its drop has left
  seed: u64 = 1,                 // picks the simulated valves
  schedule: Bool,                // list every trigger
  braille: Bool,                 // draw the snapshots small, with a braille dot for each drop
  quiet: Bool,                   // leave out the snapshots
  command: Command,
}

type Command =
  | print(file: cli.FileOrDash)  // print the pictures in a file
  | draw(Drawing)                // print pictures of its own

data Drawing {
  shape: Shape?,       // if left out, the shapes take turns
  count: Count = 1,    // how many pictures
  valves: Width = 39,  // the pictures' width
  rows: Height = 27,   // the pictures' height
}

Drawing is cli.Cli { shape as "--shape", count as "-n --count" }

type Count = Int where it >= 1

Options is cli.Cli {
  at as "--at TIME", recovery as "--recovery TIME", quiet as "-q --quiet", command as "COMMAND"
}

type InstantTime = Duration
  where 0 <= it.micros() / tick_micros <= firmware.latest_instant,
    "must be within the timer's range, from 0s to 42948s",
    it.micros() % tick_micros == 0, "must be a whole number of the timer's 10us ticks"

type RecoveryTime = Duration where 0 <= it.micros() <= rig.max_recovery, "must be from 0s to 500ms"

// A request that can't be met. It's found before any water falls.
type Refusal { message: Text }

fn checked_instant(at: InstantTime, tallest: Height) -> Instant {
  claim succeeds == (at.micros() >= firmware.earliest_instant(tallest) * 10)
  claim if succeeds { result * 10 == at.micros() }
  claim if succeeds {
    every height in 1..=tallest { result >= firmware.earliest_instant(height) }
  }

  earliest = firmware.earliest_instant(tallest) * tick_micros * 1us
  if at < earliest {
    fail Refusal { message: "the bottom row can't fall in time: --at must be at least {earliest}" }
  }

  at.micros() / tick_micros
}

// The firmware, and the curtain that it's wired to.
type Exhibit { firmware: Firmware, curtain: Curtain }
  // The curtain holds the firmware to the recovery time that it was given.
  claim @curtain.recovery == @firmware.recovery

fn Exhibit.new(valves: Width, recovery: Recovery, seed: u64) -> Exhibit {
  claim if succeeds {
    result.firmware.lags.size == valves and result.firmware.recovery == recovery
  }

  var curtain = Curtain(valves, recovery, seed)
  calibrated = with Controller = edit curtain { Firmware.calibrate(valves, recovery) }
  Exhibit { firmware: calibrated, curtain }
}

// Shows the picture, and returns its part of the output.
fn Exhibit.show(edit self, picture: Bitmap, instant: Instant, options: Options) -> Text {
  // The photo has passed its check, against the schedule that was played.
  claim last Firmware.show returned plan and snapshot.is_faithful(@curtain.photo, plan.fired)

  // The text ends with a list of the pixels that got no drop.
  claim last Firmware.show returned plan
    and plan.accounts_for(picture)
    and skip_list.ends_with_list(result, plan.skipped)

  // The snapshot is taken from the photo, and has a drop at each pixel that was fired, and no
  // other.
  claim if not options.quiet and not options.braille {
    last Firmware.show returned plan
      and last Snapshot.text(seen) returned drawn
      and seen.shows(picture, plan.fired)
      and result.contains(drawn)
  }

  claim @firmware.lags == old @firmware.lags, @firmware.recovery == old @firmware.recovery

  // allow(slow-guard): checking the instant takes one square root for each picture.
  plan = with Controller = edit @curtain { @firmware.show(picture, instant, is_last: true) }
  worst = snapshot.checked_error(@curtain.photo, plan.fired)

  var text = ""
  if options.schedule {
    text.add(report.triggers(plan.fired, @firmware.lags, instant))
  }

  if not options.quiet {
    seen = Snapshot(@curtain.photo, picture.width, picture.height)
    prove seen.shows(picture, plan.fired) by {
      prove every i, shot in plan.fired { snapshot.is_nearest(@curtain.photo[i], shot.row) } by {
        snapshot.near_is_nearest(@curtain.photo[i], shot.row)
      }
    }

    text.add(if options.braille { seen.braille() } else { seen.text() })
  }

  text + report.outcome(plan, worst)
}

spec fn has_written_each_picture() -> Bool {
  after Exhibit.show returned text { Stdout.write(text.bytes) called }
}

// Shows `count` pictures, none of which is larger than `widest` by `tallest`.
fn show_all(options: Options, count: Int, widest: Width, tallest: Height, next: fn(Int) -> Bitmap) {
  // Each picture's text is written before the next picture is shown, and so is the last one's.
  claim before Exhibit.show { has_written_each_picture() }
  claim if succeeds { has_written_each_picture() }

  instant = checked_instant(options.at, tallest)
  var exhibit = Exhibit(widest, options.recovery.micros(), options.seed)
  io.with_stdout(add => {
    add(report.calibration(exhibit.firmware.lags))
    for index in 0..count {
      picture = next(index)
      add("\nPicture {index + 1}, {picture.width} by {picture.height}, at {options.at}\n")
      add(exhibit.show(picture, instant, options))
    }
  })
}

fn read_pictures(file: cli.FileOrDash) -> List<Bitmap> {
  input = io.reader_or_stdin(file.path()).read_all() catch e { fail Refusal { message: "{e}" } }
  picture_file.parse(input) catch e { fail Refusal { message: "{e}" } }
}

fn print_file(options: Options, file: cli.FileOrDash) {
  // Each of the file's pictures is shown once, in order.
  claim before picture_file.parse(input) {
    last io.Reader.read_all returned contents and contents == input
  }

  claim before Exhibit.show(_, picture, _, _) {
    last picture_file.parse returned parsed and parsed.get(Exhibit.show.calls.size) == picture
  }

  claim if succeeds {
    last picture_file.parse returned parsed and Exhibit.show.calls.size == parsed.size
  }

  // The instant only has to suit a picture that's in the file.
  claim before checked_instant(_, height) {
    last picture_file.parse returned parsed and any picture in parsed { picture.height >= height }
  }

  pictures = read_pictures(file)
  var widest: Width = 1, tallest: Height = 1
  for at, picture in pictures {
    invariant every seen in pictures[..at] { seen.width <= widest and seen.height <= tallest }
    invariant any other in pictures { other.height >= tallest }

    widest = max(widest, picture.width)
    tallest = max(tallest, picture.height)
  }

  show_all(options, pictures.size, widest, tallest, index => pictures[index])
}

fn print_drawings(options: Options, drawing: Drawing) {
  show_all(options, drawing.count, drawing.valves, drawing.rows, frame => {
    shape = drawing.shape else Shape.all[frame % Shape.all.size]
    gallery.draw(shape, frame, drawing.valves, drawing.rows)
  })
}

fn run(options: Options) {
  match options.command {
    :print(file) => print_file(options, file)
    :draw(drawing) => print_drawings(options, drawing)
  }
}

fn report_error(exit_code: u8, message: Str) -> u8 {
  io.report(exit_code, "waterfall: {system.unquoted_line(message)}")
}

// Does the work, reports any failure, and returns the exit code.
fn exit_code_of(work: fn() fails FaultyValve | Refusal | io.Error) -> u8 {
  work() catch failure {
    return match failure {
      FaultyValve(e) => report_error(1, "{e}")
      Refusal(e) => report_error(2, e.message)
      io.Error(e) => report_error(3, "the output is incomplete: {e}")
    }
  }

  0
}

fn main() -> u8 {
  // So the same command and seed always print the same output.
  claim never uses Random
  claim never uses Clock

  // A faulty valve exits with 1, and no picture is shown on it.
  claim if Firmware.calibrate failed _ { result == 1 and Firmware.show never called }

  // A refusal exits with 2, before any water falls.
  claim if run failed Refusal { .. } { result == 2 and Firmware.calibrate never called }

  // A request is refused if its file can't be read or printed, or its instant is too early, and for
  // no other reason.
  claim (run failed Refusal { .. })
    == (io.reader_or_stdin failed _
      or io.Reader.read_all failed _
      or picture_file.parse failed _
      or checked_instant failed _)

  claim if run failed io.Error { .. } { result == 3 }
  claim if run returned _ { result == 0 }
  claim run called or cli.read<Options> failed _

  options = cli.read<Options>("waterfall") catch e { return cli.report(e) }
  exit_code_of(() => run(options))
}
