// The command: checks what was asked for, and then runs the firmware on a simulated curtain.
import cli
import io
import unix { Stderr }
import ./bitmap { Bitmap, Height, Width }
import ./cue_file
import ./failure { Refusal }
import ./firmware { Firmware, Instant }
import ./gallery { Shape }
import ./instants { Instants }
import ./options { Drawing, Options }
import ./pacing { Count, Heights, Lineup }
import ./picture_file
import ./report
import ./rig { Controller, Recovery }
import ./simulator { Curtain }
import ./skip_list
import ./snapshot { Snapshot }
import ./trigger_list

// Only these two drive the valves. Neither restarts the timer until the curtain has settled, so no
// valve is still recovering then.
claim never uses Controller except [Firmware.calibrate, Firmware.play]

// A lag is only known from the calibration run.
claim never uses Curtain.true_lag

// The options reach the curtain and the firmware as they were given.
claim before Curtain.new(_, recovery, seed) {
  any cli.read<Options> returned options {
    recovery == options.recovery.micros() and seed == options.seed
  }
}

claim before Firmware.play(firmware, _, _) {
  any cli.read<Options> returned options { firmware.recovery == options.recovery.micros() }
}

claim before Firmware.play(firmware, picture, instant) {
  any cli.read<Options> returned options {
    is_as_asked(options, firmware.previous, picture, instant)
  }
}

// Whether the next picture is at just the time that was asked for, on the right timer: a show's
// starts once, and otherwise each picture has its own.
spec fn is_as_asked(options: Options, previous: Instant?, picture: Bitmap, instant: Int) -> Bool {
  played = Firmware.play.calls.size
  is_show = options.show
    or options.gap is not none
    or options.cues is not none
    or options.repeat is not none
    or options.csv
  (previous is not none) == (is_show and played > 0)
    and if options.cues is not none {
      last cue_file.parse returned cues and played < cues.size and cues[played] == instant
    } else if previous is some(earlier) {
      match options.gap {
        some(gap) => (instant - earlier) * 10 == gap.micros()
        none => instant - earlier == firmware.least_gap(picture.height, options.recovery.micros())
      }
    } else {
      instant * 10 == (options.at else 1s).micros()
    }
}

// No picture is found to be too large or too late once the water is running.
claim before Exhibit.play(exhibit, _, picture, instant, _) {
  picture.width <= exhibit.firmware.lags.size
    and instant >= firmware.earliest_after(
      exhibit.firmware.previous, picture.height, exhibit.firmware.recovery,
    )
}

// The firmware, the curtain that it's wired to, and how many pixels they've fired and skipped.
type Exhibit { firmware: Firmware, curtain: Curtain, drops: Int = 0, skips: Int = 0 }
  // The curtain holds the firmware to the recovery time that it was given.
  claim @curtain.recovery == @firmware.recovery

fn Exhibit.new(valves: Width, recovery: Recovery, seed: u64) -> Exhibit {
  claim if succeeds {
    result.firmware.lags.size == valves
      and result.firmware.recovery == recovery
      and result.firmware.previous is none
  }

  var curtain = Curtain(valves, recovery, seed)
  calibrated = with Controller = edit curtain { Firmware.calibrate(valves, recovery) }
  Exhibit { firmware: calibrated, curtain }
}

// Plays the picture, and returns its part of the output, which goes below any heading.
fn Exhibit.play(
  edit self,
  heading: Str,
  picture: Bitmap,
  instant: Instant,
  ends_timer: Bool,
  options: Options,
) -> Text {
  // The photo has passed its check, against the schedule that was played.
  claim last Firmware.play returned plan and snapshot.is_faithful(@curtain.photo, plan.fired)

  // The text ends with a list of the pixels that got no drop. With --csv, any such list has been
  // written to standard error instead, and that's all that can fail.
  claim fails == (options.csv and Stderr.write returned :failed(_))
  claim if succeeds {
    last Firmware.play returned plan
      and plan.accounts_for(picture)
      and if not options.csv {
        skip_list.ends_with_list(result, plan.skipped)
      } else if plan.skipped.is_empty() {
        Stderr.write never called
      } else {
        any Stderr.write(told) returned :done { skip_list.ends_with_list(told, plan.skipped) }
      }
  }

  // The snapshot is taken from the photo, and has a drop at each pixel that was fired, and no
  // other.
  claim if succeeds and not (options.csv or options.quiet or options.braille) {
    last Firmware.play returned plan
      and last Snapshot.text(seen) returned drawn
      and seen.shows(picture, plan.fired)
      and result.contains(drawn)
  }

  // With --csv, the text is just what `Firmware.play` claims to have sent to the controller.
  claim Firmware.play.calls.size == 1
  claim if succeeds and options.csv {
    last Firmware.play(_, _, flashed) returned plan
      and result
        == trigger_list.wording(plan.fired.map(shot => (shot.valve, flashed - shot.lead)), flashed)
  }

  claim @firmware.lags == old @firmware.lags, @firmware.recovery == old @firmware.recovery
  claim if ends_timer { @firmware.previous is none } else { @firmware.previous == instant }

  // allow(slow-guard): checking the instant takes one square root for each picture.
  plan = with Controller = edit @curtain { @firmware.play(picture, instant, ends_timer) }
  worst = snapshot.checked_error(@curtain.photo, plan.fired)
  @drops += plan.fired.size
  @skips += plan.skipped.size

  if options.csv {
    // The controller would reject a list of skips, but the technician still has to be told.
    if not plan.skipped.is_empty() { write_stderr(heading + skip_list.text(plan.skipped)) }
    return trigger_list.text(plan.fired, instant)
  }

  var text = ""
  if options.schedule {
    text.add(report.triggers(plan.fired, @firmware.lags, instant))
  }

  if not options.quiet {
    seen = Snapshot(@curtain.photo, picture.width, picture.height)
    prove seen.shows(picture, plan.fired) by {
      prove every i, shot in plan.fired { snapshot.is_nearest(@curtain.photo[i], shot.row) } by {
        snapshot.near_is_nearest(@curtain.photo[i], shot.row)
      }
    }

    text.add(if options.braille { seen.braille() } else { seen.text() })
  }

  text + report.outcome(plan, worst)
}

// Unlike `io.print_error`, this fails if the text is lost.
fn write_stderr(text: Str) {
  if Stderr.write(text) is :failed(reason) { fail io.Error { path: "standard error", reason } }
}

spec fn has_written_each_picture() -> Bool {
  after Exhibit.play returned text { Stdout.write(text.bytes) called }
}

// Whether nothing has been printed but the list's header, and then each picture's text.
spec fn has_printed_bare_list() -> Bool {
  io.printed() == "tick,event,valve\n" + Exhibit.play.calls.flat_map(call => text_of(call))
}

spec fn text_of(call: CallOf<Exhibit.play>) -> [u8] {
  if call.result is some(text) { text.bytes } else { [] }
}

// Plays a series of `count` pictures, which take turns at the heights, and are at most `widest`.
fn play_series(
  options: Options,
  count: Count,
  widest: Width,
  heights: Heights,
  next: fn(Int) -> Bitmap,
) {
  // Each picture's text is written before the next picture is played, and so is the last one's.
  claim before Exhibit.play { has_written_each_picture() }
  claim if succeeds { has_written_each_picture() }
  claim if succeeds { Exhibit.play.calls.size == count * (options.repeat else 1) }
  claim if succeeds and options.csv { has_printed_bare_list() }

  // It's the times that were given that are judged, so no others can cause a refusal.
  spec start = (options.at else 1s).micros()
  claim before instants.checked_instant(at, _) { options.cues is none and at.micros() == start }
  claim before pacing.closest(_, first) { first * 10 == start and options.gap is none }
  claim before pacing.evenly(_, first, gap) {
    first * 10 == start and options.gap?.micros() == gap * 10
  }

  claim every instants.choose returned chosen { (chosen is :show(_)) == options.is_show() }

  recovery = options.recovery.micros()
  lineup = Lineup { heights, count, repeats: options.repeat else 1, recovery }
  chosen = instants.choose(options.times(), lineup)
  var exhibit = Exhibit(widest, recovery, options.seed)
  io.with_stdout(add => {
    add(if options.csv { trigger_list.header } else { report.calibration(exhibit.firmware.lags) })
    exhibit.play_each(chosen, count, options, next, add)
    if not options.csv and chosen is :show(instants) {
      last = instants[instants.size - 1]
      add("\n" + report.totals(instants.size, exhibit.drops, exhibit.skips, last))
    }
  })
}

// Plays and prints each picture. A show goes round the series until it has had each instant.
fn Exhibit.play_each(
  edit self,
  chosen: Instants,
  count: Count,
  options: Options,
  next: fn(Int) -> Bitmap,
  add: fn([u8]) fails io.Error,
) {
  require @firmware.previous is none
  claim if succeeds { @firmware.previous is none }

  played = if chosen is :show(instants) { instants.size } else { count }
  for index in 0..played {
    invariant Exhibit.play.calls.size == index
    invariant Firmware.play.calls.size == index
    invariant if chosen is :show(instants) and 0 < index < played {
      @firmware.previous == instants[index - 1]
    } else {
      @firmware.previous is none
    }

    (instant, ends_timer) = match chosen {
      :apart(instant) => (instant, true)
      :show(instants) => (instants[index], index == played - 1)
    }

    picture = next(index % count)
    heading =
      "Picture {index + 1}, {picture.width} by {picture.height}, at {rig.duration(instant)}\n"
    if not options.csv { add("\n{heading}") }
    add(@play(heading, picture, instant, ends_timer, options))
  }
}

fn read_pictures(file: cli.FileOrDash) -> List<Bitmap> {
  input = io.reader_or_stdin(file.path()).read_all() catch e { fail Refusal { message: "{e}" } }
  picture_file.parse(input) catch e { fail Refusal { message: "{e}" } }
}

fn print_file(options: Options, file: cli.FileOrDash) {
  // The file's pictures are played in order, once for each repeat.
  claim before picture_file.parse(input) {
    last io.Reader.read_all returned contents and contents == input
  }

  claim before Exhibit.play(_, _, picture, _, _) {
    last picture_file.parse returned parsed
      and parsed.get(Exhibit.play.calls.size % parsed.size) == picture
  }

  claim if succeeds {
    last picture_file.parse returned parsed
      and Exhibit.play.calls.size == parsed.size * (options.repeat else 1)
  }

  // The times only have to suit the pictures that are in the file, and a show's first instant only
  // the first of them.
  claim before instants.choose(_, lineup) {
    last picture_file.parse returned parsed
      and lineup.heights == parsed.map(picture => picture.height)
      and lineup.count == parsed.size
      and lineup.repeats == (options.repeat else 1)
      and lineup.recovery == options.recovery.micros()
  }

  claim before instants.checked_instant(_, height) {
    last picture_file.parse returned parsed
      and (not options.is_show() or parsed[0].height == height)
      and any picture in parsed { picture.height >= height }
  }

  pictures = read_pictures(file)
  widest = pictures.map(picture => picture.width).max() else panic("there's a picture")
  heights = pictures.map(picture => picture.height)
  play_series(options, pictures.size, widest, heights, index => pictures[index])
}

fn print_drawings(options: Options, drawing: Drawing) {
  play_series(options, drawing.count, drawing.valves, [drawing.rows], frame => {
    shape = drawing.shape else Shape.all[frame % Shape.all.size]
    gallery.draw(shape, frame, drawing.valves, drawing.rows)
  })
}

fn run(options: Options) {
  claim if succeeds and options.csv { has_printed_bare_list() }

  match options.command {
    :print(file) => print_file(options, file)
    :draw(drawing) => print_drawings(options, drawing)
  }
}

fn main() -> u8 {
  // So the same command and seed always print the same output.
  claim never uses Random
  claim never uses Clock

  // A faulty valve exits with 1, and no picture is played on it.
  claim if Firmware.calibrate failed _ { result == 1 and Firmware.play never called }

  // A refusal exits with 2, before any water falls.
  claim if run failed Refusal { .. } { result == 2 and Firmware.calibrate never called }

  // Neither prints anything, not even a trigger list's header.
  claim if run failed Refusal { .. } or Firmware.calibrate failed _ { Stdout.write never called }

  // A request is refused if its files can't be read or printed, or its times can't be kept, and for
  // no other reason.
  claim (run failed Refusal { .. })
    == (io.reader_or_stdin failed _
      or io.Reader.read_all failed _
      or picture_file.parse failed _
      or instants.checked_instant failed _
      or pacing.closest failed _
      or pacing.evenly failed _
      or io.read failed _
      or cue_file.parse failed _
      or pacing.check_cues failed _)

  claim if run failed io.Error { .. } { result == 3 }
  claim if run returned _ { result == 0 }
  claim run called or cli.read<Options> failed _

  options = cli.read<Options>("waterfall") catch e { return cli.report(e) }
  failure.exit_code_of(() => run(options))
}
