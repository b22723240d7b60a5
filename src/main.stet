// The command: checks what was asked for, and then runs the firmware on a simulated curtain.
import cli
import io
import ./bitmap { Bitmap, Height, Width }
import ./cue_file
import ./exhibit { Exhibit }
import ./failure { Refusal }
import ./firmware { Firmware, Instant }
import ./gallery { Shape }
import ./instants { Instants }
import ./options { Drawing, Options }
import ./pacing { Count, Heights, Lineup }
import ./picture_file
import ./report
import ./rig { Controller }
import ./simulator { Curtain }
import ./trigger_list

// Only these two drive the valves. Neither restarts the timer until the curtain has settled, so no
// valve is still recovering then.
claim never uses Controller except [Firmware.calibrate, Firmware.play]

// A lag is only known from the calibration run.
claim never uses Curtain.true_lag

// The options reach the curtain and the firmware as they were given.
claim before Curtain.new(_, recovery, seed) {
  any cli.read<Options> returned options {
    recovery == options.recovery.micros() and seed == options.seed
  }
}

claim before Firmware.play(firmware, _, _) {
  any cli.read<Options> returned options { firmware.recovery == options.recovery.micros() }
}

claim before Firmware.play(firmware, picture, instant) {
  any cli.read<Options> returned options {
    is_as_asked(options, firmware.previous, picture, instant)
  }
}

// Whether the next picture is at just the time that was asked for, on the right timer: a show's
// starts once, and otherwise each picture has its own.
spec fn is_as_asked(options: Options, previous: Instant?, picture: Bitmap, instant: Int) -> Bool {
  played = Firmware.play.calls.size
  is_show = options.show
    or options.gap is not none
    or options.cues is not none
    or options.repeat is not none
    or options.csv
  (previous is not none) == (is_show and played > 0)
    and if options.cues is not none {
      last cue_file.parse returned cues and played < cues.size and cues[played] == instant
    } else if previous is some(earlier) {
      match options.gap {
        some(gap) => (instant - earlier) * 10 == gap.micros()
        none => instant - earlier == firmware.least_gap(picture.height, options.recovery.micros())
      }
    } else {
      instant * 10 == (options.at else 1s).micros()
    }
}

// No picture is found to be too large or too late once the water is running.
claim before Exhibit.play(exhibit, picture, instant, _) {
  picture.width <= exhibit.firmware.lags.size
    and instant >= firmware.earliest_after(
      exhibit.firmware.previous, picture.height, exhibit.firmware.recovery,
    )
}

// Plays a series of `count` pictures, which take turns at the heights, and are at most `widest`.
fn play_series(
  options: Options,
  count: Count,
  widest: Width,
  heights: Heights,
  picture_at: fn(Int) -> Bitmap,
) {
  claim if succeeds { Exhibit.play.calls.size == count * (options.repeat else 1) }
  claim if succeeds and options.csv { trigger_list.has_printed_bare_list() }

  // Pictures are only played by the output that was asked for, whose claims say what it prints.
  claim never uses Exhibit.play except [report.print, trigger_list.print]
  claim before trigger_list.print { options.csv }
  claim before report.print(layout: layout) {
    not options.csv and (layout.snapshot is :full_size) == not (options.quiet or options.braille)
  }

  // It's the times that were given that are judged, so no others can cause a refusal.
  spec start = (options.at else 1s).micros()
  claim before instants.checked_instant(at, _) { options.cues is none and at.micros() == start }
  claim before pacing.closest(_, first) { first * 10 == start and options.gap is none }
  claim before pacing.evenly(_, first, gap) {
    first * 10 == start and options.gap?.micros() == gap * 10
  }

  claim every instants.choose returned chosen { (chosen is :show(_)) == options.is_show() }

  recovery = options.recovery.micros()
  lineup = Lineup { heights, count, repeats: options.repeat else 1, recovery }
  chosen = instants.choose(options.times(), lineup)
  var exhibit = Exhibit(widest, recovery, options.seed)
  if options.csv {
    trigger_list.print(edit exhibit, chosen, count, picture_at)
  } else {
    report.print(edit exhibit, chosen, count, picture_at, options.layout())
  }
}

fn read_pictures(file: cli.FileOrDash) -> List<Bitmap> {
  input = io.reader_or_stdin(file.path()).read_all() catch e { fail Refusal { message: "{e}" } }
  picture_file.parse(input) catch e { fail Refusal { message: "{e}" } }
}

fn print_file(options: Options, file: cli.FileOrDash) {
  // The file's pictures are played in order, once for each repeat.
  claim before picture_file.parse(input) {
    last io.Reader.read_all returned contents and contents == input
  }

  claim before Exhibit.play(_, picture, _, _) {
    last picture_file.parse returned parsed
      and parsed.get(Exhibit.play.calls.size % parsed.size) == picture
  }

  claim if succeeds {
    last picture_file.parse returned parsed
      and Exhibit.play.calls.size == parsed.size * (options.repeat else 1)
  }

  // The times only have to suit the pictures that are in the file, and a show's first instant only
  // the first of them.
  claim before instants.choose(_, lineup) {
    last picture_file.parse returned parsed
      and lineup.heights == parsed.map(picture => picture.height)
      and lineup.count == parsed.size
      and lineup.repeats == (options.repeat else 1)
      and lineup.recovery == options.recovery.micros()
  }

  claim before instants.checked_instant(_, height) {
    last picture_file.parse returned parsed
      and (not options.is_show() or parsed[0].height == height)
      and any picture in parsed { picture.height >= height }
  }

  pictures = read_pictures(file)
  widest = pictures.map(picture => picture.width).max() else panic("there's a picture")
  heights = pictures.map(picture => picture.height)
  play_series(options, pictures.size, widest, heights, index => pictures[index])
}

fn print_drawings(options: Options, drawing: Drawing) {
  play_series(options, drawing.count, drawing.valves, [drawing.rows], frame => {
    shape = drawing.shape else Shape.all[frame % Shape.all.size]
    gallery.draw(shape, frame, drawing.valves, drawing.rows)
  })
}

fn run(options: Options) {
  claim if succeeds and options.csv { trigger_list.has_printed_bare_list() }

  match options.command {
    :print(file) => print_file(options, file)
    :draw(drawing) => print_drawings(options, drawing)
  }
}

fn main() -> u8 {
  // So the same command and seed always print the same output.
  claim never uses Random
  claim never uses Clock

  // A faulty valve exits with 1, and no picture is played on it.
  claim if Firmware.calibrate failed _ { result == 1 and Firmware.play never called }

  // A refusal exits with 2, before any water falls.
  claim if run failed Refusal { .. } { result == 2 and Firmware.calibrate never called }

  // Neither prints anything, not even a trigger list's header.
  claim if run failed Refusal { .. } or Firmware.calibrate failed _ { Stdout.write never called }

  // A request is refused if its files can't be read or printed, or its times can't be kept, and for
  // no other reason.
  claim (run failed Refusal { .. })
    == (io.reader_or_stdin failed _
      or io.Reader.read_all failed _
      or picture_file.parse failed _
      or instants.checked_instant failed _
      or pacing.closest failed _
      or pacing.evenly failed _
      or io.read failed _
      or cue_file.parse failed _
      or pacing.check_cues failed _)

  claim if run failed io.Error { .. } { result == 3 }
  claim if run returned _ { result == 0 }
  claim run called or cli.read<Options> failed _

  options = cli.read<Options>("waterfall") catch e { return cli.report(e) }
  failure.exit_code_of(() => run(options))
}
