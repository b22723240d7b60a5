// Where the command starts, and the rules that hold for a whole run. commands.stet does the work.
import cli
import io
import ./bitmap { Bitmap }
import ./commands { run }
import ./cue_file
import ./exhibit { Exhibit }
import ./failure { Refusal }
import ./firmware { Firmware, Instant }
import ./instants
import ./options { Options }
import ./pacing
import ./picture_file
import ./rig { Controller }
import ./simulator { Curtain }

// Only these two drive the valves. Neither restarts the timer until the curtain has settled, so no
// valve is still recovering then.
claim never uses Controller except [Firmware.calibrate, Firmware.play]

// A lag is only known from the calibration run.
claim never uses Curtain.true_lag

// The options reach the curtain and the firmware as they were given.
claim before Curtain.new(_, recovery, seed) {
  any cli.read<Options> returned options {
    recovery == options.recovery.micros() and seed == options.seed
  }
}

claim before Firmware.play(firmware, _, _) {
  any cli.read<Options> returned options { firmware.recovery == options.recovery.micros() }
}

claim before Firmware.play(firmware, picture, instant) {
  any cli.read<Options> returned options {
    is_as_asked(options, firmware.previous, picture, instant)
  }
}

// Whether the next picture is at just the time that was asked for, on the right timer: a show's
// starts once, and otherwise each picture has its own.
spec fn is_as_asked(options: Options, previous: Instant?, picture: Bitmap, instant: Int) -> Bool {
  played = Firmware.play.calls.size
  is_show = options.show
    or options.gap is not none
    or options.cues is not none
    or options.repeat is not none
    or options.csv
  (previous is not none) == (is_show and played > 0)
    and if options.cues is not none {
      last cue_file.parse returned cues and played < cues.size and cues[played] == instant
    } else if previous is some(earlier) {
      match options.gap {
        some(gap) => (instant - earlier) * 10 == gap.micros()
        none => instant - earlier == firmware.least_gap(picture.height, options.recovery.micros())
      }
    } else {
      instant * 10 == (options.at else 1s).micros()
    }
}

// No picture is found to be too large or too late once the water is running.
claim before Exhibit.play(exhibit, picture, instant, _) {
  picture.width <= exhibit.firmware.lags.size
    and instant >= firmware.earliest_after(
      exhibit.firmware.previous, picture.height, exhibit.firmware.recovery,
    )
}

pub fn main() -> u8 {
  // So the same command and seed always print the same output.
  claim never uses Random
  claim never uses Clock

  // A faulty valve exits with 1, and no picture is played on it.
  claim if Firmware.calibrate failed _ { result == 1 and Firmware.play never called }

  // A refusal exits with 2, before any water falls.
  claim if run failed Refusal { .. } { result == 2 and Firmware.calibrate never called }

  // Neither prints anything, not even a trigger list's header.
  claim if run failed Refusal { .. } or Firmware.calibrate failed _ { Stdout.write never called }

  // A request is refused if its files can't be read or printed, or its times can't be kept, and for
  // no other reason.
  claim (run failed Refusal { .. })
    == (io.reader_or_stdin failed _
      or io.Reader.read_all failed _
      or picture_file.parse failed _
      or instants.checked_instant failed _
      or pacing.closest failed _
      or pacing.evenly failed _
      or io.read failed _
      or cue_file.parse failed _
      or pacing.check_cues failed _)

  claim if run failed io.Error { .. } { result == 3 }
  claim if run returned _ { result == 0 }
  claim run called or cli.read<Options> failed _

  options = cli.read<Options>("waterfall") catch e { return cli.report(e) }
  failure.exit_code_of(() => run(options))
}
