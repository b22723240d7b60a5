// The usual output, which tells the technician how the calibration and each picture went.
import io
import ./bitmap { Bitmap }
import ./exhibit { Exhibit, Played }
import ./instants { Instants }
import ./pacing { Count }
import ./rig
import ./schedule { Schedule, Shot }
import ./skip_list
import ./snapshot { Snapshot }
import ./timing { MeasuredLag }

// What's printed for each picture, between its heading and its outcome.
pub data Layout { lists_triggers: Bool, snapshot: SnapshotStyle }
pub type SnapshotStyle = full_size | braille | left_out

// Plays a series of `count` pictures, and prints the report.
pub fn print(
  edit exhibit: Exhibit,
  chosen: Instants,
  count: Count,
  picture_at: fn(Int) -> Bitmap,
  layout: Layout,
) {
  // Each picture's text is written before the next picture is played, and so is the last one's.
  claim before Exhibit.play { has_written_each_picture(layout) }
  claim if succeeds { has_written_each_picture(layout) }

  io.with_stdout(add => {
    add(calibration(exhibit.firmware.lags))
    var drops = 0, skips = 0
    exhibit.play_each(chosen, count, picture_at, played => {
      add("\n")
      add(heading(played))
      add(picture_text(played, layout))
      drops += played.plan.fired.size
      skips += played.plan.skipped.size
    })

    if chosen is :show(instants) {
      add("\n" + totals(instants.size, drops, skips, instants[instants.size - 1]))
    }
  })
}

spec fn has_written_each_picture(layout: Layout) -> Bool {
  after Exhibit.play(_, picture, _, _) returned done {
    any picture_text(played, used) returned text {
      played.picture == picture
        and played.plan == done.plan
        and used == layout
        and Stdout.write(text.bytes) called
    }
  }
}

pub fn heading(played: Played) -> Text {
  (width, height) = (played.picture.width, played.picture.height)
  "Picture {played.number}, {width} by {height}, at {rig.duration(played.instant)}\n"
}

// Returns what goes below the picture's heading.
fn picture_text(played: Played, layout: Layout) -> Text {
  // The text ends with a list of the pixels that got no drop.
  claim skip_list.ends_with_list(result, played.plan.skipped)

  // The snapshot is taken from the photo, and has a drop at each pixel that was fired, and no
  // other.
  claim if layout.snapshot is :full_size {
    last Snapshot.text(seen) returned drawn
      and seen.shows(played.picture, played.plan.fired)
      and result.contains(drawn)
  }

  var text = ""
  if layout.lists_triggers {
    text.add(triggers(played.plan.fired, played.lags, played.instant))
  }

  match layout.snapshot {
    :full_size => text.add(played.snapshot().text())
    :braille => text.add(played.snapshot().braille())
    :left_out => {}
  }

  text + outcome(played.plan, played.worst_error)
}

fn milliseconds(micros: Size) -> Text { "{micros / 1000}.{(micros % 1000).zero_pad(3)}" }

fn calibration(lags: [MeasuredLag]) -> Text {
  (some(shortest), some(longest)) = (lags.min(), lags.max()) else panic("there's a valve")
  valves = lags.size.with_noun("valve", "valves")
  "Calibrated {valves}, with lags from {milliseconds(shortest)} to {milliseconds(longest)} ms.\n"
}

// Lists the triggers in the order that they're sent, with their times on the timer.
fn triggers(shots: [Shot], lags: [MeasuredLag], instant: Int) -> Text {
  var text = "   time ms  valve  row  lag ms\n"
  for shot in shots {
    time = milliseconds((instant - shot.lead) * rig.tick_micros).pad_start(10)
    valve = "{shot.valve}".pad_start(6)
    row = "{shot.row}".pad_start(4)
    text.add("{time} {valve} {row} {milliseconds(lags[shot.valve]).pad_start(7)}\n")
  }

  text
}

// Says how many drops fell and how accurately, and lists every skipped pixel.
fn outcome(plan: Schedule, worst_error: F64) -> Text {
  claim result.starts_with("Released {plan.fired.size.with_noun("drop", "drops")}. ")
  claim skip_list.ends_with_list(result, plan.skipped)

  var text = "Released {plan.fired.size.with_noun("drop", "drops")}. "
  text.add("Worst error {worst_error.to_fixed(2)} mm, of {rig.tolerance} mm allowed.\n")
  text + skip_list.text(plan.skipped)
}

// Sums up a show, whose last picture was whole at this tick.
fn totals(pictures: Int, drops: Int, skips: Int, last_instant: Int) -> Text {
  counts = "{drops.with_noun("drop", "drops")}, {skips.with_noun("pixel", "pixels")} skipped"
  empty = rig.duration(last_instant + timing.drain_ticks)
  "Show of {pictures.with_noun("picture", "pictures")}: {counts}. The curtain is empty at {empty}.\n"
}

test "skipped pixels are listed by row, with neighbors as ranges" {
  skipped = [(9, 4), (2, 7), (0, 7), (5, 7), (1, 7), (8, 7), (7, 7)].map(((valve, row)) => {
    Shot { lead: 0, valve: u16(valve), row: u8(row) }
  })

  expect outcome(Schedule { fired: [], skipped }, 0.0).lines() == [
    "Released 0 drops. Worst error 0.00 mm, of 1 mm allowed.",
    "Skipped 7 pixels while valves recovered:",
    "  row 4: column 9",
    "  row 7: columns 0-2 5 7-8",
  ]
}
