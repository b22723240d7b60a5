// The output for --csv: the list that the controller loads, with a line for each trigger and each
// flash of a show.
import io
import unix { Stderr }
import ./bitmap { Bitmap }
import ./exhibit { Exhibit, Outcome, Played }
import ./firmware { Instant }
import ./instants { Instants }
import ./pacing { Count }
import ./report
import ./rig { Valve }
import ./schedule { Shot }
import ./skip_list

// Plays a series of `count` pictures, and prints the list.
pub fn print(edit exhibit: Exhibit, chosen: Instants, count: Count, picture_at: fn(Int) -> Bitmap) {
  claim if succeeds { has_printed_bare_list() }

  // Each picture's lines are written before the next picture is played, and so are the last one's.
  claim before Exhibit.play { has_written_each_picture() }
  claim if succeeds { has_written_each_picture() }

  // No picture's lines are written until its skips have been reported.
  claim before Stdout.write { has_reported_skips() }
  claim if succeeds { has_reported_skips() }

  io.with_stdout(add => {
    add("tick,event,valve\n")
    exhibit.play_each(chosen, count, picture_at, played => {
      report_skips(played)
      add(text(played.plan.fired, played.instant))
    })
  })
}

// Whether nothing has been printed but the list's header, and then each picture's lines.
pub spec fn has_printed_bare_list() -> Bool {
  io.printed() == "tick,event,valve\n" + Exhibit.play.calls.flat_map(call => lines_of_call(call))
}

spec fn has_written_each_picture() -> Bool {
  after Exhibit.play returned outcome { Stdout.write(lines_of(outcome)) called }
}

spec fn has_reported_skips() -> Bool {
  after Exhibit.play returned outcome {
    any report_skips(played) returned _ { played.plan == outcome.plan }
  }
}

spec fn lines_of_call(call: CallOf<Exhibit.play>) -> [u8] {
  if call.result is some(outcome) { lines_of(outcome) } else { [] }
}

spec fn lines_of(outcome: Outcome) -> [u8] {
  flash = outcome.instant
  wording(outcome.plan.fired.map(shot => (shot.valve, flash - shot.lead)), flash)
}

// A picture's lines, for these triggers, each a valve and a tick, and a flash at this tick.
spec fn wording(triggers: [(Valve, Int)], flash: Int) -> [u8] {
  triggers.flat_map(
    ((valve, tick)) => signed_decimal(tick) + ",fire," + signed_decimal(valve) + "\n"
  )
    + signed_decimal(flash)
    + ",flash,\n"
}

// Lists a picture's triggers in the order that they're sent, and then its flash.
fn text(shots: [Shot], instant: Instant) -> Text {
  claim result == wording(shots.map(shot => (shot.valve, instant - shot.lead)), instant)

  var list = ""
  for shot in shots { list.add("{instant - shot.lead},fire,{shot.valve}\n") }
  list + "{instant},flash,\n"
}

// The controller would reject a list of skips, but the technician still has to be told.
fn report_skips(played: Played) {
  claim fails == (Stderr.write returned :failed(_))
  claim if succeeds {
    if played.plan.skipped.is_empty() {
      Stderr.write never called
    } else {
      any Stderr.write(told) returned :done { skip_list.ends_with_list(told, played.plan.skipped) }
    }
  }

  if played.plan.skipped.is_empty() { return }

  // Unlike `io.print_error`, this fails if the text is lost.
  message = report.heading(played) + skip_list.text(played.plan.skipped)
  if Stderr.write(message) is :failed(reason) { fail io.Error { path: "standard error", reason } }
}
