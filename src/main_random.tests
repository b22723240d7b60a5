// These tests judge the command by its files and its output alone, and use none of its code.
import random
import server/scenarios { CommandResult, run_command }
import ./testing/printout { Section, Trigger, number, sections_in, without_times }
import ./testing/samples {
  Format, Pace, Pixel, Sample, random_sample, random_series, write_pictures,
}
import ./testing/tool { with_tool }

// Expects each trigger to be on time for the instant, and its valve to have recovered. `ready` has
// the time when each valve has. Times are in microseconds.
fn expect_on_time(triggers: [Trigger], instant: Int, recovery: Int, edit ready: Map<Int, Int>) {
  expect triggers.map(trigger => trigger.time).is_sorted()
  for trigger in triggers {
    seconds = F64(instant - trigger.time - trigger.lag) / 1e6
    expect (4905.0 * seconds * seconds - F64(200 + 20 * trigger.row)).abs() < 0.1
    expect trigger.time >= (ready.get(trigger.valve) else 0)
    ready[trigger.valve] = trigger.time + trigger.lag + 105 + recovery
  }
}

fn expect_accounted_for(sample: Sample, section: Section, is_braille: Bool) {
  expect section.snapshot[0].starts_with("v")
  rows = section.snapshot[1..]
  expect rows.size == sample.height.ceil_div(if is_braille { 4 } else { 1 })
  drops = if is_braille { printout.drops_in_braille(rows) } else { printout.drops_in_text(rows) }
  skips = printout.listed_skips(section.skips.lines()[1..])

  expect (drops + skips).sorted() == sample.lit.keys().sorted()
  expect section.triggers.map(trigger => (trigger.valve, trigger.row)).sorted() == drops.sorted()
  expect number(section.summary.words().list()[1]) == drops.size
  expect section.skips.starts_with(if skips.is_empty() { "No pixels" } else { "Skipped" })
}

test "each pixel of a file is drawn or listed, just once" (
  seed: u64,
  format: Format,
  is_braille: Bool,
) with scenarios {
  var rng = random.new(seed)
  samples = [random_sample(edit rng), random_sample(edit rng)]
  recovery = rng.below(1 << rng.between(8, 18))
  flags = "--schedule --seed {seed} --recovery {recovery}us"
    + if is_braille { " --braille" } else { "" }
  with_tool(() => {
    write_pictures("samples", samples, format)
    ran = run_command("print samples {flags}")
    sections = sections_in(ran.stdout)
    expect ran.exit_code == 0 and sections.size == samples.size
    for i, sample in samples {
      expect sections[i].heading == "Picture {i + 1}, {sample.width} by {sample.height}, at 1s"
      expect_accounted_for(sample, sections[i], is_braille)
      var ready = Map<Int, Int>()
      expect_on_time(sections[i].triggers, 1_000_000, recovery, edit ready)
    }
  })
}

test "a show keeps its times, and otherwise prints what its pictures do apart" (
  seed: u64,
  pace: Pace,
) with scenarios {
  series = random_series(seed, pace)
  flags = "--schedule {series.valve_options}"
  with_tool(() => {
    series.write_files()
    write_pictures("played", series.played)
    ran = run_command("print series {flags} {series.time_options} --repeat {series.repeats}")
    (pictures, totals) = printout.cut_totals(ran.stdout)
    expect ran.exit_code == 0
    expect without_times(pictures) == without_times(run_command("print played {flags}").stdout)

    var ready = Map<Int, Int>(), drops = 0
    for at, section in sections_in(ran.stdout) {
      expect section.heading.ends_with(", at {series.instants[at] * 1us}")
      expect_on_time(section.triggers, series.instants[at], series.recovery, edit ready)
      drops += section.triggers.size
    }

    count = series.played.size
    skips = series.played.sum(sample => sample.lit.size) - drops
    empty = (series.instants[count - 1] + 581_000) * 1us
    expect totals
      == "{count.with_noun("picture")}: {drops.with_noun("drop")}, "
        + "{skips.with_noun("pixel")} skipped. The curtain is empty at {empty}.\n"
  })
}

// Does by hand what --csv is for: takes the list, and the skips, out of a show's --schedule.
fn cut_from_schedule(output: Str, instants: [Int]) -> CommandResult {
  var stdout = "tick,event,valve\n", stderr = ""
  for at, section in sections_in(output) {
    for trigger in section.triggers { stdout.add("{trigger.time / 10},fire,{trigger.valve}\n") }

    expect section.heading.ends_with(", at {instants[at] * 1us}")
    stdout.add("{instants[at] / 10},flash,\n")
    if section.skips.starts_with("Skipped ") { stderr.add("{section.heading}\n{section.skips}") }
  }

  CommandResult { stdout, stderr }
}

test "--csv has just what the same show plays and skips, and never goes backwards" (
  seed: u64,
  pace: Pace,
) with scenarios {
  series = random_series(seed, pace)

  // --repeat is left out where it can be, so that --csv has to make the show by itself.
  command = "print series {series.time_options} {series.valve_options}"
    + if series.repeats > 1 { " --repeat {series.repeats}" } else { "" }
  with_tool(() => {
    series.write_files()
    listed = run_command("{command} --csv")
    scheduled = run_command("{command} --show --schedule")
    expect listed == cut_from_schedule(scheduled.stdout, series.instants)
    expect listed.stdout.lines()[1..].map(line => number(line.cut(',').0)).is_sorted()
  })
}

// Returns each picture's triggers, with their times counted from its instant, and its list of
// skips.
fn plans_in(output: Str, instants: [Int]) -> List<(List<Trigger>, Text)> {
  sections = sections_in(output)
  expect sections.size == instants.size
  List.filled_by(sections.size, at => {
    triggers = sections[at].triggers.map(trigger => {
      Trigger { ..trigger, time: trigger.time - instants[at] }
    })

    (triggers, copy sections[at].skips)
  })
}

test "a picture fires and skips just what it does alone, in any file or show" (
  seed: u64,
  pace: Pace?,
) with scenarios {
  series = random_series(seed, pace, fewest_pictures: 2, chance_of_slow_valves: 0.2)
  show = if pace is none { "" } else { "{series.time_options} --repeat {series.repeats}" }
  flags = "--schedule -q {series.valve_options}"
  with_tool(() => {
    series.write_files()
    together = plans_in(run_command("print series {flags} {show}").stdout, series.instants)
    for at, sample in series.played {
      write_pictures("alone", [sample])
      expect [together[at]] == plans_in(run_command("print alone {flags}").stdout, [1_000_000])
    }
  })
}
