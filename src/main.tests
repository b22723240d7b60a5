// These tests run the real main on a simulated machine.
import sim
import tasks
import server/scenarios { CommandResult, run_command }

fn with_tool(scene: fn()) {
  scenarios.run(main, autostart: false, files: [("arrow", ".#.\n###\n.#.\n")], scene)
}

fn refusal(message: Str) -> CommandResult {
  CommandResult { exit_code: 2, stderr: "waterfall: {message}\n" }
}

test "prints a picture's snapshot" with scenarios {
  with_tool(() => {
    expect run_command("print arrow") == CommandResult {
      stdout: """
        Calibrated 3 valves, with lags from 2.562 to 3.107 ms.

        Picture 1, 3 by 3, at 1s
        v v v
          O
        O O O
          O
        Released 5 drops. Worst error 0.11 mm, of 1 mm allowed.
        No pixels skipped.

        """,
    }
  })
}

test "pixels that slow valves skip are missing from the snapshot, and are listed" with scenarios {
  with_tool(() => {
    expect run_command("print arrow --recovery 12ms").stdout.lines()[3..7]
      == ["v v v", "  O", "O   O", "  O"]
    expect run_command("print arrow --recovery 12ms --quiet").stdout.lines()[4..]
      == ["Skipped 1 pixel while valves recovered:", "  row 1: column 1"]
  })
}

test "pictures of different sizes share one calibration" with scenarios {
  with_tool(() => {
    lines = run_command("print - --at 2.5s", input: "#\n#\n\n.#\n").stdout.lines()
    expect lines[0].starts_with("Calibrated 2 valves")
    expect lines[2..6] == ["Picture 1, 1 by 2, at 2.5s", "v", "O", "O"]
    expect lines[9..12] == ["Picture 2, 2 by 1, at 2.5s", "v v", "  O"]
  })
}

test "the instant may be anywhere from the end of the fall to the end of the timer" with scenarios {
  with_tool(() => {
    for at in ["225.26ms", "42948.67295s"] {
      expect run_command("print arrow --at {at}").stdout.contains("  O\nO O O\n  O\n")
    }

    expect run_command("print arrow --at 225.25ms")
      == refusal("the bottom row can't fall in time: --at must be at least 225.26ms")
    expect run_command("print arrow --at 42948.67296s").stderr.contains("the timer's range")
    expect run_command("print arrow --at 1000005us").stderr.contains("10us ticks")
  })
}

test "nothing is printed if any picture or setting is refused" with scenarios {
  with_tool(() => {
    expect run_command("print x") == refusal("\"x\": no such file or folder")
    expect run_command("print -", input: "#\n\n" + "#\n".repeat(129))
      == refusal("picture 2: it's taller than the curtain's 128 rows")
    expect run_command("print - --at 300ms", input: "#\n\n" + "#\n".repeat(128))
      == refusal("the bottom row can't fall in time: --at must be at least 751.46ms")
    expect run_command("print arrow --recovery 501ms").exit_code == 2
  })
}

test "draws its own pictures, at any size that the curtain has" with scenarios {
  with_tool(() => {
    lines = run_command("draw --count 6 --valves 9 --rows 7 --quiet").stdout.lines()
    expect lines.count(line => line == "No pixels skipped.") == 6
    expect lines.has("Picture 6, 9 by 7, at 1s")
    for option in ["--rows 129", "--valves 0", "--count 0", "--shape cat"] {
      expect run_command("draw {option}").exit_code == 2
    }
  })
}

test "--braille draws the snapshot small" with scenarios {
  with_tool(() => {
    expect run_command("print arrow --braille").stdout.lines()[3..5] == ["vv", "⠺⠂"]
  })
}

// Rows 1 and 0 take 211.783 and 201.927 ms to fall.
test "--schedule lists each trigger, early by its fall and its valve's lag" with scenarios {
  with_tool(() => {
    expect run_command("print - --schedule --at 2s", input: "#\n#\n").stdout.lines()[3..6] == [
      "   time ms  valve  row  lag ms",
      "  1785.110      0    1   3.102",
      "  1794.970      0    0   3.102",
    ]
  })
}

test "the shapes take turns, unless one is chosen" with scenarios {
  with_tool(() => {
    turns = run_command("draw --count 2").stdout.lines()
    stars = run_command("draw --count 2 --shape star").stdout.lines()
    expect turns[4..31] != stars[4..31] and turns[36..63] == stars[36..63]
  })
}

test "--seed picks the valves, and the same seed prints the same output" with scenarios {
  with_tool(() => {
    outputs = ["1", "2", "2", "4294967298"].map(seed => run_command("draw --seed {seed}").stdout)
    expect outputs[0] == run_command("draw").stdout
    expect outputs[1] == outputs[2]
    expect Set.of(outputs.map(output => copy output.lines()[0])).size == 3
  })
}

// Fires an exhibit's valve at tick 0 and at this one, behind its firmware's back.
fn fire_twice(recovery: Recovery, tick: rig.Tick) {
  var exhibit = Exhibit(1, recovery, 1)
  with Controller = edit exhibit.curtain {
    Controller.restart_timer()
    Controller.fire(0, 0)
    Controller.fire(0, tick)
  }
}

// Its drop leaves 950 to 4,050 microseconds after the trigger.
test "an exhibit's curtain holds each valve to the recovery time that was given" {
  fire_twice(20_000, 2_405)
  sim.allow_panics(1)
  expect tasks.isolated(() => fire_twice(20_000, 2_094)) fails _
}

// Shows a picture's bottom row on these valves, with firmware that measured those of seed 1.
fn show_on_valves(seed: u64) -> Text {
  var exhibit = Exhibit { firmware: Exhibit(8, 0, 1).firmware, curtain: Curtain(8, 0, seed) }
  command = Command.draw(Drawing { shape: none })
  options = Options { schedule: false, braille: false, quiet: true, command }
  exhibit.show(Bitmap.drawn_by(8, 128, (_, row) => row == 127), 100_000, options)
}

test "a picture is stopped if the valves have changed since their calibration" {
  expect show_on_valves(1).starts_with("Released 8 drops.")
  sim.allow_panics(1)
  expect tasks.isolated(() => show_on_valves(2)) fails _
}

// The simulated valves always meet their rating, so no command line has a faulty one.
test "a faulty valve is named, and exits with 1" with scenarios {
  (fault, message) = each(
    (calibration.Fault.no_drop, "let no drop through the beam"),
    (:out_of_range, "has a lag outside its rating"),
    (:erratic, "varies by more than its rated jitter"),
  )

  scenarios.run(
    () => exit_code_of(() => fail FaultyValve { valve: 7, fault }),
    autostart: false,
    () => {
      expect run_command("") == CommandResult {
        exit_code: 1,
        stderr: "waterfall: calibration failed: valve 7 {message}\n",
      }
    },
  )
}

test "each fault in a file is explained" with scenarios {
  (input, reason) = each(
    ("\n", "it has no pixels"),
    ("P1 65536 1", "it's wider than the 65535 valves that the controller can address"),
    ("P1 1 99999999999999999999", "it's taller than the curtain's 128 rows"),
    ("\n\n#\n#x", "line 4 has something other than # and ."),
    ("P2 1 1 1", "a PBM header needs P1 or P4, a width and a height"),
    ("P4 8 1\r\na", "a raw PBM's header has to end with one blank, and not CR LF"),
    ("P1 1 1 2", "a plain PBM's pixels have to be 0 or 1"),
    ("P1 2 1 1", "the file ends before its last pixel"),
  )

  with_tool(() => {
    expect run_command("print -", input: input) == refusal("picture 1: {reason}")
  })
}
