// These tests run the real main on a simulated machine.
import server/scenarios { CommandResult, run_command }
import ./testing/tool { with_tool }

fn refusal(message: Str) -> CommandResult {
  CommandResult { exit_code: 2, stderr: "waterfall: {message}\n" }
}

test "prints a picture's snapshot" with scenarios {
  with_tool(() => {
    expect run_command("print arrow") == CommandResult {
      stdout: """
        Calibrated 3 valves, with lags from 2.542 to 3.122 ms.

        Picture 1, 3 by 3, at 1s
        v v v
          O
        O O O
          O
        Released 5 drops. Worst error 0.10 mm, of 1 mm allowed.
        No pixels skipped.

        """,
    }
  })
}

test "pixels that slow valves skip are missing from the snapshot, and are listed" with scenarios {
  with_tool(() => {
    expect run_command("print arrow --recovery 12ms").stdout.lines()[3..7]
      == ["v v v", "  O", "O   O", "  O"]
    expect run_command("print arrow --recovery 12ms --quiet").stdout.lines()[4..]
      == ["Skipped 1 pixel while valves recovered:", "  row 1: column 1"]
  })
}

test "pictures of different sizes share one calibration" with scenarios {
  with_tool(() => {
    lines = run_command("print - --at 2.5s", input: "#\n#\n\n.#\n").stdout.lines()
    expect lines[0].starts_with("Calibrated 2 valves")
    expect lines[2..6] == ["Picture 1, 1 by 2, at 2.5s", "v", "O", "O"]
    expect lines[9..12] == ["Picture 2, 2 by 1, at 2.5s", "v v", "  O"]
  })
}

test "outside a show, each picture has the same instant, and its own skips" with scenarios {
  with_tool(() => {
    expect run_command(
      "print - --recovery 12ms --at 2.5s --seed 7",
      input: "####.#\n###..#\n\n.#\n#\n",
    )
      == CommandResult {
        stdout: """
          Calibrated 6 valves, with lags from 1.842 to 3.967 ms.

          Picture 1, 6 by 2, at 2.5s
          v v v v v v
                O
          O O O     O
          Released 5 drops. Worst error 0.08 mm, of 1 mm allowed.
          Skipped 4 pixels while valves recovered:
            row 0: columns 0-2 5

          Picture 2, 2 by 2, at 2.5s
          v v
            O
          O
          Released 2 drops. Worst error 0.09 mm, of 1 mm allowed.
          No pixels skipped.

          """,
      }
  })
}

test "the instant may be anywhere from the end of the fall to the end of the timer" with scenarios {
  with_tool(() => {
    for at in ["225.26ms", "42948.67295s"] {
      expect run_command("print arrow --at {at}").stdout.contains("  O\nO O O\n  O\n")
    }

    expect run_command("print arrow --at 225.25ms")
      == refusal("the bottom row can't fall in time: --at must be at least 225.26ms")
    expect run_command("print arrow --at 42948.67296s").stderr.contains("the timer's range")
    expect run_command("print arrow --at 1000005us").stderr.contains("10us ticks")
  })
}

test "an --at is checked against the timer's range first, and then for whole ticks" with scenarios {
  with_tool(() => {
    expect run_command("draw --at 42948.672965s")
      == refusal("--at: must be within the timer's range, from 0s to 42948s (see --help)")
    expect run_command("draw --at 42948.672955s")
      == refusal("--at: must be a whole number of the timer's 10us ticks (see --help)")
  })
}

test "nothing is printed if any picture or setting is refused" with scenarios {
  with_tool(() => {
    expect run_command("print x") == refusal("\"x\": no such file or folder")
    expect run_command("print -", input: "#\n\n" + "#\n".repeat(129))
      == refusal("picture 2: it's taller than the curtain's 128 rows")
    expect run_command("print - --at 300ms", input: "#\n\n" + "#\n".repeat(128))
      == refusal("the bottom row can't fall in time: --at must be at least 751.46ms")
    expect run_command("print arrow --recovery 501ms").exit_code == 2
  })
}

test "draws its own pictures, at any size that the curtain has" with scenarios {
  with_tool(() => {
    lines = run_command("draw --count 6 --valves 9 --rows 7 --quiet").stdout.lines()
    expect lines.count(line => line == "No pixels skipped.") == 6
    expect lines.has("Picture 6, 9 by 7, at 1s")
    for option in ["--rows 129", "--valves 0", "--count 0", "--shape cat"] {
      expect run_command("draw {option}").exit_code == 2
    }
  })
}

test "a shape that's too small to draw shrinks to a dot" with scenarios {
  with_tool(() => {
    lines = run_command("draw --shape face --valves 300 --rows 2").stdout.lines()
    expect lines[4..6] == ["", "  ".repeat(150) + "O"] and lines[6].starts_with("Released 1 drop.")
    expect not run_command("draw --shape face --valves 8 --rows 5 -n 700 -q").stdout
      .contains("Released 0 drops.")
  })
}

test "the dot is at half the picture's width and height" with scenarios {
  with_tool(() => {
    expect run_command("draw --shape face --valves 6 --rows 2") == CommandResult {
      stdout: """
        Calibrated 6 valves, with lags from 1.422 to 3.122 ms.

        Picture 1, 6 by 2, at 1s
        v v v v v v

              O
        Released 1 drop. Worst error 0.05 mm, of 1 mm allowed.
        No pixels skipped.

        """,
    }
  })
}

test "--braille draws the snapshot small" with scenarios {
  with_tool(() => {
    expect run_command("print arrow --braille").stdout.lines()[3..5] == ["vv", "⠺⠂"]
  })
}

test "--braille fills out its last characters with gaps" with scenarios {
  with_tool(() => {
    expect run_command("print - --braille", input: "P4 7 5\n<B~BC") == CommandResult {
      stdout: """
        Calibrated 7 valves, with lags from 1.217 to 3.122 ms.

        Picture 1, 7 by 5, at 1s
        vvvv
        ⢰⠭⠭⡆
        ⠈\u{2800}\u{2800}⠁
        Released 16 drops. Worst error 0.13 mm, of 1 mm allowed.
        No pixels skipped.

        """,
    }
  })
}

// Rows 1 and 0 take 211.783 and 201.927 ms to fall.
test "--schedule lists each trigger, early by its fall and its valve's lag" with scenarios {
  with_tool(() => {
    expect run_command("print - --schedule --at 2s", input: "#\n#\n").stdout.lines()[3..6] == [
      "   time ms  valve  row  lag ms",
      "  1785.090      0    1   3.122",
      "  1794.950      0    0   3.122",
    ]
  })
}

test "the shapes take turns, unless one is chosen" with scenarios {
  with_tool(() => {
    turns = run_command("draw --count 2").stdout.lines()
    stars = run_command("draw --count 2 --shape star").stdout.lines()
    expect turns[4..31] != stars[4..31] and turns[36..63] == stars[36..63]
  })
}

test "--seed picks the valves, and the same seed prints the same output" with scenarios {
  with_tool(() => {
    outputs = ["1", "2", "2", "4294967298"].map(seed => run_command("draw --seed {seed}").stdout)
    expect outputs[0] == run_command("draw").stdout
    expect outputs[1] == outputs[2]
    expect Set.of(outputs.map(output => copy output.lines()[0])).size == 3
  })
}

test "each fault in a file is explained" with scenarios {
  (input, reason) = each(
    ("\n", "it has no pixels"),
    ("P1 65536 1", "it's wider than the 65535 valves that the controller can address"),
    ("P1 1 99999999999999999999", "it's taller than the curtain's 128 rows"),
    ("\n\n#\n#x", "line 4 has something other than # and ."),
    ("P2 1 1 1", "a PBM header needs P1 or P4, a width and a height"),
    ("P4 8 1\r\na", "a raw PBM needs just one blank before its pixels, and none after them"),
    ("P1 1 1 2", "a plain PBM's pixels have to be 0 or 1"),
    ("P1 2 1 1", "the file ends before its last pixel"),
  )

  with_tool(() => {
    expect run_command("print -", input: input) == refusal("picture 1: {reason}")
  })
}

test "a sketch after a plain PBM is refused, though it looks like comments" with scenarios {
  (input, number) = each(
    ("P1 1 1 1\n\n#.#\n###\n", 2),
    ("P1 1 1 1\n\n#.#\n.##\n", 2),
    ("P1 2 1 10#.\n", 2),
    ("P1 1 1 0\r\nP1 2 1 0 0\r\n# the next is a sketch\r\n# \r\nP1 1 1 0\r\n", 3),
  )

  flags = each("", "--csv")
  with_tool(() => {
    expect run_command("print - {flags}", input: input)
      == refusal("picture {number}: a PBM header needs P1 or P4, a width and a height")
  })
}

test "a plain PBM may have any comment before its last pixel, and others after" with scenarios {
  input = "P1\n#\n2 2\n####\n0 0\n#.#\n0 0\n# made by hand\n# . #\nP1 1 1 0 #...end\n"
  with_tool(() => {
    expect run_command("print - --csv", input: input) == listing(["100000,flash,", "158100,flash,"])
  })
}

test "a row that's joined onto a comment is part of the comment" with scenarios {
  with_tool(() => {
    expect run_command("print -", input: "P1 1 1 1 # by hand#.#") == CommandResult {
      stdout: """
        Calibrated 1 valve, with lags from 3.122 to 3.122 ms.

        Picture 1, 1 by 1, at 1s
        v
        O
        Released 1 drop. Worst error 0.07 mm, of 1 mm allowed.
        No pixels skipped.

        """,
    }
  })
}

test "a show's pictures share a timer, and its totals come last" with scenarios {
  with_tool(() => {
    expect run_command("print - --show --schedule", input: "#.#\n.#.\n\n###\n") == CommandResult {
      stdout: """
        Calibrated 3 valves, with lags from 2.542 to 3.122 ms.

        Picture 1, 3 by 2, at 1s
           time ms  valve  row  lag ms
           785.670      1    1   2.542
           794.950      0    0   3.122
           795.350      2    0   2.722
        v v v
        O   O
          O
        Released 3 drops. Worst error 0.07 mm, of 1 mm allowed.
        No pixels skipped.

        Picture 2, 3 by 1, at 1.581s
           time ms  valve  row  lag ms
          1375.950      0    0   3.122
          1376.350      2    0   2.722
          1376.530      1    0   2.542
        v v v
        O O O
        Released 3 drops. Worst error 0.10 mm, of 1 mm allowed.
        No pixels skipped.

        Show of 2 pictures: 6 drops, 0 pixels skipped. The curtain is empty at 2.162s.

        """,
    }
  })
}

const tall = "#.\n" + ".\n".repeat(125) + "#.\n##\n"

test "a show's first instant need only suit its first picture" with scenarios {
  with_tool(() => {
    expect run_command("print - --show --at 205.98ms --schedule -q", input: "##\n\n{tall}\n.#\n")
      == CommandResult {
        stdout: """
          Calibrated 2 valves, with lags from 2.542 to 3.122 ms.

          Picture 1, 2 by 1, at 205.98ms
             time ms  valve  row  lag ms
               0.930      0    0   3.122
               1.510      1    0   2.542
          Released 2 drops. Worst error 0.07 mm, of 1 mm allowed.
          No pixels skipped.

          Picture 2, 2 by 128, at 957.44ms
             time ms  valve  row  lag ms
             206.910      0  127   3.122
             207.490      1  127   2.542
             752.390      0    0   3.122
          Released 3 drops. Worst error 0.35 mm, of 1 mm allowed.
          Skipped 1 pixel while valves recovered:
            row 126: column 0

          Picture 3, 2 by 1, at 1.53844s
             time ms  valve  row  lag ms
            1333.970      1    0   2.542
          Released 1 drop. Worst error 0.05 mm, of 1 mm allowed.
          No pixels skipped.

          Show of 3 pictures: 6 drops, 1 pixel skipped. The curtain is empty at 2.11944s.

          """,
      }
  })
}

test "a long recovery lengthens a show's gaps" with scenarios {
  with_tool(() => {
    expect run_command(
      "print - --show --recovery 500ms --schedule -q",
      input: "#\n\n#\n" + ".\n".repeat(25) + "#\n",
    )
      == CommandResult {
        stdout: """
          Calibrated 1 valve, with lags from 3.122 to 3.122 ms.

          Picture 1, 1 by 1, at 1s
             time ms  valve  row  lag ms
             794.950      0    0   3.122
          Released 1 drop. Worst error 0.07 mm, of 1 mm allowed.
          No pixels skipped.

          Picture 2, 1 by 27, at 1.68719s
             time ms  valve  row  lag ms
            1300.940      0   26   3.122
          Released 1 drop. Worst error 0.01 mm, of 1 mm allowed.
          Skipped 1 pixel while valves recovered:
            row 0: column 0

          Show of 2 pictures: 2 drops, 1 pixel skipped. The curtain is empty at 2.26819s.

          """,
      }
  })
}

test "a show's totals are singular for 1, and have commas" with scenarios {
  with_tool(() => {
    expect run_command("print - --repeat 1 -q", input: "#").stdout.ends_with(
      "\n\nShow of 1 picture: 1 drop, 0 pixels skipped. The curtain is empty at 1.581s.\n"
    )
    expect run_command("print - --repeat 1000 -q", input: "##").stdout.lines().last()
      == "Show of 1,000 pictures: 2,000 drops, 0 pixels skipped. The curtain is empty at 582s."
  })
}

test "a repeat draws the same pictures again" with scenarios {
  with_tool(() => {
    lines = run_command("draw --count 2 --repeat 2").stdout.lines()
    expect lines[4..31] == lines[68..95] and lines[36..63] == lines[100..127]
    expect lines[4..31] != lines[36..63] and lines[98] == "Picture 4, 39 by 27, at 2.743s"
  })
}

const outlasts_timer = "the show outlasts the timer, whose last instant is 42948.67295s"

test "a show is refused if it starts too early or outlasts the timer" with scenarios {
  with_tool(() => {
    expect run_command("print arrow --show --at 225.25ms")
      == refusal("the bottom row can't fall in time: --at must be at least 225.26ms")
    expect run_command("print arrow --repeat 2 --at 42948.09195s").stdout
      .ends_with("at 42949.25395s.\n")
    expect run_command("print arrow --repeat 2 --at 42948.09196s") == refusal(outlasts_timer)
    expect run_command("draw -n 4000000000 --repeat 4000000000 --valves 1 --rows 1")
      == refusal(outlasts_timer)
    expect run_command("print arrow --repeat 0").exit_code == 2
  })
}

test "--every sets one gap, and --repeat numbers the pictures on" with scenarios {
  with_tool(() => {
    expect run_command("print - --every 2s --repeat 2 --at 500ms", input: "#.#\n.#.\n\n###\n")
      == CommandResult {
        stdout: """
          Calibrated 3 valves, with lags from 2.542 to 3.122 ms.

          Picture 1, 3 by 2, at 500ms
          v v v
          O   O
            O
          Released 3 drops. Worst error 0.07 mm, of 1 mm allowed.
          No pixels skipped.

          Picture 2, 3 by 1, at 2.5s
          v v v
          O O O
          Released 3 drops. Worst error 0.10 mm, of 1 mm allowed.
          No pixels skipped.

          Picture 3, 3 by 2, at 4.5s
          v v v
          O   O
            O
          Released 3 drops. Worst error 0.06 mm, of 1 mm allowed.
          No pixels skipped.

          Picture 4, 3 by 1, at 6.5s
          v v v
          O O O
          Released 3 drops. Worst error 0.10 mm, of 1 mm allowed.
          No pixels skipped.

          Show of 4 pictures: 12 drops, 0 pixels skipped. The curtain is empty at 7.081s.

          """,
      }
  })
}

test "an --every that can't be kept is refused" with scenarios {
  with_tool(() => {
    too_close = "the pictures are too close: --every must be at least"
    expect run_command("print - --every 700ms --repeat 2", input: "{tall}\n.#\n")
      == refusal("{too_close} 751.46ms")
    expect run_command("draw -n 100000 --every 0s")
      == refusal("{too_close} 581ms, and then {outlasts_timer}")
    expect run_command("draw -n 3 --at 42947.51096s --every 500ms")
      == refusal("{too_close} 581ms, and then {outlasts_timer}")
    expect run_command("draw -n 2 --every 12h") == refusal(outlasts_timer)
    expect run_command("draw -n 2 --every 1000005us").stderr.contains("10us ticks")
  })
}

test "a show of one picture takes any --every" with scenarios {
  with_tool(() => {
    for gap in ["0s", "1000h", "320000000h"] {
      expect run_command("draw --every {gap}") == run_command("draw --show")
    }
  })
}

test "--cues gives every instant" with scenarios {
  with_tool(() => {
    scenarios.write_file("music.txt", "300ms\r\n\r\n  881ms \r\n1m30s\r\n")
    expect run_command("print - --cues music.txt -q", input: "#.#\n.#.\n\n###\n\n#\n")
      == CommandResult {
        stdout: """
          Calibrated 3 valves, with lags from 2.542 to 3.122 ms.

          Picture 1, 3 by 2, at 300ms
          Released 3 drops. Worst error 0.07 mm, of 1 mm allowed.
          No pixels skipped.

          Picture 2, 3 by 1, at 881ms
          Released 3 drops. Worst error 0.10 mm, of 1 mm allowed.
          No pixels skipped.

          Picture 3, 1 by 1, at 90s
          Released 1 drop. Worst error 0.00 mm, of 1 mm allowed.
          No pixels skipped.

          Show of 3 pictures: 7 drops, 0 pixels skipped. The curtain is empty at 90.581s.

          """,
      }
  })
}

test "each fault in a show's cues is explained" with scenarios {
  miscount = "--cues needs a time for each picture: it has"
  (cues, reason) = each(
    ("1s\n2s\n2.58099s\n", "the cue for picture 3 is too early: it must be at least 2.581s"),
    ("215ms\n2s\n1s\n", "the cue for picture 1 is too early: it must be at least 215.84ms"),
    ("", "{miscount} 0, and the show has 3"),
    ("1s\n2s\n3s\n4s\n", "{miscount} 4, and the show has 3"),
    (
      "1s\n\n2\n3s",
      "--cues: line 3: expected a time such as 250ms or 1m30s, in whole ticks of 10us",
    ),
    ("1s\n2s\n12h", "--cues: line 3: {outlasts_timer}"),
  )

  with_tool(() => {
    scenarios.write_file("music.txt", cues)
    expect run_command("print - --cues music.txt", input: "#.#\n.#.\n\n###\n\n#\n")
      == refusal(reason)
  })
}

test "an early cue's refusal says if the show would then outlast the timer" with scenarios {
  early = "the cue for picture 2 is too early: it must be at least"
  (command, cues, reason) = each(
    ("draw -n 2", "42948.5s\n42948.6s\n", "{early} 42949.081s, and then {outlasts_timer}"),
    (
      "print - --repeat 3",
      "42947.51096s\n42947.6s\n42948.6s\n",
      "{early} 42948.09196s, and then {outlasts_timer}",
    ),
    ("print - --repeat 3", "42947.51095s\n42947.6s\n42948.6s\n", "{early} 42948.09195s"),
  )

  with_tool(() => {
    scenarios.write_file("music.txt", cues)
    expect run_command("{command} --cues music.txt", input: "#\n") == refusal(reason)
  })
}

test "--cues counts the repeats, needs its file, and goes with no other time" with scenarios {
  with_tool(() => {
    scenarios.write_file("cues", "1s\n5s\n")
    expect run_command("draw --cues cues --repeat 2") == run_command("draw --every 4s --repeat 2")
    expect run_command("draw --cues cues -n 4000000000 --repeat 4000000000") == refusal(
      "--cues needs a time for each picture: it has 2, and the show has 16000000000000000000"
    )
    expect run_command("draw --cues x") == refusal("--cues: \"x\": no such file or folder")
    for option in ["--at 1s", "--every 4s"] {
      expect run_command("draw -n 2 --cues cues {option}")
        == refusal("--cues gives every instant, so it can't go with --at or --every (see --help)")
    }
  })
}

// What --csv prints: a list with these lines, and any report of skips.
fn listing(lines: [Str], skips: Str = "") -> CommandResult {
  CommandResult { stdout: "tick,event,valve\n" + lines.join("\n") + "\n", stderr: skips }
}

test "--csv lists each picture's triggers and then its flash" with scenarios {
  with_tool(() => {
    expect run_command("print - --csv", input: "#.#\n.#.\n")
      == listing(["78567,fire,1", "79495,fire,0", "79535,fire,2", "100000,flash,"])
    expect run_command("print - --csv", input: "#.#\n.#.\n\n...\n\n##\n") == listing([
      "78567,fire,1", "79495,fire,0", "79535,fire,2", "100000,flash,", "158100,flash,",
      "195695,fire,0", "195753,fire,1", "216200,flash,",
    ])
  })
}

test "--csv follows --at, --every, --repeat and --seed" with scenarios {
  with_tool(() => {
    expect run_command(
      "print - --csv --every 2s --repeat 2 --at 500ms --seed 7",
      input: "#.\n##\n\n.#\n",
    )
      == listing([
        "28511,fire,0", "28637,fire,1", "29497,fire,0", "50000,flash,", "229623,fire,1",
        "250000,flash,", "428511,fire,0", "428637,fire,1", "429497,fire,0", "450000,flash,",
        "629623,fire,1", "650000,flash,",
      ])
  })
}

test "--csv follows --cues, to both ends of the timer" with scenarios {
  with_tool(() => {
    scenarios.write_file("music.txt", "205.98ms\n42948.67295s\n")
    expect run_command("print - --csv --cues music.txt", input: "#\n\n#\n")
      == listing(["93,fire,0", "20598,flash,", "4294846790,fire,0", "4294867295,flash,"])
  })
}

test "--csv follows --recovery" with scenarios {
  with_tool(() => {
    expect run_command(
      "print - --csv --recovery 500ms --repeat 2",
      input: "#\n" + ".\n".repeat(100),
    ) == listing(["79495,fire,0", "100000,flash,", "176872,fire,0", "197377,flash,"])
  })
}

test "--schedule, --braille and --quiet change nothing about --csv" with scenarios {
  flags = each("", "--schedule", "--braille", "-q", "--schedule --braille -q")
  with_tool(() => {
    expect run_command("draw --csv --shape heart --valves 3 --rows 2 {flags}")
      == listing(["78567,fire,1", "79553,fire,1", "100000,flash,"])
  })
}

test "--csv refuses what a show does, and then prints no header" with scenarios {
  with_tool(() => {
    expect run_command("print - --csv --every 580.99ms", input: "#\n\n#\n")
      == refusal("the pictures are too close: --every must be at least 581ms")
    scenarios.write_file("cues", "1s\n1.5s\n")
    scenarios.write_file("flawed", "#\n\n#x\n")
    for request in [
      "print missing",
      "print flawed",
      "print arrow --at 225.25ms",
      "print arrow --repeat 2 --at 42948.09196s",
      "draw --cues cues",
      "draw --cues cues -n 2",
      "draw --cues cues --at 1s",
      "draw --recovery 501ms",
    ] {
      refused = run_command("{request} --csv")
      expect refused.exit_code == 2 and refused.stdout == ""
      expect refused == run_command("{request} --show")
    }
  })
}

test "with --csv, skipped pixels are reported on standard error" with scenarios {
  flags = each("", "-q")
  skips = """
    Picture 2, 2 by 128, at 957.44ms
    Skipped 1 pixel while valves recovered:
      row 126: column 0

    """
  with_tool(() => {
    expect run_command("print - --csv --at 205.98ms {flags}", input: "##\n\n{tall}\n.#\n")
      == listing(
        [
          "93,fire,0", "151,fire,1", "20598,flash,", "20691,fire,0", "20749,fire,1", "75239,fire,0",
          "95744,flash,", "133397,fire,1", "153844,flash,",
        ],
        skips,
      )
  })
}

test "with --csv, a picture's skips are reported each time that it's played" with scenarios {
  skips = "Skipped 1 pixel while valves recovered:\n  row 0: column 0\n"
  with_tool(() => {
    expect run_command("print - --csv --recovery 12ms --repeat 2", input: "##\n#.\n") == listing(
      [
        "78509,fire,0", "79553,fire,1", "100000,flash,", "136609,fire,0", "137653,fire,1",
        "158100,flash,",
      ],
      "Picture 1, 2 by 2, at 1s\n{skips}Picture 2, 2 by 2, at 1.581s\n{skips}",
    )
  })
}

// Row 31 of column 11 is on the border: a few microseconds in its measured lag decide it.
test "a wider picture in the file doesn't change what another skips" with scenarios {
  flags = each("", "--show")
  block = ("#".repeat(19) + "\n").repeat(33)
  with_tool(() => {
    for input in [block, block + "\n" + ".".repeat(20)] {
      lines = run_command("print - -q {flags}", input: input).stdout.lines()
      expect lines[3..6] == [
        "Released 626 drops. Worst error 0.24 mm, of 1 mm allowed.",
        "Skipped 1 pixel while valves recovered:",
        "  row 31: column 11",
      ]
    }
  })
}
