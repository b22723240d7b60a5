// Exact cases of the whole command. Shows, --csv and random runs are in the main_*.tests files.
import server/scenarios { CommandResult, run_command }
import ./testing/tool { listing, refusal, with_tool }

test "prints a picture's snapshot" with scenarios {
  with_tool(() => {
    expect run_command("print arrow") == CommandResult {
      stdout: """
        Calibrated 3 valves, with lags from 2.542 to 3.122 ms.

        Picture 1, 3 by 3, at 1s
        v v v
          O
        O O O
          O
        Released 5 drops. Worst error 0.10 mm, of 1 mm allowed.
        No pixels skipped.

        """,
    }
  })
}

test "pixels that slow valves skip are missing from the snapshot, and are listed" with scenarios {
  with_tool(() => {
    expect run_command("print arrow --recovery 12ms").stdout.lines()[3..7]
      == ["v v v", "  O", "O   O", "  O"]
    expect run_command("print arrow --recovery 12ms --quiet").stdout.lines()[4..]
      == ["Skipped 1 pixel while valves recovered:", "  row 1: column 1"]
  })
}

test "pictures of different sizes share one calibration" with scenarios {
  with_tool(() => {
    lines = run_command("print - --at 2.5s", input: "#\n#\n\n.#\n").stdout.lines()
    expect lines[0].starts_with("Calibrated 2 valves")
    expect lines[2..6] == ["Picture 1, 1 by 2, at 2.5s", "v", "O", "O"]
    expect lines[9..12] == ["Picture 2, 2 by 1, at 2.5s", "v v", "  O"]
  })
}

test "outside a show, each picture has the same instant, and its own skips" with scenarios {
  with_tool(() => {
    expect run_command(
      "print - --recovery 12ms --at 2.5s --seed 7",
      input: "####.#\n###..#\n\n.#\n#\n",
    )
      == CommandResult {
        stdout: """
          Calibrated 6 valves, with lags from 1.842 to 3.967 ms.

          Picture 1, 6 by 2, at 2.5s
          v v v v v v
                O
          O O O     O
          Released 5 drops. Worst error 0.08 mm, of 1 mm allowed.
          Skipped 4 pixels while valves recovered:
            row 0: columns 0-2 5

          Picture 2, 2 by 2, at 2.5s
          v v
            O
          O
          Released 2 drops. Worst error 0.09 mm, of 1 mm allowed.
          No pixels skipped.

          """,
      }
  })
}

test "the instant may be anywhere from the end of the fall to the end of the timer" with scenarios {
  with_tool(() => {
    for at in ["225.26ms", "42948.67295s"] {
      expect run_command("print arrow --at {at}").stdout.contains("  O\nO O O\n  O\n")
    }

    expect run_command("print arrow --at 225.25ms")
      == refusal("the bottom row can't fall in time: --at must be at least 225.26ms")
    expect run_command("print arrow --at 42948.67296s").stderr.contains("the timer's range")
    expect run_command("print arrow --at 1000005us").stderr.contains("10us ticks")
  })
}

test "an --at is checked against the timer's range first, and then for whole ticks" with scenarios {
  with_tool(() => {
    expect run_command("draw --at 42948.672965s")
      == refusal("--at: must be within the timer's range, from 0s to 42948s (see --help)")
    expect run_command("draw --at 42948.672955s")
      == refusal("--at: must be a whole number of the timer's 10us ticks (see --help)")
  })
}

test "nothing is printed if any picture or setting is refused" with scenarios {
  with_tool(() => {
    expect run_command("print x") == refusal("\"x\": no such file or folder")
    expect run_command("print -", input: "#\n\n" + "#\n".repeat(129))
      == refusal("picture 2: it's taller than the curtain's 128 rows")
    expect run_command("print - --at 300ms", input: "#\n\n" + "#\n".repeat(128))
      == refusal("the bottom row can't fall in time: --at must be at least 751.46ms")
    expect run_command("print arrow --recovery 501ms").exit_code == 2
  })
}

test "draws its own pictures, at any size that the curtain has" with scenarios {
  with_tool(() => {
    lines = run_command("draw --count 6 --valves 9 --rows 7 --quiet").stdout.lines()
    expect lines.count(line => line == "No pixels skipped.") == 6
    expect lines.has("Picture 6, 9 by 7, at 1s")
    for option in ["--rows 129", "--valves 0", "--count 0", "--shape cat"] {
      expect run_command("draw {option}").exit_code == 2
    }
  })
}

test "a shape that's too small to draw shrinks to a dot" with scenarios {
  with_tool(() => {
    lines = run_command("draw --shape face --valves 300 --rows 2").stdout.lines()
    expect lines[4..6] == ["", "  ".repeat(150) + "O"] and lines[6].starts_with("Released 1 drop.")
    expect not run_command("draw --shape face --valves 8 --rows 5 -n 700 -q").stdout
      .contains("Released 0 drops.")
  })
}

test "the dot is at half the picture's width and height" with scenarios {
  with_tool(() => {
    expect run_command("draw --shape face --valves 6 --rows 2") == CommandResult {
      stdout: """
        Calibrated 6 valves, with lags from 1.422 to 3.122 ms.

        Picture 1, 6 by 2, at 1s
        v v v v v v

              O
        Released 1 drop. Worst error 0.05 mm, of 1 mm allowed.
        No pixels skipped.

        """,
    }
  })
}

test "--braille draws the snapshot small" with scenarios {
  with_tool(() => {
    expect run_command("print arrow --braille").stdout.lines()[3..5] == ["vv", "⠺⠂"]
  })
}

test "--braille fills out its last characters with gaps" with scenarios {
  with_tool(() => {
    expect run_command("print - --braille", input: "P4 7 5\n<B~BC") == CommandResult {
      stdout: """
        Calibrated 7 valves, with lags from 1.217 to 3.122 ms.

        Picture 1, 7 by 5, at 1s
        vvvv
        ⢰⠭⠭⡆
        ⠈\u{2800}\u{2800}⠁
        Released 16 drops. Worst error 0.13 mm, of 1 mm allowed.
        No pixels skipped.

        """,
    }
  })
}

// Rows 1 and 0 take 211.783 and 201.927 ms to fall.
test "--schedule lists each trigger, early by its fall and its valve's lag" with scenarios {
  with_tool(() => {
    expect run_command("print - --schedule --at 2s", input: "#\n#\n").stdout.lines()[3..6] == [
      "   time ms  valve  row  lag ms",
      "  1785.090      0    1   3.122",
      "  1794.950      0    0   3.122",
    ]
  })
}

test "the shapes take turns, unless one is chosen" with scenarios {
  with_tool(() => {
    turns = run_command("draw --count 2").stdout.lines()
    stars = run_command("draw --count 2 --shape star").stdout.lines()
    expect turns[4..31] != stars[4..31] and turns[36..63] == stars[36..63]
  })
}

test "--seed picks the valves, and the same seed prints the same output" with scenarios {
  with_tool(() => {
    outputs = ["1", "2", "2", "4294967298"].map(seed => run_command("draw --seed {seed}").stdout)
    expect outputs[0] == run_command("draw").stdout
    expect outputs[1] == outputs[2]
    expect Set.of(outputs.map(output => copy output.lines()[0])).size == 3
  })
}

test "each fault in a file is explained" with scenarios {
  (input, reason) = each(
    ("\n", "it has no pixels"),
    ("P1 65536 1", "it's wider than the 65535 valves that the controller can address"),
    ("P1 1 99999999999999999999", "it's taller than the curtain's 128 rows"),
    ("\n\n#\n#x", "line 4 has something other than # and ."),
    ("P2 1 1 1", "a PBM header needs P1 or P4, a width and a height"),
    ("P4 8 1\r\na", "a raw PBM needs just one blank before its pixels, and none after them"),
    ("P1 1 1 2", "a plain PBM's pixels have to be 0 or 1"),
    ("P1 2 1 1", "the file ends before its last pixel"),
  )

  with_tool(() => {
    expect run_command("print -", input: input) == refusal("picture 1: {reason}")
  })
}

test "a sketch after a plain PBM is refused, though it looks like comments" with scenarios {
  (input, number) = each(
    ("P1 1 1 1\n\n#.#\n###\n", 2),
    ("P1 1 1 1\n\n#.#\n.##\n", 2),
    ("P1 2 1 10#.\n", 2),
    ("P1 1 1 0\r\nP1 2 1 0 0\r\n# the next is a sketch\r\n# \r\nP1 1 1 0\r\n", 3),
  )

  flags = each("", "--csv")
  with_tool(() => {
    expect run_command("print - {flags}", input: input)
      == refusal("picture {number}: a PBM header needs P1 or P4, a width and a height")
  })
}

test "a plain PBM may have any comment before its last pixel, and others after" with scenarios {
  input = "P1\n#\n2 2\n####\n0 0\n#.#\n0 0\n# made by hand\n# . #\nP1 1 1 0 #...end\n"
  with_tool(() => {
    expect run_command("print - --csv", input: input) == listing(["100000,flash,", "158100,flash,"])
  })
}

test "a row that's joined onto a comment is part of the comment" with scenarios {
  with_tool(() => {
    expect run_command("print -", input: "P1 1 1 1 # by hand#.#") == CommandResult {
      stdout: """
        Calibrated 1 valve, with lags from 3.122 to 3.122 ms.

        Picture 1, 1 by 1, at 1s
        v
        O
        Released 1 drop. Worst error 0.07 mm, of 1 mm allowed.
        No pixels skipped.

        """,
    }
  })
}

// Row 31 of column 11 is on the border: a few microseconds in its measured lag decide it.
test "a wider picture in the file doesn't change what another skips" with scenarios {
  flags = each("", "--show")
  block = ("#".repeat(19) + "\n").repeat(33)
  with_tool(() => {
    for input in [block, block + "\n" + ".".repeat(20)] {
      lines = run_command("print - -q {flags}", input: input).stdout.lines()
      expect lines[3..6] == [
        "Released 626 drops. Worst error 0.24 mm, of 1 mm allowed.",
        "Skipped 1 pixel while valves recovered:",
        "  row 31: column 11",
      ]
    }
  })
}
