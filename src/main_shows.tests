// Exact cases of the whole command for shows.
import server/scenarios { CommandResult, run_command }
import ./testing/tool { refusal, tall, with_tool }

test "a show's pictures share a timer, and its totals come last" with scenarios {
  with_tool(() => {
    expect run_command("print - --show --schedule", input: "#.#\n.#.\n\n###\n") == CommandResult {
      stdout: """
        Calibrated 3 valves, with lags from 2.542 to 3.122 ms.

        Picture 1, 3 by 2, at 1s
           time ms  valve  row  lag ms
           785.670      1    1   2.542
           794.950      0    0   3.122
           795.350      2    0   2.722
        v v v
        O   O
          O
        Released 3 drops. Worst error 0.07 mm, of 1 mm allowed.
        No pixels skipped.

        Picture 2, 3 by 1, at 1.581s
           time ms  valve  row  lag ms
          1375.950      0    0   3.122
          1376.350      2    0   2.722
          1376.530      1    0   2.542
        v v v
        O O O
        Released 3 drops. Worst error 0.10 mm, of 1 mm allowed.
        No pixels skipped.

        Show of 2 pictures: 6 drops, 0 pixels skipped. The curtain is empty at 2.162s.

        """,
    }
  })
}

test "a show's first instant need only suit its first picture" with scenarios {
  with_tool(() => {
    expect run_command("print - --show --at 205.98ms --schedule -q", input: "##\n\n{tall}\n.#\n")
      == CommandResult {
        stdout: """
          Calibrated 2 valves, with lags from 2.542 to 3.122 ms.

          Picture 1, 2 by 1, at 205.98ms
             time ms  valve  row  lag ms
               0.930      0    0   3.122
               1.510      1    0   2.542
          Released 2 drops. Worst error 0.07 mm, of 1 mm allowed.
          No pixels skipped.

          Picture 2, 2 by 128, at 957.44ms
             time ms  valve  row  lag ms
             206.910      0  127   3.122
             207.490      1  127   2.542
             752.390      0    0   3.122
          Released 3 drops. Worst error 0.35 mm, of 1 mm allowed.
          Skipped 1 pixel while valves recovered:
            row 126: column 0

          Picture 3, 2 by 1, at 1.53844s
             time ms  valve  row  lag ms
            1333.970      1    0   2.542
          Released 1 drop. Worst error 0.05 mm, of 1 mm allowed.
          No pixels skipped.

          Show of 3 pictures: 6 drops, 1 pixel skipped. The curtain is empty at 2.11944s.

          """,
      }
  })
}

test "a long recovery lengthens a show's gaps" with scenarios {
  with_tool(() => {
    expect run_command(
      "print - --show --recovery 500ms --schedule -q",
      input: "#\n\n#\n" + ".\n".repeat(25) + "#\n",
    )
      == CommandResult {
        stdout: """
          Calibrated 1 valve, with lags from 3.122 to 3.122 ms.

          Picture 1, 1 by 1, at 1s
             time ms  valve  row  lag ms
             794.950      0    0   3.122
          Released 1 drop. Worst error 0.07 mm, of 1 mm allowed.
          No pixels skipped.

          Picture 2, 1 by 27, at 1.68719s
             time ms  valve  row  lag ms
            1300.940      0   26   3.122
          Released 1 drop. Worst error 0.01 mm, of 1 mm allowed.
          Skipped 1 pixel while valves recovered:
            row 0: column 0

          Show of 2 pictures: 2 drops, 1 pixel skipped. The curtain is empty at 2.26819s.

          """,
      }
  })
}

test "a show's totals are singular for 1, and have commas" with scenarios {
  with_tool(() => {
    expect run_command("print - --repeat 1 -q", input: "#").stdout.ends_with(
      "\n\nShow of 1 picture: 1 drop, 0 pixels skipped. The curtain is empty at 1.581s.\n"
    )
    expect run_command("print - --repeat 1000 -q", input: "##").stdout.lines().last()
      == "Show of 1,000 pictures: 2,000 drops, 0 pixels skipped. The curtain is empty at 582s."
  })
}

test "a repeat draws the same pictures again" with scenarios {
  with_tool(() => {
    lines = run_command("draw --count 2 --repeat 2").stdout.lines()
    expect lines[4..31] == lines[68..95] and lines[36..63] == lines[100..127]
    expect lines[4..31] != lines[36..63] and lines[98] == "Picture 4, 39 by 27, at 2.743s"
  })
}

const outlasts_timer = "the show outlasts the timer, whose last instant is 42948.67295s"

test "a show is refused if it starts too early or outlasts the timer" with scenarios {
  with_tool(() => {
    expect run_command("print arrow --show --at 225.25ms")
      == refusal("the bottom row can't fall in time: --at must be at least 225.26ms")
    expect run_command("print arrow --repeat 2 --at 42948.09195s").stdout
      .ends_with("at 42949.25395s.\n")
    expect run_command("print arrow --repeat 2 --at 42948.09196s") == refusal(outlasts_timer)
    expect run_command("draw -n 4000000000 --repeat 4000000000 --valves 1 --rows 1")
      == refusal(outlasts_timer)
    expect run_command("print arrow --repeat 0").exit_code == 2
  })
}

test "--every sets one gap, and --repeat numbers the pictures on" with scenarios {
  with_tool(() => {
    expect run_command("print - --every 2s --repeat 2 --at 500ms", input: "#.#\n.#.\n\n###\n")
      == CommandResult {
        stdout: """
          Calibrated 3 valves, with lags from 2.542 to 3.122 ms.

          Picture 1, 3 by 2, at 500ms
          v v v
          O   O
            O
          Released 3 drops. Worst error 0.07 mm, of 1 mm allowed.
          No pixels skipped.

          Picture 2, 3 by 1, at 2.5s
          v v v
          O O O
          Released 3 drops. Worst error 0.10 mm, of 1 mm allowed.
          No pixels skipped.

          Picture 3, 3 by 2, at 4.5s
          v v v
          O   O
            O
          Released 3 drops. Worst error 0.06 mm, of 1 mm allowed.
          No pixels skipped.

          Picture 4, 3 by 1, at 6.5s
          v v v
          O O O
          Released 3 drops. Worst error 0.10 mm, of 1 mm allowed.
          No pixels skipped.

          Show of 4 pictures: 12 drops, 0 pixels skipped. The curtain is empty at 7.081s.

          """,
      }
  })
}

test "an --every that can't be kept is refused" with scenarios {
  with_tool(() => {
    too_close = "the pictures are too close: --every must be at least"
    expect run_command("print - --every 700ms --repeat 2", input: "{tall}\n.#\n")
      == refusal("{too_close} 751.46ms")
    expect run_command("draw -n 100000 --every 0s")
      == refusal("{too_close} 581ms, and then {outlasts_timer}")
    expect run_command("draw -n 3 --at 42947.51096s --every 500ms")
      == refusal("{too_close} 581ms, and then {outlasts_timer}")
    expect run_command("draw -n 2 --every 12h") == refusal(outlasts_timer)
    expect run_command("draw -n 2 --every 1000005us").stderr.contains("10us ticks")
  })
}

test "a show of one picture takes any --every" with scenarios {
  with_tool(() => {
    for gap in ["0s", "1000h", "320000000h"] {
      expect run_command("draw --every {gap}") == run_command("draw --show")
    }
  })
}

test "--cues gives every instant" with scenarios {
  with_tool(() => {
    scenarios.write_file("music.txt", "300ms\r\n\r\n  881ms \r\n1m30s\r\n")
    expect run_command("print - --cues music.txt -q", input: "#.#\n.#.\n\n###\n\n#\n")
      == CommandResult {
        stdout: """
          Calibrated 3 valves, with lags from 2.542 to 3.122 ms.

          Picture 1, 3 by 2, at 300ms
          Released 3 drops. Worst error 0.07 mm, of 1 mm allowed.
          No pixels skipped.

          Picture 2, 3 by 1, at 881ms
          Released 3 drops. Worst error 0.10 mm, of 1 mm allowed.
          No pixels skipped.

          Picture 3, 1 by 1, at 90s
          Released 1 drop. Worst error 0.00 mm, of 1 mm allowed.
          No pixels skipped.

          Show of 3 pictures: 7 drops, 0 pixels skipped. The curtain is empty at 90.581s.

          """,
      }
  })
}

test "each fault in a show's cues is explained" with scenarios {
  miscount = "--cues needs a time for each picture: it has"
  (cues, reason) = each(
    ("1s\n2s\n2.58099s\n", "the cue for picture 3 is too early: it must be at least 2.581s"),
    ("215ms\n2s\n1s\n", "the cue for picture 1 is too early: it must be at least 215.84ms"),
    ("", "{miscount} 0, and the show has 3"),
    ("1s\n2s\n3s\n4s\n", "{miscount} 4, and the show has 3"),
    (
      "1s\n\n2\n3s",
      "--cues: line 3: expected a time such as 250ms or 1m30s, in whole ticks of 10us",
    ),
    ("1s\n2s\n12h", "--cues: line 3: {outlasts_timer}"),
  )

  with_tool(() => {
    scenarios.write_file("music.txt", cues)
    expect run_command("print - --cues music.txt", input: "#.#\n.#.\n\n###\n\n#\n")
      == refusal(reason)
  })
}

test "an early cue's refusal says if the show would then outlast the timer" with scenarios {
  early = "the cue for picture 2 is too early: it must be at least"
  (command, cues, reason) = each(
    ("draw -n 2", "42948.5s\n42948.6s\n", "{early} 42949.081s, and then {outlasts_timer}"),
    (
      "print - --repeat 3",
      "42947.51096s\n42947.6s\n42948.6s\n",
      "{early} 42948.09196s, and then {outlasts_timer}",
    ),
    ("print - --repeat 3", "42947.51095s\n42947.6s\n42948.6s\n", "{early} 42948.09195s"),
  )

  with_tool(() => {
    scenarios.write_file("music.txt", cues)
    expect run_command("{command} --cues music.txt", input: "#\n") == refusal(reason)
  })
}

test "--cues counts the repeats, needs its file, and goes with no other time" with scenarios {
  with_tool(() => {
    scenarios.write_file("cues", "1s\n5s\n")
    expect run_command("draw --cues cues --repeat 2") == run_command("draw --every 4s --repeat 2")
    expect run_command("draw --cues cues -n 4000000000 --repeat 4000000000") == refusal(
      "--cues needs a time for each picture: it has 2, and the show has 16000000000000000000"
    )
    expect run_command("draw --cues x") == refusal("--cues: \"x\": no such file or folder")
    for option in ["--at 1s", "--every 4s"] {
      expect run_command("draw -n 2 --cues cues {option}")
        == refusal("--cues gives every instant, so it can't go with --at or --every (see --help)")
    }
  })
}
