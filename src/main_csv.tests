// Exact cases of the whole command with --csv.
import server/scenarios { run_command }
import ./testing/tool { listing, refusal, tall, with_tool }

test "--csv lists each picture's triggers and then its flash" with scenarios {
  with_tool(() => {
    expect run_command("print - --csv", input: "#.#\n.#.\n")
      == listing(["78567,fire,1", "79495,fire,0", "79535,fire,2", "100000,flash,"])
    expect run_command("print - --csv", input: "#.#\n.#.\n\n...\n\n##\n") == listing([
      "78567,fire,1", "79495,fire,0", "79535,fire,2", "100000,flash,", "158100,flash,",
      "195695,fire,0", "195753,fire,1", "216200,flash,",
    ])
  })
}

test "--csv follows --at, --every, --repeat and --seed" with scenarios {
  with_tool(() => {
    expect run_command(
      "print - --csv --every 2s --repeat 2 --at 500ms --seed 7",
      input: "#.\n##\n\n.#\n",
    )
      == listing([
        "28511,fire,0", "28637,fire,1", "29497,fire,0", "50000,flash,", "229623,fire,1",
        "250000,flash,", "428511,fire,0", "428637,fire,1", "429497,fire,0", "450000,flash,",
        "629623,fire,1", "650000,flash,",
      ])
  })
}

test "--csv follows --cues, to both ends of the timer" with scenarios {
  with_tool(() => {
    scenarios.write_file("music.txt", "205.98ms\n42948.67295s\n")
    expect run_command("print - --csv --cues music.txt", input: "#\n\n#\n")
      == listing(["93,fire,0", "20598,flash,", "4294846790,fire,0", "4294867295,flash,"])
  })
}

test "--csv follows --recovery" with scenarios {
  with_tool(() => {
    expect run_command(
      "print - --csv --recovery 500ms --repeat 2",
      input: "#\n" + ".\n".repeat(100),
    ) == listing(["79495,fire,0", "100000,flash,", "176872,fire,0", "197377,flash,"])
  })
}

test "--schedule, --braille and --quiet change nothing about --csv" with scenarios {
  flags = each("", "--schedule", "--braille", "-q", "--schedule --braille -q")
  with_tool(() => {
    expect run_command("draw --csv --shape heart --valves 3 --rows 2 {flags}")
      == listing(["78567,fire,1", "79553,fire,1", "100000,flash,"])
  })
}

test "--csv refuses what a show does, and then prints no header" with scenarios {
  with_tool(() => {
    expect run_command("print - --csv --every 580.99ms", input: "#\n\n#\n")
      == refusal("the pictures are too close: --every must be at least 581ms")
    scenarios.write_file("cues", "1s\n1.5s\n")
    scenarios.write_file("flawed", "#\n\n#x\n")
    for request in [
      "print missing",
      "print flawed",
      "print arrow --at 225.25ms",
      "print arrow --repeat 2 --at 42948.09196s",
      "draw --cues cues",
      "draw --cues cues -n 2",
      "draw --cues cues --at 1s",
      "draw --recovery 501ms",
    ] {
      refused = run_command("{request} --csv")
      expect refused.exit_code == 2 and refused.stdout == ""
      expect refused == run_command("{request} --show")
    }
  })
}

test "with --csv, skipped pixels are reported on standard error" with scenarios {
  flags = each("", "-q")
  skips = """
    Picture 2, 2 by 128, at 957.44ms
    Skipped 1 pixel while valves recovered:
      row 126: column 0

    """
  with_tool(() => {
    expect run_command("print - --csv --at 205.98ms {flags}", input: "##\n\n{tall}\n.#\n")
      == listing(
        [
          "93,fire,0", "151,fire,1", "20598,flash,", "20691,fire,0", "20749,fire,1", "75239,fire,0",
          "95744,flash,", "133397,fire,1", "153844,flash,",
        ],
        skips,
      )
  })
}

test "with --csv, a picture's skips are reported each time that it's played" with scenarios {
  skips = "Skipped 1 pixel while valves recovered:\n  row 0: column 0\n"
  with_tool(() => {
    expect run_command("print - --csv --recovery 12ms --repeat 2", input: "##\n#.\n") == listing(
      [
        "78509,fire,0", "79553,fire,1", "100000,flash,", "136609,fire,0", "137653,fire,1",
        "158100,flash,",
      ],
      "Picture 1, 2 by 2, at 1s\n{skips}Picture 2, 2 by 2, at 1.581s\n{skips}",
    )
  })
}
