# waterfall

`waterfall` times a simulated water curtain's valves, so that the falling drops form a picture for
one instant. It's the firmware that an exhibit's technician would use.

A water curtain is a row of valves above a pool, and each valve lets go of one drop when it's
triggered. Drops speed up as they fall, so a picture whose rows left at even intervals would look
stretched. Each valve also has its own lag between the trigger and the drop, which would make the
rows ragged. So the program measures each lag in a calibration run, and works backwards from the
instant to find when each valve must be triggered, bottom row first. It then plays that schedule
through the simulated curtain, and prints a snapshot of the drops in mid-air.

## Printing a picture
Build the program in this folder, and put it on your PATH.

    stet build -o tmp/waterfall
    export PATH="$PWD/tmp:$PATH"

The simplest picture is a sketch, which is text with a `#` for each drop and a `.` for each gap.
`waterfall print FILE` prints the pictures in a file, and `-` stands for standard input.

    $ printf '.##.##.\n#######\n.#####.\n..###..\n...#...\n' | waterfall print -
    Calibrated 7 valves, with lags from 1.217 to 3.122 ms.

    Picture 1, 7 by 5, at 1s
    v v v v v v v
      O O   O O
    O O O O O O O
      O O O O O
        O O O
          O
    Released 20 drops. Worst error 0.12 mm, of 1 mm allowed.
    No pixels skipped.

Each `v` is a valve, and each `O` is a drop at the instant. That's one second after the timer starts,
unless `--at` gives another time. The worst error is the farthest that any drop is from its pixel.

A valve needs time to recover after each drop. If a pixel comes too soon for its valve, it's skipped,
and listed below the snapshot. Low rows leave the valves closer together in time, so with the default
valves, pixels may be skipped from about row 30 down.

A file can hold several sketches, with an empty line between them, or else PBM images (P1 or P4).
`waterfall draw` makes its own pictures, and `waterfall --help` lists the options.

    waterfall draw --count 5                        # one of each shape
    waterfall draw --shape star --recovery 6ms      # slower valves, which have to skip pixels
    waterfall draw --valves 160 --rows 80 --braille # a wide curtain, drawn small
    waterfall draw --at 500ms --schedule --quiet    # every trigger's time
    waterfall draw --count 1000 --valves 300 --rows 128 > tmp/pictures.txt

The last takes between one and two seconds.

## Shows
By default each picture gets a restarted timer. In a show, the timer starts once after calibration,
all the pictures are played on it, and a last line sums them up.

    $ waterfall draw --count 3 --show | tail -1
    Show of 3 pictures: 855 drops, 0 pixels skipped. The curtain is empty at 2.743s.

| Option | The instants |
|-|-|
| `--show` | The first is at `--at`, and each other follows after its least gap |
| `--every TIME` | The first is at `--at`, and the others are this far apart |
| `--cues FILE` | Each is a line of the file, written as for `--at`. It can't go with `--at` or `--every` |
| `--repeat N` | The series is played N times, at any of those timings |

The last three imply `--show`. A picture's least gap lets the one before it clear the curtain. It's
the greater of two times:
- A top row takes 581 ms after its instant to reach the pool.
- The picture needs the earliest `--at` that it allows alone (205.98 ms for one row, 751.46 ms for
  128), plus however much `--recovery` is above 200 ms.

A time that's too early is never moved. It's refused, with the earliest that it could be. A show that
outlasts the timer, at almost 12 hours, is refused too.

## A list for the controller
`--csv` implies `--show` and goes with any of its timings. The show still plays through the
simulated curtain, but standard output is just a list that the curtain's controller can load.

    $ printf '#.#\n.#.\n' | waterfall print - --csv
    tick,event,valve
    78567,fire,1
    79495,fire,0
    79535,fire,2
    100000,flash,

Each picture has a `fire` line for each trigger, and then a `flash` line, which sets off the strobe
at its instant. `tick` is the time on the show's timer, in ticks of 10 µs, and valves count from 0.
Calibration's triggers aren't listed, and `--schedule`, `--braille` and `--quiet` change nothing. A
show that's refused prints nothing, not even the header.

There are three things to know before you load a list.
- **A list only suits the simulated valves that its `--seed` picked.** There's no way to give the
  program another curtain's lags. On other valves, even of the same rating, drops can miss their
  pixels by more than a centimeter, and valves can be fired before they have recovered.
- **Only the exit code says that a list is whole.** A run that fails or is killed can leave a shorter
  list that looks whole, so check that the code is 0.
- **Skipped pixels are reported on standard error,** under their picture's heading, so keep that out
  of the file that you load. If that report can't be written, even to a closed pipe, the list stops
  before that picture's lines, and the exit code is 3.

## Exit codes
| Code | Meaning |
|-|-|
| 0 | Every picture was played and printed, though pixels may have been skipped |
| 1 | Calibration found a faulty valve |
| 2 | A picture, a cue or an option was refused |
| 3 | Some of the output was lost |
| 141 | Standard output was a pipe that closed, as when `head` has had enough, and the run ended quietly |

## The curtain
| | |
|-|-|
| Height | 3 m, with up to 128 rows that start 200 mm below the nozzles |
| Pixels | 20 mm square, with a valve for each column, up to 65,535 |
| Drops | Fall from rest at 9.81 m/s², with no air resistance |
| Timer | 32 bits, with a tick of 10 µs |
| Lag | 1 to 4 ms for each valve, give or take 50 µs on each shot |
| Recovery | 1 ms after the drop has left, or what `--recovery` says |
| Calibration | Eight drops from each valve, timed to a light beam 50 mm down |
| Accuracy | Every drop is within **1 mm** of its pixel |

With the same `--seed` and `--recovery`, a picture fires the same triggers, counted back from its
instant, and skips the same pixels, whatever else is in its file or its show.

## Limits and rare cases
**Calibration**
- Calibration doesn't measure the recovery time, so `--recovery` has to be right.
- A valve with a little too much jitter often passes calibration by luck. Then only the check on each
  simulated drop stops one that's more than 1 mm off. The valves that `--seed` picks all meet the
  table above.

**Picture files**
- A file can't mix sketches and PBMs. So after a plain PBM's last pixel, and before the next PBM or
  the file's end, a comment that has nothing but `#` and `.`, apart from trailing blanks, is refused
  as the next picture's header. That goes for a bare `#` and a rule of `#####` too. Other comments
  there are allowed, as is any comment in a header or among the pixels.
- A comment runs to the end of its line, so end that line before you join another file to it. A
  sketch's row that's joined onto a comment is part of the comment, and isn't printed.
- Blanks after a raw PBM's last row are ignored, even if they were meant as pixels. But if its first
  byte of pixels looks like a blank or a `#`, as when the header ends with CR LF, no blanks may
  follow, since the picture could then start in two places.
- If a raw PBM is one byte short and a line feed follows it, that line feed is printed as pixels,
  with no warning.

**Drawings, times and sizes**
- A shape that's too small to draw shrinks to a dot. Where the picture would be blank, `draw` lights
  one pixel, at half its width and half its height, rounded down.
- The refusal of an `--every` or a cue says if the show would outlast the timer even with the time
  that it names, but that of an `--at` doesn't.
- `--schedule` makes a large run several times slower. The largest picture, 65,535 by 128 and all
  drops, takes about a second and 300 MB of memory, or with `--schedule`, about three seconds and up
  to 800 MB.

## What's proved
`stet prove` proves the rules below for every input. They hold for every run that doesn't panic,
which is how the program stops when one of its own checks fails. That it never panics isn't proved,
but the simulator's times can't overflow, however many pictures are played.

**From the file to the pictures**
- Each picture has just the size and the pixels that the file gives it, as a sketch or in either
  kind of PBM. No picture is left out, and a file's contents are only refused if they're malformed
  or don't fit the curtain. src/formats.stet says what a file means.
- After a plain PBM's last pixel, no line that could be a row of a sketch is passed over as a
  comment, up to the next PBM's header.
- Blanks after a raw PBM are ignored or refused as "Limits and rare cases" says.
- The file's pictures are played in order, once each, or as many times over as `--repeat` says.
- `draw` never makes a blank picture. Which pixels it lights is only tested.

**The firmware**
- Calibration accepts valves that meet the table above, and measures each lag to within 55 µs.
- With lags measured that well, every scheduled drop is within 1 mm of its pixel at the instant,
  whatever the jitter does.
- Each lit pixel is scheduled or skipped, just once, and no other pixel is. A pixel is skipped only
  if its valve may still be recovering from an earlier drop of the same picture, in a show too.
- The controller is sent exactly the scheduled triggers, in order of time, and then one flash at the
  instant. An instant that's accepted leaves time for all of them.
- No valve is triggered before it has recovered, whether in calibration, within a picture or between
  pictures. The timer only restarts once every valve has recovered and every drop has landed.
- At each instant of a show, the earlier pictures' drops are in the pool, and no later picture's
  valve has been triggered.

These proofs are about what the firmware tells the controller. They assume that the controller waits
for each tick, and that its valves, its beam and its drops behave as the table says. They also hold
only for the valves that were calibrated.

**From the schedule to the output**
- Each picture's text ends with a list that names every skipped pixel once, and no other. With
  `--csv`, a picture that skips any has that list written to standard error instead, before its
  lines are printed.
- A picture's snapshot has an `O` at each pixel that was fired, and at no other. That rests on the
  1 mm check under "What's checked on every run", and doesn't cover `--braille`.
- Each picture's text is sent to standard output before the next picture is played. Output is
  buffered, so a run that's killed may lose the last of it.
- With `--csv`, a run that succeeds prints the header, then a line for each trigger and flash that
  the controller was sent for a picture, in the order that they were sent, and nothing else. They're
  sent in order of time on one timer, so the ticks never go backwards.

**The command**
- The firmware gets `--recovery` unchanged, and the simulator gets `--recovery` and `--seed`. The
  program uses no clock, and no other source of chance.
- Each picture's instant is exactly what `--at`, `--every` or the cue that was read for it says, or
  else comes just its least gap after the one before. A show's timer starts once.
- A picture that doesn't fit, or an instant that's too early, is found before any water falls.
- Once its options are accepted, a request to `print` is refused just when its file can't be read or
  printed, or its times can't be kept. Outside a show, that's an instant that's too early for the
  tallest picture. In a show, it's a first instant that's too early for the first picture, a gap
  that's too short, an instant past the timer's end, or cues that can't be read or are too few or
  too many. `draw` has the same checks, but that it gives them its true size is only tested.
- When `--every` is too short, the program works out the least that suits every gap. When cues are
  too early, it finds the first of them, the earliest time that it could have, and whether the show
  would then outlast the timer, with each later picture after its least gap.
- Once the options are accepted, a refusal exits with 2, and a faulty valve with 1. Neither plays a
  picture, or prints anything on standard output.

In these rules, "too early" and "too short" go by the program's own limits, as given under "Shows".
It's proved that they leave enough time. That the earliest `--at` is no later than the figures given
there is only tested.

## What's checked on every run
The simulator stops the program if a valve is triggered before it has recovered. Each simulated drop
is measured against its own pixel, and the program stops if one is missing, stray or more than 1 mm
off. It's proved that these checks use the given recovery time and 1 mm, and that every picture's
drops are checked.

## What's only tested
`stet test --scripts` runs the tests. They cover these things, which aren't proved:
- The simulator's physics, and that its valves meet the table.
- That calibration names a valve that gives no drop, or whose eight drops are too early, too late
  or too uneven.
- Reading the command line and the times in a cue file, opening the files, and exiting with 2 for a
  bad option or 3 when output is lost.
- That a picture fires and skips just what it does alone, and that each seed keeps its true lags and
  its jitter.
- That a series prints the same text for each picture in a show as outside one, but for its times.
- That `--csv` plays the same triggers, and words its refusals the same, as the show without it.
- The pictures that `draw` makes, but for their not being blank, and how many.
- The rest of the text: braille snapshots, `--schedule`, the headings, the figures for the lags and
  the worst error, a show's last line, and the reasons for refusals.

Random files in each format are run through the command, and the output is read back and compared
with their pixels. Random shows are compared with times that are worked out separately, with the
same pictures outside a show and with each of them alone, and their `--csv` lists are compared with
their `--schedule`. The scheduler is also compared with a plain version, and on short columns with a
search for a choice that skips fewer pixels. slow/many_timers.sh, which is run by hand, plays 215
million pictures, each on its own timer.

## Where the code is
The source is in src/, and most modules have their tests beside them.

| Files | Their job |
|-|-|
| main, options, commands, failure | They read the command line, carry out `print` or `draw`, and choose the exit code |
| picture_file, formats, gallery, bitmap | They read or draw the pictures |
| instants, pacing, cue_file | They choose each picture's instant, or refuse the times |
| firmware, calibration, schedule, timing | They're the firmware, which works in whole numbers |
| rig | It has the curtain's figures, and the `Controller` port, which is the firmware's only way to the curtain |
| simulator | It's the curtain, on the other side of that port |
| exhibit | It wires the firmware to the curtain, and plays the pictures |
| report, snapshot, skip_list | They print the usual output |
| trigger_list | It prints the output for `--csv` |
| main*.tests, testing/ | They test the whole command, on a simulated machine |
