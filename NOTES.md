# Notes

## Open questions about the spec
- If a plain PBM ends in a comment with no line end, a sketch that's joined straight to it loses its
  first row to that comment, as in `P1 1 1 1 # by hand#.#`. Any further row is refused, but a sketch
  of one row can't be told from the comment, which is allowed. Is that exception to rule 10 all right?

## Rules that must always hold
1. At each picture's instant, the only drops in the air are that picture's, each within 1 mm of its
   pixel. That goes for a show too.
2. No valve is told to fire before it has recovered: not in a picture, not between two pictures, and
   not during calibration.
3. No pixel goes missing in silence. Each pixel of the picture gets one drop or is reported as
   skipped, and a blank pixel gets neither.
4. A pixel is skipped only if its valve may still be recovering from an earlier drop of the same
   picture. With the same seed and recovery, a picture fires the same triggers, counted back from
   its instant, and skips the same pixels as it does alone, in any file or show.
5. The firmware knows a valve's lag only from the calibration run, and the snapshot shows where the
   simulated drops are, not where they were meant to be.
6. A picture or an instant that the curtain can't honor is refused with a reason, before any water
   falls. It's never cropped or shifted.
7. A time that the technician gives is kept exactly, or refused.
8. A `--csv` list has exactly the triggers and flashes that the same show plays without `--csv`, at
   the same times, and its ticks never go backwards. Standard output has nothing else.
9. Each seed keeps its valves' true lags from one version to the next, so that saved lists still suit
   them.
10. A sketch after a whole PBM is never dropped in silence.
11. `draw` never makes a blank picture.

## Other rules
- A valve is busy from its trigger until its drop has left, and then for the recovery time.
- Outside a show, each picture gets an empty curtain and a restarted timer.
- Rows and columns count from 0 at the top left. Pictures and a file's lines count from 1.
- When two pixels are too close for their valve, the lower one gets the drop. Skips are listed even
  with `--quiet`.
- The earliest instant that's accepted allows for the tallest picture's bottom row, lit or not, and
  for the slowest valve in the rating. In a show, only the first picture counts. The refusal says
  what that instant is.
- An instant or a gap has to be a whole number of ticks, and a recovery time can be at most 500 ms.
- The curtain has as many valves as the widest picture, and narrower ones use the leftmost valves.
- A sketch's short lines are filled out with gaps. Any character but `#`, `.` and trailing blanks is
  refused, even a byte-order mark. A line of blanks counts as empty, and so ends the picture.
- In a PBM, black pixels are the drops. Only blanks, more PBMs and comments that couldn't be a
  sketch's rows may follow a plain one. A comment ends at a CR or an LF.
- Only blanks may follow a raw PBM's pixels, since a comment there could be pixels that its header
  didn't count. They're ignored, even if they were meant as pixels. If its first byte of pixels looks
  like a blank or a `#`, as when the header ends with CR LF, not even blanks may follow, since the
  picture could then start in two places.
- The same command and seed always print the same output.

### Shows
- `--show`, `--every`, `--cues`, `--repeat` and `--csv` each make a show, which is played on one
  timer. Without `--csv`, it ends with its totals and the time when the curtain is empty, 581 ms
  after the last instant.
- The least gap before a picture is the greater of 581 ms and the earliest `--at` that it allows
  alone, plus however much `--recovery` is above 200 ms, rounded up to a tick. The step from the
  last picture back to the first is a gap like any other.
- A repeat plays the same pictures, but its drops have fresh jitter, so its worst errors may differ.
- An `--every` that's too short is refused with the least that suits every gap, and the refusal says
  if the show would then outlast the timer. A show of one picture accepts any whole number of ticks.
- An early cue's refusal says that the show would then outlast the timer just when the time that it
  names, plus the least gap before each later picture played, is past the last instant. The later
  cues that were given don't count.
- No instant may be later than 42948.67295s. A show that goes past that is refused as outlasting
  the timer, but an `--at` past it is refused as an option, in the same words as outside a show.
- A cue file's faults are looked for in this order: a line that `--at` wouldn't accept, the number
  of times, and then a cue that's too early. Blank lines count in the lines' numbers, and a
  byte-order mark is ignored. `--cues` doesn't take `-` for standard input.

### Trigger lists
- `--csv` prints the header `tick,event,valve`, and then for each picture a `fire` line for each
  trigger, in the order of `--schedule`, and a `flash` line. Calibration's triggers aren't listed.
- `--schedule`, `--braille` and `--quiet` change nothing about it.
- If the show is refused or a valve is faulty, not even the header is printed.
- Each picture that skips pixels has its heading and its list of skips on standard error, in a show's
  words, each time that it's played. Nothing is written there for any other picture, and the exit
  code stays 0.
- If those skips can't be written, the run stops before that picture's lines, and exits with 3.
