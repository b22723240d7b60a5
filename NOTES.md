# Notes

## Open questions about the spec
None.

## Rules that must always hold
1. At each picture's instant, the only drops in the air are that picture's, each within 1 mm of its
   pixel.
2. No valve is told to fire before it has recovered: not in a picture, not between two pictures, and
   not during calibration.
3. No pixel goes missing in silence. Each lit pixel gets one drop or is reported as skipped, and a
   blank pixel gets neither. A pixel is skipped only if its valve may still be recovering from an
   earlier drop of the same picture.
4. With the same seed and recovery, a picture fires the same triggers, counted back from its
   instant, and skips the same pixels as it does alone, in any file or show.
5. The firmware knows a valve's lag only from the calibration run, and the snapshot shows where the
   simulated drops are, not where they were meant to be.
6. A picture, and a time that the technician gives, is kept exactly or else refused with a reason,
   before any water falls. It's never cropped or shifted.
7. The same command and seed always print the same output.
8. A `--csv` list has exactly the triggers and flashes that the same show plays without `--csv`, at
   the same times and in the order of `--schedule`, and its ticks never go backwards. Standard output
   has nothing else.
9. Each seed keeps its valves' true lags from one version to the next, so that saved lists still suit
   them.
10. A sketch after a whole PBM is never dropped in silence. A comment runs to the end of its line, so
    a row that's joined onto it, as in `P1 1 1 1 # by hand#.#`, is part of the comment.
11. `draw` never makes a blank picture.

## Other rules

### The curtain
- A valve is busy from its trigger until its drop has left, and then for the recovery time, which
  can be at most 500 ms.
- When two pixels are too close for their valve, the lower one gets the drop.
- The curtain has as many valves as the widest picture, and narrower ones use the leftmost valves.
- A repeated picture's drops have fresh jitter, so its worst error may differ.

### Picture files
- A sketch's short lines are filled out with gaps. Any character but `#`, `.` and trailing blanks is
  refused, even a byte-order mark. A line of blanks counts as empty, and so ends the picture.
- In a PBM, black pixels are the drops, and a comment ends at a CR or an LF.
- No comment may follow a raw PBM's pixels, since it could be pixels that the header didn't count.

### Times
- An instant or a gap has to be a whole number of ticks. A show of one picture accepts any such gap.
- The earliest instant that a picture allows leaves time for its bottom row, lit or not, and for the
  slowest valve in the rating.
- No instant may be later than 42948.67295s. An `--at` past that is refused as a bad option, even in
  a show.
- A least gap is rounded up to a tick. With `--repeat`, the step from the last picture back to the
  first is a gap like any other.
- A cue file's faults are looked for in this order: a line that `--at` wouldn't accept, the number
  of times, and then a cue that's too early. Blank lines count in the lines' numbers, and a
  byte-order mark is ignored. `--cues` doesn't take `-` for standard input.

### Output
- Rows and columns count from 0 at the top left. Pictures and a file's lines count from 1.
- Skips are listed even with `--quiet`.
- A show's last line says that the curtain is empty 581 ms after the last instant.
- With `--csv`, a picture's skips are reported each time that it's played, and nothing is written to
  standard error for a picture that has none.
