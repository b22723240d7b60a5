# Notes

## Open questions about the spec
- **When has a valve recovered?** The spec leaves the valve model open. Here a valve is busy from
  its trigger until its drop has left, and then for the recovery time. That's stricter than counting
  from the trigger, so slow valves skip more pixels than quick ones.
- **What is the chosen instant when there are many pictures?** Drops of two pictures can't share the
  air without spoiling both. So each picture gets an empty curtain and a restarted timer, and the
  instant is a time on that timer.
- **May blanks follow a raw PBM's pixels?** Here they may, so that a file can end with a line feed.
  But if a header counts too few rows, and all the other bytes look like blanks, rule 6 is broken:
  those rows are dropped in silence. Refusing every spare byte, as Netpbm's format does, would end
  that, and refuse some files that print today.
- **Are eight drops enough to pass a valve?** They measure a good valve well, but about one in
  eleven with twice the rated jitter passes too, and may then miss its pixel by more than 1 mm. More
  drops would catch more, at a second each. The simulated valves always meet their rating.

## Rules that must always hold
1. At the chosen instant, every drop in the air is within 1 mm of its pixel.
2. No valve is told to fire before it has recovered: not in a picture, not between two pictures, and
   not during calibration.
3. No pixel goes missing in silence. Each pixel of the picture gets one drop or is reported as
   skipped, and a blank pixel gets neither.
4. A pixel is skipped only if its valve may still be recovering from an earlier drop.
5. The firmware knows a valve's lag only from the calibration run, and the snapshot shows where the
   simulated drops are, not where they were meant to be.
6. A picture or an instant that the curtain can't honor is refused with a reason, before any water
   falls. It's never cropped or shifted.

## Other rules
- Rows and columns count from 0 at the top left. Pictures and a file's lines count from 1.
- When two pixels are too close for their valve, the lower one gets the drop. Skips are listed even
  with `--quiet`.
- The earliest instant that's accepted allows for the tallest picture's bottom row, lit or not, and
  for the slowest valve in the rating. The refusal says what that instant is.
- An instant has to be a whole number of ticks, and a recovery time can be at most 500 ms.
- The curtain has as many valves as the widest picture, and narrower ones use the leftmost valves.
- A sketch's short lines are filled out with gaps. Any character but `#`, `.` and trailing blanks is
  refused, even a byte-order mark. A line of blanks counts as empty, and so ends the picture.
- In a PBM, black pixels are the drops. Only blanks, comments and more PBMs may follow a plain one.
- Only blanks may follow a raw PBM's pixels, since a comment there could be pixels that its header
  didn't count. If its first byte of pixels looks like a blank or a `#`, as when the header ends
  with CR LF, not even blanks may follow, since the picture could then start in two places.
- The same command and seed always print the same output.
