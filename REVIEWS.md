# Reviews

## 2027-01-06, of 53d0841: one bug

### Bug: a picture skips pixels in a show that it doesn't skip alone
The input is a solid 19 by 33 block, followed by a blank picture that's one column wider:

    yes '###################' | head -33 > block
    waterfall print block --show -q
    { cat block; echo; echo '....................'; } | waterfall print - --show -q

**The right answer.** Alone, the block releases 627 drops and skips nothing, so it should skip nothing
in the show. Rule 4 of NOTES.md says that "a picture skips no pixel in a show that it wouldn't skip
alone", and the ticket for shows had that under "Must hold".

**What the program did.** In the show it released 626 drops, reported `row 31: column 11` as skipped,
and exited with 0. The `--csv` list lacks that trigger too.

The harm is small, since the skip is reported, but it's common in tall pictures. A solid 300 by 128
picture, followed by one 301 wide, skipped pixels that it doesn't skip alone with each of 100 seeds
(29 such pixels with seed 1). I saw it only when the file had a wider picture. That file skips the
same pixels without `--show`, so if "alone" only means "outside a show", it's the rule's wording
that's wrong. But the same ticket uses "alone" for a picture by itself, when it gives the least gap.

### Gaps for the owner to decide
1. **A `--csv` list only suits the simulated valves that `--seed` picked.** There's no way to give
   it another curtain's lags. I worked out seed 1's list for a solid 39 by 128 picture against seed
   2's lags, which meet the same rating. Drops were up to 17 mm off, and 570 of the 3,937 triggers
   came before their valve had recovered. Is the list meant for real valves?
2. **A list that stops short can look whole.** `waterfall draw -n 3 --shape heart --rows 40 --csv
   2>/dev/full` ends with the second picture's `flash` line, and a run that I killed ended with a
   `flash` line too. Only the exit code tells, so check it before loading a list.
3. **A sketch after a plain PBM can vanish.** If each of its lines starts with `#`, it's read as
   comments. `printf 'P1 1 1 1\n\n#.#\n###\n' | waterfall print -` shows one picture, and exits with 0.
4. **A line feed after a raw PBM matters for some pictures only.** `P4 8 1\n\x20\n` is refused, and
   `P4 8 1\n\x80\n` prints. A file that's one byte short prints that line feed as pixels, with no
   warning, as in `P4 8 3\n\x80\x40\n`. The owner has settled that blanks may follow, so this is
   only a record of what that costs.

### Tried, with no bug found
- 1,500 random shows against a separate model in Python. They mixed sketches and both kinds of PBM,
  recoveries from 0 to 500 ms, and all three timings, at the earliest instant or the timer's last.
  The snapshots, braille, skips, totals, `--schedule` and `--csv` all agreed with it, and one tick
  past each limit was refused. No valve could fire early, and the worst possible error was 0.80 mm.
- Odd and huge times, counts and seeds, and cue files with a byte-order mark, CR, UTF-16 or comments.
  No time was rounded.
- Files that were cut short, joined, linked or replaced during a run, comments that look like
  headers, the program's own output as its input, closed streams and a full disk.
- A thousand 300 by 128 pictures take about a second, or 2 s if their sizes vary, or 10 s with
  `--schedule --braille` as well. The largest picture took up to 2.7 s and 770 MB.

I didn't try a faulty valve, which the command line can't make, or run slow/long_show.sh.

## 2027-01-06, a second review, of 58a3243: no new bug

The code hasn't changed since the review above, and its bug is still there.

### Gaps for the owner to decide
5. **Near the timer's end, a refusal can name a cue that's refused too.** With the cues `42948.5s`
   and `42948.6s`, `waterfall draw -n 2 --cues FILE` says that the second "must be at least
   42949.081s". That cue is then refused as outlasting the timer. README.md promises "the earliest
   that would do", but here none would. Both refusals are due, so I don't count it as a bug. Should
   the first also say that the show would then outlast the timer, as the one for `--every` does?
6. **A jittery valve often passes calibration.** README.md names this gap, so I measured it, by
   adding jitter to one valve's readings. With 50 µs more than its rating, it passed 392 of 1,000
   calibrations, with 100 µs more 44, and with 300 µs more none. At the bottom row, 136 µs is 1 mm.
   The command line can't make such a valve, so this only matters for real ones (see gap 1).
7. **`draw` can make a blank picture without a warning, if the size is too small for the shape.**
   `waterfall draw --shape face --valves 300 --rows 2` releases 0 drops, and exits with 0.

### Tried, with no bug found
- Faulty valves, through a test that I didn't commit, with 1,000 seeds for each fault. A valve that
  missed any one of its eight drops, or was 3.2 ms or more early or late, was always the one named.
- 600 random `draw` runs, against `print` of the same pictures as sketches. They mixed sizes, shapes,
  seeds, recoveries, `--repeat`, `--every` and `--cues`. The text, `--csv`, `--schedule` and braille
  were the same, byte for byte. Each shape was also drawn at 676 sizes, from 1 by 1 up.
- A `--csv` list and its skips, sent to a terminal, to non-blocking pipes and sockets, to a reader
  that stalled for 40 s, and through stops and restarts of the process. No byte was lost. A limit on
  the file's size gave exit code 3, and slow input was read whole.
- Options before and after the command, or given twice (the last wins), odd file names, and pictures
  and cues from pipes. Some 50 ways to write a time meant the same in a cue file as in `--at`, but
  for the byte-order mark that a cue file may have.
- Large inputs. A thousand 300 by 128 pictures took about 2 s as plain PBMs or as sketches, and two
  million tiny ones took 6 s. A 12-hour `--csv` show of 57,000 such large pictures took 95 s, in
  about 50 MB. 500 MB of junk was refused in under a second as a picture, and in 11 s as cues.
- slow/long_show.sh printed the right ending. It took 11 minutes beside my other runs.
