# Reviews

## 2027-01-06, of 53d0841: one bug

### Bug: a picture skips pixels in a show that it doesn't skip alone
The input is a solid 19 by 33 block, followed by a blank picture that's one column wider:

    yes '###################' | head -33 > block
    waterfall print block --show -q
    { cat block; echo; echo '....................'; } | waterfall print - --show -q

**The right answer.** Alone, the block releases 627 drops and skips nothing, so it should skip nothing
in the show. Rule 4 of NOTES.md says that "a picture skips no pixel in a show that it wouldn't skip
alone", and the ticket for shows had that under "Must hold".

**What the program did.** In the show it released 626 drops, reported `row 31: column 11` as skipped,
and exited with 0. The `--csv` list lacks that trigger too.

The harm is small, since the skip is reported, but it's common in tall pictures. A solid 300 by 128
picture, followed by one 301 wide, skipped pixels that it doesn't skip alone with each of 100 seeds
(29 such pixels with seed 1). I saw it only when the file had a wider picture. That file skips the
same pixels without `--show`, so if "alone" only means "outside a show", it's the rule's wording
that's wrong. But the same ticket uses "alone" for a picture by itself, when it gives the least gap.

### Gaps for the owner to decide
1. **A `--csv` list only suits the simulated valves that `--seed` picked.** There's no way to give
   it another curtain's lags. I worked out seed 1's list for a solid 39 by 128 picture against seed
   2's lags, which meet the same rating. Drops were up to 17 mm off, and 570 of the 3,937 triggers
   came before their valve had recovered. Is the list meant for real valves?
2. **A list that stops short can look whole.** `waterfall draw -n 3 --shape heart --rows 40 --csv
   2>/dev/full` ends with the second picture's `flash` line, and a run that I killed ended with a
   `flash` line too. Only the exit code tells, so check it before loading a list.
3. **A sketch after a plain PBM can vanish.** If each of its lines starts with `#`, it's read as
   comments. `printf 'P1 1 1 1\n\n#.#\n###\n' | waterfall print -` shows one picture, and exits with 0.
4. **A line feed after a raw PBM matters for some pictures only.** `P4 8 1\n\x20\n` is refused, and
   `P4 8 1\n\x80\n` prints. A file that's one byte short prints that line feed as pixels, with no
   warning, as in `P4 8 3\n\x80\x40\n`. The owner has settled that blanks may follow, so this is
   only a record of what that costs.

### Tried, with no bug found
- 1,500 random shows against a separate model in Python. They mixed sketches and both kinds of PBM,
  recoveries from 0 to 500 ms, and all three timings, at the earliest instant or the timer's last.
  The snapshots, braille, skips, totals, `--schedule` and `--csv` all agreed with it, and one tick
  past each limit was refused. No valve could fire early, and the worst possible error was 0.80 mm.
- Odd and huge times, counts and seeds, and cue files with a byte-order mark, CR, UTF-16 or comments.
  No time was rounded.
- Files that were cut short, joined, linked or replaced during a run, comments that look like
  headers, the program's own output as its input, closed streams and a full disk.
- A thousand 300 by 128 pictures take about a second, or 2 s if their sizes vary, or 10 s with
  `--schedule --braille` as well. The largest picture took up to 2.7 s and 770 MB.

I didn't try a faulty valve, which the command line can't make, or run slow/long_show.sh.
