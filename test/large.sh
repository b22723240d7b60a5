#!/bin/sh
# Runs the built program at the size that the spec asks for, and at the widest that it allows.
set -eu

# Checks that the output has this many pictures, and that the drops in its snapshots and the pixels
# in its lists of skips add up to this many. With no total, they only have to match the summaries.
# No picture's worst error may be over 1 mm, and a show's last line has to have the right totals.
check() {
  awk -v pictures="$1" -v pixels="${2:-}" '
    /^Picture / { seen++ }
    /^[ O]+$/ { drawn += gsub(/O/, "") }
    /^Released / { gsub(/,/, "", $2); released += $2; if ($6 > 1) inaccurate++ }
    /^Skipped / { gsub(/,/, "", $2); skipped += $2 }
    /^  row / { for (i = 4; i <= NF; i++) listed += split($i, ends, "-") == 2 ? ends[2] - ends[1] + 1 : 1 }
    /^Show of / { gsub(/,/, ""); if ($3 != seen || $5 != released || $7 != skipped) wrong_totals++ }
    END {
      print seen " pictures: " drawn " of " released " drops drawn, " listed " of " skipped " skips listed"
      exit !(seen == pictures && drawn > 0 && drawn == released && listed == skipped \
        && !inaccurate && !wrong_totals && (pixels == "" || drawn + listed == pixels))
    }' out
}

# Checks that the output is a trigger list in order of time, with this many flashes, and that its
# triggers and the skips on standard error add up to this many pixels.
check_list() {
  skipped=$(awk '/^Skipped / { gsub(/,/, ""); n += $2 } END { print n + 0 }' err)
  awk -F, -v pictures="$1" -v drops="$(($2 - skipped))" '
    NR == 1 { if ($0 != "tick,event,valve") bad++; next }
    $1 < tick { bad++ }
    { tick = $1 }
    /^(0|[1-9][0-9]*),fire,(0|[1-9][0-9]*)$/ { fires++; next }
    /^[1-9][0-9]*,flash,$/ { flashes++; next }
    { bad++ }
    END {
      print flashes " flashes, " fires " of " drops " triggers, " bad + 0 " bad lines"
      exit !(flashes == pictures && fires == drops && !bad)
    }' out
}

# Writes a raw PBM whose pixels are all black.
solid() {
  printf 'P4 %d %d\n' "$1" "$2"
  head -c $((($1 + 7) / 8 * $2)) /dev/zero | tr '\0' '\377'
}

timeout 20 "$PROGRAM" draw --count 1000 --valves 300 --rows 128 > out
check 1000

solid 300 128 > one
for _ in $(seq 1000); do cat one; done > thousand
timeout 20 "$PROGRAM" print thousand > out
check 1000 $((1000 * 300 * 128))

solid 65535 128 > widest
timeout 20 "$PROGRAM" print widest > out
check 1 $((65535 * 128))

# These valves are slow, which keeps the lists short enough to check.
timeout 20 "$PROGRAM" print thousand --csv --recovery 100ms > out 2> err
check_list 1000 $((1000 * 300 * 128))
timeout 20 "$PROGRAM" print widest --csv --recovery 100ms > out 2> err
check_list 1 $((65535 * 128))

# The default valves need tens of millions of lines, so just the last is kept.
timeout 20 "$PROGRAM" print thousand --csv 2> err | tail -1 | grep -qx '75170854,flash,'

timeout 20 "$PROGRAM" print one --repeat 1000 > out
check 1000 $((1000 * 300 * 128))
tail -1 out | grep -q '^Show of 1,000 pictures: .* at 752.28954s.$'

# The longest show, in which one wide picture mustn't slow down all the narrow ones.
{ solid 65535 1; awk 'BEGIN { for (i = 1; i < 73922; i++) print "P1 1 1 1" }'; } > longest
awk 'BEGIN { for (i = 0; i < 73922; i++) print 206 + 581 * i "ms" }' > cues
timeout 20 "$PROGRAM" print longest --cues cues > out
check 73922 $((65535 + 73921))
tail -1 out | grep -q '^Show of 73,922 pictures: .* at 42948.888s.$'
timeout 20 "$PROGRAM" print longest --cues cues --csv > out 2> err
check_list 73922 $((65535 + 73921))
