#!/bin/sh
# Plays 215 million pictures, each on its own timer, whose times add up to more microseconds than 64
# bits hold. It takes about nine minutes, so the gate leaves it out. Run it as
# `PROGRAM=tmp/waterfall slow/many_timers.sh`.
set -eu

ending=$("$PROGRAM" draw --count 215000000 --valves 1 --rows 1 --shape heart --at 42948s | tail -5)
echo "$ending"
echo "$ending" | grep -qx 'Picture 215000000, 1 by 1, at 42948s'
echo "$ending" | grep -qx 'No pixels skipped.'
