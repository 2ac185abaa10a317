#!/bin/sh
# Runs the scenarios in examples/ through the built program, $PROGRAM.
set -eu
examples=$(dirname "$0")/../examples

"$PROGRAM" "$examples/lesson.json" > shared
grep -q '^Packets delivered: .* (99.9%)' shared
grep -q '^Handovers: 5 moved; 1 refused.$' shared

# Left where they are, the same tablets fall behind while room-2 sits idle.
"$PROGRAM" "$examples/lesson.json" --no-invitations > crowded
grep -q '^Packets delivered: .* (8[0-9]\.[0-9]%)' crowded
grep -Eq '^room-2 +0 +0% +0% +0.0%' crowded

# A seed repeats a run exactly, and another seed gives other faults.
"$PROGRAM" "$examples/bad-day.json" > first
"$PROGRAM" "$examples/bad-day.json" > again
"$PROGRAM" "$examples/bad-day.json" --seed 2 > other
cmp first again
[ "$(tail -n +2 first)" != "$(tail -n +2 other)" ]
grep -q '^Packets delivered: .* (99.9%)' first
