#!/bin/sh
# Runs the benchmark's billion photons through usual, clear and murky fog, handed in both ways.
set -e
work=$(mktemp -d)
trap 'rm -r "$work"' EXIT
stet build bench/main.stet -o "$work/bench"

# The counts and the file mustn't change, or recordings that users already have might not play.
for way in each bulk; do
  "$work/bench" $way 1000000000 "$work/run" > "$work/counts"
  printf 'scatter 1895841098\nabsorb 78190028\nreflect 25951874\n' | cmp - "$work/counts"
  test "$(cksum < "$work/run")" = "1322208965 77588517"
done
