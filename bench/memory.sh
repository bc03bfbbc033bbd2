#!/bin/sh
# Measures the demo's peak memory over a small run and a large one, and fails if it grows.
# Run it by hand, from the package's folder, after a change to recording or playing.
set -e
work=$(mktemp -d)
trap 'rm -r "$work"' EXIT
stet build demo/main.stet -o "$work/fog" > /dev/null

# Prints the peak of a run of the demo, in KB. Its output goes to the file that's named first.
peak() {
  output=$1
  shift
  /usr/bin/time -f %M -o "$work/peak" "$work/fog" "$@" > "$output"
  cat "$work/peak"
}

# Keeping even the large run's bytes would take 60 MB more.
compare() {
  echo "$1: $2 KB for a hundred million photons, and $3 KB for a billion"
  test "$3" -le $(($2 + 10000))
}

compare record "$(peak "$work/small" record 100000000)" "$(peak "$work/large" record 1000000000)"
compare play "$(peak /dev/null play < "$work/small")" "$(peak /dev/null play < "$work/large")"
compare record-ends "$(peak "$work/small" record-ends 100000000)" \
  "$(peak "$work/large" record-ends 1000000000)"
compare scatters "$(peak /dev/null scatters < "$work/small")" \
  "$(peak /dev/null scatters < "$work/large")"
compare range "$(peak /dev/null range 70000000 10 < "$work/small")" \
  "$(peak /dev/null range 700000000 10 < "$work/large")"
