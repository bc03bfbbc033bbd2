#!/bin/sh
# Streams a billion photons through the built demo, and compares every event that comes back.
set -e
work=$(mktemp -d)
trap 'rm -r "$work"' EXIT
fog=$work/fog
stet build demo/main.stet -o "$fog"

"$fog" record 1000000000 > "$work/billion"
test "$("$fog" check 1000000000 < "$work/billion")" = "all 1,941,816,147 events match"

# These are the bytes that the first version of the package wrote, so its recordings still play.
test "$(cksum < "$work/billion")" = "352067930 66724102"

# The entropy of those events is 0.2747 bits each, and this allows 0.276.
test "$(wc -c < "$work/billion")" -le $((1941816147 * 276 / 8000))

# One core writes the same bytes as several do.
"$fog" record 20000000 > "$work/small"
STET_CORES=1 "$fog" record 20000000 | cmp - "$work/small"

# Runs the demo on standard input, and expects it to fail with a message.
refuses() {
  message=$1
  shift
  status=0
  "$fog" "$@" 2> "$work/error" || status=$?
  test $status = 1
  grep -q "$message" "$work/error"
}

refuses "other events" check 19999999 < "$work/small"
refuses "other events" check 20000001 < "$work/small"
head -c 1000000 "$work/small" | refuses "cut short" play

# The same photons with their ends, whose entropy is 302 MB.
"$fog" record-ends 1000000000 > "$work/billion"
test "$(wc -c < "$work/billion")" -le 310000000
test "$("$fog" check 1000000000 < "$work/billion")" = "all 1,941,816,147 events match"

# These are the bytes of the first photon recordings, so those still play.
test "$(cksum < "$work/billion")" = "587074404 302232908"

"$fog" range 700000003 2 < "$work/billion" > "$work/range"
cmp - "$work/range" <<END
700,000,003: scatter scatter
700,000,004: scatter scatter absorb
of 1,000,000,000 photons and 1,941,816,147 events
END

"$fog" record-ends 20000000 > "$work/ends"
STET_CORES=1 "$fog" record-ends 20000000 | cmp - "$work/ends"

# Each of the demo's absorbs ends a photon, so the absorbed photons add up to the absorbs.
absorbed=$("$fog" scatters < "$work/ends" | tr -d , | awk '{ total += $1 } END { print total }')
"$fog" play < "$work/small" | tr -d , | grep -x "absorb $absorbed"

refuses "no photon ends, at byte 0" scatters < "$work/small"
head -c 1000000 "$work/ends" | refuses "cut short" range 0 1

# A run of no photons is a recording too.
test "$("$fog" record-ends 0 | "$fog" range 0 1)" = "of 0 photons and 0 events"
test "$("$fog" record 0 | "$fog" play)" = "$(printf 'scatter 0\nabsorb 0\nreflect 0')"
