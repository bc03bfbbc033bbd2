#!/bin/sh
# Adds the package to a new program, and releases the README's examples. Both prove its guards again,
# with less help from its claims than they get here, so they can fail when `stet prove` passes.
# Run it from the package's folder. With nothing cached, it takes several minutes.
set -e
package=$(pwd)
work=$(mktemp -d)
trap 'rm -r "$work"' EXIT
cd "$work"
stet new . tool empty
stet add "$package" fog/photons
rm -f src/*.tests

# Releases the README's example that has this number.
release() {
  awk -v wanted="$1" '/^```/ { inside = /stet/ && ++seen == wanted; next } inside' \
    "$package/README.md" > src/main.stet
  stet needs src/main.stet --fix
  stet release
}

release 1
test "$(stet run)" = "1000000 photons were absorbed"
test "$(out/main)" = "1000000 photons were absorbed"
mkdir runs
cp run.photons runs/first.photons
release 2
test "$(out/main)" = "1000000 of 1000000 photons were absorbed
photon 700,000 had 3 events"
cp run.photons runs/second.photons

# Joined in memory or from pieces, the file has the blocks of both, and then one end mark.
{ head -c -5 runs/first.photons; head -c -5 runs/second.photons; } > blocks
for example in 3 4; do
  release $example
  out/main
  head -c -5 joined.photons | cmp - blocks
  rm joined.photons
done

# What a run had flushed is rescued, once its end mark and part of a block are lost.
rm run.photons
release 5
out/main
truncate -s -1000 run.photons
release 6
test "$(out/main)" = "19048576 events were kept
the data is cut short, at byte 2381984"
