#!/bin/sh
# Adds the package to a new program, and releases the README's example. Both prove its guards again,
# with less help from its claims than they get here, so they can fail when `stet prove` passes.
# Run it from the package's folder. With nothing cached, it takes over a minute.
set -e
package=$(pwd)
work=$(mktemp -d)
trap 'rm -r "$work"' EXIT
cd "$work"
stet new . tool empty
stet add "$package" fog/photons
awk '/^```/ { inside = /stet/; next } inside' "$package/README.md" > src/main.stet
rm -f src/*.tests
stet needs src/main.stet --fix
stet release
test "$(out/main)" = "1000000 photons were absorbed"
