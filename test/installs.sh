#!/bin/sh
# Adds the package to an empty program. That proves its guards again, with less help from its claims
# than they get here, so it can fail when `stet prove` passes.
set -e
package=$(pwd)
work=$(mktemp -d)
trap 'rm -r "$work"' EXIT
cd "$work"
stet new . tool empty
stet add "$package" fog/photons
