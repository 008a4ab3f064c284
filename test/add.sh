#!/bin/sh
# Adds the package to a new program, and runs README.md's examples there. A program proves the
# package's guards with less help than `stet prove` has here, so this can fail when that passes.

set -eu

package=$PWD
scratch=$(mktemp -d)
trap 'rm -rf "$scratch"' EXIT

stet new "$scratch/station" tool empty
cd "$scratch/station"
stet add "$package" radio/turbo  # This exits with 3 if the package isn't ready.

check_example() {
  awk -v wanted="$1" '/^```/ { inside = ($0 == "```stet" && ++seen == wanted); next } inside' \
    "$package/README.md" > src/main.stet
  stet prove

  printed=$(stet run)
  if [ "$printed" != "$2" ]; then
    echo "README.md's example $1 printed: $printed" >&2
    exit 1
  fi
}

check_example 1 "12 bytes at bit 5: CQ de N0CALL, in round 1"
check_example 2 "CQ de N0CALL, at bit 656"
check_example 3 "CQ de N0CALL, in round 1"
