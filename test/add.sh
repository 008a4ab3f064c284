#!/bin/sh
# Adds the package to a new program, and runs README.md's example there. A program proves the
# package's guards with less help than `stet prove` has here, so this can fail when that passes.

set -eu

package=$PWD
scratch=$(mktemp -d)
trap 'rm -rf "$scratch"' EXIT

stet new "$scratch/station" tool empty
cd "$scratch/station"
stet add "$package" radio/turbo  # This exits with 3 if the package isn't ready.

sed -n '/^```stet$/,/^```$/p' "$package/README.md" | sed '/^```/d' > src/main.stet
stet prove

printed=$(stet run)
if [ "$printed" != "CQ de N0CALL, in round 1" ]; then
  echo "README.md's example printed: $printed" >&2
  exit 1
fi
