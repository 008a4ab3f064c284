#!/bin/sh
# Adds the package to a new program, and runs README.md's examples there. A program proves the
# package's guards with less help than `stet prove` has here, so this can fail when that passes.

set -eu

package=$PWD
scratch=$(mktemp -d)
trap 'rm -rf "$scratch"' EXIT

stet new "$scratch/station" tool empty
cd "$scratch/station"
stet add "$package" radio/turbo  # This exits with 3 if the package isn't ready.

# Prints README.md's code block in the language $1 that has the number $2.
readme_block() {
  awk -v language="$1" -v wanted="$2" \
    '/^```/ { inside = ($0 == "```" language && ++seen == wanted); next } inside' \
    "$package/README.md"
}

for example in 1 2 3; do
  readme_block stet $example > src/main.stet
  stet prove

  printed=$(stet run)
  if [ "$printed" != "$(readme_block text $example)" ]; then
    echo "README.md's example $example printed: $printed" >&2
    exit 1
  fi
done
