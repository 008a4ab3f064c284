#!/bin/sh
# Runs the tests in tests/optimized/ side by side. Each is a program that panics if it fails, and
# would take minutes without an optimized build.

set -eu

scratch=$(mktemp -d)
trap 'rm -rf "$scratch"' EXIT

run_test() {
  built=$scratch/$(basename "$1" .stet)
  if { stet build "$1" -o "$built" && "$built"; } > "$built.log" 2>&1; then
    echo "$1 passed"
  else
    cat "$built.log" >&2
    echo "$1 failed" >&2
    return 1
  fi
}

running=
for program in tests/optimized/*.stet; do
  run_test "$program" &
  running="$running $!"
done

status=0
for id in $running; do wait "$id" || status=1; done
exit $status
