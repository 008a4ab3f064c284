#!/bin/sh
# Holds each of bench/station.stet's loads to a budget of instructions. Valgrind counts them, so
# the result doesn't depend on the clock, or on what else the machine is doing.

set -eu

if ! command -v valgrind > /dev/null || ! grep -qsw avx2 /proc/cpuinfo; then
  echo "the budgets need valgrind, on x86-64 with AVX2" > "${SKIP_FILE:-/dev/stderr}"
  exit 0
fi

scratch=$(mktemp -d)
trap 'rm -rf "$scratch"' EXIT

stet build bench/station.stet -o "$scratch/station"
status=0

# The load $1 may take up to 0.5% more than $2 million instructions.
check() {
  valgrind --tool=cachegrind --cache-sim=no --cachegrind-out-file="$scratch/counts" \
    --log-file="$scratch/log" "$scratch/station" "$1" > /dev/null
  count=$(sed -n 's/^summary: //p' "$scratch/counts")
  if [ "$count" -le $(($2 * 1005000)) ]; then
    echo "$1 took $((count / 1000000)) million instructions"
  else
    echo "$1 took $((count / 1000000)) million instructions, but its budget is $2 million" >&2
    status=1
  fi
}

# Each budget is what the load took at commit ed80088, the first three in the owner's program.
check packets 2382
check combining 2378
check noise 2162
check bit_by_bit 439
check too_long 293
check lost 469
check retried 636
check flood 442

exit $status
