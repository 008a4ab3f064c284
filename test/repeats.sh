#!/bin/sh
# Holds combining to four in five frames at -5.5 dB, in an optimized build.

set -eu

scratch=$(mktemp -d)
trap 'rm -rf "$scratch"' EXIT

stet build bench/repeats.stet -o "$scratch/repeats"
"$scratch/repeats"
