#!/bin/sh
# Holds combining to few wrong frames, at little cost to true repeats, in an optimized build.

set -eu

scratch=$(mktemp -d)
trap 'rm -rf "$scratch"' EXIT

stet build bench/wrong_frames.stet -o "$scratch/wrong_frames"
"$scratch/wrong_frames"
