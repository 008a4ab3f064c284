#!/bin/sh
# Gives a receiver every lead-in, long noise and a flood, in an optimized build.

set -eu

scratch=$(mktemp -d)
trap 'rm -rf "$scratch"' EXIT

stet build bench/check_listening.stet -o "$scratch/check_listening"
"$scratch/check_listening"
