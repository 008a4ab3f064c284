#!/bin/sh
# Holds the decoder to README.md's loss rates. Without optimization, that would take minutes.

set -eu

scratch=$(mktemp -d)
trap 'rm -rf "$scratch"' EXIT

stet build bench/check_losses.stet -o "$scratch/check_losses"
"$scratch/check_losses"
