#!/bin/sh
# Holds the receiver to 1% of packets on README.md's paths, in an optimized build.

set -eu

scratch=$(mktemp -d)
trap 'rm -rf "$scratch"' EXIT

stet build bench/packet_losses.stet -o "$scratch/packet_losses"
"$scratch/packet_losses"
