#!/bin/sh
# A search in a table of 8 blocks has to take under a millisecond, whatever the numbers. This times
# the hardest ones that we know of, in an optimized build.
set -eu

scratch=$(mktemp -d)
trap 'rm -rf "$scratch"' EXIT
stet build bench/worst.stet -o "$scratch/worst"
"$scratch/worst"
