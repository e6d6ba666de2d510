#!/bin/sh
# Only a release enforces the `must` lines, so this makes the gate run one.
set -eu

expect_line() { grep -q "^$2" "$1" || { echo "$1 has lost \`$2\`."; exit 1; }; }

expect_line raster.stet 'must be proved'
expect_line raster.stet 'must not panic'
expect_line raster.stet 'must terminate'
expect_line proved.stet 'must be proved'

stet release --no-tests
