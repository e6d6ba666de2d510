#!/bin/sh
# Proves and runs README.md's examples, in a project that imports the package as a user's does.
set -eu

. test/shared/caller.sh
enter_caller "$package"

readme_examples > src/main.stet
stet prove
stet run src/main.stet > printed

diff - printed <<'EXPECTED'
480000 Hz from a sync point
150000 Hz from a sync point
too_far_from_sync
tune to 3415000000 Hz
a long hop to 3415000000 Hz
[3415000000, 3420000000, 3425000000]
EXPECTED
