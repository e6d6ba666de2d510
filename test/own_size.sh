#!/bin/sh
# README.md shows a caller how to get a proof at a table size that proved.stet doesn't list. This
# plants bugs at that size in copies of the package, and expects the caller's proof to find each.
# test/readme.sh shows that the same proof passes without them.
set -eu

. test/shared/caller.sh
extract_examples
recipe=$(grep -l '^pub fn retune(' "$examples"/*.stet)
missed=0

# Takes what the bug does, what `stet prove` should say of it, and a sed command that plants it.
expect_found() {
  planted=$(mktemp -d "$scratch/XXXXXX")
  cp -R "$package"/*.stet "$package/proofs" "$planted"
  rm "$planted/proved.stet" "$planted/proofs/lemmas.stet"  # A caller's proof doesn't use them.
  sed "$3" "$package/raster.stet" > "$planted/raster.stet"
  if cmp -s "$package/raster.stet" "$planted/raster.stet"; then
    echo "The bug that $1 no longer fits raster.stet. Update this script."
    exit 1
  fi

  enter_caller "$planted"
  cp "$recipe" src/main.stet
  # Without -v, a slow run stops at an example that breaks the caller's claim, and names no method.
  if stet prove -v > printed 2>&1 || ! grep -q "$2" printed; then
    echo "The caller's proof missed a bug that $1. It ended with: $(tail -n 1 printed)"
    missed=1
  fi
}

# Each takes a statement, and gives the sed command that runs it when the table has room for 100.
in_load() { printf '/^  run_count = runs.join(/a\\\n  if n == 100 { %s }\n' "$1"; }
in_check() { printf '/^  answer = decide(@runs()/a\\\n  if n == 100 { %s }\n' "$1"; }

load_unproved='this is for `Licenses.load<100>`'
check_unproved='this is for `Licenses.check<100>`'

# A verdict can be wrong in either direction, by the fault of either call.
expect_found "licenses everything below the first run" "$load_unproved" \
  "$(in_load 'if run_count > 0 { slots[0].low = 0 }')"
expect_found "loses every block" "$load_unproved" \
  "$(in_load 'return Licenses { slots, run_count: 0 }')"
expect_found "accepts every carrier" "$check_unproved" "$(in_check 'answer.verdict = :accepted')"
expect_found "rejects every carrier" "$check_unproved" "$(in_check 'answer.verdict = :off_raster')"

# And either call can use the heap.
expect_found "allocates in a load" may-allocate \
  "$(in_load '_ = runs.join(copy blocks, edit slots)')"
expect_found "allocates in a check" may-allocate \
  "$(in_check 'answer = decide(copy @runs(), center, channel, rasters)')"

exit $missed
