#!/bin/sh
# README.md shows a caller how to get a proof at a table size that proved.stet doesn't list. This
# plants a bug at that size in a copy of the package, and expects the caller's proof to find it.
# test/readme.sh shows that the same proof passes without one.
set -eu

package=$PWD
scratch=$(mktemp -d)
trap 'rm -rf "$scratch"' EXIT
missed=0

# Takes what the bug does, what `stet prove` should say of it, and a sed command that plants it.
expect_found() {
  cd "$(mktemp -d "$scratch/XXXXXX")"
  mkdir planted caller caller/src
  cp "$package"/*.stet planted
  rm planted/proved.stet  # A caller's proof doesn't use it.
  sed "$3" "$package/raster.stet" > planted/raster.stet
  if cmp -s "$package/raster.stet" planted/raster.stet; then
    echo "The bug that $1 no longer fits raster.stet. Update this script."
    exit 1
  fi

  cd caller
  cp "$package/package.stet" .
  stet add ../planted radio/raster > printed 2>&1 || { cat printed; exit 1; }
  awk '/^```/ { inside = /stet/; if (!inside) print ""; next } inside' "$package/README.md" > src/main.stet
  if stet prove > printed 2>&1 || ! grep -q "$2" printed; then
    echo "The caller's proof missed a bug that $1. It ended with: $(tail -n 1 printed)"
    missed=1
  fi
}

# Each takes a statement, and gives the sed command that runs it when the table has room for 100.
in_load() { printf '/^  run_count = runs.join(/a\\\n  if n == 100 { %s }\n' "$1"; }

expect_found "licenses everything below the first run" 'This is for `Licenses.load<100>`' \
  "$(in_load 'if run_count > 0 { slots[0].low = 0 }')"

exit $missed
