#!/bin/sh
# Proves and runs each of README.md's examples, in a project that imports the package as a user's
# does, and expects it to print what README.md shows.
set -eu

. test/shared/caller.sh
extract_examples
enter_caller "$package"

for example in "$examples"/*.stet; do
  echo "Example $(basename "$example" .stet):"
  cp "$example" src/main.stet
  stet prove
  stet run src/main.stet > printed
  diff "${example%.stet}.text" printed
done
