#!/bin/sh
# Stet proves a generic method only at the sizes that proved.stet lists. The proofs carry over to
# the other sizes so long as each method just hands the table, as a slice, to a function that's
# proved for any slice. So this pins the methods' code to that. It reads the text, and isn't a proof.
set -eu

# Prints the code of each generic function in raster.stet and its parts, without its signature,
# claims or comments.
generic_code() {
  awk '
    { sub(/ *\/\/.*/, "") }
    /^$/ { next }
    /^[^ })]/ { generic = /fn [A-Za-z_.]+</; body = 0 }
    /^  [^ })]/ { claim = /^  claim / }
    /^}/ || !generic { next }
    /^[^ ].*}$/ { sub(/^[^{]*\{ /, ""); sub(/ }$/, ""); print; next }
    body && !claim { sub(/^  /, ""); print }
    /^[^ ].*\{$/ { body = 1 }
  ' raster.stet $(grep -l '^part of raster$' *.stet)
}

expected='var slots = [Block { low: 0, high: 1 }; n]
run_count = runs.join(blocks, edit slots)
Licenses { slots, run_count }
@slots[..@run_count]
answer = decide(@runs(), center, channel, rasters)
list_centers(@runs(), channel, rasters, from, to)
find_nearest(@runs(), wanted, channel, rasters, from, to, direction, home)'

if [ "$(generic_code)" != "$expected" ]; then
  printf 'The generic code in raster.stet was:\n%s\n\nIt is now:\n%s\n\n' "$expected" "$(generic_code)"
  echo "Move any new work to a function on slices, and claim it there, as \`decide\` does."
  echo "If the methods still only pass the table on, update this script."
  exit 1
fi
