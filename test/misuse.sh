#!/bin/sh
# A caller's bad number has to panic in the caller's own code, where the value is made. A test can't
# catch a panic, so this builds a program that imports the package, and runs it with each mistake.
set -eu

. test/shared/caller.sh
enter_caller "$package"

cat > src/main.stet <<'STET'
import radio/raster { Answer, Block, Channel, Licenses, Rasters }

// The arguments are a name and a number, which takes the place of that one's usual value.
fn number(name: Str, usual: Int) -> Int {
  [chosen, value] = Env.args() else panic("expected a name and a number")
  if "{chosen}" != name { return usual }
  value.to_int() else panic("expected a number")
}

fn main() {
  var block = Block { low: number("low", 100), high: number("high", 200) }
  block.high = number("edited_high", block.high)
  channel = Channel {
    bandwidth: number("bandwidth", 20),
    lower_guard: number("lower_guard", 2),
    upper_guard: number("upper_guard", 3),
  }

  rasters = Rasters {
    origin: number("origin", 50),
    channel_step: number("channel_step", 10),
    sync_step: number("sync_step", 100),
    sync_origin: number("sync_origin", 30),
    sync_limit: number("sync_limit", 40),
  }

  licenses = Licenses<1>.load([block])
  var answer = Answer {}
  licenses.check(number("center", 150), channel, rasters, edit answer)
  _ = licenses.legal_centers(channel, rasters, number("from", 100), number("to", 200))
  (from, to) = (number("search_from", 100), number("search_to", 200))
  _ = licenses.nearest_center(number("wanted", 150), channel, rasters, from, to, :either)
  _ = licenses.nearest_center(150, channel, rasters, from, to, :either, home: number("home", 150))
  Console.print("finished")
}
STET
stet build src/main.stet -o caller

# Takes a name, the nearest value that's allowed, and then the values that aren't.
expect_limit() {
  name=$1
  allowed=$2
  shift 2
  [ "$(./caller "$name" "$allowed")" = finished ] || { echo "$name = $allowed was refused"; exit 1; }
  for bad in "$@"; do
    code=0
    ./caller "$name" "$bad" > printed 2> logged || code=$?
    if [ $code != 101 ] || [ -s printed ] || ! grep -q '^stopped: Where at src/main.stet:' logged; then
      echo "$name = $bad wasn't stopped where it was made. The exit code was $code."
      cat printed logged
      exit 1
    fi
  done
}

for name in low lower_guard upper_guard origin sync_origin sync_limit center from to \
  wanted search_from search_to home; do
  expect_limit $name 0 -1
done
for name in bandwidth channel_step sync_step; do expect_limit $name 1 0 -1; done

# An empty block, and a backward one.
expect_limit low 199 200 201
expect_limit high 101 100 99 -1
expect_limit edited_high 101 100 99 -1
