#!/bin/sh
# Gives a starter project a library beside its program, and bans trials just as README.md shows.
# The library mustn't then build with a trial in it.
set -e

package=$PWD
work=$(mktemp -d)
trap 'rm -rf "$work"' EXIT
log=$work/log

quietly() { "$@" > "$log" 2>&1 || { cat "$log"; exit 1; }; }

quietly stet new "$work/plant" tool
cd "$work/plant"
quietly stet add "$package" plant/aeration

# This is the starter's package.stet, without its block.
sed '/^limits /,/^$/d' package.stet > "$work/unlimited"

cat > "$work/basin" <<'CODE'
import plant/aeration { Basin, Config }

const config = Config {
  floor: 1_500, ceiling: 3_000, ramp_limit: 100,
  low_ammonia: 1_000, high_ammonia: 4_000, max_plausible: 50_000,
  safe_default: 2_000, hold_steps: 3, fallback_steps: 24,
}

fn first_target(reading: Int) -> Int {
  var basin = Basin.new(config)
  STATEMENT
  basin.step(reading)
}
CODE

# Builds a library that runs the statement $1 and takes a step.
library() {
  sed "s/STATEMENT/$1/" "$work/basin" > src/controller.stet
  echo 'export fn target(reading: Int) -> Int? { first_target(reading) catch _ { none } }' >> src/controller.stet
  stet build src/controller.stet --dev --lib js -o tmp/controller > "$log" 2>&1
}

builds() { "$@" || { cat "$log" package.stet; exit 1; }; }

is_banned() {
  if "$@"; then echo "this $1 was built: $2"; cat package.stet; exit 1; fi
  grep -q 'error: over-limits: .*Basin.start_trial' "$log" || { cat "$log"; exit 1; }
}

{ cat "$work/unlimited"; echo; sed -n '/^    limits/,/^$/s/^    //p' "$package/README.md"; } > package.stet
builds library ''
is_banned library 'basin.start_trial(0)'
