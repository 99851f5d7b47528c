#!/bin/sh
# Builds small plant programs against the package, to show that a plant can ban trials and that
# there's no way round the ban.
set -e

package=$PWD
plant=$(mktemp -d)
trap 'rm -rf "$plant"' EXIT
cd "$plant"
mkdir src
head -n 1 "$package/package.stet" > package.stet
stet add "$package" plant/aeration > log 2>&1 || { cat log; exit 1; }
cp package.stet unlimited

# Builds a program that runs the statement $2 and takes a step, under the limit $1.
build() {
  printf '%s\n\nlimits\n  %s\n' "$(cat unlimited)" "$1" > package.stet
  cat > src/main.stet <<PROGRAM
import plant/aeration

const config = aeration.Config {
  floor: 1_000, ceiling: 3_000, ramp_limit: 400,
  low_ammonia: 1_000, high_ammonia: 5_000, max_plausible: 50_000,
  safe_default: 2_500, hold_steps: 3, fallback_steps: 8,
}

fn main() {
  var basin = aeration.Basin.new(config, target: 1_000)
  $2
  Console.print("{basin.step(0)}")
}
PROGRAM
  stet build --dev > log 2>&1
}

prints() {
  build "$1" "$2" || { cat log; exit 1; }
  printed=$(tmp/main)
  [ "$printed" = "$3" ] || { echo "$2 printed $printed, not $3"; exit 1; }
}

is_refused() {
  if build "$1" "$2"; then echo "$2 was built under: $1"; exit 1; fi
  grep -q "^src/main.stet:11:.*error: $3" log || { cat log; exit 1; }
}

trial=plant/aeration.Basin.start_trial
ban="nobody may use $trial"

prints "only src/main may use $trial" "basin.start_trial(500)" 600
prints "$ban" "basin.end_trial()" 1000
is_refused "$ban" "basin.start_trial(500)" over-limits
is_refused "nobody may use other opt-outs" "basin.start_trial(500)" over-limits
is_refused "$ban" "basin.mode = :trial(500)" private-field
is_refused "$ban" "basin.config.floor = 500" private-field
is_refused "$ban" "basin.target = 500" private-field
is_refused "$ban" "basin = aeration.Basin { config, target: 500, mode: :trial(500), missed: 0 }" private-field
