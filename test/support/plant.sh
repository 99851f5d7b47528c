# What the scripts in test/ share. Each reads this first, from the package's folder.

package=$PWD
work=$(mktemp -d)
trap 'rm -rf "$work"' EXIT
log=$work/log

fail() { echo "$1"; exit 1; }
fail_with_log() { cat "$log"; exit 1; }

# Runs a command, and only shows what it printed if it fails.
quietly() { "$@" > "$log" 2>&1 || fail_with_log; }

# Starts a plant's project as a user would, and moves into it. Any arguments go to `stet new`. The
# starter's package.stet is kept as $work/starter.package, and its tests are dropped.
new_plant() {
  quietly stet new "$work/plant" tool "$@"
  cd "$work/plant"
  quietly stet add "$package" plant/aeration
  rm -f src/*.tests
  cp package.stet "$work/starter.package"
}

# The settings that a plant's code uses.
settings='const gentle = Config {
  floor: 1_500, ceiling: 3_000, ramp_limit: 100,
  low_ammonia: 1_000, high_ammonia: 4_000, max_plausible: 50_000,
  safe_default: 2_000, hold_steps: 3, fallback_steps: 24,
}'
