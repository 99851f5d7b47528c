#!/bin/sh
# Runs each of README.md's examples in a new project, and expects what README.md says that it prints.
set -e

package=$PWD
work=$(mktemp -d)
trap 'rm -rf "$work"' EXIT

quietly() { "$@" > "$work/log" 2>&1 || { cat "$work/log"; exit 1; }; }

cd "$work"
quietly stet new plant tool
cd plant
rm src/*
quietly stet add "$package" plant/aeration

# Writes each example to N.stet, and the line that follows it to N.says.
awk -v work="$work" '
  has_ended { print > (work "/" n ".says"); has_ended = 0 }
  is_inside && /^```$/ { is_inside = 0; has_ended = 1 }
  is_inside { print > (work "/" n ".stet") }
  /^```stet$/ { is_inside = 1; n += 1 }
' "$package/README.md"

for example in "$work"/*.stet; do
  cp "$example" src/main.stet
  quietly stet build --dev
  printed=$(tmp/main)
  grep -qF "This prints \`$printed\`." "${example%.stet}.says" || { echo "it printed $printed"; exit 1; }
done

# README.md's way to alter one setting has to keep the rest of what was last asked for. So these
# tests call the example's own function.
example=$(grep -l '^fn set_deadband' "$work"/*.stet) || { echo "no example alters one setting"; exit 1; }
cp "$example" src/main.stet
cat > src/main.tests <<'TESTS'
const gentle = Config {
  floor: 1_500, ceiling: 3_000, ramp_limit: 100,
  low_ammonia: 1_000, high_ammonia: 4_000, max_plausible: 50_000,
  safe_default: 2_000, hold_steps: 3, fallback_steps: 24,
}

test "adding a deadband keeps a lower ceiling that's waiting" {
  var basin = Basin.new(gentle, target: 3_000)
  basin.change_settings(Config { ..gentle, ceiling: 2_200 })
  expect List.filled_by(3, _ => basin.step(5_000)) == [2_900, 2_800, 2_700]
  set_deadband(edit basin, 50)
  expect List.filled_by(6, _ => basin.step(5_000)) == [2_600, 2_500, 2_400, 2_300, 2_200, 2_200]
  expect basin.config == Config { ..gentle, ceiling: 2_200, deadband: 50 } and basin.waiting is none
}

test "with nothing waiting, the deadband is added at once" {
  var basin = Basin.new(gentle)
  set_deadband(edit basin, 50)
  expect basin.config == Config { ..gentle, deadband: 50 } and basin.waiting is none
}

type Level = Int where 0 <= it <= 12

// Some of the settings that are asked for are refused, and many have to wait.
type Event =
  | ask(Level, Level, Level)
  | cancel
  | alter(Level)
  | readings(Level, Level?)
  | start_trial
  | end_trial

test "altering one setting never loses the rest of what was last asked for" (events: List<Event>) {
  var basin = Basin.new(gentle), asked = gentle
  for event in events {
    match event {
      :ask(floor, span, hold) => {
        wanted = Config {
          ..gentle,
          floor: 1_000 + 200 * floor,
          safe_default: 1_000 + 200 * floor + 100 * span,
          ceiling: 1_000 + 200 * (floor + span),
          hold_steps: hold,
        }

        basin.change_settings(wanted) catch _ { continue }
        asked = wanted
      }
      :cancel => {
        asked = basin.config
        basin.change_settings(asked)
      }
      :alter(deadband) => {
        set_deadband(edit basin, 10 * deadband)
        asked = Config { ..asked, deadband: 10 * deadband }
      }
      :readings(count, level) => for _ in 0..count { _ = basin.step(level.map(each => 500 * each)) }
      :start_trial => basin.start_trial(400) catch _ {}
      :end_trial => basin.end_trial()
    }

    // Fifty steps are enough to cross any of these ranges.
    var later = copy basin
    for _ in 0..50 { _ = later.step(5_000) }
    expect later.config == asked and later.waiting is none
  }
}
TESTS
quietly stet test src/main.tests
