// Where a basin starts, and how its target follows plausible readings.

import aeration { Basin, Config }
import ./plant { targets, typical }

test "a basin starts at the safe default, or at the target that it's given" {
  expect Basin.new(typical).target == 2_500
  expect Basin.new(typical, target: 1_000).target == 1_000
  expect Basin.new(typical, target: 3_000).target == 3_000
  expect Basin.new(typical, target: each(999, 3_001)) fails :bad_starting_target
  expect Basin.new(Config { ..typical, ramp_limit: 0 }) fails :bad_ramp_limit
}

test "the target follows a line from the floor to the ceiling, rounded up" {
  var basin = Basin.new(Config { ..typical, ramp_limit: 2_000 })
  expect targets(edit basin, [0, 1_000, 1_001, 1_002]) == [1_000, 1_000, 1_001, 1_001]
  expect targets(edit basin, [3_000, 4_998, 5_000, 50_000]) == [2_000, 2_999, 3_000, 3_000]
}

test "the target ramps in both directions, and doesn't overshoot" {
  var basin = Basin.new(typical)
  expect targets(edit basin, [0; 5]) == [2_100, 1_700, 1_300, 1_000, 1_000]
  expect targets(edit basin, [3_000; 4]) == [1_400, 1_800, 2_000, 2_000]
}
