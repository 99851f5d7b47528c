// Which settings are accepted, and which are refused.

import aeration { Basin, Config }
import ./plant { gentle, targets, typical }

test "settings at the edge of each range are accepted" {
  typical.validate()
  Config { ..typical, floor: 0, fallback_steps: 10 }.validate()
  Config { ..typical, floor: 2_500, ceiling: 2_500 }.validate()
  Config { ..typical, low_ammonia: 0, high_ammonia: 1 }.validate()
  Config { ..typical, min_plausible: -50 }.validate()
  Config { ..typical, hold_steps: 0 }.validate()
}

test "each bad setting is refused by name" {
  expect Config { ..typical, floor: each(-1, 3_001) }.validate() fails :bad_oxygen_range
  expect Config { ..typical, ramp_limit: each(0, -1) }.validate() fails :bad_ramp_limit
  expect Config { ..typical, low_ammonia: each(-1, 5_000) }.validate() fails :bad_ammonia_range
  expect Config { ..typical, min_plausible: 50_001 }.validate() fails :bad_plausible_range
  expect Config { ..typical, safe_default: each(999, 3_001) }.validate() fails :bad_safe_default
  expect Config { ..typical, hold_steps: each(-1, 8) }.validate() fails :bad_step_counts
}

test "the ramp must have time to reach the safe default from the floor and from the ceiling" {
  config = Config { ..typical, safe_default: each(2_600, 1_400) }
  Config { ..config, fallback_steps: 7 }.validate()
  expect Config { ..config, fallback_steps: 6 }.validate() fails :fallback_too_soon(4)
  expect Config { ..config, ramp_limit: 319 }.validate() fails :fallback_too_soon(6)
}

test "a plausible range that ends below high_ammonia is refused" {
  short = Config { ..gentle, max_plausible: each(3_999, 3_000, 50) }
  expect short.validate() fails :scale_too_short
  expect Basin.new(short) fails :scale_too_short
}

test "a plausible range may end at high_ammonia, or start above low_ammonia" {
  var basin = Basin.new(Config { ..gentle, max_plausible: 4_000 })
  expect targets(edit basin, [4_000; 10]).last() == 3_000
  Config { ..gentle, min_plausible: 1_500 }.validate()
}

test "a deadband is 0 if it's left out, and any from 0 up is accepted" {
  expect gentle.deadband == 0
  Config { ..gentle, deadband: each(0, 1, 3_001, Int.max_value()) }.validate()
}
