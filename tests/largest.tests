// Settings, readings and counts at the top of Int's range.

import aeration { Basin, Config }
import ./plant { gentle, long_hold, restored, step, targets }

const most = Int.max_value()

const largest = Config {
  ..gentle,
  floor: 0,
  ceiling: most,
  ramp_limit: most,
  low_ammonia: 0,
  high_ammonia: most,
  max_plausible: most,
}

// These give even a ramp limit of 1 the time to cross the whole span.
const longest_fallback = Config { ..largest, hold_steps: 0, fallback_steps: most }

test "the largest settings don't overflow" {
  var basin = Basin.new(largest)
  expect targets(edit basin, [most - 1, 0, most, 1]) == [most - 1, 0, most, 1]
}

test "the largest settings don't overflow with a deadband" {
  readings: List<Int?> = [most, 1, 0, most - 1]
  var wide = Basin.new(Config { ..largest, deadband: most })
  var narrow = Basin.new(Config { ..largest, deadband: 2 })
  expect targets(edit wide, readings) == [most, most, 0, 0]
  expect targets(edit narrow, readings) == [most, 3, 0, most - 3]
}

test "the largest settings and counts don't overflow in a wait" {
  config = Config { ..longest_fallback, ramp_limit: each(1, most) }
  var basin = Basin.new(config, target: 0, missed: most)
  basin.change_settings(Config { ..config, floor: most, safe_default: most })
  expect step(edit basin, each(none, 0, most)) == config.ramp_limit
  expect (basin.waiting is none) == (config.ramp_limit == most)
}

test "the largest settings and counts don't overflow in a restart" {
  config = Config { ..longest_fallback, floor: most, safe_default: most, ramp_limit: each(1, most) }
  var basin = restored(config, each(:trial(0), :ending_trial), 0, missed: most)
  expect basin.missed == most - most / config.ramp_limit
  expect basin.step(none) == config.ramp_limit
}

test "the longest hold is skipped without overflow" {
  var basin = Basin.new(gentle)
  _ = targets(edit basin, [none; 24])
  basin.change_settings(Config {
    ..long_hold,
    ramp_limit: most,
    hold_steps: most - 1,
    fallback_steps: most,
  })

  expect basin.missed == most - 1
  expect targets(edit basin, [none; 2]) == [2_800, 2_800] and basin.missed == most
}
