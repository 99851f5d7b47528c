// The settings and helpers that the other files share.

import aeration { Basin, Config, Mode }

// The target rises by 1 for every 2 of ammonia, and the ramp needs 4 of the 5 steps after the hold
// to take it from the floor to the safe default.
pub const typical = Config {
  floor: 1_000,
  ceiling: 3_000,
  ramp_limit: 400,
  low_ammonia: 1_000,
  high_ammonia: 5_000,
  max_plausible: 50_000,
  safe_default: 2_500,
  hold_steps: 3,
  fallback_steps: 8,
}

// These ramp slowly, and the ramp needs 10 of the 21 steps after the hold. So there's time for a
// trial of any depth.
pub const gentle = Config {
  floor: 1_500,
  ceiling: 3_000,
  ramp_limit: 100,
  low_ammonia: 1_000,
  high_ammonia: 4_000,
  max_plausible: 50_000,
  safe_default: 2_000,
  hold_steps: 3,
  fallback_steps: 24,
}

// An outage has time to ramp to the safe default from 800, and no lower.
pub const hurried = Config { ..gentle, fallback_steps: 15 }

pub const steady = Config { ..gentle, deadband: 50 }
pub const one_blower_out = Config { ..gentle, ceiling: 2_200 }
pub const winter = Config { ..gentle, floor: 2_000, ceiling: 3_500, safe_default: 2_500 }

// These give more air in an outage, after a longer hold than the gentle settings ever count to.
pub const long_hold = Config { ..gentle, safe_default: 2_800, hold_steps: 60, fallback_steps: 80 }
pub const long_hold_and_higher = Config { ..long_hold, floor: 2_200 }

// Each hundred from `first` to `last`, up or down.
pub fn hundreds(first: Int, last: Int) -> List<Int> {
  List.filled_by((last - first).abs() / 100 + 1, at => first + 100 * at * (last - first).sign())
}

// The basin that `Basin.restore` makes of these values.
pub fn restored(
  config: Config,
  mode: Mode,
  target: Int,
  missed: Int = 0,
  waiting: Config? = none,
) -> Basin {
  Basin.restore(config, target, missed, mode, Basin.start_trial, waiting)
}

// This basin after a restart, with everything saved and passed back as README.md says.
pub fn restarted(basin: Basin) -> Basin {
  restored(basin.config, basin.mode, basin.target, basin.missed, basin.waiting)
}

// Takes a step, and expects the very same of a twin that's restarted first.
pub fn step(edit basin: Basin, reading: Int?) -> Int {
  var twin = restarted(basin)
  expect twin == basin
  if basin.mode is :normal {
    expect Basin.new(basin.config, basin.target, basin.missed, basin.waiting) == basin
  }

  target = basin.step(reading)
  expect target == basin.target
  expect twin.step(reading) == target and twin == basin
  target
}

// Calls `step` for each reading, and returns the targets.
pub fn targets(edit basin: Basin, readings: [Int?]) -> List<Int> {
  readings.map(reading => step(edit basin, reading))
}

// A basin under the gentle settings that has just been asked for others.
pub fn asked(wanted: Config, target: Int, missed: Int = 0) -> Basin {
  var basin = Basin.new(gentle, target, missed)
  basin.change_settings(wanted)
  expect basin.target == target
  basin
}

// A basin under the gentle settings, in a running trial.
pub fn in_a_trial(target: Int, floor: Int = 400) -> Basin {
  restored(gentle, :trial(floor), target)
}

// Gives the same reading until the waiting change takes effect, and returns the targets.
pub fn wait_out(edit basin: Basin, reading: Int?) -> List<Int> {
  before = copy basin
  expect before.waiting is not none
  var seen = List<Int>()
  while basin.waiting is not none {
    expect (basin.config, basin.waiting) == (before.config, before.waiting)
    seen.push(step(edit basin, reading))
  }

  expect before.waiting == basin.config
  seen
}
