// The deadband, which keeps a noisy probe from moving the target.

import aeration { Basin, Config, Mode }
import json { Json }
import ./plant { gentle }

const steady = Config { ..gentle, deadband: 50 }

data Saved is Json { config: Config, waiting: Config?, target: Int, missed: Int }

test "a deadband is 0 if it's left out, and any from 0 up is accepted" {
  expect gentle.deadband == 0
  Config { ..gentle, deadband: each(0, 1, 3_001, Int.max_value()) }.validate()
}

test "a negative deadband is refused by a new basin, a restart and a change" {
  bad = Config { ..gentle, deadband: each(-1, Int.min_value()), max_plausible: each(50_000, 3_999) }
  mode: Mode = each(:normal, :trial(400), :ending_trial)
  expect Basin.new(bad) fails :bad_deadband
  expect Basin.new(gentle, waiting: bad) fails :bad_deadband
  expect Basin.restore(bad, 2_000, 0, mode, Basin.start_trial) fails :bad_deadband
  expect Basin.restore(gentle, 2_000, 0, mode, Basin.start_trial, bad) fails :bad_deadband

  var basin = Basin.new(gentle)
  expect basin.change_settings(bad) fails :bad_deadband
  expect basin == Basin.new(gentle)
}

test "any fault but a short scale is named before a negative deadband" {
  bad = Config { ..gentle, deadband: -1 }
  expect Config { ..bad, floor: -1 }.validate() fails :bad_oxygen_range
  expect Config { ..bad, ramp_limit: 0 }.validate() fails :bad_ramp_limit
  expect Config { ..bad, low_ammonia: 4_000 }.validate() fails :bad_ammonia_range
  expect Config { ..bad, min_plausible: 50_001 }.validate() fails :bad_plausible_range
  expect Config { ..bad, safe_default: 0 }.validate() fails :bad_safe_default
  expect Config { ..bad, hold_steps: -1 }.validate() fails :bad_step_counts
  expect Config { ..bad, fallback_steps: 12 }.validate() fails :fallback_too_soon(10)
}

test "a deadband is compared and saved like any other setting" {
  expect Basin.new(gentle) != Basin.new(steady)

  saved = Saved { config: steady, waiting: Config { ..steady, deadband: 7 }, target: 0, missed: 0 }
  expect json.decode<Saved>(json.encode(saved)) == saved
}

// This is what README.md's example of a change saved, before there was a deadband.
const old_save = `{"config":{"floor":1500,"ceiling":3000,"ramp_limit":100,"low_ammonia":1000,`
  + `"high_ammonia":4000,"min_plausible":0,"max_plausible":50000,"safe_default":2000,`
  + `"hold_steps":3,"fallback_steps":24},"waiting":{"floor":1500,"ceiling":2200,"ramp_limit":100,`
  + `"low_ammonia":1000,"high_ammonia":4000,"min_plausible":0,"max_plausible":50000,`
  + `"safe_default":2000,"hold_steps":3,"fallback_steps":24},"target":2500,"missed":0}`

test "settings that were saved before there was a deadband load with 0" {
  saved = json.decode<Saved>(old_save)
  basin = Basin.new(saved.config, saved.target, saved.missed, saved.waiting)
  expect basin.config == Config { ..gentle, deadband: 0 }
  expect basin.waiting == Config { ..gentle, ceiling: 2_200, deadband: 0 }
}
