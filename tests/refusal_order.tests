// Which fault is named when a call has several. Each refusal's wording is in messages.tests.

import aeration { Basin, Config, Mode }
import ./plant { asked, gentle, hurried, in_a_trial, one_blower_out, restored, winter }

test "any other fault is named before a short scale" {
  short = Config { ..gentle, max_plausible: 50 }
  expect Config { ..short, floor: -1 }.validate() fails :bad_oxygen_range
  expect Config { ..short, ramp_limit: 0 }.validate() fails :bad_ramp_limit
  expect Config { ..short, low_ammonia: 4_000 }.validate() fails :bad_ammonia_range
  expect Config { ..short, min_plausible: 60 }.validate() fails :bad_plausible_range
  expect Config { ..short, safe_default: 0 }.validate() fails :bad_safe_default
  expect Config { ..short, hold_steps: -1 }.validate() fails :bad_step_counts
  expect Config { ..short, fallback_steps: 12 }.validate() fails :fallback_too_soon(10)
}

test "any fault but a short scale is named before a negative deadband" {
  bad = Config { ..gentle, deadband: -1 }
  expect Config { ..bad, floor: -1 }.validate() fails :bad_oxygen_range
  expect Config { ..bad, ramp_limit: 0 }.validate() fails :bad_ramp_limit
  expect Config { ..bad, low_ammonia: 4_000 }.validate() fails :bad_ammonia_range
  expect Config { ..bad, min_plausible: 50_001 }.validate() fails :bad_plausible_range
  expect Config { ..bad, safe_default: 0 }.validate() fails :bad_safe_default
  expect Config { ..bad, hold_steps: -1 }.validate() fails :bad_step_counts
  expect Config { ..bad, fallback_steps: 12 }.validate() fails :fallback_too_soon(10)
}

test "a new basin, a restart and a change each name a negative deadband before a short scale" {
  bad = Config { ..gentle, deadband: each(-1, Int.min_value()), max_plausible: each(50_000, 3_999) }
  mode: Mode = each(:normal, :trial(400), :ending_trial)
  expect Basin.new(bad) fails :bad_deadband
  expect Basin.new(gentle, waiting: bad) fails :bad_deadband
  expect Basin.restore(bad, 2_000, 0, mode, Basin.start_trial) fails :bad_deadband
  expect Basin.restore(gentle, 2_000, 0, mode, Basin.start_trial, bad) fails :bad_deadband

  var basin = Basin.new(gentle)
  expect basin.change_settings(bad) fails :bad_deadband
  expect basin == Basin.new(gentle)
}

test "bad settings, and then a span that's out of reach, are refused and change nothing" {
  var basin = Basin.new(gentle)
  above = Config { ..gentle, floor: 3_001, ceiling: 4_000, safe_default: 3_500 }
  below = Config { ..gentle, floor: 1_000, ceiling: 1_499, safe_default: 1_200 }
  expect basin.change_settings(Config { ..gentle, ceiling: 1_900 }) fails :bad_safe_default
  expect basin.change_settings(Config { ..above, max_plausible: 50 }) fails :scale_too_short
  expect basin.change_settings(each(above, below)) fails :no_shared_value
  expect basin == Basin.new(gentle)
}

test "new settings must allow a running trial's floor, which is checked last" {
  var basin = in_a_trial(400)
  expect basin.change_settings(Config { ..gentle, floor: 400 }) fails :bad_trial_floor
  expect basin.change_settings(hurried) fails :too_deep(800)
  far = Config { ..gentle, floor: 300, ceiling: 1_000, safe_default: 500 }
  expect basin.change_settings(far) fails :no_shared_value
  expect basin == in_a_trial(400)
}

test "a trial's bad floor is named before a change that waits" {
  var basin = asked(one_blower_out, 3_000)
  expect basin.start_trial(1_500) fails :bad_trial_floor
  expect basin.start_trial(400) fails :change_waiting
  expect basin == asked(one_blower_out, 3_000)
}

test "a saved trial's floor is refused as start_trial refuses it, whatever else was saved" {
  target = each(900, 400, 3_001)
  missed = each(0, -1)
  expect restored(hurried, :trial(400), target, missed) fails :too_deep(800)
  expect restored(hurried, :trial(each(-1, 1_500)), target, missed) fails :bad_trial_floor
}

test "a restart in a wait is refused as the restart, and then the change, would be" {
  bad = Config { ..gentle, ceiling: 1_900 }
  far = Config { ..gentle, floor: 300, ceiling: 1_000, safe_default: 500 }
  expect Basin.new(Config { ..gentle, ramp_limit: 0 }, waiting: bad) fails :bad_ramp_limit
  expect restored(gentle, :normal, 3_200, -1, each(bad, winter)) fails :bad_starting_target
  expect restored(gentle, :trial(1_500), 3_200, -1, bad) fails :bad_trial_floor
  expect restored(gentle, :trial(400), 3_200, -1, bad) fails :bad_trial_target(0)

  mode: Mode = each(:normal, :trial(400), :ending_trial)
  target = if mode is :normal { 1_500 } else { each(400, 1_500) }
  expect restored(gentle, mode, target, -1, bad) fails :bad_starting_count
  expect restored(gentle, mode, target, 0, bad) fails :bad_safe_default
  expect restored(gentle, mode, target, 0, far) fails :no_shared_value

  low_floor = Config { ..gentle, floor: 400 }
  expect restored(gentle, :trial(400), target, 0, low_floor) fails :bad_trial_floor
  expect restored(gentle, :trial(400), target, 0, hurried) fails :too_deep(800)
}

test "a restart tries the function that it's passed after the count, and before a waiting change" {
  mode: Mode = each(:trial(400), :ending_trial)
  bad = Config { ..gentle, ceiling: 1_900 }
  expect Basin.restore(gentle, 400, -1, mode, (_, _) => {}, bad) fails :bad_starting_count
  expect Basin.restore(gentle, 400, 0, mode, (_, _) => {}, bad) fails :trial_not_started
}
