// Restarts in a trial. Those outside one are in restart.tests.

import aeration { Basin, Config, Mode }
import ./plant { gentle, restarted, restored, targets }

// An outage has time to ramp to the safe default from 800, and no lower.
const hurried = Config { ..gentle, fallback_steps: 15 }

fn deep_in_a_trial() -> Basin {
  var basin = Basin.new(gentle)
  basin.start_trial(400)
  expect targets(edit basin, [500; 16]).last() == 400
  basin
}

test "a running trial carries on from where it was" {
  var basin = restarted(deep_in_a_trial())
  expect (basin.target, basin.mode, basin.missed) == (400, :trial(400), 0)
  expect basin == deep_in_a_trial()
  expect targets(edit basin, [500, 2_500]) == [400, 500]
}

test "an ending trial carries on climbing, and is over when it reaches the floor" {
  var basin = deep_in_a_trial()
  basin.end_trial()
  expect targets(edit basin, [500; 3]) == [500, 600, 700]
  basin = restarted(basin)
  expect (basin.target, basin.mode) == (700, :ending_trial)
  expect targets(edit basin, [none; 7]) == [800, 900, 1_000, 1_100, 1_200, 1_300, 1_400]
  expect basin.mode == :ending_trial
  expect basin.step(none) == 1_500 and basin.mode == :normal
}

test "a target carries on climbing to a trial's raised floor" {
  var basin = deep_in_a_trial()
  basin.start_trial(900)
  basin = restarted(basin)
  expect (basin.target, basin.mode) == (400, :trial(900))
  expect targets(edit basin, [500; 6]) == [500, 600, 700, 800, 900, 900]
}

test "a trial that restarts in every period still falls back on time" {
  var basin = deep_in_a_trial()
  for reading in 1..=24 {
    basin = restarted(basin)
    expect basin.step(none) == (400 + 100 * (reading - 3)).clamp(400, 2_000)
  }

  expect (basin.missed, basin.mode) == (24, :trial(400))
}

test "a saved count is cut or refused, as it is for a new basin" {
  mode: Mode = each(:trial(400), :ending_trial)
  var basin = restored(gentle, mode, 400, missed: each(20, Int.max_value()))
  expect basin.missed == 8
  expect basin.step(none) == 500
  expect restored(gentle, mode, 400, missed: -1) fails :bad_starting_count
}

test "in trial mode, a saved target can't be negative or above the ceiling" {
  mode: Mode = each(:trial(400), :ending_trial)
  target = each(-1, 3_001, Int.min_value(), Int.max_value())
  expect restored(gentle, mode, target) fails :bad_trial_target(0)
  expect restored(gentle, mode, 0).target == 0
  expect restored(gentle, mode, 3_000).target == 3_000
}

test "in trial mode, a saved target must leave an outage time to reach the safe default" {
  mode: Mode = each(:trial(900), :ending_trial)
  expect restored(hurried, mode, 799) fails :bad_trial_target(800)
  basin = restored(hurried, mode, 800)
  expect (basin.target, basin.mode) == (800, mode)
}

test "outside trial mode, a saved target must be from the floor to the ceiling" {
  expect restored(gentle, :normal, each(400, 1_499, 3_001)) fails :bad_starting_target
  expect restored(gentle, :normal, 1_700, missed: 2) == Basin.new(gentle, target: 1_700, missed: 2)
}

test "an ending trial that's at the floor comes back as normal, even if no trial would fit" {
  config = each(gentle, Config { ..gentle, safe_default: 2_500, fallback_steps: 13 })
  target = each(1_500, 3_000)
  expect restored(config, :ending_trial, target) == Basin.new(config, target)
}

test "a saved trial's floor is refused as start_trial refuses it, whatever else was saved" {
  target = each(900, 400, 3_001)
  missed = each(0, -1)
  expect restored(hurried, :trial(400), target, missed) fails :too_deep(800)
  expect restored(hurried, :trial(each(-1, 1_500)), target, missed) fails :bad_trial_floor
}

test "bad settings are refused in every mode" {
  mode: Mode = each(:normal, :trial(400), :ending_trial)
  expect restored(Config { ..gentle, max_plausible: 50 }, mode, 1_500) fails :scale_too_short
}

test "a function that doesn't start the trial can't bring one back" {
  mode: Mode = each(:trial(400), :trial(900), :ending_trial)
  expect Basin.restore(gentle, 400, 0, mode, (_, _) => {}) fails :trial_not_started

  // Nor can it hand over a trial that's shallower, or has other settings.
  other = each(
    restored(gentle, :trial(900), 900),
    restored(Config { ..gentle, ceiling: 2_900 }, :trial(400), 400),
  )
  expect Basin.restore(gentle, 400, 0, mode, (basin, _) => basin = other) fails :trial_not_started
}
