// Bringing a basin back after a restart. `step` in plant.tests also tries one before every step.

import aeration { Basin, Config, Mode }
import ./plant {
  gentle, hundreds, hurried, long_hold, long_hold_and_higher, one_blower_out, restarted, restored,
  step, targets, typical, wait_out, winter,
}

// What README.md tells a plant that runs no trials to do after a restart.
fn restarted_by_new(basin: Basin, config: Config) -> Basin {
  Basin.new(config, target: basin.target, missed: basin.missed)
}

fn deep_in_a_trial() -> Basin {
  var basin = Basin.new(gentle)
  basin.start_trial(400)
  expect targets(edit basin, [500; 16]).last() == 400
  basin
}

// Restarts by `Basin.new`.

test "a program that restarts in every period still falls back, and can raise its alarm" {
  var basin = Basin.new(typical, target: 1_000)
  for _ in 0..typical.fallback_steps {
    basin = restarted_by_new(basin, typical)
    _ = basin.step(none)
  }

  expect (basin.target, basin.missed) == (2_500, 8)
}

test "a restart under new settings with the same hold doesn't give a dead probe a second one" {
  var basin = Basin.new(typical, target: 1_000)
  expect targets(edit basin, [none; 4]) == [1_000, 1_000, 1_000, 1_400]
  basin = restarted_by_new(basin, Config { ..typical, high_ammonia: 4_000 })
  expect targets(edit basin, [none; 4]) == [1_800, 2_200, 2_500, 2_500]
}

test "a restart in the hold gets just the rest of it" {
  var basin = Basin.new(typical, target: 1_000, missed: 2)
  expect targets(edit basin, [none; 2]) == [1_000, 1_400]
}

test "if the count leaves too few steps, it's cut, and the target ramps at once" {
  var basin = Basin.new(typical, target: 1_000, missed: each(5, 8, Int.max_value()))
  expect basin.missed == 4
  expect targets(edit basin, [none; 4]) == [1_400, 1_800, 2_200, 2_500]
  expect basin.missed == 8
}

test "a negative count is refused" {
  expect Basin.new(typical, missed: each(-1, Int.min_value())) fails :bad_starting_count
}

test "a target that's outside the new range is refused, and the nearest one inside it is taken" {
  at_floor = Basin.new(typical, target: 1_000)
  at_ceiling = Basin.new(typical, target: 3_000)
  narrower = Config { ..typical, floor: 1_800, ceiling: 2_500 }
  expect restarted_by_new(at_floor, narrower) fails :bad_starting_target
  expect restarted_by_new(at_ceiling, narrower) fails :bad_starting_target

  nearest = each(1_800, 2_500)
  expect Basin.new(narrower, target: nearest).target == nearest
}

test "a new basin isn't in a trial, and can't start from below the floor" {
  var basin = Basin.new(typical, target: 1_000)
  basin.start_trial(500)
  expect restarted_by_new(basin, typical).mode == :normal
  expect basin.step(0) == 600
  expect restarted_by_new(basin, typical) fails :bad_starting_target
}

test "a restart never raises the count" {
  expect Basin.new(gentle, 2_000, 24, each(long_hold, long_hold_and_higher)).missed == 24
  waiting = each(long_hold, long_hold_and_higher)
  expect Basin.restore(gentle, 2_000, 24, :trial(800), Basin.start_trial, waiting).missed == 24

  var basin = Basin.new(long_hold, target: 2_000, missed: 24)
  expect basin.missed == 24
  expect targets(edit basin, [none; 36]) == [2_000; 36]
  expect step(edit basin, none) == 2_100
}

test "a restart under the old settings, and then a change, gives no new hold" {
  var basin = Basin.new(gentle, target: 2_000, missed: 24)
  basin.change_settings(long_hold)
  expect step(edit basin, none) == 2_100
}

// Restarts by `Basin.restore`, in any mode.

test "a running trial carries on from where it was" {
  var basin = restarted(deep_in_a_trial())
  expect (basin.target, basin.mode, basin.missed) == (400, :trial(400), 0)
  expect basin == deep_in_a_trial()
  expect targets(edit basin, [500, 2_500]) == [400, 500]
}

test "an ending trial carries on climbing, and is over when it reaches the floor" {
  var basin = deep_in_a_trial()
  basin.end_trial()
  expect targets(edit basin, [500; 3]) == [500, 600, 700]
  basin = restarted(basin)
  expect (basin.target, basin.mode) == (700, :ending_trial)
  expect targets(edit basin, [none; 7]) == [800, 900, 1_000, 1_100, 1_200, 1_300, 1_400]
  expect basin.mode == :ending_trial
  expect basin.step(none) == 1_500 and basin.mode == :normal
}

test "a target carries on climbing to a trial's raised floor" {
  var basin = deep_in_a_trial()
  basin.start_trial(900)
  basin = restarted(basin)
  expect (basin.target, basin.mode) == (400, :trial(900))
  expect targets(edit basin, [500; 6]) == [500, 600, 700, 800, 900, 900]
}

test "a trial that restarts in every period still falls back on time" {
  var basin = deep_in_a_trial()
  for reading in 1..=24 {
    basin = restarted(basin)
    expect basin.step(none) == (400 + 100 * (reading - 3)).clamp(400, 2_000)
  }

  expect (basin.missed, basin.mode) == (24, :trial(400))
}

test "a saved count is cut or refused, as it is for a new basin" {
  mode: Mode = each(:trial(400), :ending_trial)
  var basin = restored(gentle, mode, 400, missed: each(20, Int.max_value()))
  expect basin.missed == 8
  expect basin.step(none) == 500
  expect restored(gentle, mode, 400, missed: -1) fails :bad_starting_count
}

test "in trial mode, a saved target can't be negative or above the ceiling" {
  mode: Mode = each(:trial(400), :ending_trial)
  target = each(-1, 3_001, Int.min_value(), Int.max_value())
  expect restored(gentle, mode, target) fails :bad_trial_target(0)
  expect restored(gentle, mode, 0).target == 0
  expect restored(gentle, mode, 3_000).target == 3_000
}

test "in trial mode, a saved target must leave an outage time to reach the safe default" {
  mode: Mode = each(:trial(900), :ending_trial)
  expect restored(hurried, mode, 799) fails :bad_trial_target(800)
  basin = restored(hurried, mode, 800)
  expect (basin.target, basin.mode) == (800, mode)
}

test "outside trial mode, a saved target must be from the floor to the ceiling" {
  expect restored(gentle, :normal, each(400, 1_499, 3_001)) fails :bad_starting_target
  expect restored(gentle, :normal, 1_700, missed: 2) == Basin.new(gentle, target: 1_700, missed: 2)
}

test "an ending trial that's at the floor comes back as normal, even if no trial would fit" {
  config = each(gentle, Config { ..gentle, safe_default: 2_500, fallback_steps: 13 })
  target = each(1_500, 3_000)
  expect restored(config, :ending_trial, target) == Basin.new(config, target)
}

test "bad settings are refused in every mode" {
  mode: Mode = each(:normal, :trial(400), :ending_trial)
  expect restored(Config { ..gentle, max_plausible: 50 }, mode, 1_500) fails :scale_too_short
}

test "a function that doesn't start the trial can't bring one back" {
  mode: Mode = each(:trial(400), :trial(900), :ending_trial)
  expect Basin.restore(gentle, 400, 0, mode, (_, _) => {}) fails :trial_not_started

  // Nor can it hand over a trial that's shallower, or has other settings.
  other = each(
    restored(gentle, :trial(900), 900),
    restored(Config { ..gentle, ceiling: 2_900 }, :trial(400), 400),
  )
  expect Basin.restore(gentle, 400, 0, mode, (basin, _) => basin = other) fails :trial_not_started
}

// Restarts while a change waits.

test "a restart in a wait only cuts the count to the new fallback_steps" {
  mode: Mode = each(:normal, :trial(400))
  later_fallback = Config { ..one_blower_out, fallback_steps: 40 }
  expect restored(gentle, mode, 3_000, 30, later_fallback).missed == 30
  expect restored(gentle, mode, 3_000, Int.max_value(), later_fallback).missed == 40
}

test "restored settings that needn't wait take effect, and only they cut the count" {
  expect restored(gentle, :normal, 2_500, 24, winter)
    == Basin.new(winter, target: 2_500, missed: 24)
  expect restored(gentle, :normal, 2_500, 24, gentle)
    == Basin.new(gentle, target: 2_500, missed: 19)
  lower = Config { ..gentle, floor: 400 }
  expect restored(gentle, :ending_trial, 400, 0, lower) == Basin.new(lower, target: 400)
}

test "waiting settings don't excuse a restart from starting its trial" {
  mode: Mode = each(:trial(300), :ending_trial)
  waiting = each(winter, Config { ..gentle, floor: 400 })
  expect Basin.restore(gentle, 400, 0, mode, (_, _) => {}, waiting) fails :trial_not_started
}

test "a restart in a trial, an outage and a wait carries on with all three" {
  var basin = restored(gentle, :trial(900), 400, 30, winter)
  expect basin.missed == 24
  expect wait_out(edit basin, none) == hundreds(500, 900)
  expect basin.config == winter and basin.missed == 8
  expect targets(edit basin, [none; 16]) == hundreds(1_000, 2_500)
  expect (basin.missed, basin.mode) == (24, :trial(900))
}
