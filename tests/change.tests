// Changes of settings in a running basin. Those in an outage are in change_in_outage.tests.

import aeration { Basin, Config }
import ./plant {
  asked, gentle, hundreds, in_a_trial, one_blower_out, step, targets, wait_out, winter,
}

test "a lower ceiling waits while the target ramps down to it" {
  var basin = asked(one_blower_out, 3_000)
  expect basin.config == gentle and basin.waiting == one_blower_out
  expect wait_out(edit basin, 5_000) == hundreds(2_900, 2_200)
  expect step(edit basin, 5_000) == 2_200
}

test "the old ramp limit holds until the change takes effect" {
  var basin = asked(Config { ..winter, ramp_limit: 400 }, 1_500)
  expect basin.active_floor() == 1_500
  expect wait_out(edit basin, 500) == hundreds(1_600, 2_000)
  expect step(edit basin, 4_000) == 2_400
}

test "a reading may take the target into the new range, where a hold stops at its edge" {
  var loaded = asked(winter, 1_950), blind = asked(winter, 1_950)
  expect wait_out(edit loaded, 4_000) == [2_050]
  expect wait_out(edit blind, none) == [2_000]
}

test "a change takes effect at once if the target is in its range" {
  var basin = asked(winter, 2_000)
  expect basin.config == winter and basin.waiting is none
  expect step(edit basin, 1_100) == 2_050
}

test "one shared value is enough, and the last step may go past it" {
  higher = Config { ..gentle, floor: 3_000, ceiling: 4_000, safe_default: 3_500 }
  var basin = asked(higher, 2_000), near = asked(higher, 2_950)
  expect wait_out(edit basin, 0) == hundreds(2_100, 3_000)
  expect wait_out(edit near, 4_000) == [3_050]
}

test "a running trial goes on under the new settings" {
  var low = in_a_trial(400), high = in_a_trial(3_000)
  low.change_settings(one_blower_out)
  expect low.config == one_blower_out and low.waiting is none and low.mode == :trial(400)
  expect targets(edit low, [500, 1_100]) == [400, 460]

  high.change_settings(one_blower_out)
  expect wait_out(edit high, 500) == hundreds(2_900, 2_200)
  expect step(edit high, 500) == 2_100 and high.mode == :trial(400)
}

test "a change waits for a target that's climbing to a trial's raised floor" {
  var basin = in_a_trial(400, floor: 900)
  basin.change_settings(gentle)
  expect basin == in_a_trial(400, floor: 900)
  basin.change_settings(winter)
  expect wait_out(edit basin, each(500, none)) == hundreds(500, 900)
  expect basin.mode == :trial(900)
}

test "an ending trial is over at the old floor, while the change still waits" {
  var basin = in_a_trial(400)
  basin.end_trial()
  basin.change_settings(winter)
  expect targets(edit basin, [500; 10]) == hundreds(500, 1_400) and basin.mode == :ending_trial
  expect step(edit basin, 500) == 1_500 and basin.mode == :normal
  expect wait_out(edit basin, 500) == hundreds(1_600, 2_000)
}

test "an ending trial is over when a lower floor takes effect, but not if nothing changes" {
  var basin = in_a_trial(400)
  basin.end_trial()
  basin.change_settings(gentle)
  expect basin.waiting is none and basin.mode == :ending_trial

  var later = copy basin
  later.change_settings(Config { ..gentle, floor: 600 })
  expect wait_out(edit later, 500) == [500, 600] and later.mode == :normal

  basin.change_settings(Config { ..gentle, floor: 400 })
  expect basin.config.floor == 400 and basin.waiting is none and basin.mode == :normal
}

test "a faster ramp waits for an ending trial, but not for a running one" {
  var late = in_a_trial(400)
  late.change_settings(Config { ..gentle, ramp_limit: 1, fallback_steps: 2_000 })
  var early = copy late

  late.end_trial()
  late.change_settings(gentle)
  expect wait_out(edit late, 5_000).size == 1_100

  early.change_settings(gentle)
  early.end_trial()
  expect targets(edit early, [5_000; 11]) == hundreds(500, 1_500) and early.mode == :normal
}

test "a trial can be ended while a change waits, but not moved or resumed" {
  var basin = in_a_trial(400, floor: 900)
  basin.change_settings(winter)
  expect basin.start_trial(each(400, 900)) fails :change_waiting
  basin.end_trial()
  expect basin.start_trial(400) fails :change_waiting
  expect basin.mode == :ending_trial
  expect wait_out(edit basin, 500) == hundreds(500, 2_000)
}

test "while a change waits, the new settings say what's plausible" {
  var basin = asked(Config { ..one_blower_out, min_plausible: 100, max_plausible: 60_000 }, 3_000)
  expect step(edit basin, 50) == 2_900 and basin.missed == 1
  expect step(edit basin, 55_000) == 2_800 and basin.missed == 0
}

test "a waiting change holds up a trial, outlasts a refusal, and can be replaced" {
  var basin = asked(one_blower_out, 3_000)
  expect targets(edit basin, [5_000; 2]) == [2_900, 2_800]
  before = copy basin
  expect basin.start_trial(400) fails :change_waiting
  expect basin.change_settings(Config { ..gentle, ceiling: 1_900 }) fails :bad_safe_default
  expect basin == before and basin.waiting == one_blower_out

  basin.change_settings(Config { ..gentle, ceiling: 2_600 })
  expect wait_out(edit basin, 5_000) == [2_700, 2_600] and basin.config.ceiling == 2_600
  expect basin.start_trial(400) succeeds
}

test "a change that's made from the settings in force drops the waiting one" {
  var basin = asked(one_blower_out, 3_000)
  expect targets(edit basin, [5_000; 3]) == hundreds(2_900, 2_700)
  basin.change_settings(Config { ..basin.config, deadband: 50 })
  expect basin.config == Config { ..gentle, deadband: 50 } and basin.waiting is none
  expect targets(edit basin, [5_000; 3]) == hundreds(2_800, 3_000)
}

test "another change is judged against the settings in force, and not the waiting ones" {
  var basin = asked(winter, 1_500)
  beyond = Config { ..gentle, floor: 3_200, ceiling: 4_000, safe_default: 3_500 }
  expect basin.change_settings(beyond) fails :no_shared_value
  lower = Config { ..gentle, ceiling: 1_800, safe_default: 1_600 }
  basin.change_settings(lower)
  expect basin.config == lower and basin.waiting is none
}

test "a span that's out of reach is accepted once the span in force has been widened" {
  far = Config { ..gentle, floor: 3_200, ceiling: 4_000, safe_default: 3_500 }
  wide = Config { ..gentle, ceiling: 4_000 }
  var basin = Basin.new(gentle)
  expect basin.change_settings(far) fails :no_shared_value
  basin.change_settings(wide)
  expect basin.config == wide and basin.waiting is none
  basin.change_settings(far)
  expect wait_out(edit basin, 0) == hundreds(2_100, 3_200) and basin.config == far
}

test "a trial that's ended after a change climbs to the new floor" {
  var basin = Basin.new(gentle, target: 1_700)
  basin.start_trial(400)
  basin.change_settings(winter)
  expect basin.config == winter and basin.waiting is none
  basin.end_trial()
  expect basin.mode == :ending_trial
  expect targets(edit basin, [none; 2]) == [1_800, 1_900] and basin.mode == :ending_trial
  expect step(edit basin, none) == 2_000 and basin.mode == :normal
  expect step(edit basin, none) == 2_100
}

test "a trial that's ended above the floor is over at once, while the change still waits" {
  var basin = Basin.new(gentle, target: 3_000)
  basin.start_trial(400)
  basin.change_settings(one_blower_out)
  expect targets(edit basin, [500; 2]) == [2_900, 2_800]
  basin.end_trial()
  expect basin.mode == :normal and basin.waiting == one_blower_out
  expect wait_out(edit basin, 500) == hundreds(2_700, 2_200)
}
