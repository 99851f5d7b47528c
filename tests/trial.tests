// Starting, running and ending a low-oxygen trial.

import aeration { Basin, Config }
import ./plant { gentle, hundreds, targets, typical }

// These settings give an outage time to ramp all the way up from 0.
const unhurried = Config { ..typical, fallback_steps: 10 }

fn without_oxygen() -> Basin {
  var basin = Basin.new(unhurried, target: 1_000)
  basin.start_trial(0)
  expect targets(edit basin, [0; 3]) == [600, 200, 0]
  basin
}

test "a trial's line starts at the trial's floor" {
  var basin = Basin.new(typical, target: 1_000)
  basin.start_trial(500)
  expect basin.mode == :trial(500) and basin.active_floor() == 500 and basin.target == 1_000
  expect targets(edit basin, [0; 3]) == [600, 500, 500]
  expect targets(edit basin, [3_000; 4]) == [900, 1_300, 1_700, 1_750]
}

test "a trial keeps the ceiling and the ramp limit" {
  var basin = without_oxygen()
  expect targets(edit basin, [50_000; 9])
    == [400, 800, 1_200, 1_600, 2_000, 2_400, 2_800, 3_000, 3_000]
}

test "an outage in a trial reaches the safe default on time, and the trial goes on" {
  var basin = without_oxygen()
  expect targets(edit basin, [none; 10]) == [0, 0, 0, 400, 800, 1_200, 1_600, 2_000, 2_400, 2_500]
  expect basin.mode == :trial(0)
}

test "a trial that's refused changes nothing" {
  var basin = Basin.new(typical)
  expect basin.start_trial(each(-1, 1_000)) fails :bad_trial_floor
  expect basin.start_trial(each(0, 499)) fails :too_deep(500)
  expect basin.mode == :normal
}

test "settings with no time to spare allow no trial at all" {
  var basin = Basin.new(Config { ..typical, ramp_limit: 300 })
  expect basin.start_trial(999) fails :too_deep(1_000)
  expect basin.start_trial(1_000) fails :bad_trial_floor
}

test "an ended trial climbs to the floor whatever the probe says, and only then is it over" {
  reading: Int? = each(0, none, -1)
  var basin = without_oxygen()
  basin.end_trial()
  expect targets(edit basin, [reading; 2]) == [400, 800]
  expect basin.mode == :ending_trial
  expect basin.step(reading) == 1_000 and basin.mode == :normal
}

test "a trial that's at the floor ends at once, and ending it again does nothing" {
  var basin = Basin.new(typical, target: 1_000)
  basin.start_trial(500)
  for _ in 0..2 {
    basin.end_trial()
    expect basin.mode == :normal and basin.step(0) == 1_000
  }
}

test "a trial's floor can be changed, even while the trial is ending" {
  var basin = without_oxygen()
  if each(false, true) { basin.end_trial() }
  basin.start_trial(700)
  expect targets(edit basin, [none, none, 0]) == [400, 700, 700]
  expect basin.mode == :trial(700)
}

test "if the floor is the ceiling, only a trial moves the target" {
  var basin = Basin.new(Config { ..gentle, floor: 2_000, ceiling: 2_000 })
  expect targets(edit basin, [0, 5_000, none]) == [2_000; 3]
  basin.start_trial(1_000)
  expect targets(edit basin, [2_500; 6]) == [1_900, 1_800, 1_700, 1_600, 1_500, 1_500]
}

test "a floor of 0 allows no trial, and the target gets there and back without one" {
  var basin = Basin.new(Config { ..gentle, floor: 0 })
  expect basin.start_trial(0) fails :bad_trial_floor
  expect targets(edit basin, [0; 20]) == hundreds(1_900, 0) and basin.mode == :normal
  expect targets(edit basin, [none; 3]) == [0; 3]
  expect targets(edit basin, [none; 20]) == hundreds(100, 2_000)
}
