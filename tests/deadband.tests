// The deadband, which keeps a noisy probe from moving the target.

import aeration { Basin, Config }
import ./plant { gentle, steady, step, targets }

test "noise within the deadband doesn't move the target" {
  noise: List<Int?> = [2_060, 1_940, 2_100, 1_900, 2_101, 1_900]
  var calm = Basin.new(steady), hunting = Basin.new(gentle)
  expect targets(edit calm, noise) == [2_000, 2_000, 2_000, 2_000, 2_001, 2_000]
  expect targets(edit hunting, noise) == [2_030, 1_970, 2_050, 1_950, 2_050, 1_950]
}

test "the target ramps, and stops one deadband short of the line" {
  var basin = Basin.new(steady)
  expect targets(edit basin, [2_600; 4]) == [2_100, 2_200, 2_250, 2_250]
  expect targets(edit basin, [2_000; 3]) == [2_150, 2_050, 2_050]
}

test "a reading at either end of the line ignores the deadband" {
  var high = Basin.new(steady, target: 2_900), low = Basin.new(steady, target: 1_600)
  expect targets(edit high, [3_999, 3_999, 4_000, 3_950]) == [2_950, 2_950, 3_000, 3_000]
  expect targets(edit low, [1_001, 1_001, 1_000, 1_050]) == [1_551, 1_551, 1_500, 1_500]
}

test "a plausible reading restarts the count, even if the target stays" {
  var basin = Basin.new(steady)
  readings: List<Int?> = [none, none, 2_060, none]
  expect readings.map(reading => (step(edit basin, reading), basin.missed))
    == [(2_000, 1), (2_000, 2), (2_000, 0), (2_000, 1)]
}

test "an outage ends at the safe default itself, however near it began" {
  var basin = Basin.new(steady, target: 2_030)
  expect targets(edit basin, [each(none, 50_001); 4]) == [2_030, 2_030, 2_030, 2_000]
}

test "a trial's line has the deadband too" {
  var basin = Basin.new(steady)
  basin.start_trial(400)
  expect targets(edit basin, [500; 16]).last() == 400
  expect targets(edit basin, [1_050, 1_100, 1_300, 1_300, 1_300, 1_000])
    == [400, 437, 537, 610, 610, 510]
}

test "a deadband is changed like any other setting" {
  var basin = Basin.new(gentle)
  basin.change_settings(steady)
  expect basin == Basin.new(steady) and step(edit basin, 2_060) == 2_000
  basin.change_settings(gentle)
  expect step(edit basin, 2_060) == 2_030
}

test "while a change waits, it gives the deadband along with the line" {
  // In the new range, a reading of 3_400 calls for 2_060.
  var gained = Basin.new(gentle, target: 2_220), lost = Basin.new(steady, target: 2_220)
  gained.change_settings(Config { ..gentle, ceiling: 2_200, deadband: 120 })
  lost.change_settings(Config { ..gentle, ceiling: 2_200 })
  expect step(edit gained, 3_400) == 2_180
  expect step(edit lost, 3_400) == 2_120
}

test "the largest deadband leaves only the ends of the line" {
  var basin = Basin.new(Config { ..gentle, deadband: Int.max_value() })
  expect targets(edit basin, [3_999, 1_001, 4_000, 1_000]) == [2_000, 2_000, 2_100, 2_000]
}

test "a deadband doesn't stop an ended trial short of the floor" {
  config = Config { ..gentle, deadband: each(50, Int.max_value()) }
  var basin = Basin.restore(config, 1_260, 0, :ending_trial, Basin.start_trial)
  expect targets(edit basin, [1_020; 4]) == [1_360, 1_460, 1_500, 1_500]
  expect basin.mode == :normal
}

test "a deadband doesn't stop the target short of a trial's raised floor" {
  var basin = Basin.restore(steady, 870, 0, :trial(900), Basin.start_trial)
  expect targets(edit basin, [each(1_000, 1_020); 2]) == [900, 900]
}

test "a deadband doesn't hold up a change" {
  wide = Config { ..gentle, deadband: each(50, Int.max_value()) }
  var falling = Basin.new(wide, target: 2_330), rising = Basin.new(wide, target: 1_870)
  falling.change_settings(Config { ..wide, ceiling: 2_200 })
  rising.change_settings(Config { ..wide, floor: 2_000 })
  expect targets(edit falling, [3_990; 3]) == [2_230, 2_200, 2_200] and falling.waiting is none
  expect targets(edit rising, [1_020; 3]) == [1_970, 2_000, 2_000] and rising.waiting is none
}
