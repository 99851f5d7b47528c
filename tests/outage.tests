// Missing and implausible readings: the hold, and then the fallback to the safe default.

import aeration { Basin, Config }
import ./plant { targets, typical }

test "a missing or implausible reading holds the target, which then ramps to the safe default" {
  bad: Int? = each(none, -1, 50_001, Int.min_value(), Int.max_value())
  var basin = Basin.new(typical, target: 1_000)
  expect targets(edit basin, [bad; 3]) == [1_000, 1_000, 1_000]
  expect targets(edit basin, [bad; 7]) == [1_400, 1_800, 2_200, 2_500, 2_500, 2_500, 2_500]
  expect basin.missed == 8
}

test "with no steps to spare, the target is the safe default on the very reading that's configured" {
  config = Config { ..typical, safe_default: 1_400, hold_steps: 1, fallback_steps: 5 }
  var basin = Basin.new(config, target: 3_000)
  expect targets(edit basin, [none; 5]) == [3_000, 2_600, 2_200, 1_800, 1_400]
}

test "a hold stops a ramp that was under way" {
  var basin = Basin.new(typical)
  expect targets(edit basin, [0, none, none, 0]) == [2_100, 2_100, 2_100, 1_700]
}

test "with no hold, the first missing reading starts the fallback" {
  var basin = Basin.new(Config { ..typical, hold_steps: 0 }, target: 1_000)
  expect basin.step(none) == 1_400
}

test "one plausible reading ends an outage, and the next outage gets a whole hold" {
  var basin = Basin.new(typical)
  _ = targets(edit basin, [none; 20])
  expect basin.step(0) == 2_100 and basin.missed == 0
  expect targets(edit basin, [none; 4]) == [2_100, 2_100, 2_100, 2_500]
}

test "both ends of the plausible range are believed" {
  var basin = Basin.new(Config { ..typical, min_plausible: -50 })
  expect targets(edit basin, [-50, -51, 50_000, 50_001]) == [2_100, 2_100, 2_500, 2_500]
}

test "a reading that's off the top of the scale is an outage, even though that lowers the target" {
  var basin = Basin.new(typical, target: 3_000)
  expect targets(edit basin, [50_000; 6]) == [3_000; 6]
  expect targets(edit basin, [50_001; 6]) == [3_000, 3_000, 3_000, 2_600, 2_500, 2_500]
}

test "a probe with a short scale reaches the ceiling once high_ammonia is lowered to match" {
  short = Config { ..typical, max_plausible: 2_000 }
  expect Basin.new(short) fails :scale_too_short
  var basin = Basin.new(Config { ..short, high_ammonia: 2_000 }, target: 1_000)
  expect targets(edit basin, [2_000; 5]) == [1_400, 1_800, 2_200, 2_600, 3_000]
}

test "a probe that's stuck at 0 is believed, unless min_plausible rules that out" {
  var trusting = Basin.new(typical), wary = Basin.new(Config { ..typical, min_plausible: 1 })
  _ = targets(edit trusting, [0; 20])
  _ = targets(edit wary, [0; 20])
  expect (trusting.target, trusting.missed) == (1_000, 0)
  expect (wary.target, wary.missed) == (2_500, 8)
}

test "a probe that works now and then never causes a fallback" {
  var basin = Basin.new(typical, target: 1_000)
  for _ in 0..5 {
    expect targets(edit basin, [none, none, none, 0]) == [1_000; 4]
  }
}

test "starting or ending a trial doesn't put off the fallback" {
  var basin = Basin.new(typical, target: 1_000)
  for _ in 0..4 {
    basin.start_trial(500)
    _ = basin.step(none)
    basin.end_trial()
    _ = basin.step(none)
  }

  expect basin.missed == 8 and basin.target == 2_500
}
