// What a change of settings does to an outage, and to its count of missing readings.

import aeration { Basin, Config }
import ./plant {
  asked, gentle, hundreds, long_hold, long_hold_and_higher, one_blower_out, step, targets, wait_out,
  winter,
}

// Gives this many missing readings, and returns the targets.
fn outage(edit basin: Basin, readings: Size) -> List<Int> {
  List.filled_by(readings, _ => step(edit basin, none))
}

fn after_outage(readings: Size) -> Basin {
  var basin = Basin.new(gentle)
  _ = outage(edit basin, readings)
  basin
}

fn after_outage_in_a_trial(floor: Int) -> Basin {
  var basin = Basin.new(gentle)
  basin.start_trial(floor)
  _ = outage(edit basin, 1_000)
  basin
}

// The outage carries on, and its count is cut to suit the new settings.

test "a hold doesn't hold up a change, and the outage carries on" {
  var basin = asked(one_blower_out, 3_000)
  expect wait_out(edit basin, none) == hundreds(2_900, 2_200)
  expect targets(edit basin, [none; 2]) == [2_100, 2_000]
  expect basin.missed == 10
}

test "the count is cut when a change takes effect" {
  var basin = Basin.new(gentle)
  _ = targets(edit basin, [none; 24])
  basin.change_settings(Config { ..winter, floor: 2_300 })
  for at, count in [24, 24, 22, 23, 24, 24] {
    expect step(edit basin, none) == min(2_100 + 100 * at, 2_500) and basin.missed == count
    expect (basin.waiting is none) == (at >= 2)
  }
}

test "asking for the settings in force cancels a change, and cuts the count" {
  var basin = asked(Config { ..winter, floor: 2_300 }, 2_000, missed: 24)
  expect targets(edit basin, [none; 2]) == [2_100, 2_200]
  basin.change_settings(gentle)
  expect basin.config == gentle and basin.waiting is none and basin.missed == 22
  expect targets(edit basin, [none; 2]) == [2_100, 2_000]
}

test "while a change waits, the count stops at the new fallback_steps, and not the old" {
  higher = Config { ..winter, floor: 2_500, ramp_limit: 1_000, hold_steps: 0 }
  var later = asked(Config { ..higher, fallback_steps: 26 }, 2_000, missed: 24)
  expect targets(edit later, [none; 3]) == hundreds(2_100, 2_300) and later.missed == 26

  // Canceling doesn't bring back what was cut.
  var sooner = asked(Config { ..higher, fallback_steps: 2 }, 2_000, missed: 24)
  expect sooner.missed == 2
  sooner.change_settings(gentle)
  expect sooner.missed == 2
}

test "after a canceled change has cut the count, what's left of the hold comes again" {
  hasty = Config { ..winter, floor: 2_500, ramp_limit: 1_000, hold_steps: 0, fallback_steps: 2 }
  var basin = asked(hasty, 2_000, missed: 24)
  expect step(edit basin, none) == 2_100
  basin.change_settings(gentle)
  expect basin.missed == 2
  expect targets(edit basin, [none; 2]) == [2_100, 2_000]
}

// An outage that has fallen back gets no new hold.

test "an outage that has fallen back heads straight for a new safe default" {
  var basin = after_outage(each(24, 1_000))
  basin.change_settings(long_hold)
  expect basin.config == long_hold and (basin.target, basin.missed) == (2_000, 60)
  for number in 1..=9 {
    expect step(edit basin, none) == min(2_000 + 100 * number, 2_800)
    expect basin.missed == 60 + number
  }
}

test "a change just before the fallback goes by the count, and holds again" {
  var basin = after_outage(23)
  basin.change_settings(long_hold)
  expect basin.missed == 23
  expect outage(edit basin, 37) == [2_000; 37]
  expect step(edit basin, none) == 2_100
}

test "a count that's already past the new hold isn't raised" {
  var basin = after_outage(1_000)
  basin.change_settings(Config { ..long_hold, hold_steps: 3 })
  expect basin.missed == 24
  expect step(edit basin, none) == 2_100 and basin.missed == 25
}

test "a change that waits gives no new hold either" {
  var basin = after_outage(1_000)
  basin.change_settings(long_hold_and_higher)
  expect basin.waiting == long_hold_and_higher and basin.missed == 60
  for number in 1..=8 {
    expect step(edit basin, none) == 2_000 + 100 * number and basin.missed == 60 + number
    expect (basin.config == long_hold_and_higher) == (number >= 2)
  }
}

test "canceling a change cuts the count that it raised" {
  var basin = after_outage(1_000)
  basin.change_settings(long_hold_and_higher)
  expect step(edit basin, none) == 2_100
  basin.change_settings(gentle)
  expect basin.missed == 23
  expect step(edit basin, none) == 2_000 and basin.missed == 24
}

test "while a change waits, the outage hasn't fallen back, whatever its count" {
  var basin = after_outage(1_000)
  basin.change_settings(Config { ..gentle, floor: 2_200, safe_default: 2_800 })
  expect basin.waiting is not none and basin.missed == 24
  basin.change_settings(long_hold)
  expect basin.missed == 24 and step(edit basin, none) == 2_000
}

test "a second change goes by the count, until the outage has fallen back again" {
  var basin = after_outage(1_000)
  basin.change_settings(long_hold)
  basin.change_settings(Config { ..long_hold, hold_steps: 70, fallback_steps: 90 })
  expect outage(edit basin, 10) == [2_000; 10]
  expect step(edit basin, none) == 2_100

  _ = outage(edit basin, 19)
  basin.change_settings(Config { ..gentle, hold_steps: 100, fallback_steps: 120 })
  expect basin.missed == 100 and step(edit basin, none) == 2_700
}

test "a trial gets no new hold, and goes on" {
  var basin = after_outage_in_a_trial(800)
  basin.change_settings(long_hold)
  expect outage(edit basin, 8) == [2_100, 2_200, 2_300, 2_400, 2_500, 2_600, 2_700, 2_800]
  expect basin.mode == :trial(800)
}

test "a refused change doesn't raise the count" {
  var basin = after_outage_in_a_trial(400)
  expect basin.change_settings(long_hold) fails :too_deep(800)
  expect basin.missed == 24
}

test "the next outage has its whole hold" {
  var basin = after_outage(1_000)
  basin.change_settings(long_hold)
  expect outage(edit basin, 2) == [2_100, 2_200]
  expect step(edit basin, 2_400) == 2_200 and basin.missed == 0
  expect outage(edit basin, 60) == [2_200; 60]
  expect step(edit basin, none) == 2_300
}

test "a longer scale ends an outage whose readings were above the old one" {
  var basin = Basin.new(gentle)
  expect List.filled_by(24, _ => step(edit basin, 55_000)) == [2_000; 24] and basin.missed == 24
  basin.change_settings(Config { ..long_hold, max_plausible: 60_000 })
  expect basin.missed == 60
  expect step(edit basin, 55_000) == 2_100 and basin.missed == 0
}

test "a count that's cut to a shorter fallback has still fallen back, so the next change raises it" {
  var basin = after_outage(24)
  basin.change_settings(gentle)
  expect basin.missed == 24
  basin.change_settings(Config { ..gentle, ramp_limit: 500, hold_steps: 0, fallback_steps: 2 })
  expect basin.missed == 2
  basin.change_settings(gentle)
  expect basin.missed == 3
  expect step(edit basin, none) == 2_000 and basin.missed == 4
}
