// `==` on basins, which the tests of restarts and refusals rely on.

import aeration { Basin, Config }
import ./plant { asked, gentle, one_blower_out, steady, typical }

test "basins are equal when their settings, target, mode and count are" {
  basin = Basin.new(typical)
  expect basin == Basin.new(typical)
  expect basin != Basin.new(Config { ..typical, max_plausible: 40_000 })
  expect basin != Basin.new(typical, target: 1_000)

  var in_trial = copy basin, in_outage = copy basin
  in_trial.start_trial(500)
  _ = in_outage.step(none)
  expect basin != in_trial and basin != in_outage
}

test "basins that differ in what's waiting aren't equal" {
  basin = asked(one_blower_out, 3_000)
  expect basin == asked(one_blower_out, 3_000)
  expect basin != asked(each(gentle, Config { ..gentle, ceiling: 2_600 }), 3_000)
}

test "a deadband is compared like any other setting" {
  expect Basin.new(gentle) != Basin.new(steady)
}
