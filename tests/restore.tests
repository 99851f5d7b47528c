// Restarts in a trial. Those outside one are in restart.tests.

import aeration { Basin }
import ./plant { gentle, targets }

// What README.md says to do after a restart.
fn restarted(basin: Basin) -> Basin {
  nearest = max(basin.target, basin.config.floor)
  var restored = Basin.new(basin.config, target: nearest, missed: basin.missed)
  if basin.mode is :trial(floor) { restored.start_trial(floor) }
  restored
}

fn deep_in_a_trial() -> Basin {
  var basin = Basin.new(gentle)
  basin.start_trial(400)
  expect targets(edit basin, [500; 16]).last() == 400
  basin
}

test "a running trial carries on from where it was" {
  var basin = restarted(deep_in_a_trial())
  expect (basin.target, basin.mode, basin.missed) == (400, :trial(400), 0)
  expect basin == deep_in_a_trial()
  expect targets(edit basin, [500, 2_500]) == [400, 500]
}
