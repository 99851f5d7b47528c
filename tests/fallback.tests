// Changes of settings in an outage that has fallen back, and in one that hasn't.

import aeration { Basin, Config }
import ./plant { gentle, step }

// These give more air in an outage, after a longer hold than the gentle settings ever count to.
const patient = Config { ..gentle, safe_default: 2_800, hold_steps: 60, fallback_steps: 80 }

// Gives this many missing readings, and returns the targets.
fn outage(edit basin: Basin, readings: Size) -> List<Int> {
  List.filled_by(readings, _ => step(edit basin, none))
}

fn after_outage(readings: Size) -> Basin {
  var basin = Basin.new(gentle)
  _ = outage(edit basin, readings)
  basin
}

test "an outage that has fallen back heads straight for a new safe default" {
  var basin = after_outage(each(24, 1_000))
  basin.change_settings(patient)
  expect basin.config == patient and (basin.target, basin.missed) == (2_000, 60)
  for number in 1..=9 {
    expect step(edit basin, none) == min(2_000 + 100 * number, 2_800)
    expect basin.missed == 60 + number
  }
}
