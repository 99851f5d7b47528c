// Settings that a plant saves as JSON, with this version of the package or an earlier one.

import aeration { Basin, Config }
import json { Json }
import ./plant { gentle, steady }

data Saved is Json { config: Config, waiting: Config?, target: Int, missed: Int }

test "a deadband is saved like any other setting" {
  saved = Saved { config: steady, waiting: Config { ..steady, deadband: 7 }, target: 0, missed: 0 }
  expect json.decode<Saved>(json.encode(saved)) == saved
}

// This is what a plant with no trials saved while a change waited, before there was a deadband.
const old_save = `{"config":{"floor":1500,"ceiling":3000,"ramp_limit":100,"low_ammonia":1000,`
  + `"high_ammonia":4000,"min_plausible":0,"max_plausible":50000,"safe_default":2000,`
  + `"hold_steps":3,"fallback_steps":24},"waiting":{"floor":1500,"ceiling":2200,"ramp_limit":100,`
  + `"low_ammonia":1000,"high_ammonia":4000,"min_plausible":0,"max_plausible":50000,`
  + `"safe_default":2000,"hold_steps":3,"fallback_steps":24},"target":2500,"missed":0}`

test "settings that were saved before there was a deadband load with 0" {
  saved = json.decode<Saved>(old_save)
  basin = Basin.new(saved.config, saved.target, saved.missed, saved.waiting)
  expect basin.config == Config { ..gentle, deadband: 0 }
  expect basin.waiting == Config { ..gentle, ceiling: 2_200, deadband: 0 }
}

test "a misspelled setting that may be left out loads as 0, unless the save is read strictly" {
  saved = Saved {
    config: Config { ..steady, min_plausible: 1 },
    waiting: none,
    target: 0,
    missed: 0,
  }

  text = json.encode(saved).replace("deadband", "dead_band").replace("min_plausible", "minimum")
  expect json.decode<Saved>(text).config == gentle
  expect json.decode_strict<Saved>(text) fails
}
