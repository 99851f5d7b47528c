// Rules that span several calls. Each function makes the real calls, and is only here to be proved.

import ./aeration { Basin, Config }

pub fn more_ammonia_never_gets_less_oxygen(basin: Basin, less: Int, more: Int) -> Bool {
  require basin.config.min_plausible <= less <= more <= basin.config.max_plausible
  claim result

  var cleaner = copy basin, dirtier = copy basin
  cleaner.step(less) <= dirtier.step(more)
}

pub fn an_outage_ends_at_the_safe_default(edit basin: Basin, readings: [Int?]) {
  require every reading in readings { is_unusable(basin.config, reading) }
  claim if readings.size >= basin.config.fallback_steps {
    basin.target == basin.config.safe_default
  }

  for at, reading in readings {
    invariant basin.missed >= min(at, basin.config.fallback_steps)

    _ = basin.step(reading)
  }
}

pub fn an_ended_trial_returns_to_the_floor(edit basin: Basin, readings: [Int?]) {
  claim if old basin.target + readings.size * basin.config.ramp_limit >= basin.config.floor {
    basin.mode is :normal and basin.target >= basin.config.floor
  }

  basin.end_trial()
  for at, reading in readings {
    invariant basin.config == old basin.config and basin.mode is not :trial(_)
    invariant basin.target
      >= min(basin.config.floor, old basin.target + at * basin.config.ramp_limit)

    _ = basin.step(reading)
  }
}

fn is_unusable(config: Config, reading: Int?) -> Bool {
  ammonia = reading else return true
  ammonia < config.min_plausible or ammonia > config.max_plausible
}
