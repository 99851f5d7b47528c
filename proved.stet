// Rules that span several calls. Each function makes the real calls, and is only here to be proved.

// This covers the modules that are imported too, so no claim can quietly become a tested one.
must be proved

import ./aeration { Basin, Config, ConfigError, RestoreError, TrialError }
import ./pacing { demand_never_falls }

pub fn more_ammonia_never_gets_less_oxygen(basin: Basin, less: Int, more: Int) -> Bool {
  require basin.config.min_plausible <= less <= more <= basin.config.max_plausible
  claim result

  var cleaner = copy basin, dirtier = copy basin
  proof demand_never_falls(basin.config, basin.active_floor(), less, more)
  cleaner.step(less) <= dirtier.step(more)
}

// Each pair is a reading for the cleaner basin, and one that's no lower for the dirtier.
pub fn a_heavier_load_never_falls_behind(basin: Basin, loads: [(Int, Int)]) -> Bool {
  require every load in loads {
    basin.config.min_plausible <= load.0 <= load.1 <= basin.config.max_plausible
  }

  claim result

  var cleaner = copy basin, dirtier = copy basin
  for (less, more) in loads {
    invariant cleaner.active_floor() == dirtier.active_floor() and cleaner.target <= dirtier.target

    proof demand_never_falls(basin.config, cleaner.active_floor(), less, more)
    if cleaner.step(less) > dirtier.step(more) { return false }
  }

  true
}

// No trial, and nothing that went before, can keep a heavily loaded basin short of air, as long as
// its readings are plausible.
pub fn a_peak_load_reaches_the_ceiling(edit basin: Basin, readings: [Int]) {
  require every ammonia in readings {
    ammonia >= basin.config.high_ammonia and not is_unusable(basin.config, ammonia)
  }

  claim basin.target
    == min(basin.config.ceiling, old basin.target + readings.size * basin.config.ramp_limit)

  for ammonia in readings { _ = basin.step(ammonia) }
}

// No accepted settings put the ceiling out of reach, so the rule above is never an empty one.
pub fn the_top_of_the_scale_calls_for_the_ceiling(edit basin: Basin) {
  claim basin.missed == 0
  claim basin.target == min(basin.config.ceiling, old basin.target + basin.config.ramp_limit)

  _ = basin.step(basin.config.max_plausible)
}

pub fn a_short_outage_holds_the_target(edit basin: Basin, readings: [Int?]) {
  require every reading in readings { is_unusable(basin.config, reading) }
  require basin.missed == 0 and readings.size <= basin.config.hold_steps
  claim if old basin.target >= (old basin).active_floor() { basin.target == old basin.target }

  // Even a target that's climbing back to a floor is never lowered.
  claim basin.target >= old basin.target

  for at, reading in readings {
    invariant basin.config == old basin.config and basin.missed == at
    invariant basin.active_floor() == (old basin).active_floor()

    _ = basin.step(reading)
  }
}

pub fn an_outage_ends_at_the_safe_default(edit basin: Basin, readings: [Int?]) {
  require every reading in readings { is_unusable(basin.config, reading) }
  claim if readings.size >= basin.config.fallback_steps {
    basin.target == basin.config.safe_default
  }

  for at, reading in readings {
    invariant basin.missed >= min(at, basin.config.fallback_steps)

    _ = basin.step(reading)
  }
}

pub fn an_ended_trial_returns_to_the_floor(edit basin: Basin, readings: [Int?]) {
  claim if old basin.target + readings.size * basin.config.ramp_limit >= basin.config.floor {
    basin.mode is :normal and basin.target >= basin.config.floor
  }

  basin.end_trial()
  for at, reading in readings {
    invariant basin.config == old basin.config and basin.mode is not :trial(_)
    invariant basin.target
      >= min(basin.config.floor, old basin.target + at * basin.config.ramp_limit)

    _ = basin.step(reading)
  }
}

pub fn a_restart_outside_a_trial_loses_nothing(basin: Basin) -> Basin fails ConfigError {
  require basin.mode is :normal
  claim succeeds and identical(result, basin)

  restarted(basin, basin.config)
}

pub fn a_restart_in_any_mode_loses_nothing(basin: Basin) -> Basin
    fails ConfigError | TrialError | RestoreError {
  claim succeeds and identical(result, basin)

  Basin.restore(basin.config, basin.target, basin.missed, basin.mode, Basin.start_trial)
}

// The program restarts before every reading, and may have been in a trial at first.
pub fn restarts_never_put_off_the_fallback(edit basin: Basin, readings: [Int?]) fails ConfigError {
  require every reading in readings { is_unusable(basin.config, reading) }
  claim succeeds
  claim if old basin.missed + readings.size >= basin.config.fallback_steps {
    basin.target == basin.config.safe_default
  }

  for at, reading in readings {
    invariant basin.config == old basin.config
    invariant basin.missed >= min(old basin.missed + at, basin.config.fallback_steps)

    basin = restarted(basin, basin.config)
    _ = basin.step(reading)
  }
}

// Missing readings from before the change still count, so only the ramp limit can make it late.
pub fn new_settings_never_put_off_the_fallback(edit basin: Basin, config: Config, readings: [Int?])
    fails ConfigError {
  require every reading in readings { is_unusable(config, reading) }
  spec is_due = old basin.missed + readings.size >= config.fallback_steps
  spec is_in_reach = config.reaches_default(old basin.target, readings.size)
  claim succeeds == config.is_valid()
  claim if succeeds and is_due and is_in_reach { basin.target == config.safe_default }

  basin = restarted(basin, config)
  carried = basin.missed
  for at, reading in readings {
    invariant basin.config == config and basin.missed >= min(carried + at, config.fallback_steps)

    _ = basin.step(reading)
  }
}

// What README.md tells a plant that runs no trials to do after a restart or a change of settings.
fn restarted(basin: Basin, config: Config) -> Basin fails ConfigError {
  nearest = min(max(basin.target, config.floor), config.ceiling)
  Basin.new(config, target: nearest, missed: basin.missed)
}

fn is_unusable(config: Config, reading: Int?) -> Bool {
  ammonia = reading else return true
  ammonia < config.min_plausible or ammonia > config.max_plausible
}
