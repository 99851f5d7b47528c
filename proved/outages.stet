// An outage holds the target and then falls back on time, even across a restart or a change.

part of proved

// What README.md tells a plant that runs no trials to do if it restarts under other settings.
fn restarted_in_range(basin: Basin, config: Config) -> Basin fails ConfigError {
  nearest = min(max(basin.target, config.floor), config.ceiling)
  Basin.new(config, target: nearest, missed: basin.missed)
}

pub fn a_short_outage_holds_the_target(edit basin: Basin, readings: [Int?]) {
  require basin.waiting is none
  require every reading in readings { is_unusable(basin.config, reading) }
  require basin.missed == 0 and readings.size <= basin.config.hold_steps
  claim if old basin.target >= (old basin).active_floor() { basin.target == old basin.target }

  // Even a target that's climbing back to a floor is never lowered.
  claim basin.target >= old basin.target

  for at, reading in readings {
    invariant basin.config == old basin.config and basin.missed == at
    invariant basin.active_floor() == (old basin).active_floor()

    _ = basin.step(reading)
  }
}

pub fn an_outage_ends_at_the_safe_default(edit basin: Basin, readings: [Int?]) {
  require basin.waiting is none
  require every reading in readings { is_unusable(basin.config, reading) }
  claim if readings.size >= basin.config.fallback_steps {
    basin.target == basin.config.safe_default
  }

  for at, reading in readings {
    invariant basin.config == old basin.config and basin.waiting is none
    invariant basin.missed >= min(at, basin.config.fallback_steps)

    _ = basin.step(reading)
  }
}

// The program restarts before every reading, and may have been in a trial at first.
pub fn restarts_never_put_off_the_fallback(edit basin: Basin, readings: [Int?]) fails ConfigError {
  require basin.waiting is none
  require every reading in readings { is_unusable(basin.config, reading) }
  claim succeeds
  claim if old basin.missed + readings.size >= basin.config.fallback_steps {
    basin.target == basin.config.safe_default
  }

  for at, reading in readings {
    invariant basin.config == old basin.config and basin.waiting is none
    invariant basin.missed >= min(old basin.missed + at, basin.config.fallback_steps)

    basin = restarted_in_range(basin, basin.config)
    _ = basin.step(reading)
  }
}

// Missing readings from before the restart still count, so only the ramp limit can make it late.
// The restart is by `Basin.restore`, in the same mode, or else by `Basin.new`.
pub fn a_restart_under_new_settings_never_puts_off_the_fallback(
  edit basin: Basin,
  config: Config,
  is_by_restore: Bool,
  readings: [Int?],
) fails ConfigError | TrialError | RestoreError {
  require every reading in readings { is_unusable(config, reading) }
  spec is_due = old basin.missed + readings.size >= config.fallback_steps
  spec is_in_reach = config.reaches_default(old basin.target, readings.size)
  claim if not is_by_restore { succeeds == config.is_valid() }
  claim if succeeds and is_due and is_in_reach { basin.target == config.safe_default }

  basin = if is_by_restore {
    Basin.restore(config, basin.target, basin.missed, basin.mode, Basin.start_trial)
  } else {
    restarted_in_range(basin, config)
  }

  carried = basin.missed
  for at, reading in readings {
    invariant basin.config == config and basin.waiting is none
    invariant basin.missed >= min(carried + at, config.fallback_steps)

    _ = basin.step(reading)
  }
}

// Missing readings from before the change still count, so only the ramp limits can make it late.
// This returns the number of steps that had the old limit, which a_change_takes_the_fewest_steps
// pins down.
pub fn a_change_never_puts_off_the_fallback(
  edit basin: Basin,
  wanted: Config,
  readings: [Int?],
) -> Int fails ConfigError | TrialError {
  require every reading in readings { is_unusable(wanted, reading) }
  spec limit = old basin.config.ramp_limit
  spec distance = (old basin.target - wanted.safe_default).abs()
  spec is_due = old basin.missed + readings.size >= wanted.fallback_steps
  claim if succeeds
      and is_due
      and distance <= result * limit + (readings.size - result) * wanted.ramp_limit {
    basin.target == wanted.safe_default and basin.config == wanted
  }

  basin.change_settings(wanted)
  var waited = 0
  spec var reach = 0
  for at, reading in readings {
    invariant wanted_by(basin) == wanted and 0 <= waited <= at
    invariant reach == waited * limit + (at - waited) * wanted.ramp_limit
    invariant if basin.waiting is not none {
      basin.config.ramp_limit == limit
        and basin.missed >= min(old basin.missed + at, wanted.fallback_steps)
        and (basin.target - wanted.safe_default).abs() == distance - reach
    }

    // Either nothing was cut from the count, or the ramp has run at full speed and still does.
    invariant basin.missed >= min(old basin.missed + at, wanted.fallback_steps)
      or (basin.missed >= wanted.hold_steps
        and (basin.target - wanted.safe_default).abs() <= max(distance - reach, 0))

    if basin.waiting is not none { waited += 1 }
    spec reach += basin.config.ramp_limit
    _ = basin.step(reading)
  }

  waited
}

// The count stops at fallback_steps, so a_change_never_puts_off_the_fallback can't tell how long a
// probe has been dead. This says that whatever the new hold, each step has to get a whole ramp
// limit nearer to the new safe default.
pub fn an_outage_that_has_fallen_back_gets_no_new_hold(
  edit basin: Basin,
  wanted: Config,
  readings: [Int?],
) -> Bool fails ConfigError | TrialError {
  require basin.waiting is none and basin.missed == basin.config.fallback_steps
  require every reading in readings { is_unusable(wanted, reading) }
  claim if succeeds { result }

  basin.change_settings(wanted)
  for reading in readings {
    invariant wanted_by(basin) == wanted and basin.missed >= wanted.hold_steps

    left = max((basin.target - wanted.safe_default).abs() - basin.config.ramp_limit, 0)
    if (basin.step(reading) - wanted.safe_default).abs() != left { return false }
  }

  true
}
