// Rules that span several calls. Each function makes the real calls, and is only here to be proved.

// This covers the modules that are imported too, so no claim can quietly become a tested one.
must be proved

import ./aeration { Basin, Config, ConfigError, Mode, RestoreError, TrialError }
import ./pacing { demand, demand_never_falls }

pub fn more_ammonia_never_gets_less_oxygen(basin: Basin, less: Int, more: Int) -> Bool {
  require wanted_by(basin).min_plausible <= less <= more <= wanted_by(basin).max_plausible
  claim result

  var cleaner = copy basin, dirtier = copy basin
  proof demand_never_falls(wanted_by(basin), wanted_floor(basin), less, more)
  cleaner.step(less) <= dirtier.step(more)
}

// Each pair is a reading for the cleaner basin, and one that's no lower for the dirtier.
pub fn a_heavier_load_never_falls_behind(basin: Basin, loads: [(Int, Int)]) -> Bool {
  require every load in loads {
    wanted_by(basin).min_plausible <= load.0 <= load.1 <= wanted_by(basin).max_plausible
  }

  claim result

  var cleaner = copy basin, dirtier = copy basin
  for (less, more) in loads {
    invariant wanted_by(cleaner) == wanted_by(basin) and wanted_by(dirtier) == wanted_by(basin)
    invariant cleaner.config == dirtier.config and wanted_floor(cleaner) == wanted_floor(dirtier)
    invariant cleaner.target <= dirtier.target
    invariant if cleaner.waiting is not none { cleaner.target == dirtier.target }

    proof demand_never_falls(wanted_by(basin), wanted_floor(cleaner), less, more)
    if cleaner.step(less) > dirtier.step(more) { return false }
  }

  true
}

// No trial, and nothing that went before, can keep a heavily loaded basin short of air, as long as
// its readings are plausible.
pub fn a_peak_load_reaches_the_ceiling(edit basin: Basin, readings: [Int]) {
  require basin.waiting is none
  require every ammonia in readings {
    ammonia >= basin.config.high_ammonia and not is_unusable(basin.config, ammonia)
  }

  claim basin.target
    == min(basin.config.ceiling, old basin.target + readings.size * basin.config.ramp_limit)

  for ammonia in readings { _ = basin.step(ammonia) }
}

// No accepted settings put the ceiling out of reach, so a_peak_load_reaches_the_ceiling is never an
// empty rule.
pub fn the_top_of_the_scale_calls_for_the_ceiling(edit basin: Basin) {
  spec limit = old basin.config.ramp_limit
  claim basin.missed == 0
  claim basin.target
    == max(old basin.target - limit, min(wanted_by(basin).ceiling, old basin.target + limit))

  _ = basin.step(wanted_by(basin).max_plausible)
}

pub fn without_a_deadband_a_step_heads_for_the_line(edit basin: Basin, ammonia: Int) {
  require wanted_by(basin).deadband == 0 and not is_unusable(wanted_by(basin), ammonia)
  spec limit = old basin.config.ramp_limit
  spec line = line_at(old basin, ammonia)
  claim basin.target == max(old basin.target - limit, min(line, old basin.target + limit))

  _ = basin.step(ammonia)
}

// This compares the step with that of the same basin, restarted with no deadband.
pub fn a_deadband_only_shortens_a_step(basin: Basin, ammonia: Int) -> Bool
    fails ConfigError | TrialError | RestoreError {
  require not is_unusable(wanted_by(basin), ammonia)
  claim succeeds and result

  var banded = copy basin
  var plain = Basin.restore(
    Config { ..basin.config, deadband: 0 },
    basin.target,
    basin.missed,
    basin.mode,
    Basin.start_trial,
    Config { ..wanted_by(basin), deadband: 0 },
  )

  full_step = plain.step(ammonia)
  min(basin.target, full_step) <= banded.step(ammonia) <= max(basin.target, full_step)
}

// This returns the target after `steps` of the same reading, and then gives `more` of it. A waiting
// change may bring in another ramp limit on the way, so the steps are counted at the slower.
pub fn a_lasting_reading_settles_near_the_line(
  edit basin: Basin,
  ammonia: Int,
  steps: Size,
  more: Size,
) -> Int {
  require not is_unusable(wanted_by(basin), ammonia)
  spec wanted = wanted_by(old basin)
  spec line = line_at(old basin, ammonia)
  spec distance = (old basin.target - line).abs()
  spec limit = min(old basin.config.ramp_limit, wanted.ramp_limit)
  claim if steps * limit >= distance {
    (result - line).abs() <= wanted.deadband
      and wanted_floor(basin) <= result <= wanted.ceiling
      and basin.target == result
  }

  for at in 0..steps {
    invariant wanted_by(basin) == wanted and wanted_floor(basin) == wanted_floor(old basin)
    invariant basin.config.ramp_limit >= limit
    invariant is_settled(basin, ammonia) or (basin.target - line).abs() <= distance - at * limit

    _ = basin.step(ammonia)
  }

  reached = basin.target
  for _ in 0..more {
    invariant wanted_by(basin) == wanted and wanted_floor(basin) == wanted_floor(old basin)
    invariant if steps * limit >= distance {
      is_settled(basin, ammonia) and basin.target == reached
    }

    _ = basin.step(ammonia)
  }

  reached
}

// What the deadband is for: no run of readings that call for about the target makes it hunt.
pub fn noise_never_moves_the_target(edit basin: Basin, readings: [Int]) {
  require every ammonia in readings {
    not is_unusable(wanted_by(basin), ammonia) and is_settled(basin, ammonia)
  }

  claim basin.target == old basin.target

  for ammonia in readings {
    invariant wanted_by(basin) == wanted_by(old basin)
      and wanted_floor(basin) == wanted_floor(old basin)
    invariant basin.target == old basin.target

    _ = basin.step(ammonia)
  }
}

pub fn a_short_outage_holds_the_target(edit basin: Basin, readings: [Int?]) {
  require basin.waiting is none
  require every reading in readings { is_unusable(basin.config, reading) }
  require basin.missed == 0 and readings.size <= basin.config.hold_steps
  claim if old basin.target >= (old basin).active_floor() { basin.target == old basin.target }

  // Even a target that's climbing back to a floor is never lowered.
  claim basin.target >= old basin.target

  for at, reading in readings {
    invariant basin.config == old basin.config and basin.missed == at
    invariant basin.active_floor() == (old basin).active_floor()

    _ = basin.step(reading)
  }
}

pub fn an_outage_ends_at_the_safe_default(edit basin: Basin, readings: [Int?]) {
  require basin.waiting is none
  require every reading in readings { is_unusable(basin.config, reading) }
  claim if readings.size >= basin.config.fallback_steps {
    basin.target == basin.config.safe_default
  }

  for at, reading in readings {
    invariant basin.config == old basin.config and basin.waiting is none
    invariant basin.missed >= min(at, basin.config.fallback_steps)

    _ = basin.step(reading)
  }
}

pub fn an_ended_trial_returns_to_the_floor(edit basin: Basin, readings: [Int?]) {
  spec first = old basin.config
  claim if old basin.target + readings.size * first.ramp_limit >= first.floor {
    basin.mode is :normal and basin.target >= basin.config.floor
  }

  basin.end_trial()
  for at, reading in readings {
    invariant basin.mode is :normal
      or (basin.mode is :ending_trial
        and basin.config == first
        and basin.target >= old basin.target + at * first.ramp_limit)

    _ = basin.step(reading)
  }
}

pub fn a_restart_outside_a_trial_loses_nothing(basin: Basin) -> Basin fails ConfigError {
  require basin.mode is :normal
  claim succeeds and identical(result, basin)

  Basin.new(basin.config, basin.target, basin.missed, basin.waiting)
}

pub fn a_restart_in_any_mode_loses_nothing(basin: Basin) -> Basin
    fails ConfigError | TrialError | RestoreError {
  claim succeeds and identical(result, basin)

  Basin.restore(
    basin.config, basin.target, basin.missed, basin.mode, Basin.start_trial, basin.waiting,
  )
}

// Any function that's passed to `restore` can only fail or leave some basin, so this one stands for
// them all, and the package's other claims are proved for it too. In a plant that bans trials, the
// basin that it leaves can't be in one.
pub fn a_restart_cant_get_round_a_ban(
  config: Config,
  target: Int,
  missed: Int,
  mode: Mode,
  waiting: Config?,
  failure: TrialError?,
  left: Basin,
) -> Basin fails ConfigError | TrialError | RestoreError {
  claim if succeeds and left.mode is :normal {
    result.mode is :normal and result.target >= result.config.floor
  }

  // Nor can it go deeper than a trial that was really started, under these settings.
  claim if succeeds and result.mode is not :normal {
    left.config == config
      and left.mode is :trial(floor)
      and floor <= min(result.target, result.active_floor())
  }

  Basin.restore(config, target, missed, mode, (basin, _) => {
    if failure is some(error) { fail error }
    basin = left
  }, waiting)
}

pub fn a_restart_is_refused_just_for_a_real_fault(
  config: Config,
  target: Int,
  missed: Int,
  mode: Mode,
) -> Basin fails ConfigError | TrialError | RestoreError {
  spec is_good_floor = if mode is :trial(floor) { config.allows_trial(floor) } else { true }
  spec is_good_target = config.floor <= target <= config.ceiling
    or (mode is not :normal and config.allows_trial(target))
  claim succeeds == (config.is_valid() and is_good_floor and is_good_target and missed >= 0)
  claim if fails ConfigError(error) {
    match error {
      :bad_starting_target => mode is :normal and not is_good_target
      :bad_starting_count => missed < 0
      else => config.has_fault(error)
    }
  }

  claim if fails RestoreError(error) {
    error is :bad_trial_target(lowest)
      and mode is not :normal
      and not is_good_target
      and (lowest == config.floor or config.allows_trial(lowest))
      and every lower in 0..lowest { not config.allows_trial(lower) }
  }

  claim if fails TrialError(_) { not is_good_floor }

  Basin.restore(config, target, missed, mode, Basin.start_trial)
}

pub fn a_saved_floor_is_refused_as_a_new_one_is(
  basin: Basin,
  floor: Int,
  target: Int,
  missed: Int,
) -> Bool {
  require basin.waiting is none
  claim result

  var started = copy basin
  if_new: TrialError? = {
    started.start_trial(floor)
    none
  } catch error {
    error
  }

  if_saved: TrialError? = {
    _ = Basin.restore(basin.config, target, missed, :trial(floor), Basin.start_trial)
    none
  } catch error {
    if error is TrialError(reason) { reason } else { none }
  }

  if_saved == if_new
}

// The program restarts before every reading, and may have been in a trial at first.
pub fn restarts_never_put_off_the_fallback(edit basin: Basin, readings: [Int?]) fails ConfigError {
  require basin.waiting is none
  require every reading in readings { is_unusable(basin.config, reading) }
  claim succeeds
  claim if old basin.missed + readings.size >= basin.config.fallback_steps {
    basin.target == basin.config.safe_default
  }

  for at, reading in readings {
    invariant basin.config == old basin.config and basin.waiting is none
    invariant basin.missed >= min(old basin.missed + at, basin.config.fallback_steps)

    basin = restarted(basin, basin.config)
    _ = basin.step(reading)
  }
}

// Missing readings from before the restart still count, so only the ramp limit can make it late.
// The restart is by `Basin.restore`, in the same mode, or else by `Basin.new`.
pub fn a_restart_under_new_settings_never_puts_off_the_fallback(
  edit basin: Basin,
  config: Config,
  is_by_restore: Bool,
  readings: [Int?],
) fails ConfigError | TrialError | RestoreError {
  require every reading in readings { is_unusable(config, reading) }
  spec is_due = old basin.missed + readings.size >= config.fallback_steps
  spec is_in_reach = config.reaches_default(old basin.target, readings.size)
  claim if not is_by_restore { succeeds == config.is_valid() }
  claim if succeeds and is_due and is_in_reach { basin.target == config.safe_default }

  basin = if is_by_restore {
    Basin.restore(config, basin.target, basin.missed, basin.mode, Basin.start_trial)
  } else {
    restarted(basin, config)
  }

  carried = basin.missed
  for at, reading in readings {
    invariant basin.config == config and basin.missed >= min(carried + at, config.fallback_steps)

    _ = basin.step(reading)
  }
}

// No readings can hold a change up, or bring it in early.
pub fn a_change_takes_the_fewest_steps(edit basin: Basin, readings: [Int?]) {
  require basin.waiting is not none
  spec first = old basin.config
  spec wanted = wanted_by(old basin)
  spec distance = distance_to_range(old basin)
  claim if readings.size * first.ramp_limit >= distance {
    basin.config == wanted and basin.waiting is none
  } else {
    basin.config == first and basin.waiting == wanted
  }

  for at, reading in readings {
    invariant if at * first.ramp_limit >= distance {
      basin.config == wanted and basin.waiting is none
    } else {
      basin.config == first
        and basin.waiting == wanted
        and distance_to_range(basin) == distance - at * first.ramp_limit
    }

    _ = basin.step(reading)
  }
}

// Missing readings from before the change still count, so only the ramp limits can make it late.
// This returns the number of steps that had the old limit, which a_change_takes_the_fewest_steps
// pins down.
pub fn a_change_never_puts_off_the_fallback(
  edit basin: Basin,
  wanted: Config,
  readings: [Int?],
) -> Int fails ConfigError | TrialError {
  require every reading in readings { is_unusable(wanted, reading) }
  spec limit = old basin.config.ramp_limit
  spec distance = (old basin.target - wanted.safe_default).abs()
  spec is_due = old basin.missed + readings.size >= wanted.fallback_steps
  claim if succeeds
      and is_due
      and distance <= result * limit + (readings.size - result) * wanted.ramp_limit {
    basin.target == wanted.safe_default and basin.config == wanted
  }

  basin.change_settings(wanted)
  var waited = 0
  spec var reach = 0
  for at, reading in readings {
    invariant wanted_by(basin) == wanted and 0 <= waited <= at
    invariant reach == waited * limit + (at - waited) * wanted.ramp_limit
    invariant if basin.waiting is not none {
      basin.config.ramp_limit == limit
        and basin.missed >= min(old basin.missed + at, wanted.fallback_steps)
        and (basin.target - wanted.safe_default).abs() == distance - reach
    }

    // Either nothing was cut from the count, or the ramp has run at full speed and still does.
    invariant basin.missed >= min(old basin.missed + at, wanted.fallback_steps)
      or (basin.missed >= wanted.hold_steps
        and (basin.target - wanted.safe_default).abs() <= max(distance - reach, 0))

    if basin.waiting is not none { waited += 1 }
    spec reach += basin.config.ramp_limit
    _ = basin.step(reading)
  }

  waited
}

// The count stops at fallback_steps, so a_change_never_puts_off_the_fallback can't tell how long a
// probe has been dead. This says that whatever the new hold, each step has to get a whole ramp
// limit nearer to the new safe default.
pub fn an_outage_that_has_fallen_back_gets_no_new_hold(
  edit basin: Basin,
  wanted: Config,
  readings: [Int?],
) -> Bool fails ConfigError | TrialError {
  require basin.waiting is none and basin.missed == basin.config.fallback_steps
  require every reading in readings { is_unusable(wanted, reading) }
  claim if succeeds { result }

  basin.change_settings(wanted)
  for reading in readings {
    invariant wanted_by(basin) == wanted and basin.missed >= wanted.hold_steps

    left = max((basin.target - wanted.safe_default).abs() - basin.config.ramp_limit, 0)
    if (basin.step(reading) - wanted.safe_default).abs() != left { return false }
  }

  true
}

pub fn a_change_is_refused_for_its_first_fault(basin: Basin, wanted: Config) -> Bool {
  claim result

  expected = refusal_of(() => {
    var fresh = Basin.new(wanted)
    if max(basin.config.floor, wanted.floor) > min(basin.config.ceiling, wanted.ceiling) {
      fail ConfigError.no_shared_value
    }

    if basin.mode is :trial(floor) { fresh.start_trial(floor) }
  })

  var asked = copy basin
  refusal_of(() => asked.change_settings(wanted)) == expected
}

pub fn a_restart_in_a_wait_is_refused_as_its_two_parts_are(
  config: Config,
  target: Int,
  missed: Int,
  mode: Mode,
  wanted: Config,
) -> Bool {
  claim result

  expected = refusal_of(() => {
    var basin = Basin.restore(config, target, missed, mode, Basin.start_trial)
    basin.change_settings(wanted)
  })

  expected == refusal_of(() => {
    _ = Basin.restore(config, target, missed, mode, Basin.start_trial, wanted)
  })
}

type Refusal = settings(ConfigError) | trial(TrialError) | restart(RestoreError)

fn refusal_of(calls: fn() fails ConfigError | TrialError | RestoreError) -> Refusal? {
  calls() catch error {
    return match error {
      ConfigError(reason) => :settings(reason)
      TrialError(reason) => :trial(reason)
      RestoreError(reason) => :restart(reason)
    }
  }

  none
}

spec fn distance_to_range(basin: Basin) -> Int {
  max(wanted_floor(basin) - basin.target, basin.target - wanted_by(basin).ceiling)
}

// Whether the target is in its range, and as near to the line as this reading asks.
fn is_settled(basin: Basin, ammonia: Int) -> Bool {
  wanted = wanted_by(basin)
  allowed = if wanted.low_ammonia < ammonia < wanted.high_ammonia { wanted.deadband } else { 0 }
  wanted_floor(basin) <= basin.target <= wanted.ceiling
    and (basin.target - line_at(basin, ammonia)).abs() <= allowed
}

fn line_at(basin: Basin, ammonia: Int) -> Int {
  demand(wanted_by(basin), wanted_floor(basin), ammonia)
}

// What README.md tells a plant that runs no trials to do if it restarts under other settings.
fn restarted(basin: Basin, config: Config) -> Basin fails ConfigError {
  nearest = min(max(basin.target, config.floor), config.ceiling)
  Basin.new(config, target: nearest, missed: basin.missed)
}

// The settings that were last asked for, which say where a step aims.
fn wanted_by(basin: Basin) -> Config { basin.waiting else basin.config }

fn wanted_floor(basin: Basin) -> Int {
  if basin.mode is :trial(floor) { floor } else { wanted_by(basin).floor }
}

fn is_unusable(settings: Config, reading: Int?) -> Bool {
  ammonia = reading else return true
  ammonia < settings.min_plausible or ammonia > settings.max_plausible
}
