// A change or a restart is refused just for a real fault, and the refusal names that fault.

part of proved

type Refusal = settings(ConfigError) | trial(TrialError) | restart(RestoreError)

fn refusal_of(calls: fn() fails ConfigError | TrialError | RestoreError) -> Refusal? {
  calls() catch error {
    return match error {
      ConfigError(reason) => :settings(reason)
      TrialError(reason) => :trial(reason)
      RestoreError(reason) => :restart(reason)
    }
  }

  none
}

pub fn a_change_is_refused_for_its_first_fault(basin: Basin, wanted: Config) -> Bool {
  claim result

  expected = refusal_of(() => {
    var fresh = Basin.new(wanted)
    if max(basin.config.floor, wanted.floor) > min(basin.config.ceiling, wanted.ceiling) {
      fail ConfigError.no_shared_value
    }

    if basin.mode is :trial(floor) { fresh.start_trial(floor) }
  })

  var asked = copy basin
  refusal_of(() => asked.change_settings(wanted)) == expected
}

pub fn a_restart_is_refused_just_for_a_real_fault(
  config: Config,
  target: Int,
  missed: Int,
  mode: Mode,
) -> Basin fails ConfigError | TrialError | RestoreError {
  spec is_good_floor = if mode is :trial(floor) { config.allows_trial(floor) } else { true }
  spec is_good_target = config.floor <= target <= config.ceiling
    or (mode is not :normal and config.allows_trial(target))
  claim succeeds == (config.is_valid() and is_good_floor and is_good_target and missed >= 0)
  claim if fails ConfigError(error) {
    match error {
      :bad_starting_target => mode is :normal and not is_good_target
      :bad_starting_count => missed < 0
      else => config.has_fault(error)
    }
  }

  claim if fails RestoreError(error) {
    error is :bad_trial_target(lowest)
      and mode is not :normal
      and not is_good_target
      and (lowest == config.floor or config.allows_trial(lowest))
      and every lower in 0..lowest { not config.allows_trial(lower) }
  }

  claim if fails TrialError(_) { not is_good_floor }

  Basin.restore(config, target, missed, mode, Basin.start_trial)
}

pub fn a_saved_floor_is_refused_as_a_new_one_is(
  basin: Basin,
  floor: Int,
  target: Int,
  missed: Int,
) -> Bool {
  require basin.waiting is none
  claim result

  var started = copy basin
  if_new: TrialError? = {
    started.start_trial(floor)
    none
  } catch error {
    error
  }

  if_saved: TrialError? = {
    _ = Basin.restore(basin.config, target, missed, :trial(floor), Basin.start_trial)
    none
  } catch error {
    if error is TrialError(reason) { reason } else { none }
  }

  if_saved == if_new
}

pub fn a_restart_in_a_wait_is_refused_as_its_two_parts_are(
  config: Config,
  target: Int,
  missed: Int,
  mode: Mode,
  wanted: Config,
) -> Bool {
  claim result

  expected = refusal_of(() => {
    var basin = Basin.restore(config, target, missed, mode, Basin.start_trial)
    basin.change_settings(wanted)
  })

  expected == refusal_of(() => {
    _ = Basin.restore(config, target, missed, mode, Basin.start_trial, wanted)
  })
}
