// A restart under the same settings loses nothing.

part of proved

pub fn a_restart_outside_a_trial_loses_nothing(basin: Basin) -> Basin fails ConfigError {
  require basin.mode is :normal
  claim succeeds and identical(result, basin)

  Basin.new(basin.config, basin.target, basin.missed, basin.waiting)
}

pub fn a_restart_in_any_mode_loses_nothing(basin: Basin) -> Basin
    fails ConfigError | TrialError | RestoreError {
  claim succeeds and identical(result, basin)

  Basin.restore(
    basin.config, basin.target, basin.missed, basin.mode, Basin.start_trial, basin.waiting,
  )
}
