// An ended trial returns to the floor, and a restart can't get round a ban on trials.

part of proved

pub fn an_ended_trial_returns_to_the_floor(edit basin: Basin, readings: [Int?]) {
  spec first = old basin.config
  claim if old basin.target + readings.size * first.ramp_limit >= first.floor {
    basin.mode is :normal and basin.target >= basin.config.floor
  }

  basin.end_trial()
  for at, reading in readings {
    invariant basin.mode is :normal
      or (basin.mode is :ending_trial
        and basin.config == first
        and basin.target >= old basin.target + at * first.ramp_limit)

    _ = basin.step(reading)
  }
}

// Any function that's passed to `restore` can only fail or leave some basin, so this one stands for
// them all, and the package's other claims are proved for it too. In a plant that bans trials, the
// basin that it leaves can't be in one.
pub fn a_restart_cant_get_round_a_ban(
  config: Config,
  target: Int,
  missed: Int,
  mode: Mode,
  waiting: Config?,
  failure: TrialError?,
  left: Basin,
) -> Basin fails ConfigError | TrialError | RestoreError {
  claim if succeeds and left.mode is :normal {
    result.mode is :normal and result.target >= result.config.floor
  }

  // Nor can it go deeper than a trial that was really started, under these settings.
  claim if succeeds and result.mode is not :normal {
    left.config == config
      and left.mode is :trial(floor)
      and floor <= min(result.target, result.active_floor())
  }

  Basin.restore(config, target, missed, mode, (basin, _) => {
    if failure is some(error) { fail error }
    basin = left
  }, waiting)
}
