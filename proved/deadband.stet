// A deadband only shortens a step, ignores noise, and lets the target settle near the line.

part of proved

fn line_at(basin: Basin, ammonia: Int) -> Int {
  demand(wanted_by(basin), wanted_floor(basin), ammonia)
}

// Whether the target is in its range, and as near to the line as this reading asks.
fn is_settled(basin: Basin, ammonia: Int) -> Bool {
  wanted = wanted_by(basin)
  allowed = if wanted.low_ammonia < ammonia < wanted.high_ammonia { wanted.deadband } else { 0 }
  wanted_floor(basin) <= basin.target <= wanted.ceiling
    and (basin.target - line_at(basin, ammonia)).abs() <= allowed
}

pub fn without_a_deadband_a_step_heads_for_the_line(edit basin: Basin, ammonia: Int) {
  require wanted_by(basin).deadband == 0 and not is_unusable(wanted_by(basin), ammonia)
  spec limit = old basin.config.ramp_limit
  spec line = line_at(old basin, ammonia)
  claim basin.target == max(old basin.target - limit, min(line, old basin.target + limit))

  _ = basin.step(ammonia)
}

// This compares the step with that of the same basin, restarted with no deadband.
pub fn a_deadband_only_shortens_a_step(basin: Basin, ammonia: Int) -> Bool
    fails ConfigError | TrialError | RestoreError {
  require not is_unusable(wanted_by(basin), ammonia)
  claim succeeds and result

  var banded = copy basin
  var plain = Basin.restore(
    Config { ..basin.config, deadband: 0 },
    basin.target,
    basin.missed,
    basin.mode,
    Basin.start_trial,
    Config { ..wanted_by(basin), deadband: 0 },
  )

  full_step = plain.step(ammonia)
  min(basin.target, full_step) <= banded.step(ammonia) <= max(basin.target, full_step)
}

// This returns the target after `steps` of the same reading, and then gives `more` of it. A waiting
// change may bring in another ramp limit on the way, so the steps are counted at the slower.
pub fn a_lasting_reading_settles_near_the_line(
  edit basin: Basin,
  ammonia: Int,
  steps: Size,
  more: Size,
) -> Int {
  require not is_unusable(wanted_by(basin), ammonia)
  spec wanted = wanted_by(old basin)
  spec line = line_at(old basin, ammonia)
  spec distance = (old basin.target - line).abs()
  spec limit = min(old basin.config.ramp_limit, wanted.ramp_limit)
  claim if steps * limit >= distance {
    (result - line).abs() <= wanted.deadband
      and wanted_floor(basin) <= result <= wanted.ceiling
      and basin.target == result
  }

  for at in 0..steps {
    invariant wanted_by(basin) == wanted and wanted_floor(basin) == wanted_floor(old basin)
    invariant basin.config.ramp_limit >= limit
    invariant is_settled(basin, ammonia) or (basin.target - line).abs() <= distance - at * limit

    _ = basin.step(ammonia)
  }

  reached = basin.target
  for _ in 0..more {
    invariant wanted_by(basin) == wanted and wanted_floor(basin) == wanted_floor(old basin)
    invariant if steps * limit >= distance {
      is_settled(basin, ammonia) and basin.target == reached
    }

    _ = basin.step(ammonia)
  }

  reached
}

// What the deadband is for: no run of readings that call for about the target makes it hunt.
pub fn noise_never_moves_the_target(edit basin: Basin, readings: [Int]) {
  require every ammonia in readings {
    not is_unusable(wanted_by(basin), ammonia) and is_settled(basin, ammonia)
  }

  claim basin.target == old basin.target

  for ammonia in readings {
    invariant wanted_by(basin) == wanted_by(old basin)
      and wanted_floor(basin) == wanted_floor(old basin)
    invariant basin.target == old basin.target

    _ = basin.step(ammonia)
  }
}
