// More ammonia never gets less oxygen, and a heavy load gets the ceiling.

part of proved

pub fn more_ammonia_never_gets_less_oxygen(basin: Basin, less: Int, more: Int) -> Bool {
  require wanted_by(basin).min_plausible <= less <= more <= wanted_by(basin).max_plausible
  claim result

  var cleaner = copy basin, dirtier = copy basin
  proof demand_never_falls(wanted_by(basin), wanted_floor(basin), less, more)
  cleaner.step(less) <= dirtier.step(more)
}

// Each pair is a reading for the cleaner basin, and one that's no lower for the dirtier.
pub fn a_heavier_load_never_falls_behind(basin: Basin, loads: [(Int, Int)]) -> Bool {
  require every load in loads {
    wanted_by(basin).min_plausible <= load.0 <= load.1 <= wanted_by(basin).max_plausible
  }

  claim result

  var cleaner = copy basin, dirtier = copy basin
  for (less, more) in loads {
    invariant wanted_by(cleaner) == wanted_by(basin) and wanted_by(dirtier) == wanted_by(basin)
    invariant cleaner.config == dirtier.config and wanted_floor(cleaner) == wanted_floor(dirtier)
    invariant cleaner.target <= dirtier.target
    invariant if cleaner.waiting is not none { cleaner.target == dirtier.target }

    proof demand_never_falls(wanted_by(basin), wanted_floor(cleaner), less, more)
    if cleaner.step(less) > dirtier.step(more) { return false }
  }

  true
}

// No trial, and nothing that went before, can keep a heavily loaded basin short of air, as long as
// its readings are plausible.
pub fn a_peak_load_reaches_the_ceiling(edit basin: Basin, readings: [Int]) {
  require basin.waiting is none
  require every ammonia in readings {
    ammonia >= basin.config.high_ammonia and not is_unusable(basin.config, ammonia)
  }

  claim basin.target
    == min(basin.config.ceiling, old basin.target + readings.size * basin.config.ramp_limit)

  for ammonia in readings { _ = basin.step(ammonia) }
}

// No accepted settings put the ceiling out of reach, so a_peak_load_reaches_the_ceiling is never an
// empty rule.
pub fn the_top_of_the_scale_calls_for_the_ceiling(edit basin: Basin) {
  spec limit = old basin.config.ramp_limit
  claim basin.missed == 0
  claim basin.target
    == max(old basin.target - limit, min(wanted_by(basin).ceiling, old basin.target + limit))

  _ = basin.step(wanted_by(basin).max_plausible)
}
