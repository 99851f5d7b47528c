// A waiting change takes effect in the fewest steps.

part of proved

spec fn distance_to_range(basin: Basin) -> Int {
  max(wanted_floor(basin) - basin.target, basin.target - wanted_by(basin).ceiling)
}

// No readings can hold a change up, or bring it in early.
pub fn a_change_takes_the_fewest_steps(edit basin: Basin, readings: [Int?]) {
  require basin.waiting is not none
  spec first = old basin.config
  spec wanted = wanted_by(old basin)
  spec distance = distance_to_range(old basin)
  claim if readings.size * first.ramp_limit >= distance {
    basin.config == wanted and basin.waiting is none
  } else {
    basin.config == first and basin.waiting == wanted
  }

  for at, reading in readings {
    invariant if at * first.ramp_limit >= distance {
      basin.config == wanted and basin.waiting is none
    } else {
      basin.config == first
        and basin.waiting == wanted
        and distance_to_range(basin) == distance - at * first.ramp_limit
    }

    _ = basin.step(reading)
  }
}
