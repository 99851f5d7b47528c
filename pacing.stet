// The arithmetic of a step: the oxygen that a reading calls for, and the ramp that leads there.

import ./config { Config }

// Whether `oxygen` is the demand for this much ammonia: flat at each end, and between them the
// least whole number that isn't below the straight line.
pub spec fn is_demand(settings: Config, floor: Int, ammonia: Int, oxygen: Int) -> Bool {
  if ammonia <= settings.low_ammonia { return oxygen == floor }
  if ammonia >= settings.high_ammonia { return oxygen == settings.ceiling }
  span = settings.high_ammonia - settings.low_ammonia
  line = (settings.ceiling - floor) * (ammonia - settings.low_ammonia)
  (oxygen - floor - 1) * span < line <= (oxygen - floor) * span
}

// The oxygen that a reading calls for. It's rounded up, to err on the side of more air.
pub fn demand(settings: Config, floor: Int, ammonia: Int) -> Int {
  proved require settings.is_valid() and 0 <= floor <= settings.ceiling
  claim floor <= result <= settings.ceiling
  claim is_demand(settings, floor, ammonia, result)

  if ammonia <= settings.low_ammonia { return floor }
  if ammonia >= settings.high_ammonia { return settings.ceiling }

  // For speed, the span is unsigned, which spares the division its tests of the divisor's sign.
  span = u64(settings.high_ammonia - settings.low_ammonia)
  line = i128(settings.ceiling - floor) * i128(ammonia - settings.low_ammonia)
  floor + Int((line + i128(span - 1)) / i128(span))
}

// Where a lasting reading leaves `target`: as near to where it is as the deadband allows.
pub fn resting_point(settings: Config, floor: Int, ammonia: Int, target: Int) -> Int {
  proved require settings.is_valid() and 0 <= floor <= settings.ceiling

  line = demand(settings, floor, ammonia)

  // The test for a deadband of 0 changes no answer. It's for speed, to skip the arithmetic below.
  if settings.deadband == 0 or not settings.low_ammonia < ammonia < settings.high_ammonia {
    return line
  }

  // Resting outside the range would keep an ended trial going, or hold up a change, for ever.
  ramp(line, target.clamp(floor, settings.ceiling), settings.deadband)
}

// Moves from `target` towards `aim`, by no more than `limit`.
pub fn ramp(target: Int, aim: Int, limit: Int) -> Int {
  proved require target >= 0 and aim >= 0 and limit >= 0

  if aim >= target { target + min(aim - target, limit) } else { target - min(target - aim, limit) }
}

pub proof fn demand_never_falls(settings: Config, floor: Int, less: Int, more: Int) {
  require settings.is_valid() and 0 <= floor <= settings.ceiling and less <= more
  claim demand(settings, floor, less) <= demand(settings, floor, more)
}
