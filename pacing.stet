// The arithmetic of a step: the oxygen that a reading calls for, and the ramp that leads there.

import ./config { Config }

// Whether `oxygen` is the demand for this much ammonia: flat at each end, and between them the
// least whole number that isn't below the straight line.
pub spec fn is_demand(config: Config, floor: Int, ammonia: Int, oxygen: Int) -> Bool {
  if ammonia <= config.low_ammonia { return oxygen == floor }
  if ammonia >= config.high_ammonia { return oxygen == config.ceiling }
  span = config.high_ammonia - config.low_ammonia
  line = (config.ceiling - floor) * (ammonia - config.low_ammonia)
  (oxygen - floor - 1) * span < line <= (oxygen - floor) * span
}

// The oxygen that a reading calls for. It's rounded up, to err on the side of more air.
pub fn demand(config: Config, floor: Int, ammonia: Int) -> Int {
  proved require config.is_valid() and 0 <= floor <= config.ceiling
  claim floor <= result <= config.ceiling
  claim is_demand(config, floor, ammonia, result)

  if ammonia <= config.low_ammonia { return floor }
  if ammonia >= config.high_ammonia { return config.ceiling }
  span = i128(config.high_ammonia - config.low_ammonia)
  line = i128(config.ceiling - floor) * i128(ammonia - config.low_ammonia)
  floor + Int((line + span - 1) / span)
}

// Where a lasting reading leaves `target`: as near to where it is as the deadband allows.
pub fn resting_point(config: Config, floor: Int, ammonia: Int, target: Int) -> Int {
  proved require config.is_valid() and 0 <= floor <= config.ceiling

  line = demand(config, floor, ammonia)
  if config.deadband == 0 or not config.low_ammonia < ammonia < config.high_ammonia { return line }

  // Resting outside the range would keep an ended trial going, or hold up a change, for ever.
  ramp(line, target.clamp(floor, config.ceiling), config.deadband)
}

// Moves from `target` towards `aim`, by no more than `limit`.
pub fn ramp(target: Int, aim: Int, limit: Int) -> Int {
  proved require target >= 0 and aim >= 0 and limit >= 0

  if aim >= target { target + min(aim - target, limit) } else { target - min(target - aim, limit) }
}

pub proof fn demand_never_falls(config: Config, floor: Int, less: Int, more: Int) {
  require config.is_valid() and 0 <= floor <= config.ceiling and less <= more
  claim demand(config, floor, less) <= demand(config, floor, more)
}
