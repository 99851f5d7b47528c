// Sets a basin's dissolved-oxygen target from its ammonia readings.
//
// Oxygen and ammonia are both in whole micrograms per litre, so 2 mg/L is 2_000.

pub module

must not panic

import ./config
import ./pacing { demand, ramp }

pub type Config = config.Config
pub type ConfigError = config.ConfigError

// The controller for one basin. A plant keeps one for each.
pub type Basin { pub readonly config: Config, pub readonly target: Int }
  claim @config.is_valid()
  claim @config.floor <= @target <= @config.ceiling

// The first step ramps from `target`, or from the safe default if that's left out. After a restart
// or a change of settings, pass the target that the blowers are working to.
pub fn Basin.new(config: Config, target: Int? = none) -> Basin fails ConfigError {
  spec start = target else config.safe_default
  claim succeeds == (config.is_valid() and config.floor <= start <= config.ceiling)
  claim if succeeds { result.config == config and result.target == start }

  config.validate()
  first = target else config.safe_default
  if not config.floor <= first <= config.ceiling { fail :bad_starting_target }
  Basin { config, target: first }
}

// Takes this period's ammonia reading, and returns the new target.
pub fn Basin.step(edit self, ammonia: Int) -> Int {
  claim result == @target and @config == old @config
  claim (result - old @target).abs() <= @config.ramp_limit
  claim @has_ramped(old @target, demand(@config, @config.floor, ammonia))

  @target = ramp(@target, demand(@config, @config.floor, ammonia), @config.ramp_limit)
  @target
}

// Whether the target is as near to `aim` as one step from `previous` could bring it.
spec fn Basin.has_ramped(self, previous: Int, aim: Int) -> Bool {
  @target == max(previous - @config.ramp_limit, min(aim, previous + @config.ramp_limit))
}
