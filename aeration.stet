// Sets a basin's dissolved-oxygen target from its ammonia readings.
//
// Oxygen and ammonia are both in whole micrograms per litre, so 2 mg/L is 2_000.

pub module

must not panic

import ./config
import ./pacing { demand, ramp }

pub type Config = config.Config
pub type ConfigError = config.ConfigError

// The controller for one basin. A plant keeps one for each.
pub type Basin {
  pub readonly config: Config,
  pub readonly target: Int,
  // How many readings in a row were missing or implausible. It stops at fallback_steps.
  pub readonly missed: Int = 0,
}
  claim @config.is_valid() and 0 <= @missed <= @config.fallback_steps
  claim @config.floor <= @target <= @config.ceiling
  // However long an outage goes on, there's still time to ramp to the safe default.
  claim @config.reaches_default(@target, @config.fallback_steps - max(@missed, @config.hold_steps))

// The first step ramps from `target`, or from the safe default if that's left out. After a restart
// or a change of settings, pass the target that the blowers are working to.
pub fn Basin.new(config: Config, target: Int? = none) -> Basin fails ConfigError {
  spec start = target else config.safe_default
  claim succeeds == (config.is_valid() and config.floor <= start <= config.ceiling)
  claim if succeeds {
    result.config == config and result.target == start and result.missed == 0
  }

  config.validate()
  first = target else config.safe_default
  if not config.floor <= first <= config.ceiling { fail :bad_starting_target }
  Basin { config, target: first }
}

// Takes this period's ammonia reading, or none if there wasn't one, and returns the new target.
// Call it once in every period, since it counts steps and has no clock.
pub fn Basin.step(edit self, reading: Int?) -> Int {
  spec previous = old @target
  claim result == @target and @config == old @config
  claim (result - previous).abs() <= @config.ramp_limit
  claim if reading is some(ammonia) and @config.min_plausible <= ammonia <= @config.max_plausible {
    @missed == 0 and @has_ramped(previous, demand(@config, @config.floor, ammonia))
  } else {
    @missed == min(old @missed + 1, @config.fallback_steps)
      and @has_ramped(
        previous,
        if @missed <= @config.hold_steps { previous } else { @config.safe_default },
      )
  }

  ammonia = @config.plausible(reading)
  if ammonia is not none { @missed = 0 } else if @missed < @config.fallback_steps { @missed += 1 }

  aim = match ammonia {
    some(level) => demand(@config, @config.floor, level)
    none if @missed <= @config.hold_steps => @target
    none => @config.safe_default
  }

  @target = ramp(@target, aim, @config.ramp_limit)
  @target
}

// Whether the target is as near to `aim` as one step from `previous` could bring it.
spec fn Basin.has_ramped(self, previous: Int, aim: Int) -> Bool {
  @target == max(previous - @config.ramp_limit, min(aim, previous + @config.ramp_limit))
}
