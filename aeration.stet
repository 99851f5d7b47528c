// Sets a basin's dissolved-oxygen target from its ammonia readings.
//
// Oxygen and ammonia are both in whole micrograms per litre, so 2 mg/L is 2_000.

pub module

must not panic

import ./config
import ./pacing { demand, ramp }
import ./seal { Seal }

// No other function can make or change a basin, even in this file, except by calling these. So each
// change is made by a method, and has to keep Basin's claims about every method.
claim never uses Seal.of except [Basin.new, Basin.step, Basin.start_trial, Basin.end_trial]

pub type Config = config.Config
pub type ConfigError = config.ConfigError

pub type Mode =
  | normal
  // Holds the trial's own floor.
  | trial(Int)
  // Still trial mode: the trial has been ended, but the target hasn't yet climbed to the floor.
  | ending_trial

pub type TrialError =
  | bad_trial_floor
  // Holds the lowest trial floor that would be accepted, or the configured floor if none would be.
  | too_deep(Int)

TrialError is Shown {
  fn text(self) -> Text {
    match self {
      :bad_trial_floor => "a trial's floor must be at least 0, and below the configured floor"
      :too_deep(lowest) =>
        "from below {lowest}, the target couldn't ramp to safe_default within fallback_steps"
    }
  }
}

// The controller for one basin. A plant keeps one for each.
pub type Basin {
  pub readonly config: Config,
  pub readonly target: Int,
  pub readonly mode: Mode = :normal,
  // How many readings in a row were missing or implausible. It stops at fallback_steps.
  pub readonly missed: Int = 0,
  seal: Seal<(Config, Int, Mode, Int)>,
}
  claim @seal.state == (@config, @target, @mode, @missed)
  claim @config.is_valid() and 0 <= @missed <= @config.fallback_steps
  claim 0 <= @target <= @config.ceiling
  claim if @mode is :normal { @config.floor <= @target }
  claim if @mode is :ending_trial { @target < @config.floor }
  claim if @mode is :trial(floor) { @config.allows_trial(floor) }
  // However long an outage goes on, there's still time to ramp to the safe default.
  claim @config.reaches_default(@target, @config.fallback_steps - max(@missed, @config.hold_steps))
  // No call can make the blowers jump, or change the limits that they're held to.
  claim every method {
    @config == old @config and (@target - old @target).abs() <= @config.ramp_limit
  }
  // Only a step moves the target or counts a reading, so the limits hold for each period.
  claim every method except [step] { @target == old @target and @missed == old @missed }
  // There's one way to start, deepen or resume a trial, so banning it is enough.
  claim every method except [start_trial] {
    @mode == old @mode or @mode is :normal or (@mode is :ending_trial and old @mode is :trial(_))
  }

// Code can't compare a seal, and it only repeats the other fields.
Basin is Equal {
  fn equals(self, other: Self) -> Bool {
    (@config, @target, @mode, @missed) == (other.config, other.target, other.mode, other.missed)
  }
}

// The first step ramps from `target`, or from the safe default if that's left out. After a restart
// or a change of settings, pass the old basin's `target` and `missed`. Without `missed`, an outage
// that's under way gets a second hold, and falls back late.
pub fn Basin.new(config: Config, target: Int? = none, missed: Int = 0) -> Basin fails ConfigError {
  spec start = target else config.safe_default
  claim succeeds == (config.is_valid() and config.floor <= start <= config.ceiling and missed >= 0)
  claim if succeeds {
    result.config == config and result.target == start and result.mode is :normal
  }

  // The count is kept, or as much of it as leaves the ramp time to reach the safe default.
  claim if succeeds {
    result.missed == missed
      or (result.missed < missed
        and not config.reaches_default(start, config.fallback_steps - result.missed - 1))
  }

  claim if fails error {
    if not config.is_valid() {
      config.has_fault(error)
    } else if config.floor <= start <= config.ceiling {
      error is :bad_starting_count
    } else {
      error is :bad_starting_target
    }
  }

  config.validate()
  first = target else config.safe_default
  if not config.floor <= first <= config.ceiling { fail :bad_starting_target }
  if missed < 0 { fail :bad_starting_count }

  // New settings may leave the ramp too few steps. The hold is then over, and it starts at once.
  ramp_steps = (first - config.safe_default).abs().ceil_div(config.ramp_limit)
  count = min(missed, config.fallback_steps - ramp_steps)
  Basin { config, target: first, missed: count, seal: Seal.of((config, first, Mode.normal, count)) }
}

// The floor that steps work to: a running trial's own, or else the configured one.
pub fn Basin.active_floor(self) -> Int {
  if @mode is :trial(floor) { floor } else { @config.floor }
}

// Takes this period's ammonia reading, or none if there wasn't one, and returns the new target.
// Call it once in every period, since it counts steps and has no clock.
pub fn Basin.step(edit self, reading: Int?) -> Int {
  spec previous = old @target
  spec floor = if old @mode is :trial(trial_floor) { trial_floor } else { old @config.floor }
  claim result == @target and @config == old @config
  claim (result - previous).abs() <= @config.ramp_limit
  claim result >= min(floor, previous + @config.ramp_limit)
  claim @mode == if old @mode is :ending_trial and result >= floor { :normal } else { old @mode }
  claim if reading is some(ammonia) and @config.min_plausible <= ammonia <= @config.max_plausible {
    @missed == 0 and @has_ramped(previous, demand(@config, floor, ammonia))
  } else {
    @missed == min(old @missed + 1, @config.fallback_steps)
      and if @missed <= @config.hold_steps {
        @has_ramped(previous, max(previous, floor))
      } else {
        @has_ramped(previous, @config.safe_default)
      }
  }

  ammonia = @config.plausible(reading)
  missed = if ammonia is none { min(@missed, @config.fallback_steps - 1) + 1 } else { 0 }
  aim = match ammonia {
    some(level) => demand(@config, @active_floor(), level)
    // A dead probe mustn't keep the target below a floor that has come back.
    none if missed <= @config.hold_steps => max(@target, @active_floor())
    none => @config.safe_default
  }

  @missed = missed
  @target = ramp(@target, aim, @config.ramp_limit)
  if @mode is :ending_trial and @target >= @config.floor { @mode = :normal }
  @seal = Seal.of((@config, @target, @mode, @missed))
  @target
}

// Starts a low-oxygen trial, or changes the floor of one that's running. Until it's ended, targets
// run from `trial_floor` to the ceiling, so a `trial_floor` of 0 removes the floor altogether.
pub restricted fn Basin.start_trial(edit self, trial_floor: Int) fails TrialError {
  weakens "The basin's oxygen target may go below its configured floor."
  claim succeeds == @config.allows_trial(trial_floor)
  claim (fails :bad_trial_floor) == (trial_floor < 0 or trial_floor >= @config.floor)

  // The floor that's offered is the lowest that's accepted, unless there's no room for any trial.
  claim if fails :too_deep(lowest) {
    (lowest == @config.floor or @config.allows_trial(lowest))
      and every lower in 0..lowest { not @config.allows_trial(lower) }
  }

  claim @mode == if succeeds { :trial(trial_floor) } else { old @mode }
  claim @config == old @config and @target == old @target and @missed == old @missed

  if not 0 <= trial_floor < @config.floor { fail :bad_trial_floor }

  // An outage in a trial has to reach the safe default on time too.
  reach = i128(@config.fallback_steps - @config.hold_steps) * i128(@config.ramp_limit)
  lowest = i128(@config.safe_default) - reach
  if trial_floor < lowest { fail :too_deep(Int(lowest)) }
  @mode = :trial(trial_floor)
  @seal = Seal.of((@config, @target, @mode, @missed))
}

// Ends the trial, if there is one. A target that's below the floor climbs back by the ramp limit in
// each step, whatever the readings, and the mode is `:ending_trial` until it's there.
pub fn Basin.end_trial(edit self) {
  claim @mode == if @target < @config.floor { :ending_trial } else { :normal }
  claim @config == old @config and @target == old @target and @missed == old @missed

  @mode = if @target < @config.floor { :ending_trial } else { :normal }
  @seal = Seal.of((@config, @target, @mode, @missed))
}

// Whether the target is as near to `aim` as one step from `previous` could bring it.
spec fn Basin.has_ramped(self, previous: Int, aim: Int) -> Bool {
  @target == max(previous - @config.ramp_limit, min(aim, previous + @config.ramp_limit))
}
