// Sets a basin's dissolved-oxygen target from its ammonia readings.
//
// Oxygen and ammonia are both in whole micrograms per litre, so 2 mg/L is 2_000.
//
// In this package, `config` is the settings in force, and `wanted` is those last asked for, which
// are the same unless a change waits. A function that may be given either calls them `settings`.

pub module

must not panic

import ./config
import ./pacing { demand, ramp, resting_point }
import ./seal { Seal }

// No other function can make or change a basin, even in this file, except by calling these. So each
// change is made by a method, and has to keep Basin's claims about every method.
claim never uses Seal.of except [
  Basin.new,
  Basin.restore,
  Basin.step,
  Basin.change_settings,
  Basin.start_trial,
  Basin.end_trial,
]

pub type Config = config.Config
pub type ConfigError = config.ConfigError

pub type Mode =
  | normal
  // Holds the trial's own floor.
  | trial(Int)
  // Still trial mode: the trial has been ended, but the target hasn't yet climbed to the floor.
  | ending_trial

pub type TrialError =
  | bad_trial_floor
  // Holds the lowest trial floor that would be accepted, or the configured floor if none would be.
  | too_deep(Int)
  | change_waiting

TrialError is Shown {
  fn text(self) -> Text {
    match self {
      :bad_trial_floor => "a trial's floor must be at least 0, and below the configured floor"
      :too_deep(lowest) =>
        "from below {lowest}, the target couldn't ramp to safe_default within fallback_steps"
      :change_waiting => "a trial can't start or change its floor while a change of settings waits"
    }
  }
}

// What Basin.restore can fail with, besides a ConfigError or a TrialError.
pub type RestoreError =
  // Holds the lowest target that would be accepted.
  | bad_trial_target(Int)
  | trial_not_started

RestoreError is Shown {
  fn text(self) -> Text {
    match self {
      :bad_trial_target(lowest) =>
        "in trial mode, the saved target must be from {lowest} to ceiling"
      :trial_not_started => "to bring back a trial, Basin.restore must be passed Basin.start_trial"
    }
  }
}

// The controller for one basin. A plant keeps one for each.
pub type Basin {
  // The settings that are in force, and any that will be once the target is in their range.
  pub readonly config: Config,
  pub readonly waiting: Config? = none,
  pub readonly target: Int,
  pub readonly mode: Mode = :normal,
  // How many readings in a row were missing or implausible. It stops at fallback_steps, which is
  // the waiting settings' if there are any. A change of settings can cut it or raise it.
  pub readonly missed: Int = 0,
  seal: Seal<(Config, Config?, Int, Mode, Int)>,
}
  claim @seal.state == (@config, @waiting, @target, @mode, @missed)
  claim @config.is_valid() and 0 <= @missed <= (@waiting else @config).fallback_steps
  claim 0 <= @target <= @config.ceiling
  claim if @mode is :normal { @config.floor <= @target }
  claim if @mode is :ending_trial { @target < @config.floor }
  claim if @mode is :trial(floor) { @config.allows_trial(floor) }
  // However long an outage goes on, there's still time to ramp to the safe default.
  claim if @waiting is none {
    @config.reaches_default(@target, @config.fallback_steps - max(@missed, @config.hold_steps))
  }
  // There would be again if the waiting change were canceled, and the count cut.
  claim @config.reaches_default(@target, @config.fallback_steps - @config.hold_steps)
  // A change only waits if it's acceptable, and can't take effect yet.
  claim if @waiting is some(wanted) {
    accepts_change(@config, wanted, @mode) and must_wait(@config, wanted, @target, @mode)
  }
  // No call can make the blowers jump.
  claim every method { (@target - old @target).abs() <= old @config.ramp_limit }
  // Only a step moves the target or counts a reading, so the limits hold for each period.
  claim every method except [step] { @target == old @target }
  // Nothing else adds to the count, except to skip a new hold in an outage that has fallen back.
  claim every method except [step] {
    @missed <= old @missed
      or ((old self).has_fallen_back() and @missed == (@waiting else @config).hold_steps)
  }
  // Only a change or a step alters the limits or the count.
  claim every method except [step, change_settings] {
    @config == old @config and @waiting == old @waiting and @missed == old @missed
  }
  // There's one way to start, deepen or resume a trial, so banning it is enough.
  claim every method except [start_trial] {
    @mode == old @mode or @mode is :normal or (@mode is :ending_trial and old @mode is :trial(_))
  }

// Code can't compare a seal, and it only repeats the other fields.
Basin is Equal {
  fn equals(self, other: Self) -> Bool {
    (@config, @waiting, @target, @mode, @missed)
      == (other.config, other.waiting, other.target, other.mode, other.missed)
  }
}

// The first step ramps from `target`, or from the safe default if that's left out. After a restart,
// pass the old basin's `target`, `missed` and `waiting`. Without `missed`, an outage that's under
// way gets a second hold, and falls back late. For a trial, use `restore`.
pub fn Basin.new(
  config: Config,
  target: Int? = none,
  missed: Int = 0,
  waiting: Config? = none,
) -> Basin fails ConfigError {
  spec start = target else config.safe_default
  spec wanted = waiting else config
  spec is_good_start = config.is_valid() and config.floor <= start <= config.ceiling and missed >= 0
  claim succeeds == (is_good_start and accepts_change(config, wanted, :normal))
  claim if succeeds {
    result.has_taken(config, wanted) and result.target == start and result.mode is :normal
  }

  claim if succeeds { result.keeps_count(missed) }
  claim if fails error {
    if not config.is_valid() {
      config.has_fault(error)
    } else if not config.floor <= start <= config.ceiling {
      error is :bad_starting_target
    } else if missed < 0 {
      error is :bad_starting_count
    } else if not wanted.is_valid() {
      wanted.has_fault(error)
    } else {
      error is :no_shared_value
    }
  }

  config.validate()
  first = target else config.safe_default
  check_target(config, first)
  check_count(missed)
  if waiting is some(wanted) { config.check_successor(wanted) }
  build_sealed_basin(config, waiting else config, first, :normal, missed)
}

// Brings back a basin in any mode, from its saved `target`, `missed`, `mode` and `waiting`. Pass
// `Basin.start_trial` for `start_trial`, since bringing back a trial counts as starting one.
//
// The caller has to name that function, so that a plant's ban on it covers this too. If it were
// named here, every plant would need to grant it, and one that bans it couldn't build.
pub fn Basin.restore(
  config: Config,
  target: Int,
  missed: Int,
  mode: Mode,
  start_trial: fn(edit Basin, Int) fails TrialError,
  waiting: Config? = none,
) -> Basin fails ConfigError | TrialError | RestoreError {
  claim if succeeds {
    result.has_taken(config, waiting else config)
      and result.target == target
      and result.keeps_count(missed)
  }

  claim if succeeds {
    result.mode
      == if mode is :ending_trial and target >= result.config.floor { :normal } else { mode }
  }

  // The first of these to find a fault gives the refusal.
  config.validate()
  if mode is :trial(floor) { check_trial_floor(config, floor) }
  if mode is :normal { check_target(config, target) } else { check_trial_target(config, target) }
  check_count(missed)
  if mode_at(config, target, mode) is not :normal {
    check_starts_trial(start_trial, config, min(floor_under(config, mode), target))
  }

  if waiting is some(wanted) { check_change(config, wanted, mode) }
  build_sealed_basin(config, waiting else config, target, mode, missed)
}

// The floor that's in force: a running trial's own, or else the configured one.
pub fn Basin.active_floor(self) -> Int { floor_under(@config, @mode) }

// Takes this period's ammonia reading, or none if there wasn't one, and returns the new target.
// Call it once in every period, since it counts steps and has no clock.
pub fn Basin.step(edit self, reading: Int?) -> Int {
  spec previous = old @target
  spec limit = old @config.ramp_limit
  spec wanted = old @waiting else old @config
  spec floor = if old @mode is :trial(trial_floor) { trial_floor } else { wanted.floor }
  spec count = min(old @missed + 1, wanted.fallback_steps)
  claim result == @target and @has_taken(old @config, wanted)
  claim (result - previous).abs() <= limit
  claim result >= min(floor, previous + limit)
  claim @mode
    == if old @mode is :ending_trial and result >= @config.floor { :normal } else { old @mode }
  claim if reading is some(ammonia) and wanted.min_plausible <= ammonia <= wanted.max_plausible {
    @missed == 0 and @has_ramped(previous, paced_aim(wanted, floor, ammonia, previous), limit)
  } else {
    (if @config == old @config { @missed == count } else { @keeps_count(count) })
      and if count <= wanted.hold_steps {
        @has_ramped(previous, min(max(previous, floor), wanted.ceiling), limit)
      } else {
        @has_ramped(previous, wanted.safe_default, limit)
      }
  }

  // For speed, these two paths are kept apart, the mode is only written if it changes, and a basin
  // is only built when a change takes effect. A shared path made steps up to a fifth slower.
  if @waiting is some(wanted) {
    // A waiting change already says where to aim, though not yet how fast.
    (aim, missed) = @aim_under(wanted, reading)
    @missed = missed
    @target = ramp(@target, aim, @config.ramp_limit)
    if is_trial_over(@config, @target, @mode) { @mode = :normal }
    @seal = Seal.of((@config, @waiting, @target, @mode, @missed))
    if not has_to_wait(@config, wanted, @target, @mode) {
      self = build_sealed_basin(@config, wanted, @target, @mode, @missed)
    }

    return @target
  }

  (aim, missed) = @aim_under(@config, reading)
  @missed = missed
  @target = ramp(@target, aim, @config.ramp_limit)
  if is_trial_over(@config, @target, @mode) { @mode = :normal }
  @seal = Seal.of((@config, @waiting, @target, @mode, @missed))
  @target
}

// Asks for new settings, in place of any that are waiting. They take effect once the target is in
// their range, and until then each step heads there at the old ramp limit. To cancel a waiting
// change, ask for the settings that are in force. To alter one setting and keep the rest of a
// waiting change, start from `basin.waiting else basin.config`.
pub fn Basin.change_settings(edit self, wanted: Config) fails ConfigError | TrialError {
  spec is_raised = old @waiting is none
    and old @missed == old @config.fallback_steps
    and old @missed < wanted.hold_steps
  claim succeeds == accepts_change(old @config, wanted, old @mode)
  claim if fails { identical(self, old self) }
  claim if succeeds {
    @has_taken(old @config, wanted)
      and if is_raised { @missed == wanted.hold_steps } else { @keeps_count(old @missed) }
  }

  claim @mode
    == if old @mode is :ending_trial and @target >= @config.floor { :normal } else { old @mode }

  check_change(@config, wanted, @mode)

  // The count stopped at fallback_steps, so a longer hold would take a long-dead probe for one that
  // has just failed.
  missed = if @has_fallen_back() { max(@missed, wanted.hold_steps) } else { @missed }
  self = build_sealed_basin(@config, wanted, @target, @mode, missed)
}

// Starts a low-oxygen trial, or changes the floor of one that's running. Until it's ended, targets
// run from `trial_floor` to the ceiling, so a `trial_floor` of 0 removes the floor altogether.
pub restricted fn Basin.start_trial(edit self, trial_floor: Int) fails TrialError {
  weakens "The basin's oxygen target may go below its configured floor."
  claim succeeds == (@config.allows_trial(trial_floor) and @waiting is none)
  claim (fails :change_waiting) == (@config.allows_trial(trial_floor) and @waiting is not none)
  claim (fails :bad_trial_floor) == (trial_floor < 0 or trial_floor >= @config.floor)

  // The floor that's offered is the lowest that's accepted, unless there's no room for any trial.
  claim if fails :too_deep(lowest) {
    (lowest == @config.floor or @config.allows_trial(lowest))
      and every lower in 0..lowest { not @config.allows_trial(lower) }
  }

  claim @mode == if succeeds { :trial(trial_floor) } else { old @mode }
  claim @config == old @config and @target == old @target and @missed == old @missed

  check_trial_floor(@config, trial_floor)
  if @waiting is not none { fail :change_waiting }
  @mode = :trial(trial_floor)
  @seal = Seal.of((@config, @waiting, @target, @mode, @missed))
}

// Ends the trial, if there is one. A target that's below the floor climbs back by the ramp limit in
// each step, whatever the readings, and the mode is `:ending_trial` until it's there.
pub fn Basin.end_trial(edit self) {
  claim @mode == if @target < @config.floor { :ending_trial } else { :normal }
  claim @config == old @config and @target == old @target and @missed == old @missed

  // This is what mode_at would give, but that makes the call a tenth slower for some callers.
  @mode = if @target < @config.floor { :ending_trial } else { :normal }
  @seal = Seal.of((@config, @waiting, @target, @mode, @missed))
}

fn Basin.has_fallen_back(self) -> Bool { @waiting is none and @missed == @config.fallback_steps }

// Where this reading sends the next step, and the count of missing readings after it.
fn Basin.aim_under(self, wanted: Config, reading: Int?) -> (Int, Int) {
  proved require wanted == (@waiting else @config)

  floor = floor_under(wanted, @mode)
  if wanted.plausible(reading) is some(ammonia) {
    return (resting_point(wanted, floor, ammonia, @target), 0)
  }

  // For speed, this is an `if` and not a `min`, which made a step in a long outage slower.
  missed = if @missed < wanted.fallback_steps { @missed + 1 } else { wanted.fallback_steps }

  // A dead probe mustn't keep the target below a floor that has come back, or hold up a change.
  if missed <= wanted.hold_steps { return (@target.clamp(floor, wanted.ceiling), missed) }
  (wanted.safe_default, missed)
}

// Builds and seals the basin that had `config` in force and has been asked for `wanted`, which may
// be the same. `wanted` waits if it has to and takes effect if not, and the mode and the count are
// made to suit.
fn build_sealed_basin(
  config: Config,
  wanted: Config,
  target: Int,
  mode: Mode,
  missed: Int,
) -> Basin {
  proved require config.is_valid() and accepts_change(config, wanted, mode) and missed >= 0
  proved require fits(config, target, mode)
    or (wanted != config and not must_wait(config, wanted, target, mode))
  claim result.keeps_count(missed)

  // For speed, each outcome builds its own basin. Choosing field by field makes a change slower.
  if has_to_wait(config, wanted, target, mode) {
    waiting: Config? = wanted
    next_mode = mode_at(config, target, mode)
    count = min(missed, wanted.fallback_steps)
    seal = Seal.of((config, waiting, target, next_mode, count))
    Basin { config, waiting, target, mode: next_mode, missed: count, seal }
  } else {
    waiting: Config? = none
    next_mode = mode_at(wanted, target, mode)
    count = wanted.carried_count(target, missed)
    seal = Seal.of((wanted, waiting, target, next_mode, count))
    Basin { config: wanted, waiting, target, mode: next_mode, missed: count, seal }
  }
}

// A change waits until the target is in its range. Asking for the settings in force is no change.
fn has_to_wait(config: Config, wanted: Config, target: Int, mode: Mode) -> Bool {
  is_in_range = floor_under(wanted, mode) <= target <= wanted.ceiling
  not is_in_range and wanted != config
}

// An ending trial is over once the target has reached the floor that's in force.
fn is_trial_over(config: Config, target: Int, mode: Mode) -> Bool {
  mode is :ending_trial and target >= config.floor
}

fn mode_at(config: Config, target: Int, mode: Mode) -> Mode {
  if is_trial_over(config, target, mode) { :normal } else { mode }
}

fn floor_under(settings: Config, mode: Mode) -> Int {
  if mode is :trial(floor) { floor } else { settings.floor }
}

fn check_change(config: Config, wanted: Config, mode: Mode) fails ConfigError | TrialError {
  config.check_successor(wanted)
  if mode is :trial(floor) { check_trial_floor(wanted, floor) }
}

fn check_trial_floor(settings: Config, trial_floor: Int) fails TrialError {
  proved require settings.is_valid()

  if not 0 <= trial_floor < settings.floor { fail :bad_trial_floor }
  lowest = settings.lowest_target()
  if trial_floor < lowest { fail :too_deep(lowest) }
}

fn check_target(config: Config, target: Int) fails ConfigError {
  if not config.floor <= target <= config.ceiling { fail :bad_starting_target }
}

fn check_trial_target(config: Config, target: Int) fails RestoreError {
  proved require config.is_valid()

  lowest = config.lowest_target()
  if not lowest <= target <= config.ceiling { fail :bad_trial_target(lowest) }
}

fn check_count(missed: Int) fails ConfigError {
  if missed < 0 { fail :bad_starting_count }
}

// Any function could have been passed to `restore`, so it has to show, on a basin that's then
// thrown away, that it can start a trial this deep.
fn check_starts_trial(start_trial: fn(edit Basin, Int) fails TrialError, config: Config, depth: Int)
    fails TrialError | RestoreError {
  proved require config.is_valid()

  var scratch = build_sealed_basin(config, config, config.safe_default, :normal, 0)
  start_trial(edit scratch, depth)
  if scratch.config != config or scratch.mode != :trial(depth) {
    fail RestoreError.trial_not_started
  }
}

// Whether a basin may be built from this target and mode while these settings are in force.
spec fn fits(config: Config, target: Int, mode: Mode) -> Bool {
  is_good_floor = if mode is :trial(floor) { config.allows_trial(floor) } else { true }
  is_good_floor
    and (config.floor <= target <= config.ceiling
      or (mode is not :normal and config.allows_trial(target)))
}

spec fn accepts_change(config: Config, wanted: Config, mode: Mode) -> Bool {
  wanted.is_valid()
    and config.shares_a_value(wanted)
    and if mode is :trial(floor) { wanted.allows_trial(floor) } else { true }
}

// Whether `wanted` is a real change, and the target is outside its range.
spec fn must_wait(config: Config, wanted: Config, target: Int, mode: Mode) -> Bool {
  is_below = if mode is :trial(floor) { target < floor } else { target < wanted.floor }
  wanted != config and (is_below or target > wanted.ceiling)
}

// Whether `wanted` is waiting behind `config` if it has to, and is in force otherwise.
spec fn Basin.has_taken(self, config: Config, wanted: Config) -> Bool {
  if must_wait(config, wanted, @target, @mode) {
    @config == config and @waiting == wanted
  } else {
    @config == wanted and @waiting is none
  }
}

// Whether the count is `missed`, or as much of it as leaves time to ramp to the safe default. While
// a change waits, it's only cut to the new fallback_steps.
spec fn Basin.keeps_count(self, missed: Int) -> Bool {
  if @waiting is some(wanted) { return @missed == min(missed, wanted.fallback_steps) }
  @missed == missed
    or (@missed < missed
      and not @config.reaches_default(@target, @config.fallback_steps - @missed - 1))
}

// Where a plausible reading sends `target`: nowhere if it's within the deadband of the line, and
// otherwise one deadband short of it, but always at least to the edge of the range.
spec fn paced_aim(wanted: Config, floor: Int, ammonia: Int, target: Int) -> Int {
  line = demand(wanted, floor, ammonia)
  if ammonia <= wanted.low_ammonia or ammonia >= wanted.high_ammonia { return line }
  short = if (target - line).abs() <= wanted.deadband {
    target
  } else if target < line {
    line - wanted.deadband
  } else {
    line + wanted.deadband
  }

  max(floor, min(short, wanted.ceiling))
}

// Whether the target is as near to `aim` as one step from `previous` could bring it.
spec fn Basin.has_ramped(self, previous: Int, aim: Int, limit: Int) -> Bool {
  @target == max(previous - limit, min(aim, previous + limit))
}
