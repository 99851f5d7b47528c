// A basin's settings, and the test of whether they can all be honoured at once.

// Concentrations are in micrograms per litre.
pub data Config {
  // The lowest oxygen target outside a trial, and the highest in any mode.
  floor: Int,
  ceiling: Int,
  // The most that one step may change the target.
  ramp_limit: Int,
  // The target rises in a straight line from the floor at low_ammonia to the ceiling at
  // high_ammonia.
  low_ammonia: Int,
  high_ammonia: Int,
  // A reading outside this range counts as missing. The range has to reach high_ammonia.
  min_plausible: Int = 0,
  max_plausible: Int,
  // The target is held for hold_steps missing readings in a row. It then ramps to safe_default,
  // and is there by missing reading number fallback_steps.
  safe_default: Int,
  hold_steps: Int,
  fallback_steps: Int,
  // How far from the line the target may rest, on either side, so that noise doesn't move it. A
  // reading at or beyond either end of the line ignores this.
  deadband: Int = 0,
}

pub type ConfigError =
  | bad_oxygen_range
  | bad_ramp_limit
  | bad_ammonia_range
  | bad_plausible_range
  | bad_safe_default
  | bad_step_counts
  | bad_starting_target
  | bad_starting_count
  // Holds the number of steps that the ramp needs after the hold.
  | fallback_too_soon(Int)
  | scale_too_short
  | no_shared_value
  | bad_deadband

ConfigError is Shown {
  fn text(self) -> Text {
    match self {
      :bad_oxygen_range => "floor must be from 0 to ceiling"
      :bad_ramp_limit => "ramp_limit must be above 0"
      :bad_ammonia_range => "low_ammonia must be at least 0, and below high_ammonia"
      :bad_plausible_range => "min_plausible can't be above max_plausible"
      :bad_safe_default => "safe_default must be from floor to ceiling"
      :bad_step_counts => "hold_steps must be at least 0, and below fallback_steps"
      :bad_starting_target => "the starting target must be from floor to ceiling"
      :bad_starting_count => "the starting count of missing readings must be at least 0"
      :fallback_too_soon(steps) =>
        "fallback_steps must be at least {steps} more than hold_steps, to ramp to safe_default"
      :scale_too_short => "max_plausible can't be below high_ammonia"
      :no_shared_value =>
        "the old and new spans from floor to ceiling share no value, so widen the span first"
      :bad_deadband => "deadband must be at least 0"
    }
  }
}

// Whether the ramp can take a target to the safe default in this many steps.
pub spec fn Config.reaches_default(self, target: Int, steps: Int) -> Bool {
  (target - @safe_default).abs() <= steps * @ramp_limit
}

pub spec fn Config.is_valid(self) -> Bool {
  0 <= @floor <= @safe_default <= @ceiling
    and @ramp_limit > 0
    and 0 <= @low_ammonia < @high_ammonia <= @max_plausible
    and @min_plausible <= @max_plausible
    and 0 <= @hold_steps < @fallback_steps
    and @deadband >= 0
    and @reaches_default(@floor, @fallback_steps - @hold_steps)
    and @reaches_default(@ceiling, @fallback_steps - @hold_steps)
}

pub spec fn Config.allows_trial(self, trial_floor: Int) -> Bool {
  0 <= trial_floor < @floor and @reaches_default(trial_floor, @fallback_steps - @hold_steps)
}

// Whether some target is between the floor and the ceiling of both.
pub spec fn Config.shares_a_value(self, other: Config) -> Bool {
  max(@floor, other.floor) <= min(@ceiling, other.ceiling)
}

// Whether the error is true of these settings, so that it sends the user to one that's really
// wrong.
pub spec fn Config.has_fault(self, error: ConfigError) -> Bool {
  match error {
    :bad_oxygen_range => @floor < 0 or @floor > @ceiling
    :bad_ramp_limit => @ramp_limit <= 0
    :bad_ammonia_range => @low_ammonia < 0 or @low_ammonia >= @high_ammonia
    :bad_plausible_range => @min_plausible > @max_plausible
    :bad_safe_default => @safe_default < @floor or @safe_default > @ceiling
    :bad_step_counts => @hold_steps < 0 or @hold_steps >= @fallback_steps
    :bad_starting_target | :bad_starting_count | :no_shared_value => false
    // The number is the fewest steps that would do, and the settings give fewer.
    :fallback_too_soon(steps) => @reaches_default(@floor, steps)
      and @reaches_default(@ceiling, steps)
      and not (@reaches_default(@floor, steps - 1) and @reaches_default(@ceiling, steps - 1))
      and @fallback_steps - @hold_steps < steps
    :scale_too_short => @max_plausible < @high_ammonia
    :bad_deadband => @deadband < 0
  }
}

pub fn Config.validate(self) fails ConfigError {
  claim succeeds == @is_valid()
  claim if fails error { @has_fault(error) }

  if not 0 <= @floor <= @ceiling { fail :bad_oxygen_range }
  if @ramp_limit <= 0 { fail :bad_ramp_limit }
  if not 0 <= @low_ammonia < @high_ammonia { fail :bad_ammonia_range }
  if @min_plausible > @max_plausible { fail :bad_plausible_range }
  if not @floor <= @safe_default <= @ceiling { fail :bad_safe_default }
  if not 0 <= @hold_steps < @fallback_steps { fail :bad_step_counts }

  // Otherwise an outage would have to break either the ramp limit or the deadline.
  steps = max(@safe_default - @floor, @ceiling - @safe_default).ceil_div(@ramp_limit)
  if steps > @fallback_steps - @hold_steps { fail :fallback_too_soon(steps) }

  if @deadband < 0 { fail :bad_deadband }

  // Otherwise no reading would call for the ceiling. Any other fault is named first.
  if @max_plausible < @high_ammonia { fail :scale_too_short }
}

// The spans have to meet, or the target would leave the old one before it reached the new.
internal fn Config.check_successor(self, wanted: Config) fails ConfigError {
  wanted.validate()
  if wanted.floor > @ceiling or wanted.ceiling < @floor { fail :no_shared_value }
}

// The reading, unless it's missing or outside the plausible range.
internal fn Config.plausible(self, reading: Int?) -> Int? {
  ammonia = try reading
  if @min_plausible <= ammonia <= @max_plausible { ammonia } else { none }
}

// The lowest target that any trial may have, since an outage in a trial has to reach the safe
// default on time too.
internal fn Config.lowest_target(self) -> Int {
  proved require @is_valid()

  reach = i128(@fallback_steps - @hold_steps) * i128(@ramp_limit)
  Int(max(i128(@safe_default) - reach, 0))
}

// The count of missing readings that a basin at this target carries on with. New settings may leave
// the ramp too few steps. The hold is then over, and it starts at once.
internal fn Config.carried_count(self, target: Int, missed: Int) -> Int {
  proved require @is_valid() and target >= 0
  claim result <= missed and @reaches_default(target, @fallback_steps - result)
  claim result == missed or not @reaches_default(target, @fallback_steps - result - 1)

  ramp_steps = (target - @safe_default).abs().ceil_div(@ramp_limit)
  min(missed, @fallback_steps - ramp_steps)
}
