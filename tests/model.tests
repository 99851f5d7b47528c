// Compares a basin with a slow model that counts one microgram at a time. The numbers are small, so
// that random events often meet the limits.

import aeration { Basin, Config, Mode }

type Small = Int where 0 <= it <= 12
type Few = Int where 0 <= it <= 3
type Ammonia = Int where -2 <= it <= 32

type Event =
  | reading(Ammonia)
  | outage(Small)
  | start_trial(Small)
  | end_trial
  | restart
  | change(Gaps)
  | cancel

// Each is a gap between two settings, so that every Gaps makes a valid Config.
data Gaps {
  floor: Small,
  to_default: Small,
  to_ceiling: Small,
  ramp: Few,
  low_ammonia: Small,
  to_high_ammonia: Small,
  hold: Few,
  spare_steps: Few,
  blind_spot: Few,
  deadband: Small?,
}

fn config_of(gaps: Gaps) -> Config {
  ramp_limit = gaps.ramp + 1
  ramp_steps = max(gaps.to_default, gaps.to_ceiling).ceil_div(ramp_limit)
  Config {
    floor: gaps.floor,
    ceiling: gaps.floor + gaps.to_default + gaps.to_ceiling,
    ramp_limit,
    low_ammonia: gaps.low_ammonia,
    high_ammonia: gaps.low_ammonia + gaps.to_high_ammonia + 1,
    min_plausible: gaps.blind_spot,
    max_plausible: 27 + gaps.blind_spot,
    safe_default: gaps.floor + gaps.to_default,
    hold_steps: gaps.hold,
    fallback_steps: gaps.hold + max(ramp_steps, 1) + gaps.spare_steps,
    deadband: gaps.deadband else 0,
  }
}

data Model {
  config: Config,
  // The settings that were last accepted, which are waiting if they aren't in force.
  wanted: Config,
  target: Int,
  mode: Mode = :normal,
  missed: Int = 0,
}

fn Model.floor(self, settings: Config) -> Int {
  if @mode is :trial(floor) { floor } else { settings.floor }
}

fn Model.is_in_range(self) -> Bool { @floor(@wanted) <= @target <= @wanted.ceiling }

fn Model.step(edit self, reading: Int?) {
  floor = @floor(@wanted)
  var aim = floor, deadband = 0
  if reading is some(ammonia) and @wanted.min_plausible <= ammonia <= @wanted.max_plausible {
    @missed = 0
    span = @wanted.high_ammonia - @wanted.low_ammonia
    line = floor * span + (@wanted.ceiling - floor) * (ammonia - @wanted.low_ammonia)
    while aim < @wanted.ceiling and aim * span < line { aim += 1 }
    if @wanted.low_ammonia < ammonia < @wanted.high_ammonia { deadband = @wanted.deadband }
  } else {
    if @missed < @wanted.fallback_steps { @missed += 1 }
    while aim < @wanted.ceiling and aim < @target { aim += 1 }
    if @missed > @wanted.hold_steps { aim = @wanted.safe_default }
  }

  for _ in 0..@config.ramp_limit {
    if (aim - @target).abs() > deadband or not @is_in_range() { @target += (aim - @target).sign() }
  }

  if @mode is :ending_trial and @target >= @config.floor { @mode = :normal }
  if @wanted != @config and @is_in_range() { @take_effect() }
}

fn Model.take_effect(edit self) {
  @config = @wanted
  if @mode is :ending_trial { @mode = :normal }
  @cut_count()
}

fn Model.cut_count(edit self) {
  distance = (@target - @config.safe_default).abs()
  while (@config.fallback_steps - @missed) * @config.ramp_limit < distance { @missed -= 1 }
}

fn Model.change(edit self, wanted: Config) -> Bool {
  var shared = 0
  for value in wanted.floor..=wanted.ceiling {
    if @config.floor <= value <= @config.ceiling { shared += 1 }
  }

  if shared == 0 or (@mode is :trial(floor) and not allows_trial(wanted, floor)) { return false }
  if @wanted == @config and @missed == @config.fallback_steps {
    while @missed < wanted.hold_steps { @missed += 1 }
  }

  @wanted = wanted
  if wanted == @config {
    @cut_count()
  } else if @is_in_range() {
    @take_effect()
  } else {
    @missed = min(@missed, wanted.fallback_steps)
  }

  true
}

// A trial is allowed if an outage that began at its floor would reach the safe default on time.
fn allows_trial(config: Config, floor: Int) -> Bool {
  if floor >= config.floor { return false }
  var worst = Model { config, wanted: config, target: floor, mode: :trial(floor) }
  for _ in 0..config.fallback_steps { worst.step(none) }
  worst.target == config.safe_default
}

fn Model.start_trial(edit self, floor: Int) -> Bool {
  if @wanted != @config or not allows_trial(@config, floor) { return false }
  @mode = :trial(floor)
  true
}

fn change_both(edit basin: Basin, edit model: Model, wanted: Config) {
  accepted = {
    basin.change_settings(wanted)
    true
  } catch _ {
    false
  }

  expect accepted == model.change(wanted)
}

fn step_both(edit basin: Basin, edit model: Model, reading: Int?) {
  model.step(reading)
  expect basin.step(reading) == model.target
  if model.wanted == model.config and model.missed >= model.config.fallback_steps {
    expect basin.target == model.config.safe_default
  }
}

test "a basin agrees with the model" (gaps: Gaps, events: List<Event>) {
  config = config_of(gaps)
  var basin = Basin.new(config)
  var model = Model { config, wanted: config, target: config.safe_default }
  for event in events {
    match event {
      :reading(ammonia) => step_both(edit basin, edit model, ammonia)
      :outage(steps) => for _ in 0..steps { step_both(edit basin, edit model, none) }
      :start_trial(floor) => {
        started = {
          basin.start_trial(floor)
          true
        } catch _ {
          false
        }

        expect started == model.start_trial(floor)
      }
      :end_trial => {
        basin.end_trial()
        model.mode = if model.target < model.config.floor { :ending_trial } else { :normal }
      }
      :change(next) => change_both(edit basin, edit model, config_of(next))
      :cancel => change_both(edit basin, edit model, basin.config)
      // The model carries on as if nothing had happened.
      :restart => {
        saved = copy basin
        basin = Basin.restore(
          saved.config, saved.target, saved.missed, saved.mode, Basin.start_trial, saved.waiting,
        )
        expect basin == saved
      }
    }

    expect basin.active_floor() == model.floor(model.config)
    expect (basin.target, basin.mode, basin.missed) == (model.target, model.mode, model.missed)
    expect basin.config == model.config
    expect basin.waiting == if model.wanted == model.config { none } else { model.wanted }
  }
}
