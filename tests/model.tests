// Compares a basin with a slow model that counts one microgram at a time. The numbers are small, so
// that random events often meet the limits.

import aeration { Basin, Config }

type Small = Int where 0 <= it <= 12
type Few = Int where 0 <= it <= 3
type Ammonia = Int where -2 <= it <= 30
type Event = reading(Ammonia) | outage(Small) | start_trial(Small) | end_trial | restart

// Each is a gap between two settings, so that every Gaps makes a valid Config.
data Gaps {
  floor: Small,
  to_default: Small,
  to_ceiling: Small,
  ramp: Few,
  low_ammonia: Small,
  to_high_ammonia: Small,
  hold: Few,
  spare_steps: Few,
}

fn config_of(gaps: Gaps) -> Config {
  ramp_limit = gaps.ramp + 1
  ramp_steps = max(gaps.to_default, gaps.to_ceiling).ceil_div(ramp_limit)
  Config {
    floor: gaps.floor,
    ceiling: gaps.floor + gaps.to_default + gaps.to_ceiling,
    ramp_limit,
    low_ammonia: gaps.low_ammonia,
    high_ammonia: gaps.low_ammonia + gaps.to_high_ammonia + 1,
    max_plausible: 27,
    safe_default: gaps.floor + gaps.to_default,
    hold_steps: gaps.hold,
    fallback_steps: gaps.hold + max(ramp_steps, 1) + gaps.spare_steps,
  }
}

data Model { config: Config, target: Int, floor: Int, missed: Int = 0 }

fn Model.step(edit self, reading: Int?) {
  var aim = @floor
  if reading is some(ammonia) and @config.min_plausible <= ammonia <= @config.max_plausible {
    @missed = 0
    span = @config.high_ammonia - @config.low_ammonia
    line = @floor * span + (@config.ceiling - @floor) * (ammonia - @config.low_ammonia)
    while aim < @config.ceiling and aim * span < line { aim += 1 }
  } else {
    @missed += 1
    aim = if @missed > @config.hold_steps { @config.safe_default } else { max(@target, @floor) }
  }

  for _ in 0..@config.ramp_limit { @target += (aim - @target).sign() }
}

// A trial is allowed if an outage that began at its floor would reach the safe default on time.
fn Model.start_trial(edit self, floor: Int) -> Bool {
  var worst = Model { config: @config, target: floor, floor }
  for _ in 0..@config.fallback_steps { worst.step(none) }
  if floor >= @config.floor or worst.target != @config.safe_default { return false }
  @floor = floor
  true
}

fn step_both(edit basin: Basin, edit model: Model, reading: Int?) {
  model.step(reading)
  expect basin.step(reading) == model.target
  if model.missed >= model.config.fallback_steps {
    expect basin.target == model.config.safe_default
  }
}

test "a basin agrees with the model" (gaps: Gaps, events: List<Event>) {
  config = config_of(gaps)
  var basin = Basin.new(config)
  var model = Model { config, target: config.safe_default, floor: config.floor }
  for event in events {
    match event {
      :reading(ammonia) => step_both(edit basin, edit model, ammonia)
      :outage(steps) => for _ in 0..steps { step_both(edit basin, edit model, none) }
      :start_trial(floor) => {
        started = {
          basin.start_trial(floor)
          true
        } catch _ {
          false
        }

        expect started == model.start_trial(floor)
      }
      :end_trial => {
        basin.end_trial()
        model.floor = config.floor
      }
      // The model carries on as if nothing had happened.
      :restart => {
        saved = copy basin
        basin = Basin.restore(config, saved.target, saved.missed, saved.mode, Basin.start_trial)
        expect basin == saved
      }
    }

    expect basin.active_floor() == model.floor
    expect (basin.mode is :normal) == (model.floor == config.floor and model.target >= config.floor)
  }
}
