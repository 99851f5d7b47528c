// The replays that test/speed.sh measures. Each makes 288,000 calls for every day that it's asked
// for, and returns a sum of what they gave.

import aeration { Basin, Config }
import random

const settings = Config {
  floor: 1_500,
  ceiling: 3_000,
  ramp_limit: 100,
  low_ammonia: 1_000,
  high_ammonia: 4_000,
  max_plausible: 50_000,
  safe_default: 2_000,
  hold_steps: 3,
  fallback_steps: 24,
}

// A year of steps moves a target by less than this, and a year of such targets adds up to an Int.
const far = 20_000_000_000
const vast = Config { ..settings, floor: far, ceiling: far, safe_default: far, fallback_steps: far }

// What a replay starts from, and the readings that it gets on each day.
pub data Scene { first: Basin, readings: List<Int?> }

// In the last two, the target has so far to go that it takes over a year to arrive.
pub type SceneKind = day | deadband | trial | outage | random | ending | waiting

// A scene is chosen as the program runs, so that the compiler can't fold its settings in.
pub fn Scene.new(kind: SceneKind) -> Scene {
  deadband = if kind is :deadband { 50 } else { 0 }
  var first = Basin.new(Config { ..settings, deadband }, target: 2_000)
  var readings = List.filled_by(288, daily_reading)
  match kind {
    :day | :deadband => {}
    :trial => first.start_trial(400)
    :outage => readings = List.filled_by(288, _ => none)
    :random => {
      var rng = random.new(1)
      readings = List.filled_by(288, _ => rng.below(5_000))
    }
    :ending => first = Basin.restore(vast, 0, 0, :ending_trial, Basin.start_trial)
    :waiting => first = Basin.new(Config { ..vast, floor: 0 }, target: far, waiting: settings)
  }

  Scene { first, readings }
}

// The load rises until noon and falls again, and three readings are missing.
fn daily_reading(period: Int) -> Int? {
  if period % 97 == 0 { none } else { 800 + 24 * min(period, 288 - period) }
}

// One basin, for a thousand times as many days.
pub fn one(scene: Scene, days: Int) -> Int {
  var basin = copy scene.first, sum = 0
  for _ in 0..days * 1_000 {
    for reading in scene.readings { sum += basin.step(reading) }
  }

  sum
}

pub fn list(scene: Scene, days: Int) -> Int {
  var basins = List.filled(1_000, scene.first), sum = 0
  for _ in 0..days {
    for reading in scene.readings {
      for edit basin in basins { sum += basin.step(reading) }
    }
  }

  sum
}

pub fn pairs(scene: Scene, days: Int) -> Int {
  var basins = List.filled(1_000, scene.first), sum = 0
  for _ in 0..days {
    for reading in scene.readings {
      for at in 0..500 {
        sum += basins[at].step(reading)
        sum += basins[at + 500].step(reading)
      }
    }
  }

  sum
}

// Asks for a slower ramp, which never has to wait, and then for the old one. Here the compiler
// knows most of the settings, as it does in a plant that keeps them in a constant.
pub fn changes(scene: Scene, days: Int) -> Int {
  config = Config { ..settings, deadband: scene.first.config.deadband }
  slower = Config { ..config, ramp_limit: 90 }
  repeat(scene, days, (edit basin, turn) => {
    basin.change_settings(if turn % 3 == 0 { config } else { slower })
  })
}

// Asks for a floor that the target has yet to reach, and then cancels that.
pub fn waits(scene: Scene, days: Int) -> Int {
  config = scene.first.config
  higher = Config { ..config, floor: 2_200, safe_default: 2_200 }
  repeat(scene, days, (edit basin, turn) => {
    basin.change_settings(if turn % 3 == 0 { config } else { higher })
  })
}

pub fn trials(scene: Scene, days: Int) -> Int {
  repeat(scene, days, (edit basin, turn) => {
    if turn % 3 == 0 { basin.start_trial(400) } else { basin.end_trial() }
  })
}

pub fn ends(scene: Scene, days: Int) -> Int {
  repeat(scene, days, (edit basin, _) => basin.end_trial())
}

pub fn starts(scene: Scene, days: Int) -> Int {
  repeat(scene, days, (edit basin, turn) => {
    basin = Basin.new(basin.config, basin.target, turn % 30, basin.waiting)
  })
}

pub fn restarts(scene: Scene, days: Int) -> Int {
  repeat(scene, days, (edit basin, turn) => {
    Basin { config, waiting, target, mode, .. } = basin
    basin = Basin.restore(config, target, turn % 30, mode, Basin.start_trial, waiting)
  })
}

// Makes a call on each of a list of basins, as often as `list` steps them.
inline fn repeat<E>(scene: Scene, days: Int, call: fn(edit Basin, Int) fails E) -> Int fails E {
  var basins = List.filled(1_000, scene.first), sum = 0
  for turn in 0..days * 288 {
    for edit basin in basins {
      call(edit basin, turn)
      sum += basin.target + basin.missed + basin.active_floor()
    }
  }

  sum
}
