// The replays that test/speed.sh measures. Each makes 288,000 steps for every day that it's asked
// for, and returns the sum of the targets.

import aeration { Basin, Config }

const settings = Config {
  floor: 1_500,
  ceiling: 3_000,
  ramp_limit: 100,
  low_ammonia: 1_000,
  high_ammonia: 4_000,
  max_plausible: 50_000,
  safe_default: 2_000,
  hold_steps: 3,
  fallback_steps: 24,
}

// What a replay starts from, and the readings that it gets on each day.
pub data Scene { first: Basin, readings: List<Int?> }

// A scene is chosen as the program runs, so that the compiler can't fold its settings in.
pub fn Scene.named(name: Str) -> Scene {
  deadband = if name == "deadband" { 50 } else { 0 }
  var first = Basin.new(Config { ..settings, deadband }, target: 2_000)
  var readings = List.filled_by(288, daily_reading)
  match name {
    "day" | "deadband" => {}
    "trial" => first.start_trial(400)
    else => panic("no scene has that name")
  }

  Scene { first, readings }
}

// The load rises until noon and falls again, and three readings are missing.
fn daily_reading(period: Int) -> Int? {
  if period % 97 == 0 { none } else { 800 + 24 * min(period, 288 - period) }
}

// One basin, for a thousand times as many days.
pub fn one(scene: Scene, days: Int) -> Int {
  var basin = copy scene.first, sum = 0
  for _ in 0..days * 1_000 {
    for reading in scene.readings { sum += basin.step(reading) }
  }

  sum
}

pub fn list(scene: Scene, days: Int) -> Int {
  var basins = List.filled(1_000, scene.first), sum = 0
  for _ in 0..days {
    for reading in scene.readings {
      for edit basin in basins { sum += basin.step(reading) }
    }
  }

  sum
}

pub fn pairs(scene: Scene, days: Int) -> Int {
  var basins = List.filled(1_000, scene.first), sum = 0
  for _ in 0..days {
    for reading in scene.readings {
      for at in 0..500 {
        sum += basins[at].step(reading)
        sum += basins[at + 500].step(reading)
      }
    }
  }

  sum
}
