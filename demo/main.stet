// Two basins get the same readings. The probe fails for a while, and the south basin runs a
// low-oxygen trial that is called off near the end.

import aeration { Basin, Config }

const config = Config {
  floor: 1_500,
  ceiling: 3_000,
  ramp_limit: 400,
  low_ammonia: 1_000,
  high_ammonia: 4_000,
  max_plausible: 50_000,
  safe_default: 2_000,
  hold_steps: 2,
  fallback_steps: 6,
}

const morning_peak: List<Int?> = [2_000, 3_500, 4_800, 4_200]
const probe_fault: List<Int?> = [none, 99_999, none, none, none, none]
const quiet_afternoon: List<Int?> = [1_400, 900, 800, 700, 700, 800, 900, 1_200]
const last_trial_period = 13

fn describe(basin: Basin) -> Text {
  mode = match basin.mode {
    :normal => ""
    :trial(_) => " trial"
    :ending_trial => " ending trial"
  }

  "{basin.target}".pad_start(7) + mode
}

fn main() {
  var north = Basin.new(config), south = Basin.new(config)
  south.start_trial(400)

  Console.print("ammonia missed  north  south")
  for period, reading in morning_peak + probe_fault + quiet_afternoon {
    _ = north.step(reading)
    _ = south.step(reading)

    ammonia = reading.map(level => "{level}") else "-"
    missed = "{north.missed}"
    Console.print("{ammonia.pad_start(7)}{missed.pad_start(7)}{describe(north)}{describe(south)}")
    if period == last_trial_period { south.end_trial() }
  }
}
