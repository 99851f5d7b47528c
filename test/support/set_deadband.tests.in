// Tests of the `set_deadband` in README.md. test/readme.sh puts them beside that example in a
// plant's project, and adds the `gentle` settings. The suffix keeps `stet test` from running them
// here, where there's no such function.

test "adding a deadband keeps a lower ceiling that's waiting" {
  var basin = Basin.new(gentle, target: 3_000)
  basin.change_settings(Config { ..gentle, ceiling: 2_200 })
  expect List.filled_by(3, _ => basin.step(5_000)) == [2_900, 2_800, 2_700]
  set_deadband(edit basin, 50)
  expect List.filled_by(6, _ => basin.step(5_000)) == [2_600, 2_500, 2_400, 2_300, 2_200, 2_200]
  expect basin.config == Config { ..gentle, ceiling: 2_200, deadband: 50 } and basin.waiting is none
}

test "with nothing waiting, the deadband is added at once" {
  var basin = Basin.new(gentle)
  set_deadband(edit basin, 50)
  expect basin.config == Config { ..gentle, deadband: 50 } and basin.waiting is none
}

type Level = Int where 0 <= it <= 12

// Some of the settings that are asked for are refused, and many have to wait.
type Event =
  | ask(Level, Level, Level)
  | cancel
  | alter(Level)
  | readings(Level, Level?)
  | start_trial
  | end_trial

test "altering one setting never loses the rest of what was last asked for" (events: List<Event>) {
  var basin = Basin.new(gentle), asked = gentle
  for event in events {
    match event {
      :ask(floor, span, hold) => {
        wanted = Config {
          ..gentle,
          floor: 1_000 + 200 * floor,
          safe_default: 1_000 + 200 * floor + 100 * span,
          ceiling: 1_000 + 200 * (floor + span),
          hold_steps: hold,
        }

        basin.change_settings(wanted) catch _ { continue }
        asked = wanted
      }
      :cancel => {
        asked = basin.config
        basin.change_settings(asked)
      }
      :alter(deadband) => {
        set_deadband(edit basin, 10 * deadband)
        asked = Config { ..asked, deadband: 10 * deadband }
      }
      :readings(count, level) => for _ in 0..count { _ = basin.step(level.map(each => 500 * each)) }
      :start_trial => basin.start_trial(400) catch _ {}
      :end_trial => basin.end_trial()
    }

    // Fifty steps are enough to cross any of these ranges.
    var later = copy basin
    for _ in 0..50 { _ = later.step(5_000) }
    expect later.config == asked and later.waiting is none
  }
}
