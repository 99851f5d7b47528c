import aeration { Basin, Config }
import ./plant { targets, typical }

// What README.md tells a plant that runs no trials to do after a restart.
fn restarted_by_new(basin: Basin, config: Config) -> Basin {
  Basin.new(config, target: basin.target, missed: basin.missed)
}

test "a program that restarts in every period still falls back, and can raise its alarm" {
  var basin = Basin.new(typical, target: 1_000)
  for _ in 0..typical.fallback_steps {
    basin = restarted_by_new(basin, typical)
    _ = basin.step(none)
  }

  expect (basin.target, basin.missed) == (2_500, 8)
}

test "a restart under new settings with the same hold doesn't give a dead probe a second one" {
  var basin = Basin.new(typical, target: 1_000)
  expect targets(edit basin, [none; 4]) == [1_000, 1_000, 1_000, 1_400]
  basin = restarted_by_new(basin, Config { ..typical, high_ammonia: 4_000 })
  expect targets(edit basin, [none; 4]) == [1_800, 2_200, 2_500, 2_500]
}

test "a restart in the hold gets just the rest of it" {
  var basin = Basin.new(typical, target: 1_000, missed: 2)
  expect targets(edit basin, [none; 2]) == [1_000, 1_400]
}

test "if the count leaves too few steps, it's cut, and the target ramps at once" {
  var basin = Basin.new(typical, target: 1_000, missed: each(5, 8, Int.max_value()))
  expect basin.missed == 4
  expect targets(edit basin, [none; 4]) == [1_400, 1_800, 2_200, 2_500]
  expect basin.missed == 8
}

test "a negative count is refused" {
  expect Basin.new(typical, missed: each(-1, Int.min_value())) fails :bad_starting_count
}

test "a target that's outside the new range is refused, and the nearest one inside it is taken" {
  at_floor = Basin.new(typical, target: 1_000)
  at_ceiling = Basin.new(typical, target: 3_000)
  narrower = Config { ..typical, floor: 1_800, ceiling: 2_500 }
  expect restarted_by_new(at_floor, narrower) fails :bad_starting_target
  expect restarted_by_new(at_ceiling, narrower) fails :bad_starting_target

  nearest = each(1_800, 2_500)
  expect Basin.new(narrower, target: nearest).target == nearest
}

test "a new basin isn't in a trial, and can't start from below the floor" {
  var basin = Basin.new(typical, target: 1_000)
  basin.start_trial(500)
  expect restarted_by_new(basin, typical).mode == :normal
  expect basin.step(0) == 600
  expect restarted_by_new(basin, typical) fails :bad_starting_target
}
