// What a plant's engineer reads when a call is refused. Each message comes from a real refusal.

import aeration { Basin, Config, TrialError }
import ./plant { typical }

fn settings_message(config: Config, target: Int? = none, missed: Int = 0) -> Text {
  _ = Basin.new(config, target, missed) catch error { return "{error}" }
  "accepted"
}

fn trial_message(trial_floor: Int) -> Text {
  var basin = Basin.new(typical) catch error { return "{error}" }
  basin.start_trial(trial_floor) catch error { return "{error}" }
  "accepted"
}

fn restore_message(target: Int, start_trial: fn(edit Basin, Int) fails TrialError) -> Text {
  _ = Basin.restore(typical, target, 0, :trial(600), start_trial) catch error { return "{error}" }
  "accepted"
}

test "a bad setting's message names that setting, and says what it must be" {
  expect settings_message(Config { ..typical, floor: -1 }) == "floor must be from 0 to ceiling"
  expect settings_message(Config { ..typical, ramp_limit: 0 }) == "ramp_limit must be above 0"
  expect settings_message(Config { ..typical, low_ammonia: 5_000 })
    == "low_ammonia must be at least 0, and below high_ammonia"
  expect settings_message(Config { ..typical, min_plausible: 50_001 })
    == "min_plausible can't be above max_plausible"
  expect settings_message(Config { ..typical, max_plausible: 4_999 })
    == "max_plausible can't be below high_ammonia"
  expect settings_message(Config { ..typical, safe_default: 999 })
    == "safe_default must be from floor to ceiling"
  expect settings_message(Config { ..typical, hold_steps: 8 })
    == "hold_steps must be at least 0, and below fallback_steps"
  expect settings_message(Config { ..typical, deadband: -1 }) == "deadband must be at least 0"
  expect settings_message(typical, target: 999)
    == "the starting target must be from floor to ceiling"
  expect settings_message(typical, missed: -1)
    == "the starting count of missing readings must be at least 0"
}

test "a fallback that's too soon says how many steps it needs, and that many is enough" {
  slow = Config { ..typical, ramp_limit: 100 }
  expect settings_message(slow)
    == "fallback_steps must be at least 15 more than hold_steps, to ramp to safe_default"
  expect settings_message(Config { ..slow, fallback_steps: slow.hold_steps + 15 }) == "accepted"
}

test "a refused trial's message says which floors are allowed" {
  expect trial_message(each(-1, 1_000))
    == "a trial's floor must be at least 0, and below the configured floor"
  expect trial_message(499)
    == "from below 500, the target couldn't ramp to safe_default within fallback_steps"
  expect trial_message(500) == "accepted"
}

test "a change that's out of reach says what to do, and a trial says that it has to wait" {
  var basin = Basin.new(typical, target: 3_000)
  var messages = List<Text>()
  far = Config { ..typical, floor: 3_001, ceiling: 4_000, safe_default: 3_500 }
  basin.change_settings(far) catch error { messages.push("{error}") }
  basin.change_settings(Config { ..typical, ceiling: 2_500 })
  basin.start_trial(500) catch error { messages.push("{error}") }
  expect messages == [
    "the old and new spans from floor to ceiling share no value, so widen the span first",
    "a trial can't start or change its floor while a change of settings waits",
  ]
}

test "a refused restart's message says which targets are allowed, or what to pass" {
  expect restore_message(each(499, 3_001), Basin.start_trial)
    == "in trial mode, the saved target must be from 500 to ceiling"
  expect restore_message(500, (_, _) => {})
    == "to bring back a trial, Basin.restore must be passed Basin.start_trial"
  expect restore_message(500, Basin.start_trial) == "accepted"
}
