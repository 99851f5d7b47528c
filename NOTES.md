# Notes

## Open questions about the spec
1. Should an outage's length be remembered beyond the count? A change cuts the count, and the cut
   outlasts it. Say that a probe has been dead for 24 readings, and I ask for settings with 2
   fallback steps, which wait. If I cancel them, the count is still 2, so what's left of the hold
   comes again, and an alarm on the count clears. For now the count is all that's remembered, since
   it's all that a restart is given, and "late" in rule 5 goes by it.

## Rules that must always hold
1. Outside trial mode, my basin's target is between the floor and the ceiling that are in force.
2. No step moves the target by more than the ramp limit that's in force as it begins, in any mode,
   and nothing else moves it.
3. A trial never takes the target above the ceiling.
4. Only the marked call starts a trial, and my plant's code can ban that call. If it does, no
   restart puts a basin in trial mode or below its floor. No change of settings starts, deepens or
   resumes a trial.
5. A missing or implausible reading holds the target at first, and after the configured number of
   them the target is the safe default. A restart that passes on the count doesn't put that off.
   A hold doesn't keep the target outside a waiting change's range. After a change, an outage heads
   for the new safe default, and is late only if the ramp can't get there in time.
6. More ammonia never gets less oxygen, among plausible readings.
7. Once I end a trial, the target returns to the floor as fast as the ramp limit allows.
8. A refusal tells me what's really wrong.
9. Under any accepted settings, some plausible reading calls for the ceiling.
10. Under the same settings, a restart changes nothing, in any mode, even while a change waits.
11. A running basin's settings only change when I ask, and a refused change changes nothing.
12. Left alone, a waiting change takes effect in the fewest steps that the old ramp limit allows,
    whatever the readings.

## Other rules
- An outage has two counts, so that it keeps both the ramp limit and the deadline. The target is
  held for `hold_steps` missing readings, then ramps, and is the safe default by reading number
  `fallback_steps`, which is the spec's "configured number". Settings or a trial that leave the ramp
  too few steps are refused.
- The missing readings have to be in a row. One plausible reading restarts the count, so a probe
  that works now and then never causes a fallback.
- A reading above `max_plausible` is missing, even if the load is real and the fallback then lowers
  the target.
- A short scale is only reported if the settings have no other fault.
- A probe that's stuck on a plausible reading is believed.
- An ended trial stays in trial mode, as `ending_trial`, until its target has climbed to the floor.
- A missing reading doesn't hold a target that's climbing to a floor, whether the trial was ended or
  its floor was raised. The target climbs to that floor, and is held there. This and a waiting
  change are the only exceptions to the hold.
- A trial has no time limit, and an outage doesn't end it. It carries on when readings return.
- Starting or ending a trial doesn't restart the count of missing readings.
- A new or restored basin can't start with a negative count of missing readings.
- A refused restart names the first fault among the settings, the trial's floor, the target and the
  count, in that order, and only then a fault in the waiting change.
- `Basin.new` refuses a target that its `config` excludes, even if the waiting settings allow it.
- The step that brings a change into effect may end beyond the old floor or ceiling, inside the new
  range.
- While a change waits, `start_trial` is refused even with the floor that the trial already has.
- If a restart is given waiting settings that needn't wait, they take effect at once, and only they
  cut the count.
- A basin may be copied.
