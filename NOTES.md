# Notes

## Open questions about the spec
None.

## Rules that must always hold
1. Outside trial mode, my basin's target is between the floor and the ceiling that are in force.
2. No step moves the target by more than the ramp limit that's in force as it begins, in any mode,
   and nothing else moves it.
3. A trial never takes the target above the ceiling.
4. Only the marked call starts a trial. If I ban that call as README.md says, neither my program nor
   my library can start a trial, and no restart puts a basin in trial mode or below its floor. No
   change of settings starts, deepens or resumes a trial.
5. A missing or implausible reading holds the target at first, and after the configured number of
   them the target is the safe default. A restart that passes on the count doesn't put that off.
   A hold doesn't keep the target outside a waiting change's range. After a change, an outage heads
   for the new safe default, and is late only if the ramp can't get there in time. Once an outage
   has fallen back, the next change gives it no new hold, and only the ramp limits delay the new
   safe default.
6. From the same state, more ammonia never gets less oxygen, among plausible readings.
7. Once I end a trial, the target returns to the floor as fast as the ramp limit allows.
8. A refusal tells me what's really wrong.
9. Under any accepted settings, some plausible reading calls for the ceiling.
10. Under the same settings, a restart changes nothing, in any mode, even while a change waits.
11. A running basin's settings only change when I ask, and a refused change changes nothing.
12. Left alone, a waiting change takes effect in the fewest steps that the old ramp limit allows,
    whatever the readings.
13. With a deadband of 0, a plausible reading moves the target as near to the line as the ramp limit
    allows.
14. A deadband only ever shortens a step. It never sends the target further than that step would
    have gone without it, or the other way.
15. A lasting plausible reading brings the target to within the deadband of the line, and into its
    range, and it then stays still. A deadband never keeps the target outside its range.

## Other rules
- An outage has two counts, so that it keeps both the ramp limit and the deadline. The target is
  held for `hold_steps` missing readings, then ramps, and is the safe default by reading number
  `fallback_steps`, which is the spec's "configured number". Settings or a trial that leave the ramp
  too few steps are refused.
- The missing readings have to be in a row. One plausible reading restarts the count, so a probe
  that works now and then never causes a fallback.
- A reading above `max_plausible` is missing, even if the load is real and the fallback then lowers
  the target.
- A short scale is only reported if the settings have no other fault. A negative deadband is only
  reported if they have none but that.
- The ends of the line go by the reading, so one just below `high_ammonia` has the deadband, even if
  its value rounds up to the ceiling.
- The count is all that's remembered of an outage, and a cut to it stands, even if the change that
  made it is canceled. "Late" in rule 5 goes by that count.
- A probe that's stuck on a plausible reading is believed.
- An ended trial stays in trial mode, as `ending_trial`, until its target has climbed to the floor.
- A missing reading doesn't hold a target that's climbing to a floor, whether the trial was ended or
  its floor was raised. The target climbs to that floor, and is held there. This, a waiting change
  and a change after a fallback are the only exceptions to the hold.
- A trial has no time limit, and an outage doesn't end it. It carries on when readings return.
- Starting or ending a trial doesn't restart the count of missing readings.
- A new or restored basin can't start with a negative count of missing readings.
- A refused restart names the first fault among the settings, the trial's floor, the target and the
  count, in that order, and only then a fault in the waiting change.
- `Basin.new` refuses a target that its `config` excludes, even if the waiting settings allow it.
- The step that brings a change into effect may end beyond the old floor or ceiling, inside the new
  range.
- While a change waits, `start_trial` is refused even with the floor that the trial already has.
- If a restart is given waiting settings that needn't wait, they take effect at once, and only they
  cut the count.
- A basin may be copied.
