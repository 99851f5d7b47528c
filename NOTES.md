# Notes

## Open questions about the spec
None.

## Rules that must always hold
1. My basin's target is never above the ceiling that's in force. Outside trial mode, it's never
   below the floor that's in force.
2. No step moves the target by more than the ramp limit that's in force as it begins, in any mode,
   and nothing else moves it.
3. Only the marked call starts a trial. If I ban that call as README.md says, neither my program nor
   my library can start a trial, and no restart puts a basin in trial mode or below its floor. No
   change of settings starts, deepens or resumes a trial.
4. Once I end a trial, the target returns to the floor as fast as the ramp limit allows.
5. A missing or implausible reading holds the target at first, and after `fallback_steps` of them in
   a row, which is the spec's "configured number", the target is the safe default.
6. After a change, an outage heads for the new safe default, and is late by its count only if the
   ramp can't get there in time. Once an outage has fallen back, the next change gives it no new
   hold, and only the ramp limits delay the new safe default.
7. From the same state, more ammonia never gets less oxygen, among plausible readings. Under any
   accepted settings, some plausible reading calls for the ceiling.
8. A plausible reading moves the target as near to the line as the ramp limit allows, except that a
   deadband may shorten that step. It never lengthens it or turns it round.
9. A lasting plausible reading brings the target into its range and to within the deadband of the
   line, and it then stays still.
10. A running basin's settings only change when I ask. Left alone, a waiting change takes effect in
    the fewest steps that the old ramp limit allows, whatever the readings, the hold or the
    deadband.
11. Under the same settings, a restart changes nothing, in any mode, even in an outage or while a
    change waits.
12. A refusal tells me what's really wrong, and changes nothing.

## Other rules
- The ends of the line go by the reading, so one just below `high_ammonia` has the deadband, even if
  its value rounds up to the ceiling.
- A target that's climbing to a floor, because the trial was ended or its floor was raised, goes on
  climbing during a hold, and is held at that floor. This, a waiting change and a change after a
  fallback are the only exceptions to the hold.
- The step that brings a change into effect may end beyond the old floor or ceiling, inside the new
  range.
- While a change waits, `start_trial` is refused even with the floor that the trial already has.
- A restart refuses a target that its `config` excludes, even if the waiting settings allow it.
- If a restart is given waiting settings that needn't wait, they take effect at once, and only they
  cut the count.
