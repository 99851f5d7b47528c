# Notes

## Open questions about the spec
1. **How can the target reach the safe default on time without breaking the ramp limit?** A jump at
   the end of the hold would break the limit, and a ramp that only started then would be late. So
   there are two counts. The target is held for `hold_steps` missing readings, then ramps, and is the
   safe default by reading number `fallback_steps`, which we take as the spec's "configured number".
   A configuration or a trial that leaves the ramp too few steps is refused.
2. **When is a trial over, if the target is more than one ramp below the floor?** Leaving at once
   would break either the floor or the ramp limit. So the basin stays in trial mode, shown as
   `ending_trial`, until its target has climbed back to the floor.
3. **Does a missing reading hold a target that is climbing back to a floor?** We chose the safer
   answer, no: a dead probe shouldn't keep a basin short of oxygen after its trial was called off.
   The target climbs to the floor, and is held there. This is the one exception to the hold.
4. **Must the missing readings be in a row?** We assume so. One plausible reading restarts the count,
   so a probe that works now and then never causes a fallback.
5. **Should a reading above `max_plausible` be allowed to lower the target?** The spec treats it as
   missing, so we do. But if a real shock load goes off the top of the scale, a target at the ceiling
   falls to the safe default while the load is at its worst. Until that's decided, set
   `max_plausible` above any real load, and raise an alarm on `missed`.
6. **Should settings be refused if `max_plausible` is below `high_ammonia`?** We accept them, since a
   probe may have a short scale. But no reading then calls for the ceiling, and a slip of units, such
   as 50 for 50 mg/L, makes nearly every reading count as missing.
7. **After a restart, which gives way if the old target is outside the range: the range or the ramp
   limit?** That happens in a trial, and when the floor is raised or the ceiling lowered. We keep the
   range, since starting below the floor would be an unmarked trial. So the caller has to jump to the
   nearest target in it. The alternative is a marked call that ramps in from outside.
8. **Should a probe that's stuck on a plausible value be believed?** The spec only has missing and
   implausible readings, so it is. One that dies at 0 takes the target to the floor, or a trial's
   floor, with no alarm, unless `min_plausible` is above 0. The alternative is to count a long run of
   equal readings as missing.
9. **May a basin be copied?** It may, so that a caller can try out readings. But a step on an
   accidental copy is silently lost, and putting back an old copy makes the target jump. A
   `unique type` would rule out both, and break any caller that copies one.

## Rules that must always hold
1. Outside trial mode, my basin's target is between the floor and the ceiling.
2. No step moves the target by more than the ramp limit, in any mode, and nothing else moves it.
3. A trial never takes the target above the ceiling.
4. Only the marked call starts a trial, and my plant's code can ban that call.
5. A missing or implausible reading holds the target at first, and after the configured number of
   them the target is the safe default. A restart that passes on the count doesn't put that off.
6. More ammonia never gets less oxygen, among plausible readings (see question 5).
7. Once I end a trial, the target returns to the floor as fast as the ramp limit allows.
8. A refusal tells me what's really wrong.

## Other rules
- A trial has no time limit, and an outage doesn't end it. It carries on when readings return.
- Starting or ending a trial doesn't restart the count of missing readings.
- Raising a running trial's floor above the target makes the target climb to it, as in question 3.
- A new basin can't start with a negative count of missing readings.
