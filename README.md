# aeration
A Stet package that sets a basin's dissolved-oxygen target from its ammonia readings, so that the
blowers work no harder than the load needs. It holds a minimum oxygen floor, which only an
explicitly marked low-oxygen trial can remove. It only computes, and needs no grants.

## Using it
In your project, run `stet add PATH/TO/THIS/FOLDER plant/aeration`. Keep one `Basin` for each basin,
and call `step` once in every period, even if there was no reading. Ammonia and oxygen are both in
whole micrograms per litre, so 2 mg/L is `2_000`.

```stet
import plant/aeration { Basin, Config }

fn main() {
  var basin = Basin.new(Config {
    floor: 1_500,
    ceiling: 3_000,
    ramp_limit: 400,        // The most that one step may change the target.
    low_ammonia: 1_000,     // The target rises in a straight line from the floor here,
    high_ammonia: 4_000,    // to the ceiling here, and is rounded up.
    max_plausible: 50_000,  // A reading above this, or below min_plausible (0), counts as missing.
    safe_default: 2_000,
    hold_steps: 2,          // Hold the target for 2 missing readings in a row, then ramp,
    fallback_steps: 6,      // and be at the safe default by the 6th.
  })

  readings: List<Int?> = [4_000, 4_000, none, none, none, 0]
  Console.print("{readings.map(reading => basin.step(reading))}")
}
```
This prints `[2400, 2800, 2800, 2800, 2400, 2000]`. For a longer example with a trial, build the
demo with `stet build demo/main.stet -o tmp/demo`, and run `tmp/demo`.

| Call | What it does |
|-|-|
| `Basin.new(config)` | Starts a basin at the safe default. |
| `Basin.new(config, target: t, missed: n, waiting: w)` | Carries on from an earlier basin, outside a trial (see below). |
| `Basin.restore(config, target, missed, mode, Basin.start_trial, waiting: w)` | Carries on from an earlier basin, in any mode. In both calls, `waiting` may be left out. |
| `config.validate()` | Fails with a `ConfigError`, as `Basin.new` does, if a setting is out of range or the ramp couldn't reach the safe default on time. |
| `basin.step(reading)` | Takes a reading or `none`, and returns the new target. |
| `basin.change_settings(config)` | Asks for new settings, which the basin ramps to by itself. |
| `basin.start_trial(trial_floor)` | Starts a trial, or changes its floor. |
| `basin.end_trial()` | Ends the trial, if there is one. |
| `basin.target`, `.mode`, `.config`, `.active_floor()` | Say where the basin stands, under the settings in force. |
| `basin.waiting` | Holds the settings that are waiting to take effect, or `none`. |
| `basin.missed` | Counts the missing readings in a row, up to `fallback_steps`. Use it to raise an alarm, but note that a change of settings can cut it or raise it. |

Settings are refused with `:scale_too_short` if `max_plausible` is below `high_ammonia`, since no
reading would call for the ceiling. If your probe has a short scale, lower `high_ammonia` to the top
of it.

A probe that's stuck on a plausible reading is believed. So if yours can die at 0, set
`min_plausible` above 0. Otherwise it takes the target to the floor, and `missed` stays at 0.

## Noisy probes
If noise makes the blowers hunt, set `deadband`, in micrograms of oxygen per litre. While the target
is no further than that from the line's value, it stays. Otherwise it ramps towards that value, and
stops one deadband short.

```stet
import plant/aeration { Basin, Config }

fn main() {
  var basin = Basin.new(Config {
    floor: 1_500,
    ceiling: 3_000,
    ramp_limit: 100,
    low_ammonia: 1_000,
    high_ammonia: 4_000,
    max_plausible: 50_000,
    safe_default: 2_000,
    hold_steps: 3,
    fallback_steps: 24,
    deadband: 50,
  })

  // These call for 2030, 1970 and 2050, and then for 2300.
  readings = [2_060, 1_940, 2_100, 2_600, 2_600, 2_600, 2_600]
  Console.print("{readings.map(reading => basin.step(reading))}")
}
```
This prints `[2000, 2000, 2000, 2100, 2200, 2250, 2250]`.

**The cost is that the target may rest a whole deadband from the line, on either side.** So a basin
may get that much less oxygen than its load calls for, or that much more, for as long as the load
lasts.

- To add one to a running basin, see "Altering one setting".
- The deadband is 0 if you leave it out, or load settings that were saved without it. Any from 0 up
  is accepted, and a negative one is refused with `:bad_deadband`.
- A reading at or below `low_ammonia`, or at or above `high_ammonia`, ignores it. So noise that
  crosses an end of the line can still move the target.
- It applies to a trial's line too. While a change waits, the new settings give the deadband.
- It never keeps the target outside its range. After you end a trial or raise its floor, or while a
  change waits, the target goes on at least to the floor or the ceiling that it's heading for.
- It doesn't affect an outage, and a plausible reading restarts `missed` even if the target stays.

## Restarts
Save `basin.target`, `basin.missed` and `basin.mode` after each step, and whenever you start or end
a trial. Pass them to `Basin.restore`, and under the same settings you get the same basin back.
If you change settings, there's more to save (see the next section).

```stet
import json { Json }
import plant/aeration { Basin, Config, Mode }

const config = Config {
  floor: 1_500,
  ceiling: 3_000,
  ramp_limit: 100,
  low_ammonia: 1_000,
  high_ammonia: 4_000,
  max_plausible: 50_000,
  safe_default: 2_000,
  hold_steps: 3,
  fallback_steps: 24,
}

data Saved is Json { target: Int, missed: Int, mode: Mode }

fn save(basin: Basin) -> Text {
  json.encode(Saved { target: basin.target, missed: basin.missed, mode: basin.mode })
}

fn load(text: Str) -> Basin {
  saved = json.decode<Saved>(text)
  Basin.restore(config, saved.target, saved.missed, saved.mode, Basin.start_trial)
}

fn main() {
  var before = Basin.new(config)
  before.start_trial(400)
  for _ in 0..16 { _ = before.step(500) }
  text = save(before)  // Keep this where it outlasts the program, such as in a file.

  var after = load(text)
  Console.print("{after == before} {after.step(500)} {after.step(2_500)}")
}
```
This prints `true 400 500`. Bringing back a running or an ending trial counts as starting one, which
is why you pass `Basin.start_trial`. A ban on trials (see below) stops this program from building.

**If your plant runs no trials,** save just `target` and `missed`, and restart with
`Basin.new(config, target: t, missed: n)`, which builds under any ban. If you leave out `missed`, a
dead probe gets a second hold, and the safe default comes late.

Either way, the target ramps from where the blowers are, and an outage that's under way carries on.
If new settings leave too few steps to reach the safe default on time, the target ramps there at the
ramp limit, and `missed` is lowered to match the steps that are left. A restart never raises
`missed`, so under a longer hold, even a long-dead probe may be held again. An ending trial whose
target is at or above the floor comes back as normal. Besides bad settings, these are refused:

| What was saved or passed | Error |
|-|-|
| A trial's floor that `start_trial` would refuse | The same `TrialError` |
| In trial mode, a target that's negative, above the ceiling, or too low for an outage to ramp from it to the safe default on time | `RestoreError.bad_trial_target`, with the lowest that would do |
| Outside trial mode, a target that isn't between the floor and the ceiling | `ConfigError.bad_starting_target` |
| A negative count | `ConfigError.bad_starting_count` |
| In place of `Basin.start_trial`, a function that doesn't start the trial | `RestoreError.trial_not_started` |

If new settings exclude the saved target, as when you raise the floor or lower the ceiling, pass the
nearest target that they allow. The ramp limit doesn't cover that jump. To avoid it, restart under
the old settings, and then change them.

## Changing settings
`basin.change_settings(new)` never moves the target. The *new range* runs from the new floor, or a
running trial's own, to the new ceiling. The change takes effect as soon as the target is in that
range, which is at once or at the end of a step. Until then it waits, in `basin.waiting`.

Save `basin.config` and `basin.waiting` with the rest, after each step and each change, and pass
both back when you restart. If you leave out `waiting`, the change is lost.

```stet
import json { Json }
import plant/aeration { Basin, Config }

const usual = Config {
  floor: 1_500,
  ceiling: 3_000,
  ramp_limit: 100,
  low_ammonia: 1_000,
  high_ammonia: 4_000,
  max_plausible: 50_000,
  safe_default: 2_000,
  hold_steps: 3,
  fallback_steps: 24,
}

data Saved is Json { config: Config, waiting: Config?, target: Int, missed: Int }

fn save(basin: Basin) -> Text {
  Basin { config, waiting, target, missed, .. } = basin
  json.encode(Saved { config, waiting, target, missed })
}

fn load(text: Str) -> Basin {
  saved = json.decode<Saved>(text)
  Basin.new(saved.config, target: saved.target, missed: saved.missed, waiting: saved.waiting)
}

fn main() {
  var before = Basin.new(usual, target: 3_000)
  before.change_settings(Config { ..usual, ceiling: 2_200 })  // A blower is out.
  for _ in 0..5 { _ = before.step(5_000) }

  var after = load(save(before))
  is_same = after == before
  ceiling = after.config.ceiling
  targets = List.filled_by(4, _ => after.step(5_000))
  Console.print("{is_same} {ceiling} {targets} {after.config.ceiling}")
}
```
This prints `true 3000 [2400, 2300, 2200, 2200] 2200`. It builds under any ban on trials. If you run
trials, save `mode` too, and pass `waiting` to `Basin.restore`. Either call refuses what the restart
would, and then what the change would.

A change is refused, and changes nothing, for the first of these:

| What was asked | Error |
|-|-|
| Bad settings | The `ConfigError` that `Basin.new` gives |
| A span, from floor to ceiling, that shares no value with the one in force | `ConfigError.no_shared_value` |
| Settings that would refuse a running trial's floor | The `TrialError` that `start_trial` gives |

If the spans share no value, **widen the span first:** ask for one that covers both, which may need
more `fallback_steps`, and once it's in force, ask for the one that you want.

While a change waits:
- The old settings stay in force. Each step aims where the new ones say, but moves by at most the
  old ramp limit. A hold aims for the nearest edge of the new range.
- `missed` carries on, but is never above the new `fallback_steps`.
- You can end a trial, and an ending one is over at the old floor. `start_trial` fails with
  `:change_waiting`, unless the settings in force refuse its floor first.
- Another accepted change replaces all of it (see "Altering one setting"). To cancel it, ask for
  `basin.config`, which never waits.

When it takes effect or is canceled, `missed` is cut as at a restart. A running trial goes on under
the new settings, and an ending one is over. Canceling leaves the mode alone.

An outage *has fallen back* if no change waits, and `missed` equals the `fallback_steps` in force.
A change that's accepted then gives it no new hold. If `missed` is below the new `hold_steps`, it's
raised to that, so the next missing reading heads for the new safe default. That's so whether the
change waits or not, and in a trial too.

**Otherwise a dead probe may be held again.** A restart under a longer hold, or a change in an
outage that hasn't fallen back, goes by the count alone. Say that `fallback_steps` is 24, and you
bring in a hold of 60:
- A change after 23 missing readings holds the target for 37 more.
- A restart after 1000 holds it for 36 more. To avoid that, restart under the old settings, and then
  change them.
- A change after 1000 gives no hold, and leaves `missed` at 60. But the outage hasn't fallen back
  under those settings yet, so a second change, to a hold of 70, holds the target for 10 more.

**A change, even a canceled one, can clear an alarm on `missed`.** The count is all that's
remembered of an outage, and a cut to it stands. Say that a probe has been dead for 24 readings, and
you ask for settings with 2 `fallback_steps`, which wait. If you cancel them, the count is still 2,
and what's left of the hold comes again. So keep your alarm raised until you get a plausible
reading.

### Altering one setting
**A change that's made from the settings in force drops whatever is waiting.** While a lower ceiling
waits, `Config { ..basin.config, deadband: 50 }` still has the old one, so asking for it lets the
target climb back. The same goes for any earlier copy of your settings. To keep the rest of what you
last asked for, start from `basin.waiting else basin.config`.

```stet
import plant/aeration { Basin, Config }

const usual = Config {
  floor: 1_500,
  ceiling: 3_000,
  ramp_limit: 100,
  low_ammonia: 1_000,
  high_ammonia: 4_000,
  max_plausible: 50_000,
  safe_default: 2_000,
  hold_steps: 3,
  fallback_steps: 24,
}

fn set_deadband(edit basin: Basin, deadband: Int) {
  wanted = basin.waiting else basin.config
  basin.change_settings(Config { ..wanted, deadband })
}

fn main() {
  var basin = Basin.new(usual, target: 3_000)
  basin.change_settings(Config { ..usual, ceiling: 2_200 })  // A blower is out.
  for _ in 0..3 { _ = basin.step(5_000) }

  set_deadband(edit basin, 50)  // The target is at 2700, so the lower ceiling is still waiting.
  targets = List.filled_by(6, _ => basin.step(5_000))
  Console.print("{targets} {basin.config.ceiling} {basin.config.deadband}")
}
```
This prints `[2600, 2500, 2400, 2300, 2200, 2200] 2200 50`. It works the same way if nothing is
waiting.

## Low-oxygen trials
`basin.start_trial(400)` lets targets run from 400 to the ceiling, and `start_trial(0)` removes the
floor altogether. It fails with a `TrialError` if the trial's floor is negative, isn't below the
configured one, or is so low that an outage couldn't ramp from it to the safe default on time. For a
deeper trial, raise `fallback_steps`. It also fails while a change of settings waits.

After `end_trial()`, a target that's below the floor climbs back at the ramp limit. The basin is
still in trial mode, shown as `:ending_trial`, until it gets there.

## Banning trials
`start_trial` is marked as an opt-out, so you can ban it in a `limits` block in your package.stet.
Code that calls it, or passes it to `restore`, then won't build.

**A program's block doesn't cover a library.** `stet new DIR tool` writes a block that begins
`limits src/main.stet`. With the ban in that block, a library that you build by `--lib` can still
start trials, and nothing warns you. To ban them in both, take the path off that block, keep its
other lines, and add the ban:

    limits
      may read args
      nobody may use plant/aeration.Basin.start_trial

A block with no path covers every program and library in the project, so it has to be the only one,
and its other lines apply to them all. If they need different limits, give each library a folder of
its own, and put the ban in every block. This is for a library in controller/:

    limits src/main.stet
      may read args
      nobody may use plant/aeration.Basin.start_trial

    limits controller
      nobody may use plant/aeration.Basin.start_trial

Here a library that's outside controller/ has no ban, so each one that you add needs a block, as
does each program. A block can't name a library's file, and a second block for a folder that the
program is in stops the program from building.

Either way, you can write one of these in place of each ban:
- `nobody may use other opt-outs` bans trials along with other opt-outs.
- `only src/trials may use plant/aeration.Basin.start_trial` allows trials in that one module, which
  your program and your library may call.

Another package can only start a trial if you grant it that call, and either `nobody` ban stops it
even then.

## What's proved
These hold for all accepted settings, and for any readings. The floor, the ceiling and the ramp
limit are those in force, and a step has the ramp limit that it began with.

**Limits**
- Outside trial mode, the target is between the floor and the ceiling. In a trial, it's between 0
  and the ceiling.
- In any mode, no step moves the target by more than the ramp limit.
- Only a step moves the target. Only `change_settings` and `step` alter the settings or `missed`.
- A change only raises `missed` if the outage has fallen back, and then just to the new
  `hold_steps`. A restart never raises it.
- A new basin is outside trial mode. Only `start_trial` starts a trial, changes its floor or resumes
  it.

**Plausible readings**
- A plausible reading sets `missed` to 0, and moves the target just as "Noisy probes" says. With a
  deadband of 0, or at either end of the line, that's as near to the line as the ramp limit allows.
  While a change waits, the new settings give the line and the deadband, and say what's plausible.
- From the same state, a run of higher plausible readings never gives a lower target, at any step.
- A reading of `max_plausible` always calls for the ceiling. If no change waits, lasting plausible
  readings of `high_ammonia` or more take the target there, in a trial too.
- A deadband only ever shortens a step. It never sends the target further than that step would have
  gone without it, or the other way.
- A lasting plausible reading brings the target into its range and to within the deadband of the
  line, and it then stays still.
- Plausible readings between the ends of the line never move a target that's in its range, as long
  as each calls for a value within the deadband of that target.

**Outages**
- If no change waits or is made, the first `hold_steps` missing or implausible readings in a row
  hold the target, unless it's climbing back to a floor. After `fallback_steps` of them it's the
  safe default, in a trial too.
- After a change, or a restart under new settings, `missed` carries on towards the new
  `fallback_steps`. The safe default is only late if the ramp limits don't let the target get there
  in time. The deadline goes by `missed` as it stood then, which an earlier change may have cut.
- Once an outage has fallen back, the next change gives it no new hold, whether it waits or not, and
  in a trial too. Each missing reading takes the target as near to the new safe default as the ramp
  limit allows.

**Trials**
- No step takes the target down below a trial's own floor.
- An ended trial returns to the floor as fast as the ramp limit allows, whatever the readings. If a
  lower floor is waiting, the trial is over when the target reaches that one.

**Changes and restarts**
- An accepted change takes effect as soon as the target is in the new range. Left alone, that's in
  the fewest steps that the old ramp limit allows. No step brings in settings that weren't asked
  for.
- If you pass the same settings, `target`, `missed`, `mode` and `waiting`, `restore` gives back the
  very basin that was saved, so the restart doesn't put off a fallback. Outside a trial, so does
  `Basin.new`.
- `restore` only gives a basin that's in trial mode or below its floor if the function that you pass
  produces a trial at least that deep, under the `config` that you pass. It checks that on every
  call.

**Refusals**
- Settings and trials are refused exactly when a number is out of range or leaves the ramp too
  little time. Settings are also refused for a short scale, and a trial while a change waits.
- The error names a fault that's really there, and any number in it is the least that would do. If
  the settings leave no time for any trial, `:too_deep` holds the configured floor.
- A change is refused for just what its table says, in that order.
- A refused change or trial leaves the basin as it was.
- If you pass it `Basin.start_trial`, `restore` refuses just what the table of restarts says, with
  the errors that are given there. With `waiting`, it's refused just as the restart and then the
  change would be.
- No call panics or overflows, unless a function of your own that you pass to `restore` does.

The rules under "Limits" also bind code that's added to the package. A new function can only make or
change a basin through `new`, `restore`, `step`, `change_settings`, `start_trial` and `end_trial`,
and an `edit self` method that's added to those six has to keep the same rules. But a new function
may call them as any code may, so it could step twice, replace the basin or start a trial.

## Where the proofs stop
- Any code can replace a basin with a new one, a restored one or an earlier copy. The ramp limit
  doesn't cover that jump, and the count of missing readings is then that basin's.
- `stet prove` says that the claims about `restore` hold only for the functions that this package
  passes to it. So proved/trials.stet passes one that may fail or leave any basin at all, which stands for
  any that you could pass.
- Saving is up to you, and `restore` can't tell whether what it's given is stale.
- Where trials are allowed at all, any module or package that's handed a basin in a trial can copy
  it, or change its settings. It can also show that copy to `restore`, to get a trial that's no
  deeper under the same settings.
- A ban on trials doesn't limit settings, so any code that may edit a basin can lower its floor by
  `change_settings`, as it could by `Basin.new`.
- A step on a copy does nothing to the original. So if your function returns a `Basin`, as in
  `plant.north().step(reading)`, the stored one never moves or falls back, and the compiler doesn't
  warn you. Step the stored one, as in `plant.north.step(reading)`.
- The proofs count steps and not time, so it's up to you to call `step` just once in each period.
- They're about the target, and not the oxygen in the water or whether a plausible reading is true.
- A reading above `max_plausible` is missing even if it's true, so set that above any real load.
- A change to this package could still forge a basin on purpose, by editing seal.stet or by making a
  seal in a constant, which the compiler's check doesn't see. No ban would stop such a basin.

## What's only tested
- That a plant's ban stops the build of a program that starts or brings back a trial, but not of one
  that changes settings or restarts by `Basin.new`, that another package needs a grant to start a
  trial, and that a plant's code can't set a basin's mode, settings or target by hand (test/ban.sh).
  The compiler enforces these, and they aren't claims.
- That each ban, in each of the two layouts above, stops a library as well as a program, and that
  both build without a trial (test/library.sh).
- The wording of each refusal, and that a negative deadband and then a short scale are named after
  any other fault.
- That the error is `:trial_not_started` if you pass `restore` a function that starts no trial.
- `active_floor()`, and `==` on basins.
- That a deadband is saved as JSON, and that settings that were saved without one load with 0.
- The examples above, and that `set_deadband` keeps the rest of what you last asked for
  (test/readme.sh).
- The demo.

test/additions.sh adds functions that break the rules to a copy of the package, to show that each is
refused. No rule relies on a check at run time, apart from the refusals of settings, changes, trials
and restarts.
