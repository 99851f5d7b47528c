# aeration
A wastewater plant spends most of its power on the blowers that aerate its basins. This Stet package
sets each basin's dissolved-oxygen target from its ammonia readings, so that the blowers work no
harder than the load needs. Your program gives it a reading once in each period, and gets back the
target to send to the blowers. The package only computes, and needs no grants.

The target rises with ammonia from a floor to a ceiling, and a ramp limit caps each step. If the
probe fails, the target is held for a while, and then goes to a safe default. Only an explicitly
marked low-oxygen trial can take it below the floor, and a plant can ban trials. These rules are
proved, and the last three sections say just what's proved and what's only tested.

## Getting started
Create a project, and add this package to it.

```sh
stet new plant tool empty
cd plant
stet add PATH/TO/THIS/FOLDER plant/aeration
```

Put your settings in src/basins.stet. Ammonia and oxygen are both in whole micrograms per litre, so
2 mg/L is `2_000`. Every example on this page uses these.

```stet
import plant/aeration { Config }

pub const usual = Config {
  floor: 1_500,
  ceiling: 3_000,
  ramp_limit: 100,        // The most that one step may change the target.
  low_ammonia: 1_000,     // The target rises in a straight line from the floor here,
  high_ammonia: 4_000,    // to the ceiling here, and is rounded up.
  max_plausible: 50_000,  // A reading above this, or below min_plausible (0), counts as missing.
  safe_default: 2_000,
  hold_steps: 3,          // Hold the target for 3 missing readings in a row, then ramp,
  fallback_steps: 24,     // and be at the safe default by the 24th.
}
```

Put this in src/main.stet, and run it with `stet run`.

```stet
import plant/aeration { Basin }
import ./basins { usual }

fn main() {
  var basin = Basin.new(usual)
  readings: List<Int?> = [4_000, 4_000, none, none, none, none, none, 0]
  Console.print("{readings.map(reading => basin.step(reading))}")
}
```
This prints `[2100, 2200, 2200, 2200, 2200, 2100, 2000, 1900]`. The basin starts at the safe default
of 2000, and climbs under a heavy load. When the probe fails, it holds for three steps and then goes
back to the safe default. The last reading sends it towards the floor.

For a longer example with a trial, run `stet build demo/main.stet -o tmp/demo` in this package's
folder, and then `tmp/demo`.

## The calls
Keep one `Basin` for each basin. **Call `step` just once in every period, even if there was no
reading,** since the package counts steps and has no clock.

| Call | What it does |
|-|-|
| `Basin.new(config)` | Starts a basin at the safe default. |
| `basin.step(reading)` | Takes a reading or `none`, and returns the new target. |
| `basin.change_settings(config)` | Asks for new settings, which the basin ramps to by itself. |
| `basin.start_trial(trial_floor)` | Starts a trial, or changes its floor. |
| `basin.end_trial()` | Ends the trial, if there is one. |
| `Basin.new(config, target: t, missed: n, waiting: w)` | Carries on from an earlier basin, outside a trial. |
| `Basin.restore(config, target, missed, mode, Basin.start_trial, waiting: w)` | Carries on from an earlier basin, in any mode. In both calls, `waiting` may be left out. |
| `config.validate()` | Checks settings, as `Basin.new` does. |
| `basin.target`, `.mode`, `.config`, `.active_floor()` | Say where the basin stands, under the settings in force. |
| `basin.waiting` | Holds the settings that are waiting to take effect, or `none`. |
| `basin.missed` | Counts the missing readings in a row, up to `fallback_steps`. |

**A basin may be copied, and a step on a copy does nothing to the original.** So if your function
returns a `Basin`, as in `plant.north().step(reading)`, the stored one never moves or falls back,
and the compiler doesn't warn you. Step the stored one, as in `plant.north.step(reading)`.

Any code can also replace a basin with a new one, a restored one or an earlier copy. The ramp limit
doesn't cover that jump, and the count of missing readings is then that basin's.

## Settings
Settings are refused with a `ConfigError` if one is out of range, or if the ramp couldn't take the
target from the floor or the ceiling to the safe default in the steps that follow the hold.

They're also refused with `:scale_too_short` if `max_plausible` is below `high_ammonia`, since no
reading would call for the ceiling. If your probe has a short scale, lower `high_ammonia` to the top
of it. When there are several faults, a negative deadband and then a short scale are named last.

## When the probe fails
A run of missing or implausible readings is an *outage*. The target is held for the first
`hold_steps` of them. It then ramps to `safe_default`, and is there by reading number
`fallback_steps`. Use `basin.missed` to raise an alarm, and **keep the alarm raised until you get a
plausible reading,** since a change of settings can cut that count or raise it.

- **A probe that's stuck on a plausible reading is believed.** So if yours can die at 0, set
  `min_plausible` above 0. Otherwise it takes the target to the floor, or to a trial's floor, and
  `missed` stays at 0.
- **A reading above `max_plausible` is missing even if it's true,** so the fallback may give a heavy
  load less air. Set that above any real load.
- One plausible reading restarts the count, so a probe that works now and then may never cause a
  fallback.

## Noisy probes
If noise makes the blowers hunt, set `deadband`, in micrograms of oxygen per litre. While the target
is no further than that from the line's value, it stays. Otherwise it ramps towards that value, and
stops one deadband short.

```stet
import plant/aeration { Basin, Config }
import ./basins { usual }

fn main() {
  var basin = Basin.new(Config { ..usual, deadband: 50 })

  // These call for 2030, 1970 and 2050, and then for 2300.
  readings = [2_060, 1_940, 2_100, 2_600, 2_600, 2_600, 2_600]
  Console.print("{readings.map(reading => basin.step(reading))}")
}
```
This prints `[2000, 2000, 2000, 2100, 2200, 2250, 2250]`.

**The cost is that the target may rest a whole deadband from the line, on either side.** So a basin
may get that much less oxygen than its load calls for, or that much more, for as long as the load
lasts. Nothing warns you of a deadband that's too wide: with one of 1500, a target of 1500 stays
there under readings of 3999, which call for 3000.

- The deadband is 0 if you leave it out. Any from 0 up is accepted, and a negative one is refused
  with `:bad_deadband`. To add one to a running basin, see "Altering one setting".
- A reading at or below `low_ammonia`, or at or above `high_ammonia`, ignores it. So noise that
  crosses an end of the line can still make the blowers hunt.
- It applies to a trial's line too. While a change waits, the new settings give the deadband.
- It never keeps the target outside its range. After you end a trial or raise its floor, or while a
  change waits, the target goes on at least to the floor or the ceiling that it's heading for.
- It doesn't affect an outage, and a plausible reading restarts `missed` even if the target stays.

## Low-oxygen trials
`basin.start_trial(400)` lets targets run from 400 to the ceiling, and `start_trial(0)` removes the
floor altogether. It fails with a `TrialError` if the trial's floor is negative, isn't below the
configured one, or is so low that an outage couldn't ramp from it to the safe default on time. For a
deeper trial, raise `fallback_steps`. It also fails while a change of settings waits.

**A trial runs until you end it.** It has no time limit, and an outage doesn't end it. The target
falls back as usual, and then goes down again when low readings return.

After `end_trial()`, a target that's below the floor climbs back at the ramp limit. The basin is
still in trial mode, shown as `:ending_trial`, until it gets there. **If you want a faster ramp for
that climb, ask for it before you end the trial.** Afterwards, the change waits until the target has
reached the new floor, at the old ramp limit.

## Banning trials
`start_trial` is marked as an opt-out, so you can ban it in a `limits` block in your package.stet.
Code that calls it, or passes it to `restore`, then won't build.

**A program's block doesn't cover a library.** `stet new DIR tool` writes a block that begins
`limits src/main.stet`. With the ban in that block, a library that you build by `--lib` can still
start trials, and nothing warns you. To ban them in both, take the path off that block, keep its
other lines, and add the ban:

    limits
      may read args
      nobody may use plant/aeration.Basin.start_trial

A block with no path covers every program and library in the project, so it has to be the only one,
and its other lines apply to them all. If they need different limits, give each library a folder of
its own, and put the ban in every block. This is for a library in controller/:

    limits src/main.stet
      may read args
      nobody may use plant/aeration.Basin.start_trial

    limits controller
      nobody may use plant/aeration.Basin.start_trial

Here a library that's outside controller/ has no ban, so each one that you add needs a block, as
does each program. A block can't name a library's file, and a second block for a folder that the
program is in stops the program from building.

Either way, you can write one of these in place of each ban:
- `nobody may use other opt-outs` bans trials along with other opt-outs.
- `only src/trials may use plant/aeration.Basin.start_trial` allows trials in that one module, which
  your program and your library may call.

Another package can only start a trial if you grant it that call, and either `nobody` ban stops it
even then.

A ban has these limits:
- **It doesn't limit settings.** Any code that may edit a basin can lower its floor, even to 0, by
  `change_settings`, as it could by `Basin.new`.
- Where trials are allowed at all, any module or package that's handed a basin in a trial can copy
  it, or change its settings. It can also show that copy to `restore`, even after the trial has
  ended, to get a trial that's no deeper under the same settings.

## Changing settings
`basin.change_settings(new)` never moves the target. The *new range* runs from the new floor, or a
running trial's own, to the new ceiling. The change takes effect as soon as the target is in that
range, which is at once or at the end of a step. Until then it waits, in `basin.waiting`.

A change is refused, and changes nothing, for the first of these:

| What was asked | Error |
|-|-|
| Bad settings | The `ConfigError` that `Basin.new` gives |
| A span, from floor to ceiling, that shares no value with the one in force | `ConfigError.no_shared_value` |
| Settings that would refuse a running trial's floor | The `TrialError` that `start_trial` gives |

If the spans share no value, **widen the span first:** ask for one that covers both, which may need
more `fallback_steps`, and once it's in force, ask for the one that you want.

While a change waits:
- The old settings stay in force. Each step aims where the new ones say, but moves by at most the
  old ramp limit. A hold aims for the nearest edge of the new range.
- `missed` carries on, but is never above the new `fallback_steps`.
- You can end a trial, and an ending one is over at the old floor. `start_trial` fails with
  `:change_waiting`, unless the settings in force refuse its floor first.
- Another accepted change replaces all of it (see "Altering one setting"). To cancel it, ask for
  `basin.config`, which never waits.

When it takes effect or is canceled, `missed` is cut if it leaves the ramp too few steps to reach
the safe default. A running trial goes on under the new settings, and an ending one is over.
Canceling leaves the mode alone.

### Altering one setting
**A change that's made from the settings in force drops whatever is waiting.** While a lower ceiling
waits, `Config { ..basin.config, deadband: 50 }` still has the old one, so asking for it lets the
target climb back. The same goes for any earlier copy of your settings. To keep the rest of what you
last asked for, start from `basin.waiting else basin.config`.

```stet
import plant/aeration { Basin, Config }
import ./basins { usual }

fn set_deadband(edit basin: Basin, deadband: Int) {
  wanted = basin.waiting else basin.config
  basin.change_settings(Config { ..wanted, deadband })
}

fn main() {
  var basin = Basin.new(usual, target: 3_000)
  basin.change_settings(Config { ..usual, ceiling: 2_200 })  // A blower is out.
  for _ in 0..3 { _ = basin.step(5_000) }

  set_deadband(edit basin, 50)  // The target is at 2700, so the lower ceiling is still waiting.
  targets = List.filled_by(6, _ => basin.step(5_000))
  Console.print("{targets} {basin.config.ceiling} {basin.config.deadband}")
}
```
This prints `[2600, 2500, 2400, 2300, 2200, 2200] 2200 50`. It works the same way if nothing is
waiting.

### A change in an outage
An outage *has fallen back* if no change waits, and `missed` equals the `fallback_steps` in force.
A change that's accepted then gives it no new hold. If `missed` is below the new `hold_steps`, it's
raised to that, so the next missing reading heads for the new safe default. That's so whether the
change waits or not, and in a trial too.

**Otherwise a dead probe may be held again,** since the change goes by the count alone. Say that
`fallback_steps` is 24, and you bring in a hold of 60:
- A change after 23 missing readings holds the target for 37 more.
- A change after 1000 gives no hold, and leaves `missed` at 60. But the outage hasn't fallen back
  under those settings yet, so a second change, to a hold of 70, holds the target for 10 more.

**A change, even a canceled one, can clear an alarm on `missed`.** The count is all that's
remembered of an outage, and a cut to it stands. Say that a probe has been dead for 24 readings, and
you ask for settings with 2 `fallback_steps`, which wait. If you cancel them, the count is still 2,
and what's left of the hold comes again.

## Restarts
Saving is up to you, and the package can't tell whether what it's given is stale. Save after each
step and each change of settings, and whenever you start or end a trial. A restart then gives you
the same basin, so the target ramps from where the blowers are, and an outage, a trial or a change
carries on.

```stet
import json { Json }
import plant/aeration { Basin, Config, Mode }
import ./basins { usual }

data Saved is Json { config: Config, waiting: Config?, target: Int, missed: Int, mode: Mode }

fn save(basin: Basin) -> Text {
  Basin { config, waiting, target, missed, mode, .. } = basin
  json.encode(Saved { config, waiting, target, missed, mode })
}

fn load(text: Str) -> Basin {
  Saved { config, waiting, target, missed, mode } = json.decode<Saved>(text)
  Basin.restore(config, target, missed, mode, Basin.start_trial, waiting)
}

fn main() {
  var before = Basin.new(usual, target: 2_500)
  before.start_trial(400)
  before.change_settings(Config { ..usual, ceiling: 2_200 })  // This has to wait.
  text = save(before)  // Keep this where it outlasts the program, such as in a file.

  var after = load(text)
  Console.print("{after == before} {after.mode} {List.filled_by(4, _ => after.step(5_000))}")
}
```
This prints `true trial(400) [2400, 2300, 2200, 2200]`. Bringing back a running or an ending trial
counts as starting one, which is why you pass `Basin.start_trial`. So a ban on trials stops this
program from building.

**If your plant runs no trials,** leave out `mode`, and restart with
`Basin.new(config, target, missed, waiting)`, which builds under any ban.

**Pass everything else back.** If you leave out `waiting`, the change is lost. If you leave out
`missed`, a dead probe gets a second hold, and the safe default comes late.

A restart is refused for the first of these:

| What was saved or passed | Error |
|-|-|
| Bad settings | The `ConfigError` that `validate` gives |
| A trial's floor that `start_trial` would refuse | The same `TrialError` |
| In trial mode, a target that's negative, above the ceiling, or too low for an outage to ramp from it to the safe default on time | `RestoreError.bad_trial_target`, with the lowest that would do |
| Outside trial mode, a target that isn't between the floor and the ceiling | `ConfigError.bad_starting_target` |
| A negative count | `ConfigError.bad_starting_count` |
| In place of `Basin.start_trial`, a function that doesn't start the trial | `RestoreError.trial_not_started` |
| Waiting settings that `change_settings` would refuse | The same error |

### Restarting under other settings
**It's safer to restart under the old settings, and then change them.** If you pass new ones:
- They may exclude the saved target, as when you raise the floor or lower the ceiling. You then have
  to pass the nearest target that they allow, and the ramp limit doesn't cover that jump.
- They may leave too few steps to reach the safe default on time. The target then ramps there at the
  ramp limit, and `missed` is lowered to match the steps that are left.
- Under a longer hold, even a long-dead probe may be held again, since a restart never raises
  `missed`. If the count had stopped at 24, a hold of 60 holds the target for 36 more readings.
- An ending trial whose target is at or above the floor comes back as normal.

### Saved settings
- Settings that were saved without a deadband load with 0.
- **`json.decode` skips a setting that it doesn't know.** So a misspelled `deadband` or
  `min_plausible` loads as 0, with no warning. `json.decode_strict` refuses it.
- **A rollback to a version without the deadband can't keep it.** From JSON, that build drops it.
  If the settings were saved as bytes, it can't read the save at all, even with a deadband of 0.

## In a library for another language
A library of yours that's built for Python, Rust or Go can't pass on a `ConfigError`. The compiler
refuses an `export fn` that may fail with one, as `not-exportable`. The library builds if it catches
the error. To ban trials in a library, see "Banning trials".

## What's proved
These hold for all accepted settings, and for any readings. The floor, the ceiling and the ramp
limit are those in force, and a step has the ramp limit that it began with.

**Limits**
- Outside trial mode, the target is between the floor and the ceiling. In a trial, it's between 0
  and the ceiling.
- In any mode, no step moves the target by more than the ramp limit.
- Only a step moves the target. Only `change_settings` and `step` alter the settings or `missed`.
- A change only raises `missed` if the outage has fallen back, and then just to the new
  `hold_steps`. A restart never raises it.
- A new basin is outside trial mode. Only `start_trial` starts a trial, changes its floor or resumes
  it.

**Plausible readings**
- A plausible reading sets `missed` to 0, and moves the target just as "Noisy probes" says. With a
  deadband of 0, or at either end of the line, that's as near to the line as the ramp limit allows.
  While a change waits, the new settings give the line and the deadband, and say what's plausible.
- From the same state, a run of higher plausible readings never gives a lower target, at any step.
- A reading of `max_plausible` always calls for the ceiling. If no change waits, lasting plausible
  readings of `high_ammonia` or more take the target there, in a trial too.
- A deadband only ever shortens a step. It never sends the target further than that step would have
  gone without it, or the other way.
- A lasting plausible reading brings the target into its range and to within the deadband of the
  line, and it then stays still.
- Plausible readings between the ends of the line never move a target that's in its range, as long
  as each calls for a value within the deadband of that target.

**Outages**
- If no change waits or is made, the first `hold_steps` missing or implausible readings in a row
  hold the target, unless it's climbing back to a floor. After `fallback_steps` of them it's the
  safe default, in a trial too.
- After a change, or a restart under new settings, `missed` carries on towards the new
  `fallback_steps`. The safe default is only late if the ramp limits don't let the target get there
  in time. The deadline goes by `missed` as it stood then, which an earlier change may have cut.
- Once an outage has fallen back, the next change gives it no new hold, whether it waits or not, and
  in a trial too. Each missing reading takes the target as near to the new safe default as the ramp
  limit allows.

**Trials**
- No step takes the target down below a trial's own floor.
- An ended trial returns to the floor as fast as the ramp limit allows, whatever the readings. If a
  lower floor is waiting, the trial is over when the target reaches that one.

**Changes and restarts**
- An accepted change takes effect as soon as the target is in the new range. Left alone, that's in
  the fewest steps that the old ramp limit allows. No step brings in settings that weren't asked
  for.
- If you pass the same settings, `target`, `missed`, `mode` and `waiting`, `restore` gives back the
  very basin that was saved, so the restart doesn't put off a fallback. Outside a trial, so does
  `Basin.new`.
- `restore` only gives a basin that's in trial mode or below its floor if the function that you pass
  produces a trial at least that deep, under the `config` that you pass. It checks that on every
  call.

**Refusals**
- Settings and trials are refused exactly when a number is out of range or leaves the ramp too
  little time. Settings are also refused for a short scale, and a trial while a change waits.
- The error names a fault that's really there, and any number in it is the least that would do. If
  the settings leave no time for any trial, `:too_deep` holds the configured floor.
- A change is refused for just what its table says, in that order.
- A refused change or trial leaves the basin as it was.
- If you pass it `Basin.start_trial`, `restore` refuses just what the table of restarts says, with
  the errors that are given there. With `waiting`, it's refused just as the restart and then the
  change would be.
- No call panics or overflows, unless a function of your own that you pass to `restore` does.

The rules under "Limits" also bind code that's added to the package. A new function can only make or
change a basin through `new`, `restore`, `step`, `change_settings`, `start_trial` and `end_trial`,
and an `edit self` method that's added to those six has to keep the same rules. But a new function
may call them as any code may, so it could step twice, replace the basin or start a trial.

## Where the proofs stop
- They count steps and not time, and they don't cover what your code does between calls: copying or
  replacing a basin, or saving it.
- They're about the target, and not the oxygen in the water or whether a plausible reading is true.
- `stet prove` says that the claims about `restore` hold only for the functions that this package
  passes to it. So proved/trials.stet passes one that may fail or leave any basin at all, which
  stands for any that you could pass.
- A change to this package could still forge a basin on purpose, by editing seal.stet or by making a
  seal in a constant, which the compiler's check doesn't see. No ban would stop such a basin.

## What's only tested
- That a plant's ban stops the build of a program that starts or brings back a trial, but not of one
  that changes settings or restarts by `Basin.new`, that another package needs a grant to start a
  trial, and that a plant's code can't set a basin's mode, settings or target by hand (test/ban.sh).
  The compiler enforces these, and they aren't claims.
- That each ban works in each of the two layouts above, for a program (test/ban.sh) and a library
  (test/library.sh), and that both build without a trial.
- That a library for Python, Rust or Go has to catch a `ConfigError` (test/library.sh).
- The wording of each refusal, and which fault is named when settings or a restart have several.
- That the error is `:trial_not_started` if you pass `restore` a function that starts no trial.
- `active_floor()`, and `==` on basins.
- That a deadband is saved as JSON, and loads as 0 if it's absent or misspelled. What a rollback
  does was only tried by hand.
- The examples above, and that `set_deadband` keeps the rest of what you last asked for
  (test/readme.sh).
- That stepping, changing settings, trials and restarts take no more instructions, to within 1%,
  than in the earlier version that test/speed.sh names. It's skipped without valgrind or git's
  history.
- The demo.

test/additions.sh adds functions that break the rules to a copy of the package, to show that each is
refused. No rule relies on a check at run time, apart from the refusals of settings, changes, trials
and restarts.
