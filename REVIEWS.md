# Reviews

## 2027-01-07, of 3e95d31 (the deadband)
**No bug was found.**

### What was tried
- About 400,000 random calls from a plant's own program, against a separate model with unbounded
  integers. They mixed readings, outages, trials, changes, cancels, bad settings, and restarts under
  other settings, with numbers up to the largest and smallest `Int`. Every state, and whether each
  call was refused, agreed with the model. After each call, the basin also came back equal from JSON
  and from Stet's bytes.
- Saves from the build before the deadband, in bytes. They load with a deadband of 0.
- Getting round a ban on trials by a constant, a stored function, an alias, JSON, the package's
  private modules, `..basin`, and edits of `waiting`. None of them builds.
- The demo, and `stet release --no-tests`.

### For the owner to decide
These follow README.md and NOTES.md, so they aren't bugs, but each could hurt a plant. Each was seen
under the ticket's settings S: floor 1500, ceiling 3000, ramp limit 100, a line from 1000 to 4000,
readings up to 50000, safe default 2000, a hold of 3 and 24 fallback steps.

1. **A ban on trials doesn't protect the floor.** Under the ban, ask `change_settings` for a floor
   of 0, and readings of 0 take the target to 0 in normal mode. SPEC.md says that only a trial may
   remove the floor. Should lowering it be a marked call too?
2. **A probe that dies at 0 is believed,** since `min_plausible` is 0 unless it's set. The target
   goes to the floor, or to 0 in `start_trial(0)`, and `missed` stays at 0. A probe that gives three
   missing readings and then a 0, over and over, never causes a fallback either. Should
   `min_plausible` have to be given?
3. **A load above the scale gets less air.** From 3000, thirteen readings of 50001 lower the target
   to 2000. Should such a reading hold the target, or call for the ceiling?
4. **A wide deadband can starve a basin with no warning.** With a deadband of 1500, a target of 1500
   is still there after 1000 readings of 3999, which call for 3000. The ticket accepts any deadband.
   Should one that's as wide as the whole span be refused?
5. **A trial outlasts anything but `end_trial`.** In `start_trial(0)`, 1000 missing readings bring
   the target to 2000, and twenty readings of 0 then take it back to 0. Should a fallback end it?
6. **A copy can bring back an ended trial.** Under `only src/trials may use …`, another module kept
   a copy of a basin in a trial, and showed it to `restore` after the trial had ended. The target
   jumped from 3000 to 0, in trial mode. Should it be possible to copy a basin?
7. **A step on a copy is lost.** If `north()` returns a `Basin`, `plant.north().step(5_000)` builds,
   and gives 2100 every time.
8. **A restart that leaves out `waiting` loses the change.** A basin that was ramping down to a new
   ceiling of 2200 went back to 3000. Should `waiting` have to be given?
9. **Noise across an end of the line still makes the blowers hunt.** With a deadband of 50, readings
   of 1000 and 1200 in turn give 1500, 1550, 1500, 1550 and so on, as the ticket's rule implies.
10. **A rollback can't keep the deadband.** JSON skips a setting that it doesn't know, so an older
    build drops it, and a misspelled `dead_band` loads as 0. If the settings were saved as bytes,
    the older build can't read the save at all, even with a deadband of 0. README.md doesn't say so.

A canceled change still cuts the count (24 became 2), which the ticket has settled. A deadband
doesn't hold an ended trial below the floor, which is the open question in NOTES.md.

## 2027-01-07, of 275602c (a second look)
**No bug was found.** This review looked where the one above didn't.

### What was tried
- **Which refusal is given, and on each target.** About 266,000 random calls from a plant's program,
  against a model that follows the tickets. About 36,000 were refused, many with several faults at
  once. Every message, state, `active_floor()` and `==` agreed, in an optimized build, a release,
  JavaScript and Wasm, with numbers around 2^31, 2^32, 2^53 and the limits of `Int`.
- **Damaged saves.** No save that's cut short loads, in JSON or in bytes. No change to one byte of a
  save in bytes caused a panic, or a step outside the limits that were loaded. A deadband that's
  null, a fraction, in quotes or too large is refused, and doesn't load as 0.
- **Upgrading a plant** whose saved types were accepted before the deadband. It builds, and reads
  its old save even by `decode_strict`. `stet accept` warns about a rollback.
- **Getting round both `nobody` bans** by a task, a trait, a port, a cleanup, a parameter's default,
  a stand-in, and a `Basin` saved as bytes. None of them builds.
- **Three tasks that share a basin,** and step it, change it, and start and end trials. All 3000
  steps kept the limits.
- **Basins in a list or a map,** in nine ways. Each steps the stored basin, or doesn't build.
- **Speed.** A year of five-minute steps for 1000 basins takes 0.8 s, or 1.0 s with a deadband, and
  1.4 s with the largest settings.

### For the owner to decide
These too follow README.md and NOTES.md, and each was seen under S.

1. **A small change can undo a waiting one, with no warning.** From 3000, ask for a ceiling of 2200,
   as when a blower is out. Three readings of 5000 bring the target to 2700. Then ask for
   `Config { ..basin.config, deadband: 50 }`. That has the old ceiling and replaces the waiting
   change, so the target climbs back to 3000. Should README.md say to start from
   `basin.waiting else basin.config`?
2. **A ban doesn't reach a library in the same project.** With README.md's `nobody` or `only` line
   in the block for src/main.stet, another file that starts trials still builds by `--lib js`. A
   block for that file stops it. README.md speaks only of programs. Should it name libraries too?
3. **A probe that's long dead can get a new hold.** After 1000 missing readings, ask for a safe
   default of 2800, a hold of 60 and 80 fallback steps. The count had stopped at 24, so the target
   stays at 2000 for 36 more readings before it ramps. Should an outage that has already fallen back
   head straight for the new safe default?
4. **A faster ramp can't hurry the end of a trial.** In a trial at 400, change to a ramp limit of 1
   and 2000 fallback steps, and end the trial. If you then ask for S again, it waits for the floor,
   which takes 1100 steps even at full load. Asked for before `end_trial`, it wouldn't have had to
   wait. Should a change that keeps the floor take effect at once in an ending trial?
