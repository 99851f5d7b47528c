#!/bin/sh
# Builds small plant programs against the package, to show that a plant can ban trials in the way
# that README.md says, and that there's no way round the ban.
set -e

package=$PWD
work=$(mktemp -d)
trap 'rm -rf "$work"' EXIT
log=$work/log

quietly() { "$@" > "$log" 2>&1 || { cat "$log"; exit 1; }; }

# The plant starts as a user's project would, with the starter's own limits block.
quietly stet new "$work/plant" tool
cd "$work/plant"
rm src/*
quietly stet add "$package" plant/aeration
cp package.stet starter
grep -q '^limits src/main.stet$' starter || { echo "the starter has no limits block"; exit 1; }

# Adds the line $1 to the starter's block.
limit() { awk -v line="$1" '{ print } /^limits / { print "  " line }' starter > package.stet; }

# Builds a program that runs the statement $1 and takes a step. $2 is another import, if any.
build() {
  cat > src/main.stet <<PROGRAM
import plant/aeration
$2
const config = aeration.Config {
  floor: 1_000, ceiling: 3_000, ramp_limit: 400,
  low_ammonia: 1_000, high_ammonia: 5_000, max_plausible: 50_000,
  safe_default: 2_500, hold_steps: 3, fallback_steps: 8,
}

fn main() {
  var basin = aeration.Basin.new(config, target: 1_000)
  $1
  Console.print("{basin.step(0)}")
}
PROGRAM
  stet build --dev > "$log" 2>&1
}

prints() {
  build "$2" "$3" || { cat "$log"; exit 1; }
  printed=$(tmp/main | paste -sd ' ')
  [ "$printed" = "$1" ] || { echo "$2 printed $printed, not $1"; exit 1; }
}

# The build has to fail with the error $1, at the statement itself.
is_refused() {
  if build "$2" "$3"; then echo "$2 was built under:"; cat package.stet; exit 1; fi
  grep -q "^src/main.stet:11:.*error: $1" "$log" || { cat "$log"; exit 1; }
}

# Writes a statement that restarts at target 600 in the mode $1, and passes $2 to start a trial.
restore() { echo "basin = aeration.Basin.restore(config, 600, 0, $1, ${2:-aeration.Basin.start_trial})"; }

restarts_outside_a_trial() { prints 1300 "basin = aeration.Basin.new(config, target: 1_700, missed: 2)"; }

# Lowers the ceiling at full load, with a restart before every step. The last step is build's own.
changes_settings() {
  prints "2900 2800 2700 2600 2500 2400 2300 2200 2200 2100" "gentle = aeration.Config {
    floor: 1_500, ceiling: 3_000, ramp_limit: 100,
    low_ammonia: 1_000, high_ammonia: 4_000, max_plausible: 50_000,
    safe_default: 2_000, hold_steps: 3, fallback_steps: 24,
  }
  basin = aeration.Basin.new(gentle, target: 3_000)
  basin.change_settings(aeration.Config { ..gentle, ceiling: 2_200 })
  for _ in 0..9 {
    saved = copy basin
    basin = aeration.Basin.new(saved.config, saved.target, saved.missed, saved.waiting)
    Console.print(if basin == saved { \"{basin.step(5_000)}\" } else { \"changed\" })
  }"
}

# Writes a statement that restarts in the mode $1, with a change waiting for the target to climb.
restore_waiting() {
  restore "$1" "aeration.Basin.start_trial, waiting: aeration.Config { ..config, floor: 2_000 }"
}

bans_waiting_trials() {
  for mode in ':trial(700)' :ending_trial; do
    is_refused over-limits "$(restore_waiting "$mode")" "$1"
  done
}

bans_trials() {
  prints 1000 "basin.end_trial()"
  restarts_outside_a_trial
  changes_settings
  bans_waiting_trials
  is_refused over-limits "basin.start_trial(500)"
  is_refused over-limits "$(restore ':trial(500)')"
  is_refused over-limits "$(restore :ending_trial)"
}

trial=plant/aeration.Basin.start_trial
readme_block=$(sed -n '/^    limits/,$s/^ \{0,4\}//p' "$package/README.md" | sed '/^$/q')
ban=$(echo "$readme_block" | tail -n 1 | sed 's/^ *//')

# With no ban, bringing back a trial needs no grant.
prints 500 "$(restore ':trial(500)')"
prints 1000 "$(restore :ending_trial)"
prints 700 "$(restore_waiting ':trial(700)')"
prints 1000 "$(restore_waiting :ending_trial)"

# README.md's line works in the starter's block, and its first block in place of that one.
limit "$ban"
bans_trials
{ sed '/^limits /,/^$/d' starter; printf '\n%s\n' "$readme_block"; } > package.stet
bans_trials

limit "nobody may use other opt-outs"
bans_trials

limit "only src/main may use $trial"
prints 600 "basin.start_trial(500)"

cat > src/trials.stet <<'MODULE'
import plant/aeration { Basin, Config, Mode }

pub fn start(edit basin: Basin) { basin.start_trial(500) }
pub fn load(config: Config, mode: Mode) -> Basin { Basin.restore(config, 600, 0, mode, Basin.start_trial) }
MODULE
limit "only src/trials may use $trial"
prints 600 "trials.start(edit basin)" "import ./trials"
is_refused over-limits "basin.start_trial(500)" "import ./trials"
prints 500 "basin = trials.load(config, :trial(500))" "import ./trials"
prints 1000 "basin = trials.load(config, :ending_trial)" "import ./trials"
is_refused over-limits "$(restore ':trial(500)')" "import ./trials"
is_refused over-limits "$(restore :ending_trial)" "import ./trials"
bans_waiting_trials "import ./trials"
rm src/trials.stet
restarts_outside_a_trial
changes_settings

limit "$ban"
is_refused private-field "basin.mode = :trial(500)"
is_refused private-field "basin.config.floor = 500"
is_refused private-field "basin.waiting = config"
is_refused private-field "basin.target = 500"
is_refused private-field "basin = aeration.Basin { config, target: 500, mode: :trial(500), missed: 0 }"

# A function of the plant's own doesn't get round the ban. One that starts no trial builds, but is
# refused when it runs.
is_refused over-limits "$(restore ':trial(500)' '(scratch, floor) => scratch.start_trial(floor)')"
for mode in ':trial(500)' :ending_trial; do
  build "$(restore "$mode" '(_, _) => {}')" || { cat "$log"; exit 1; }
  if tmp/main > "$log" 2>&1; then echo "$mode came back under the ban"; exit 1; fi
  grep -q "must be passed Basin.start_trial" "$log" || { cat "$log"; exit 1; }
done

# A vendor's package that starts a trial needs the plant's grant, and the ban outranks the grant.
(
  cd "$work"
  quietly stet new tuner package empty
  cd tuner
  quietly stet add "$package" plant/aeration
  cat > tuner.stet <<'MODULE'
pub module

import plant/aeration { Basin, TrialError }

pub fn tune(edit basin: Basin) fails TrialError uses Basin.start_trial { basin.start_trial(500) }
MODULE
)
cp starter package.stet
quietly stet add "$work/tuner" vendor/tuner
is_refused package-not-granted "tuner.tune(edit basin)" "import vendor/tuner"
echo "  may use aeration.Basin.start_trial" >> package.stet
prints 600 "tuner.tune(edit basin)" "import vendor/tuner"

cp package.stet starter
for line in "$ban" "nobody may use other opt-outs"; do
  limit "$line"
  if build "tuner.tune(edit basin)" "import vendor/tuner"; then echo "a vendor got round: $line"; exit 1; fi
  grep -q "error: over-limits: .*Basin.start_trial" "$log" || { cat "$log"; exit 1; }
done
