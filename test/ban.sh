#!/bin/sh
# Builds small plant programs against the package, to show that a plant can ban trials in each way
# that README.md gives, and that there's no way round a ban. library.sh does libraries.
set -e
. test/support/plant.sh
. test/support/bans.sh

# Builds first_target into a program.
program() {
  { first_target "$@"; echo 'fn main() { Console.print("{first_target(0)}") }'; } > src/main.stet
  stet build --dev > "$log" 2>&1
}

# The program with the statement $2 and the import $3 has to print $1.
prints() {
  builds program "$2" "$3"
  printed=$(tmp/main | paste -sd ' ')
  [ "$printed" = "$1" ] || fail "$2 printed $printed, not $1"
}

# Its build has to fail with the error $1, at the statement itself.
is_refused() {
  if program "$2" "$3"; then cat package.stet; fail "this program was built: $2"; fi
  grep -q "^src/main.stet:$statement_line:.*error: $1" "$log" || fail_with_log
}

# Adds the line $1 to the starter's own block.
limit() {
  awk -v line="$1" '{ print } /^limits / { print "  " line }' "$work/starter.package" > package.stet
}

# Writes a statement that restarts in the mode $1, with a change waiting for the target to climb.
restore_waiting() {
  restore "$1" 'aeration.Basin.start_trial, waiting: Config { ..gentle, floor: 2_000 }'
}

allows_all_but_trials() {
  prints 1500 ''
  prints 1500 'basin.end_trial()'
  prints 1600 'basin = Basin.new(gentle, target: 1_700, missed: 2)'

  # This lowers the ceiling at full load, with a restart before every step. The last step is
  # first_target's own.
  prints '2900 2800 2700 2600 2500 2400 2300 2200 2200 2100' 'basin = Basin.new(gentle, target: 3_000)
  basin.change_settings(Config { ..gentle, ceiling: 2_200 })
  for _ in 0..9 {
    saved = copy basin
    basin = Basin.new(saved.config, saved.target, saved.missed, saved.waiting)
    Console.print(if basin == saved { "{basin.step(5_000)}" } else { "changed" })
  }'
}

# $1 is another import, if any.
refuses_trials() {
  banned='over-limits: .*Basin.start_trial'
  is_refused "$banned" 'basin.start_trial(500)' "$1"
  for mode in ':trial(500)' :ending_trial; do is_refused "$banned" "$(restore "$mode")" "$1"; done
  for mode in ':trial(700)' :ending_trial; do is_refused "$banned" "$(restore_waiting "$mode")" "$1"; done
}

keeps_the_ban() {
  allows_all_but_trials
  write_trials_module
  prints 1500 ''
  case $ban in
    only*)
      refuses_trials 'import ./trials'
      prints 1400 'trials.start(edit basin)' 'import ./trials'
      prints 550 'basin = trials.load(gentle, :trial(500))' 'import ./trials'
      prints 750 'basin = trials.load(gentle, :ending_trial)' 'import ./trials'
      ;;
    *)
      refuses_trials
      is_banned program 'trials.start(edit basin)' 'import ./trials'
      ;;
  esac
  rm src/trials.stet
}

new_plant
grep -q '^limits src/main.stet$' package.stet || fail "the starter has no limits block"
mkdir controller
trial=plant/aeration.Basin.start_trial

# With no ban, bringing back a trial needs no grant.
prints 550 "$(restore ':trial(500)')"
prints 750 "$(restore :ending_trial)"
prints 700 "$(restore_waiting ':trial(700)')"
prints 750 "$(restore_waiting :ending_trial)"

# Each ban works in the starter's own block, and in each layout.
while read -r ban; do
  limit "$ban"
  keeps_the_ban
  for layout in "$work"/*.layout; do
    use_layout "$layout" "$ban"
    keeps_the_ban
  done
done < "$work/bans"

limit "only src/main may use $trial"
prints 1400 'basin.start_trial(500)'

# A plant can't set a basin's fields by hand.
limit "nobody may use $trial"
is_refused private-field 'basin.mode = :trial(500)'
is_refused private-field 'basin.config.floor = 500'
is_refused private-field 'basin.waiting = gentle'
is_refused private-field 'basin.target = 500'
is_refused private-field 'basin = Basin { config: gentle, target: 500, mode: :trial(500), missed: 0 }'

# A function of the plant's own doesn't get round the ban. One that starts no trial builds, but is
# refused when it runs.
is_refused over-limits "$(restore ':trial(500)' '(scratch, floor) => scratch.start_trial(floor)')"
for mode in ':trial(500)' :ending_trial; do
  builds program "$(restore "$mode" '(_, _) => {}')"
  if tmp/main > "$log" 2>&1; then fail "$mode came back under the ban"; fi
  grep -q "must be passed Basin.start_trial" "$log" || fail_with_log
done

# A vendor's package that starts a trial needs the plant's grant, and a ban outranks the grant.
(
  cd "$work"
  quietly stet new tuner package empty
  cd tuner
  quietly stet add "$package" plant/aeration
  cat > tuner.stet <<'MODULE'
pub module

import plant/aeration { Basin, TrialError }

pub fn tune(edit basin: Basin) fails TrialError uses Basin.start_trial { basin.start_trial(500) }
MODULE
)
cp "$work/starter.package" package.stet
quietly stet add "$work/tuner" vendor/tuner
is_refused package-not-granted 'tuner.tune(edit basin)' 'import vendor/tuner'
echo "  may use aeration.Basin.start_trial" >> package.stet
prints 1400 'tuner.tune(edit basin)' 'import vendor/tuner'

# From here, `limit` keeps the vendor and its grant.
cp package.stet "$work/starter.package"
grep '^nobody' "$work/bans" | while read -r ban; do
  limit "$ban"
  is_banned program 'tuner.tune(edit basin)' 'import vendor/tuner'
done
