#!/bin/sh
# The rules have to cover code that isn't written yet. So this adds one function at a time to a copy
# of the package, and expects the prover to refuse each one that would break a rule.
set -e
. test/support/plant.sh

cd "$work"
cp -R "$package"/*.stet "$package/proved" .
cp aeration.stet base

# Proves the package with the function $1 added to it.
prove() {
  { cat base; printf '\n%s\n' "$1"; } > aeration.stet
  stet prove aeration.stet > "$log" 2>&1
}

is_accepted() { prove "$1" || fail_with_log; }

# The report has to hold $1, so that a function with a typing mistake isn't taken for a refusal.
is_refused() {
  if prove "$2"; then fail "this was accepted: $2"; fi
  grep -q "$1" "$log" || fail_with_log
}

is_unproved() { is_refused '^prove: NOT READY: .*claim' "$1"; }
is_another_route() { is_refused 'error: other-route: .*Seal.of' "$1"; }

# Writes a method that runs the statement $1, and seals the result.
method() {
  printf 'pub fn Basin.added(edit self) {\n  %s\n' "$1"
  printf '  @seal = Seal.of((@config, @waiting, @target, @mode, @missed))\n}'
}

is_accepted 'pub fn added(edit basin: Basin) { if basin.missed > 0 { basin.end_trial() } }'

# A function can't make a basin that's already in a trial, or one that's below its floor.
is_unproved 'pub fn added(config: Config, floor: Int) -> Basin fails ConfigError {
  var basin = Basin.new(config)
  if config.safe_default <= config.ramp_limit and 0 <= floor < config.floor { basin.mode = :trial(floor) }
  basin
}'
is_unproved 'pub fn added(basin: Basin) -> Basin {
  if basin.config.floor == 0 or basin.config.safe_default > basin.config.ramp_limit { return basin }
  Basin { ..basin, target: 0, mode: :ending_trial, missed: 0 }
}'

# Nor can it make the target jump, restart the count or change the settings.
is_unproved 'pub fn added(edit basin: Basin) {
  if basin.mode is :normal { basin.target = basin.config.safe_default }
}'
is_unproved 'pub fn added(edit basin: Basin) { basin.missed = 0 }'
is_unproved 'pub fn added(edit basin: Basin) { basin.config.min_plausible = Int.min_value() }'
is_unproved 'pub fn added(edit basin: Basin) { basin.waiting = none }'

# A seal of its own doesn't help, and nor does the helper that seals a basin for a change.
is_another_route 'pub fn added(basin: Basin) -> Basin {
  build_sealed_basin(basin.config, basin.config, basin.config.ceiling, :normal, 0)
}'
is_another_route 'pub fn added(config: Config) -> Basin {
  waiting: Config? = none
  Basin { config, target: 0, mode: :trial(0), seal: Seal.of((config, waiting, 0, Mode.trial(0), 0)) }
}'

# A new method's author would add it to those that may seal a basin. The other claims still bind it.
sed 's/^claim never uses Seal.of except \[/&Basin.added, /' "$package/aeration.stet" > base
is_accepted "$(method 'if @mode is :trial(_) and @target >= @config.floor { @mode = :normal }')"

# A method can't jump, move the target between steps, restart the count or change the settings.
is_unproved "$(method 'if @mode is :normal { @target = @config.safe_default }')"
is_unproved "$(method '_ = @step(0)')"
is_unproved "$(method '@missed = 0')"
is_unproved "$(method '@config.min_plausible = Int.min_value()')"

# Nor can it drop a waiting change, even with the count cut to suit.
is_unproved "$(method 'self = build_sealed_basin(@config, @config, @target, @mode, @missed)')"

# Nor can it deepen a trial, or resume one that was ended.
is_unproved "$(method 'if @mode is :trial(_) and @config.safe_default <= @config.ramp_limit { @mode = :trial(0) }')"
is_unproved "$(method 'if @mode is :ending_trial and @missed == 0 { @mode = :trial(@target) }')"
