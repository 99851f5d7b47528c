#!/bin/sh
# The rules have to cover code that isn't written yet. So this adds one function at a time to a copy
# of the package, and expects the prover to refuse each one that would break a rule.
set -e

package=$PWD
work=$(mktemp -d)
trap 'rm -rf "$work"' EXIT
cd "$work"
cp "$package"/*.stet .

# Proves the function named `added`, whose source is $1.
prove() {
  { cat "$package/aeration.stet"; printf '\n%s\n' "$1"; } > aeration.stet
  stet prove aeration.stet added > log 2>&1
}

is_accepted() { prove "$1" || { cat log; exit 1; }; }

# The report has to hold $1, so that a function with a typing mistake isn't taken for a refusal.
is_refused() {
  if prove "$2"; then echo "this was accepted: $2"; exit 1; fi
  grep -q "$1" log || { cat log; exit 1; }
}

is_unproved() { is_refused '^prove: NOT READY: .*claim' "$1"; }

is_accepted 'pub fn Basin.added(edit self) { if @missed > 0 { @end_trial() } }'

# A method can't jump, move the target between steps, restart the count or change the settings.
is_unproved 'pub fn Basin.added(edit self) { if @mode is :normal { @target = @config.safe_default } }'
is_unproved 'pub fn Basin.added(edit self) { _ = @step(0) }'
is_unproved 'pub fn Basin.added(edit self) { @missed = 0 }'
is_unproved 'pub fn Basin.added(edit self) { @config.min_plausible = Int.min_value() }'

# Nor can it deepen a trial, or resume one that was ended.
is_unproved 'pub fn Basin.added(edit self) {
  if @mode is :trial(_) and @config.safe_default <= @config.ramp_limit { @mode = :trial(0) }
}'
is_unproved 'pub fn Basin.added(edit self) {
  if @mode is :ending_trial and @missed == 0 { @mode = :trial(@target) }
}'
