#!/bin/sh
# Runs each of README.md's examples in a new project, and expects what README.md says that it prints.
set -e
. test/support/plant.sh

new_plant empty

# Writes each example to N.stet, and the line that follows it to N.says.
awk -v work="$work" '
  has_ended { print > (work "/" n ".says"); has_ended = 0 }
  is_inside && /^```$/ { is_inside = 0; has_ended = 1 }
  is_inside { print > (work "/" n ".stet") }
  /^```stet$/ { is_inside = 1; n += 1 }
' "$package/README.md"

# The first is the settings, which the others import.
mv "$work/1.stet" src/basins.stet

for example in "$work"/*.stet; do
  cp "$example" src/main.stet
  printed=$(stet run)
  grep -qF "This prints \`$printed\`." "${example%.stet}.says" || fail "it printed $printed"
done

# README.md's way to alter one setting has to keep the rest of what was last asked for. So these
# tests call the example's own function.
example=$(grep -l '^fn set_deadband' "$work"/*.stet) || fail "no example alters one setting"
cp "$example" src/main.stet
{ cat "$package/test/support/set_deadband.tests.in"; echo "$settings"; } > src/main.tests
quietly stet test src/main.tests
