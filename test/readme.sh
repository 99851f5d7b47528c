#!/bin/sh
# Runs each of README.md's examples in a new project, and expects what README.md says that it prints.
set -e

package=$PWD
work=$(mktemp -d)
trap 'rm -rf "$work"' EXIT

quietly() { "$@" > "$work/log" 2>&1 || { cat "$work/log"; exit 1; }; }

cd "$work"
quietly stet new plant tool
cd plant
rm src/*
quietly stet add "$package" plant/aeration

# Writes each example to N.stet, and the line that follows it to N.says.
awk -v work="$work" '
  has_ended { print > (work "/" n ".says"); has_ended = 0 }
  is_inside && /^```$/ { is_inside = 0; has_ended = 1 }
  is_inside { print > (work "/" n ".stet") }
  /^```stet$/ { is_inside = 1; n += 1 }
' "$package/README.md"

for example in "$work"/*.stet; do
  cp "$example" src/main.stet
  quietly stet build --dev
  printed=$(tmp/main)
  grep -qF "This prints \`$printed\`." "${example%.stet}.says" || { echo "it printed $printed"; exit 1; }
done
