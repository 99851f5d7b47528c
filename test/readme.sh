#!/bin/sh
# Runs README.md's example in a new project, and expects what README.md says that it prints.
set -e

package=$PWD
work=$(mktemp -d)
trap 'rm -rf "$work"' EXIT

quietly() { "$@" > "$work/log" 2>&1 || { cat "$work/log"; exit 1; }; }

cd "$work"
quietly stet new plant tool
cd plant
rm src/*
quietly stet add "$package" plant/aeration
sed -n '/^```stet$/,/^```$/p' "$package/README.md" | sed '1d;$d' > src/main.stet
quietly stet build --dev

printed=$(tmp/main)
grep -qF "This prints \`$printed\`." "$package/README.md" || { echo "it printed $printed"; exit 1; }
