#!/bin/sh
# Gives a starter project a library beside its program. Under each set of blocks that README.md
# shows, with each of its bans, both have to build without a trial, and neither with one.
set -e

package=$PWD
work=$(mktemp -d)
trap 'rm -rf "$work"' EXIT
log=$work/log

quietly() { "$@" > "$log" 2>&1 || { cat "$log"; exit 1; }; }

quietly stet new "$work/plant" tool
cd "$work/plant"
quietly stet add "$package" plant/aeration
mkdir controller
cp src/main.stet "$work/starter"

# This is the starter's package.stet, without its block.
sed '/^limits /,/^$/d' package.stet > "$work/unlimited"

# Writes each run of blocks in README.md to N.blocks.
awk -v work="$work" '
  /^[^ ]/ { is_inside = 0 }
  !is_inside && /^    limits/ { is_inside = 1; n += 1 }
  is_inside { print substr($0, 5) > (work "/" n ".blocks") }
' "$package/README.md"

grep -oE '`(nobody|only [^ ]+) may use [^`]+`|^ +nobody may use .*' "$package/README.md" |
  sed 's/`//g; s/^ *//' | sort -u > "$work/bans"
[ "$(wc -l < "$work/bans")" -eq 3 ] || { echo "expected three bans:"; cat "$work/bans"; exit 1; }

cat > src/trials.stet <<'MODULE'
import plant/aeration { Basin }

pub fn start(edit basin: Basin) { basin.start_trial(0) }
MODULE

# Writes a function that runs the statement $1 and takes a step. $2 is another import, if any.
first_target() {
  cat <<CODE
import plant/aeration { Basin, Config }
$2
const config = Config {
  floor: 1_500, ceiling: 3_000, ramp_limit: 100,
  low_ammonia: 1_000, high_ammonia: 4_000, max_plausible: 50_000,
  safe_default: 2_000, hold_steps: 3, fallback_steps: 24,
}

fn first_target(reading: Int) -> Int {
  var basin = Basin.new(config)
  $1
  basin.step(reading)
}
CODE
}

# Each of these builds first_target: into the program, or into a library at $file for $language.
program() {
  { first_target "$@"; echo 'fn main() { Console.print("{first_target(0)}") }'; } > src/main.stet
  stet build --dev > "$log" 2>&1
}

library() {
  first_target "$@" > "$file"
  echo 'export fn target(reading: Int) -> Int { first_target(reading) catch _ { -1 } }' >> "$file"
  stet build "$file" --dev --lib "$language" -o "tmp/$language" > "$log" 2>&1
}

builds() { "$@" || { cat "$log" package.stet; exit 1; }; }

is_banned() {
  if "$@"; then echo "this $1 was built: $2"; cat package.stet; exit 1; fi
  grep -q 'error: over-limits: .*Basin.start_trial' "$log" || { cat "$log"; exit 1; }
}

restore() { echo "basin = Basin.restore(config, 400, 0, $1, Basin.start_trial)"; }

# $1 is program or library.
keeps_the_ban() {
  is_banned "$1" 'basin.start_trial(0)'
  is_banned "$1" "$(restore ':trial(400)')"
  is_banned "$1" "$(restore :ending_trial)"
  case $ban in
    only*) builds "$1" 'trials.start(edit basin)' 'import /src/trials' ;;
    *) is_banned "$1" 'trials.start(edit basin)' 'import /src/trials' ;;
  esac
  builds "$1" ''
}

for blocks in "$work"/*.blocks; do
  # The library may be anywhere, unless it's been given a folder of its own.
  folders=$(sed -n 's/^limits \([a-z]*\)$/\1/p' "$blocks")

  while read -r ban; do
    { cat "$work/unlimited"; echo; sed "s|nobody may use .*|$ban|" "$blocks"; } > package.stet
    for folder in ${folders:-src controller .}; do
      file=$folder/controller.stet
      for language in js c; do keeps_the_ban library; done

      # The library mustn't stop the starter's own program from building.
      cp "$work/starter" src/main.stet
      quietly stet build --dev
      rm "$file"
    done

    keeps_the_ban program
  done < "$work/bans"
done
