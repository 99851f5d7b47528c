#!/bin/sh
# Gives a plant a library beside its program. Under each layout that README.md shows, with each of
# its bans, the library has to build without a trial, and not with one. ban.sh does programs.
set -e
. test/support/plant.sh
. test/support/bans.sh

build_library() { stet build "$file" --dev --lib "$language" -o "tmp/$language" > "$log" 2>&1; }

# Builds first_target into a library at $file, for $language.
library() {
  first_target "$@" > "$file"
  echo 'export fn target(reading: Int) -> Int { first_target(reading) catch _ { -1 } }' >> "$file"
  build_library
}

keeps_the_ban() {
  is_banned library 'basin.start_trial(500)'
  is_banned library "$(restore ':trial(500)')"
  is_banned library "$(restore :ending_trial)"
  case $ban in
    only*) builds library 'trials.start(edit basin)' 'import /src/trials' ;;
    *) is_banned library 'trials.start(edit basin)' 'import /src/trials' ;;
  esac
  builds library ''
}

new_plant
mkdir controller
write_trials_module

for layout in "$work"/*.layout; do
  # The library may be anywhere, unless it's been given a folder of its own.
  folders=$(sed -n 's/^limits \([a-z]*\)$/\1/p' "$layout")

  while read -r ban; do
    use_layout "$layout" "$ban"
    for folder in ${folders:-src controller .}; do
      file=$folder/controller.stet
      for language in js c; do keeps_the_ban; done

      # The library mustn't stop the starter's own program from building.
      quietly stet build --dev
      rm "$file"
    done
  done < "$work/bans"
done

# As README.md says, a library for these languages can't pass on a ConfigError, but may catch it.
cp "$work/starter.package" package.stet
file=controller/controller.stet
for language in python rust go; do
  builds library ''
  echo 'export fn check() fails aeration.ConfigError { gentle.validate() }' >> "$file"
  if build_library; then fail "a library for $language passed on a ConfigError"; fi
  grep -q 'error: not-exportable: `check`' "$log" || fail_with_log
done
