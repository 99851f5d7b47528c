# What ban.sh and library.sh share: README.md's bans, and the code that they're tried on.

# Each run of `limits` blocks in README.md is a layout, and goes in $work/N.layout.
awk -v work="$work" '
  /^[^ ]/ { is_inside = 0 }
  !is_inside && /^    limits/ { is_inside = 1; n += 1 }
  is_inside { print substr($0, 5) > (work "/" n ".layout") }
' "$package/README.md"
[ "$(ls "$work"/*.layout | wc -l)" -eq 2 ] || fail "expected two layouts in README.md"

# Each ban in README.md is a line of $work/bans.
grep -oE '`(nobody|only [^ ]+) may use [^`]+`|^ +nobody may use .*' "$package/README.md" |
  sed 's/`//g; s/^ *//' | sort -u > "$work/bans"
[ "$(wc -l < "$work/bans")" -eq 3 ] || fail "expected three bans in README.md: $(cat "$work/bans")"

# Puts the layout in the file $1 in place of the plant's blocks, with $2 as the ban in each.
use_layout() {
  sed '/^limits /,/^$/d' "$work/starter.package" > package.stet
  { echo; sed "s|nobody may use .*|$2|" "$1"; } >> package.stet
}

# Writes the one module that README.md's `only` ban allows to start trials.
write_trials_module() {
  cat > src/trials.stet <<'MODULE'
import plant/aeration { Basin, Config, Mode }

pub fn start(edit basin: Basin) { basin.start_trial(500) }
pub fn load(config: Config, mode: Mode) -> Basin { Basin.restore(config, 650, 0, mode, Basin.start_trial) }
MODULE
}

# Writes a function that starts a basin at its floor, runs the statement $1 and takes a step. $2 is
# another import, if any.
statement_line=5
first_target() {
  cat <<CODE
import plant/aeration { Basin, Config }
$2
fn first_target(reading: Int) -> Int {
  var basin = Basin.new(gentle, target: 1_500)
  $1
  basin.step(reading)
}

$settings
CODE
}

# Writes a statement that restarts at target 650 in the mode $1, and passes $2 to start a trial.
restore() { echo "basin = Basin.restore(gentle, 650, 0, $1, ${2:-Basin.start_trial})"; }

# These take a command that builds, and its arguments.
builds() { "$@" || { cat package.stet; fail_with_log; }; }

is_banned() {
  if "$@"; then cat package.stet; fail "this $1 was built: $2"; fi
  grep -q 'error: over-limits: .*Basin.start_trial' "$log" || fail_with_log
}
