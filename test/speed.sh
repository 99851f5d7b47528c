#!/bin/sh
# Builds bench/replays.stet against this version and against an earlier one, and expects no replay
# to take more instructions than it did. Unlike a time, a count doesn't vary with a machine's load.
set -e
. test/support/plant.sh

baseline=a54e9c1

skip() { echo "$1" > "${SKIP_FILE:-/dev/stderr}"; exit 0; }
command -v valgrind > /dev/null || skip "valgrind isn't installed"
git cat-file -e "$baseline" 2> /dev/null || skip "this checkout doesn't have commit $baseline"

mkdir "$work/old" "$work/new"
git archive "$baseline" | tar -x -C "$work/old"
cp -R ./*.stet proved "$work/new"
cd "$work"
cp -R "$package/bench" old
cp -R "$package/bench" new

# Runs the command "$@" in old/ and in new/ side by side, and leaves what it printed in their `out`.
in_both() {
  (cd old && "$@" > out 2>&1) &
  (cd new && "$@" > out 2>&1) || { wait; cat new/out; exit 1; }
  wait $! || { cat old/out; exit 1; }
}

# Builds a program named $1 that holds just the replays that are named after it.
build() {
  program=$1
  shift
  {
    echo 'import ./replays { Scene, SceneKind }'
    echo 'fn main() {'
    echo '  [replay, scene, days] = Env.args() else panic("expected a replay, a scene and days")'
    echo '  kind = SceneKind.from_name(scene) else panic("no scene has that name")'
    echo '  count = days.to_int() else panic("expected a number of days")'
    for replay in "$@"; do
      echo "  if replay == \"$replay\" {"
      echo "    Console.print(\"{replays.$replay(Scene.new(kind), count)}\")"
      echo '  }'
    done
    echo '}'
  } | tee "old/bench/$program.stet" > "new/bench/$program.stet"
  in_both stet build "bench/$program.stet" -o "$program"
}

# Expects a year of the replay $1 in the scene $2 to add up to $3.
adds_up_to() {
  sum=$("new/$1" "$1" "$2" 365)
  [ "$sum" = "$3" ] || fail "$1 $2 adds up to $sum, and not to $3"
}

# Prints the instructions for each call, as the program $1 runs the replay $2 in the scene $3, and
# marks a rise. It allows 1%, since the program's start is counted too.
compare() {
  in_both valgrind --tool=cachegrind --cache-sim=no --cachegrind-out-file=counts "./$1" "$2" "$3" 2
  old=$(sed -n 's/^summary: //p' old/counts)
  new=$(sed -n 's/^summary: //p' new/counts)
  mark=
  [ $((new * 100)) -le $((old * 101)) ] || { mark=' SLOWER'; slower=$((slower + 1)); }
  echo "$2, $3, in the program $1: $((old / 576000)) before, and $((new / 576000)) now$mark"
}

# A call is inlined in a program that seldom names it, and not in one that often does, and an edit
# can help one and hurt the other. So each replay has a program to itself, and they also share one.
replays='one list pairs changes waits trials ends starts restarts'
for replay in $replays; do build $replay $replay; done
build together $replays

adds_up_to one day 237797501500
adds_up_to list day 237799000000
adds_up_to list deadband 237793160000
adds_up_to list trial 180980102000
adds_up_to pairs day 237799000000

slower=0
for replay in $replays; do
  case $replay in
    one | list | pairs) scenes='day deadband trial outage random ending waiting' ;;
    restarts) scenes='day trial ending waiting' ;;
    changes) scenes='day trial' ;;
    starts) scenes='day waiting' ;;
    *) scenes=day ;;
  esac

  for scene in $scenes; do
    compare $replay $replay $scene
    compare together $replay $scene
  done
done

[ $slower = 0 ] || fail "$slower replays take more instructions than at $baseline"
