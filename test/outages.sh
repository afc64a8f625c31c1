#!/bin/sh
# Tests that the built program, $PROGRAM, takes time in step with the script however a node comes
# and goes. A case takes under a second, and would take minutes if each line handled all the mail
# that's waiting.
set -eu
count=50000

# Prints a scenario in which Oslo proposes at every tick, and the node $1 follows the habit $2. Each
# + in that is coming online, each - is going offline, and a . moves on to the next tick.
scenario() {
  cat <<END
artwork Heron
museum Oslo
museum Lima
museum Cairo dishonest
deputy Notary for Oslo
record Oslo 2027-03-01 2027-03-31
delay 2 2
patience 1000000000
at 0 $1 goes offline
at $((count + 10)) $1 comes online
END
  awk -v count=$count -v node="$1" -v habit="$2" 'BEGIN {
    ticks = split(habit, moves, ".")
    for (at = 1; at <= count; at++) {
      print "at " at " Oslo proposes Lima 2027-04-01 2027-04-30"
      now = moves[at % ticks + 1]
      for (i = 1; i <= length(now); i++) {
        print "at " at " " node (substr(now, i, 1) == "+" ? " comes online" : " goes offline")
      }
    }
  }'
}

for node in Lima Cairo Notary; do
  for habit in . - + +- -+ ++- +-- +-+ -+- +-+- +.- +-. +-.-+; do
    scenario $node $habit | timeout 40 "$PROGRAM" run - > out ||
      { echo "$node with the habit $habit failed or took too long"; exit 1; }
    grep -qxF "Lima holds version $((count + 1)) (Lima, 2027-04-01 to 2027-04-30)" out
  done
done
