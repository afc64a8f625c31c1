#!/bin/sh
# Tests that the built program, $PROGRAM, takes time in step with the script however a node comes
# and goes. A case takes a second or so, and would take minutes if each line handled all the mail
# that's waiting.
set -eu
count=50000
patience=1000000000

# Prints a scenario in which Oslo proposes at every tick, and the node $1 follows the habit $2. Each
# + in that is coming online, each - is going offline, and a . moves on to the next tick.
scenario() {
  cat <<END
artwork Heron
museum Oslo
museum Lima
museum Cairo dishonest
deputy Notary for Oslo
record Oslo 2027-03-01 2027-03-31
delay 2 2
patience $patience
at 0 $1 goes offline
at $((count + 10)) $1 comes online
END
  awk -v count=$count -v node="$1" -v habit="$2" 'BEGIN {
    ticks = split(habit, moves, ".")
    for (at = 1; at <= count; at++) {
      print "at " at " Oslo proposes Lima 2027-04-01 2027-04-30"
      now = moves[at % ticks + 1]
      for (i = 1; i <= length(now); i++) {
        print "at " at " " node (substr(now, i, 1) == "+" ? " comes online" : " goes offline")
      }
    }
  }'
}

# Runs that scenario, and expects both honest museums to end on Oslo's last proposal.
check() {
  scenario "$1" "$2" | timeout 40 "$PROGRAM" run - > out ||
    { echo "$1 with the habit $2 failed or took too long"; exit 1; }
  for holder in Oslo Lima; do
    grep -qxF "$holder holds version $((count + 1)) (Lima, 2027-04-01 to 2027-04-30)" out
  done
}

for node in Lima Cairo Notary; do
  for habit in . - + +- -+ ++- +-- +-+ -+- +-+- +.- +-. +-.-+; do
    check $node $habit
  done
done

# A museum drops out for twice as long, while Oslo's replaced alarms go off in every tick.
count=100000
patience=20
check Lima +-
