#!/bin/sh
# Runs a very wide loan and a very long one through the built program, $PROGRAM.
set -eu

# Prints a scenario in which $1 museums agree $2 times, and then the last one files version 1.
scenario() {
  awk -v museums="$1" -v changes="$2" 'BEGIN {
    print "artwork Heron"
    for (i = 1; i <= museums; i++) print "museum M" i (i == museums ? " dishonest" : "")
    print "record M1 2027-03-01 2027-03-31"
    for (i = 0; i < changes; i++) print "at " i * 10 " M1 proposes M2 2027-04-01 2027-04-30"
    print "at " changes * 10 " M" museums " files version 1"
  }'
}

scenario 1000 1 | "$PROGRAM" run - > out
grep -qxF 'Final record: version 2 (M2, 2027-04-01 to 2027-04-30)' out

scenario 3 100000 | "$PROGRAM" run - > out
grep -qxF 'Final record: version 100001 (M2, 2027-04-01 to 2027-04-30)' out

# A museum comes back to 200,000 proposals. This and the next take about two seconds each.
{
  scenario 3 200000 | sed '$d'
  echo 'delay 2 2'
  echo 'at 0 M2 goes offline'
  echo 'at 2000000 M2 comes online'
} | timeout 40 "$PROGRAM" run - > out
grep -qxF 'M2 holds version 200001 (M2, 2027-04-01 to 2027-04-30)' out

# A museum comes online and drops out again in each of 100,000 ticks, while its mail piles up.
{
  scenario 2 0 | sed '$d; s/ dishonest//'
  echo 'delay 2 2'
  echo 'at 0 M2 goes offline'
  seq 100000 | awk '{
    print "at " $1 " M1 proposes M2 2027-04-01 2027-04-30"
    print "at " $1 " M2 comes online"
    print "at " $1 " M2 goes offline"
  }'
  echo 'at 100001 M2 comes online'
} | timeout 40 "$PROGRAM" run - > out
grep -qxF 'M1 holds version 100001 (M2, 2027-04-01 to 2027-04-30)' out

# The report lists each of 100,000 proposals that a museum never read.
{
  scenario 3 100000 | sed '$d'
  echo 'at 0 M2 goes offline'
} | timeout 40 "$PROGRAM" run - > out
[ "$(grep -c ' never went through.$' out)" = 100000 ]

# A cheat files each of 100,000 old versions.
{
  scenario 3 100000
  seq 100000 | sed 's/^/at 1000000 M3 files version /'
} | timeout 40 "$PROGRAM" run - > out
grep -qxF 'Final record: version 100001 (M2, 2027-04-01 to 2027-04-30)' out

# Half of 1,000 museums decline a proposal, and the others restate.
{
  scenario 1000 1 | sed '$d'
  seq 2 2 998 | sed 's/.*/condition M& bars M2/'
} | timeout 40 "$PROGRAM" run - > out
[ "$(grep -c '^M[0-9]* declined version 2 ' out)" = 499 ]
[ "$(grep -c '^M[0-9]* holds version 3 (M1, 2027-03-01 to 2027-03-31)$' out)" = 999 ]

# A museum waits on 100,000 versions, and only restates when the last of them has been declined.
{
  scenario 3 100000 | sed '$d'
  echo 'delay 2 2'
  echo 'patience 1000000000'
  echo 'condition M2 bars M2'
  echo 'at 0 M2 goes offline'
  echo 'at 2000000 M2 comes online'
} | timeout 40 "$PROGRAM" run - > out
[ "$(grep -c ' restated ' out)" = 1 ]
grep -qxF 'M2 holds version 100002 (M1, 2027-03-01 to 2027-03-31)' out

# 1,000 museums agree on the largest number, and defend it.
scenario 1000 1 | sed 's/proposes/& version 9223372036854775807/' | "$PROGRAM" run - > out
grep -qxF 'Final record: version 9223372036854775807 (M2, 2027-04-01 to 2027-04-30)' out

# The longest times that a scenario can name add up without overflow.
{
  scenario 3 0 | sed '$d'
  echo 'period 1000000000'
  echo 'patience 1000000000'
  echo 'delay 1000000000 1000000000'
  echo 'at 1000000000 M1 proposes M2 2027-04-01 2027-04-30'
} | "$PROGRAM" run - > out
grep -qxF 'The record closed at tick 4000000000.' out
