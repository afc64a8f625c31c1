#!/bin/sh
# Runs loans that are very wide, very long or at a limit through the built program, $PROGRAM. Each
# takes a few seconds at most. test/growth.sh and test/outages.sh try more kinds of long script.
set -eu

first='(M1, 2027-03-01 to 2027-03-31)'
changed='(M2, 2027-04-01 to 2027-04-30)'

# Prints a loan among $1 museums, of which the last is dishonest. M1 proposes a change $2 times, ten
# ticks apart from tick 0. Nobody files.
loan() {
  awk -v museums="$1" -v changes="$2" 'BEGIN {
    print "artwork Heron"
    for (i = 1; i <= museums; i++) print "museum M" i (i == museums ? " dishonest" : "")
    print "record M1 2027-03-01 2027-03-31"
    for (i = 0; i < changes; i++) print "at " i * 10 " M1 proposes M2 2027-04-01 2027-04-30"
  }'
}

# Prints the same loan, in which the dishonest museum then files version 1.
disputed_loan() {
  loan "$1" "$2"
  echo "at $(($2 * 10)) M$1 files version 1"
}

# Runs the scenario on standard input, and keeps its report for the two checks below.
play() {
  timeout 40 "$PROGRAM" run - > out
}

expect_line() {
  grep -qxF "$1" out || { echo "the report lacks the line: $1"; exit 1; }
}

# Expects $1 lines to match the pattern $2.
expect_count() {
  [ "$(grep -c "$2" out)" = "$1" ] || { echo "the report doesn't have $1 lines like: $2"; exit 1; }
}

# 1,000 museums agree on a version, and defend it.
disputed_loan 1000 1 | play
expect_line "Final record: version 2 $changed"

# 1,000 museums agree on the largest number, and defend it.
disputed_loan 1000 1 | sed 's/proposes/& version 9223372036854775807/' | play
expect_line "Final record: version 9223372036854775807 $changed"

# Half of 1,000 museums decline a proposal, and the others restate.
{
  loan 1000 1
  seq 2 2 998 | sed 's/.*/condition M& bars M2/'
} | play
expect_count 499 '^M[0-9]* declined version 2 '
expect_count 999 "^M[0-9]* holds version 3 $first\$"

# Three museums agree on 100,000 versions, and defend the last.
disputed_loan 3 100000 | play
expect_line "Final record: version 100001 $changed"

# A cheat files each of 100,000 old versions.
{
  disputed_loan 3 100000
  seq 100000 | sed 's/^/at 1000000 M3 files version /'
} | play
expect_line "Final record: version 100001 $changed"

# A museum comes back to 200,000 proposals.
{
  loan 3 200000
  echo 'delay 2 2'
  echo 'at 0 M2 goes offline'
  echo 'at 2000000 M2 comes online'
} | play
expect_line "M2 holds version 200001 $changed"

# The report lists each of 100,000 proposals that a museum never read.
{
  loan 3 100000
  echo 'at 0 M2 goes offline'
} | play
expect_count 100000 ' never went through.$'

# A museum waits on 100,000 versions, and only restates when the last of them has been declined.
{
  loan 3 100000
  echo 'delay 2 2'
  echo 'patience 1000000000'
  echo 'condition M2 bars M2'
  echo 'at 0 M2 goes offline'
  echo 'at 2000000 M2 comes online'
} | play
expect_count 1 ' restated '
expect_line "M2 holds version 100002 $first"

# The longest times that a scenario can name add up without overflow.
{
  loan 3 0
  echo 'period 1000000000'
  echo 'patience 1000000000'
  echo 'delay 1000000000 1000000000'
  echo 'at 1000000000 M1 proposes M2 2027-04-01 2027-04-30'
} | play
expect_line 'The record closed at tick 4000000000.'
