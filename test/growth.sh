#!/bin/sh
# Tests that no action of the built program, $PROGRAM, gets slower as versions pile up, whether
# they're agreed, waiting or rivals. A case takes a few seconds, and would take minutes if each
# step looked through the pile.
set -eu
count=100000

# Prints $count lines in which $3 happens, from tick $1 and $2 ticks apart. In each, NUMBER and
# TERMS are new.
repeat() {
  awk -v count=$count -v start="$1" -v gap="$2" -v action="$3" 'BEGIN {
    words = split(action, word, " ")
    for (i = 0; i < count; i++) {
      new["NUMBER"] = i + 2
      new["TERMS"] = "Oslo " (1000 + i % 1000) "-01-01 " (2000 + int(i / 1000)) "-01-01"
      line = "at " (start + i * gap)
      for (w = 1; w <= words; w++) line = line " " (word[w] in new ? new[word[w]] : word[w])
      print line
    }
  }'
}

cat > opening <<END
artwork Heron
museum Oslo
museum Lima
museum Cairo dishonest
deputy Notary for Lima
record Oslo 2027-03-01 2027-03-31
delay 2 2
patience 1000000000
END

repeat 0 0 'Oslo proposes TERMS' > agreed
# The others get Cairo's answers to its own offers, and are never asked for theirs.
repeat 0 0 'Cairo offers version NUMBER TERMS to Cairo' > waiting
repeat 0 0 'Cairo offers version 2 TERMS to Oslo Lima' > rivals

{
  repeat 10 10 'Lima proposes Lima 2027-04-01 2027-04-30'
  repeat 2000000 0 'Lima files'
} > cooperating

{
  repeat 10 10 'Cairo proposes TERMS'
  repeat 10 10 'Cairo files'
  repeat 10 10 'Cairo files version 2'
  repeat 10 10 'Cairo forges version NUMBER Cairo 2027-04-01 2027-04-30'
} > cheating

# Every version in the pile is declined, from the first on, and then more are proposed in vain.
{
  echo 'condition Lima within 0001-01-01 2999-12-31'
  repeat 10 0 'Cairo declines version NUMBER'
  repeat 10 10 'Oslo proposes Oslo 2027-04-01 3000-01-01'
  echo 'at 2000000 Lima files'
} > declining

# Oslo chooses each number twice, and then again when all of them are out of date.
{
  repeat 10 10 'Oslo proposes version NUMBER TERMS'
  repeat 11 10 'Oslo proposes version NUMBER TERMS'
  repeat 1500000 0 'Oslo proposes version NUMBER TERMS'
  echo 'at 2000000 Lima files'
} > choosing

for pile in agreed waiting rivals; do
  for actions in cooperating cheating declining choosing; do
    cat opening $pile $actions | timeout 40 "$PROGRAM" run - > out ||
      { echo "$actions over $pile versions failed or took too long"; exit 1; }
    grep -q '^Final record: ' out
  done
done
