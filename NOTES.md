# Notes

## Rules that must always hold
1. A version counts only if every museum endorsed exactly that number and those contents.
2. The highest valid version that the referee receives before the deadline wins.
3. An honest museum never endorses two different versions with one number.
4. A closed record never reopens or changes.
5. Nobody can make an endorsement in another museum's name.
6. An honest museum is never rolled back to before a version that it holds, as long as it or any one
   of its deputies is online and the messages on that node's own links have time to arrive.
7. An honest museum never endorses terms that break its conditions, so no final record breaks them.
8. When every museum is honest, an agreed restatement has the terms of the highest agreed version
   below it. It never undoes an agreed change.
9. Every run ends, however declines, restatements and clashes meet.
10. A proposal with a chosen number first goes out under exactly that number, or is skipped and
    reported.
11. Every proposal that an honest museum sends goes through under its first number, or the report
    mentions it. No line about one is false.
12. The trace never shows a skipped action.

## Other rules
These are the ones that neither SPEC.md nor README.md gives.

### Time and mail
- Messages are delayed and reordered, but never lost. The referee is honest and always online.
- Within a tick, the script's lines come first, in the order written, then the mail, and last a
  museum's giving up. So a node that comes online and goes offline in one tick reads no mail.
- A node that comes back reads its mail in the order sent, so it may endorse or challenge before it
  learns that the record has closed. That changes nothing.
- A museum's patience runs from its most recent endorsement, which may be a restatement.

### Endorsing and numbering
- An honest museum endorses any proposal or restatement that meets its conditions, whose custodian is
  a party, and whose number is above all that it has endorsed. So it endorses no version twice, and
  identical restatements count as endorsements of each other.
- That includes a restatement of a version older than the one that it holds. So a cheat that falsely
  declines a version can get it undone under a higher number. Rule 6 is about numbers.
- It stops endorsing and declining once it refuses, files or hears of a dispute. A version that it had
  already endorsed can still be completed, and in a dispute it then presents that one too.
- Its next number is one above all that it has endorsed or declined. Numbers may jump, even to the
  largest, and it then has none left to propose or restate under. It can still file.
- When two ordinary honest proposals clash on a number, the museum that's listed first tries again
  under its next number, and the other's proposal is dropped. When more clash, any but the last one
  listed may try again, and the delays decide whose terms win. A restatement never tries again, and
  an ordinary proposal that meets one does, whoever is listed first.
- A museum judges a chosen number by its own past alone, so the others may drop the proposal.
- Choosing the version that it last endorsed, unless that's out of date, sends it as the museum's own
  ordinary proposal and starts its patience again. The report counts a new proposal if the museum had
  only endorsed or restated that version, but not if it was a try of its latest proposal.

### Declines and restatements
- A museum declines a proposal that breaks its conditions whatever its number, and however often it
  comes. It may still endorse other terms under that or a lower number.
- The reason for a decline, or for skipping a museum's own proposal, is the first of its conditions
  that's broken, as written. A plain `proposes` gives any other reason to skip it before that.
- Declining a rival doesn't stop a museum from trying again. The decline goes first, so the rival may
  restate before it gets the new try, which then costs one more number.
- A museum is waiting on each version that it endorsed above the one that it holds, and a decline of
  one counts even if it came before the endorsement. A museum that couldn't propose doesn't restate,
  and that isn't reported.

### Disputes
- A filing that arrives on the deadline's own tick is too late.
- An invalid filing is listed, but doesn't open a dispute. Nobody is penalized for one, or for
  filing an old version.
- Of two valid versions with one number, which takes every museum being dishonest, the first stands.
- If nobody who holds the newest version can answer in time, an older one wins, and the report points
  out each museum that's left with a newer one. That happens with everyone online if the period is no
  longer than a message's trip from the referee and back.
- A version whose last endorsement was withheld wins if its holder files it in time, though no honest
  museum saw it completed.
- If nobody files, the record stays open, and the report gives each honest museum's latest version.
- A deputy only answers: it can't endorse a version or open a dispute. It challenges whether or not
  its museum is offline, since it can't know.
- A deputy doesn't collect endorsements, since a cheat gains as much by withholding, and a dishonest
  museum never briefs one. So if the honest museums go offline just after endorsing, a cheat can close
  on the version before.

### Skipped lines
- An action that can't be carried out, as when its museum is offline, is skipped and reported.
