# Notes

## Open questions
- **Does a challenge extend the deadline?** The spec speaks of one deadline, so it doesn't.
- **What if nobody who holds the newest version can answer in time?** The older one wins, since a
  closed record never reopens.
- **May a deputy do more than answer?** It's taken that it may not. It can't endorse a version or
  open a dispute.
- **What about a version whose last endorsement was withheld?** Everyone did endorse it, so it wins
  if its holder files it in time, though no honest museum saw it completed.
- **Should a deputy collect endorsements too?** It only gets what its museum saw completed. So if the
  honest museums go offline just after endorsing, a cheat can close on the version before, though a
  deputy is online. Sending endorsements to deputies would stop that.
- **Should a period that's too short to answer in be refused?** It's allowed. If it's no longer than a
  message's trip from the referee and back, an old version wins though everyone is online.
- **Should numbers have to be consecutive, or nearly?** They needn't be, so a cheat can offer the
  largest one, after which nobody can propose. Museums can still file.
- **Should the first museum listed always win a clash?** With three or more proposals it may not, as
  below. Taking turns at the numbers would avoid clashes, but would change the versions' numbers.

## Rules that must always hold
1. A version counts only if every museum endorsed exactly that number and those contents.
2. The highest valid version that the referee receives before the deadline wins.
3. An honest museum never endorses two different versions with one number.
4. A closed record never reopens or changes.
5. Nobody can make an endorsement in another museum's name.
6. An honest museum is never rolled back to before a version that it holds, as long as it or any one
   of its deputies is online and the messages on that node's own links have time to arrive.

## Other rules
- A filing that arrives on the deadline's own tick is too late.
- Within a tick, the script's lines come first, in the order written, then the mail, and last a
  museum's giving up.
- An invalid filing is listed, but doesn't open a dispute. Nobody is penalized for one, or for
  filing an old version.
- Of two valid versions with one number, which takes every museum being dishonest, the first stands.
- If nobody files, the record stays open, and the report gives each honest museum's latest version.
- An honest museum endorses any proposal whose number is above all that it has endorsed. It doesn't
  judge the terms, beyond the custodian being a party. Numbers can be skipped.
- When two honest proposals clash on a number, the museum that's listed first proposes again under
  the next number, and the other's proposal is dropped. When more clash, any but the last one listed
  may try again, and the delays decide whose terms win. The report doesn't list a dropped proposal.
- An honest museum stops endorsing once it has filed or heard of a dispute. A version that it had
  already endorsed can still be completed, and it then presents that one too.
- A museum's patience runs from its most recent endorsement.
- A deputy challenges whether or not its museum is offline, since it can't know. It only has the
  versions that its museum saw completed, and a dishonest museum never briefs one.
- A node that comes back reads its mail in the order sent, so it may endorse or challenge before it
  learns that the record has closed. That changes nothing, and the report points out any museum
  that's left with a newer version.
- Messages are delayed and reordered, but never lost. The referee is honest and always online.
- An action that can't be carried out, as when its museum is offline, is skipped and reported.
