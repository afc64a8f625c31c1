# Notes

## Open questions
- **Is it a proposal when a museum chooses the very version that it has just restated?** Choosing the
  version that it last proposed makes no second proposal, and restatements get no line in the report.
  But this line goes out as an ordinary proposal, and rule 11 asks that each is accounted for. So it
  counts as one, and may be reported as renumbered or as never having gone through.

## Rules that must always hold
1. A version counts only if every museum endorsed exactly that number and those contents.
2. The highest valid version that the referee receives before the deadline wins.
3. An honest museum never endorses two different versions with one number.
4. A closed record never reopens or changes.
5. Nobody can make an endorsement in another museum's name.
6. An honest museum is never rolled back to before a version that it holds, as long as it or any one
   of its deputies is online and the messages on that node's own links have time to arrive.
7. An honest museum never endorses terms that break its conditions, so no final record breaks them.
8. When every museum is honest, an agreed restatement has the terms of the highest agreed version
   below it. It never undoes an agreed change.
9. Every run ends, however declines, restatements and clashes meet.
10. A proposal with a chosen number first goes out under exactly that number, or is skipped and
    reported.
11. Every proposal that an honest museum sends goes through under its first number, or the report
    mentions it. No line about one is false.
12. The trace never shows a skipped action.

## Other rules
- A challenge doesn't extend the deadline, and a filing that arrives on the deadline's own tick is too
  late.
- If nobody who holds the newest version can answer in time, the older one wins.
- A period may be too short to answer in. If it's no longer than a message's trip from the referee
  and back, an old version wins though everyone is online.
- A version whose last endorsement was withheld wins if its holder files it in time, though no honest
  museum saw it completed.
- Within a tick, the script's lines come first, in the order written, then the mail, and last a
  museum's giving up.
- An invalid filing is listed, but doesn't open a dispute. Nobody is penalized for one, or for
  filing an old version.
- Of two valid versions with one number, which takes every museum being dishonest, the first stands.
- If nobody files, the record stays open, and the report gives each honest museum's latest version.
- An honest museum endorses any proposal that meets its conditions, whose custodian is a party, and
  whose number is above all that it has endorsed.
- Numbers may jump. So a cheat can offer the largest, or an honest museum can choose it. A museum that
  endorsed or declined it then has no next number to propose or restate under. It can still file.
- A museum may choose the highest number that it has endorsed, with the same terms, if that isn't out
  of date. That sends the version as its own ordinary proposal, and starts its patience again. A
  museum that has already endorsed it doesn't answer twice.
- Choosing that number with other terms would break rule 3, so the line is skipped, and reported as
  "version N is out of date".
- A museum judges a chosen number only by what it has held, endorsed and declined itself. If another
  has already endorsed that number or a higher one, the proposal may be dropped.
- When two ordinary honest proposals clash on a number, the museum that's listed first proposes again
  under its next number, and the other's proposal is dropped. When more clash, any but the last one
  listed may try again, and the delays decide whose terms win, so the first needn't.
- A museum that chooses the very version that it last proposed, as a first try or a later one, makes no
  second proposal. Choosing one that it had only endorsed or restated does make a proposal.
- A version that everyone endorsed hasn't gone through unless an honest museum comes to hold it or the
  record closes on it. One that was held, however briefly, has, even if the record closes on an older
  one.
- In a clash a restatement never tries again, and an ordinary proposal that meets one does, whoever is
  listed first. Declining a rival doesn't stop a museum from trying again. The decline goes first, so
  the rival may restate before it gets the new try, which then costs one more number.
- The reason for a decline, or for skipping a museum's own proposal, is the first of its conditions
  that's broken, as written. Any other reason to skip the proposal comes before that, except a chosen
  number whose only fault is that it was endorsed with other terms.
- A museum declines each proposal that breaks its conditions, whatever its number and however often
  it comes, by telling every other museum. One that's refusing or knows of a dispute stays silent.
- A decline concerns that number and those terms only. The decliner may still endorse other terms
  under that or a lower number, and may choose that number for a proposal. But its next number is
  above all that it has endorsed or declined.
- A decline may be a lie, so it cancels nothing: endorsing, filing and patience go on as before. A
  dishonest museum that declines picks the version as it would to file, and keeps its endorsements.
- A museum restates as soon as it's waiting on versions that it endorsed above the one that it holds,
  and has heard every one of them declined, before or after it endorsed them. It doesn't when it
  couldn't propose, and that isn't reported.
- A museum goes on waiting on a version that lost a clash or was overtaken by a higher number, since
  nobody declined that one. So an honest, online loan can go to the referee and close for good.
- A restatement is endorsed like any proposal, and identical ones count as endorsements of each other.
- A museum endorses a restatement even of a version older than the one that it holds. So a cheat that
  falsely declines a version can get it undone under a higher number. Rule 6 is about numbers.
- An honest museum stops endorsing once it has filed or heard of a dispute. A version that it had
  already endorsed can still be completed, and it then presents that one too.
- A museum's patience runs from its most recent endorsement, which may be a restatement.
- A deputy only answers: it can't endorse a version or open a dispute. It challenges whether or not
  its museum is offline, since it can't know.
- A deputy only has the versions that its museum saw completed, and a dishonest museum never briefs
  one. It doesn't collect endorsements, since a cheat gains as much by withholding. So if the honest
  museums go offline just after endorsing, a cheat can close on the version before.
- A node that comes back reads its mail in the order sent, so it may endorse or challenge before it
  learns that the record has closed. That changes nothing, and the report points out any museum
  that's left with a newer version.
- A node that comes online and goes offline again within one tick reads no mail in that tick.
- Messages are delayed and reordered, but never lost. The referee is honest and always online.
- An action that can't be carried out, as when its museum is offline, is skipped and reported.
