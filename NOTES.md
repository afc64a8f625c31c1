# Notes

## Open questions
- **Does a challenge extend the deadline?** The spec speaks of one deadline, so it doesn't.
- **What if nobody who holds the newest version can answer in time?** The older one wins, since a
  closed record never reopens.
- **May a deputy do more than answer?** It's taken that it may not. It can't endorse a version or
  open a dispute.

## Rules that must always hold
1. A version counts only if every museum endorsed exactly that number and those contents.
2. The highest valid version that the referee receives before the deadline wins.
3. An honest museum never endorses two different versions with one number.
4. A closed record never reopens or changes.
5. Nobody can make an endorsement in another museum's name.
6. An honest museum is never rolled back to before a version that it holds, as long as it or its
   deputy is online and the messages have time to arrive.
