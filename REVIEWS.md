# Reviews

## 2027-01-08, at a78e471: no bug found

### What was tried
- 30,000 random scenarios with every action, conditions, deputies, outages, uneven links and numbers
  up to the largest. Each report's skips, declines, restatements, filings and conclusion matched a
  separate model of README.md and NOTES.md. The model was written after reading the code, so it could
  share a misreading. 10,000 of them were run again with random delays and `--trace`, and all ended
  normally.
- 3,000 traced scenarios without `proposes version`, and 500 seeds of `invent`, print exactly what
  the build before that ticket did.
- Numbers at and past both limits, leap days, the years 0000 and 9999, names in other scripts, quotes,
  `#`, and museums called `version`, `10`, `to` and `dishonest`.
- A scenario that's empty, cut short, given twice, not UTF-8, or has CR LF and a byte-order mark. One
  read through a link, a named pipe or a slow pipe. The report piped back in, and a full disk.
- 100,000 deputies, 100,000 three-way clashes on chosen numbers, and 10,000 conditions against 10,000
  proposals. Each took under 3 s.

### For the owner to decide
These look deliberate, or follow from the rules, but could hurt a user. Each was run after this
opening. A `;` separates lines.

    artwork X
    museum Oslo
    museum Lima
    record Oslo 2027-03-01 2027-06-28
    delay 2 2

A stands for `Lima 2027-07-01 2027-09-30`, B for `Oslo 2027-10-01 2027-12-31`, and LONG for
`Oslo 2027-07-01 2027-12-31`. LIMIT is `condition Lima days 120`, which only LONG breaks, and CHEAT is
`museum Cairo dishonest`.

1. **An honest loan can close for good with no clash at all.** README.md only warns of a version that
   lost a clash. `LIMIT; at 0 Oslo proposes version 5 A; at 0 Lima proposes version 10 B; at 1 Oslo
   proposes version 20 LONG` closes on version 1 at tick 42, with everyone online. Versions 5 and 10
   are passed over but never declined, so nobody restates. Is that wanted too? If so, the warning
   should cover it.
2. **An amendment can be lost, or change its number, and the report doesn't say so.** `at 0 Oslo
   proposes version 10 A; at 0 Lima proposes version 10 B; at 1 Lima proposes version 11 LONG` only
   reports that both hold A as version 12. With `LIMIT; at 0 Oslo proposes version 10 LONG; at 3 Lima
   proposes version 10 A`, Lima's counteroffer is never mentioned, and the first terms stand as
   version 11. Should the report list dropped and renumbered proposals?
3. **A cheat can undo an agreed change.** With `CHEAT; link Lima Oslo 9 9; at 0 Oslo proposes A; at 3
   Cairo declines version 2`, all three endorse A, and yet the first terms come back as version 3.
   The owner has already settled this one.
4. **A cheat can win on timing.**
   - `CHEAT; deputy N for Lima; at 0 Oslo proposes A; at 3 Oslo goes offline; at 3 Lima goes offline;
     at 10 Cairo files version 1` closes on version 1. The deputy is online, and the report doesn't
     say that everyone endorsed version 2.
   - `CHEAT; period 4; at 0 Oslo proposes A; at 10 Cairo files version 1` closes on version 1 with
     everyone online. The report does point that out.
   - `CHEAT; at 0 Cairo withholds; at 0 Oslo proposes A; at 39 Cairo files` lets Cairo alone choose
     between versions 1 and 2, until the last tick.
5. **A restatement takes the registrar's next number.** `LIMIT; at 0 Oslo proposes version 10 LONG; at
   30 Oslo proposes version 11 A` skips the second line as out of date. So consecutive numbers on
   paper stop matching the record after one decline.
6. **One declined offer stops a museum from ever proposing again.** After `CHEAT; LIMIT; at 0 Cairo
   offers version 9223372036854775807 LONG to Lima`, Lima has no next number, and its choice of
   version 2 is out of date, though it holds version 1.
7. **NOTES.md's open question.** `at 0 Oslo proposes version 10 A; at 1 Oslo proposes version 10 B`
   skips the second line as out of date. The ticket's words would send it, but SPEC.md forbids that,
   so skipping is right, and only the wording is open.
8. **Declines are slow in very wide loans.** README.md's 30 s for a clash of 100 museums is right. It
   doesn't say that every cheat answers every restatement. With 400 museums, half of them dishonest,
   one declined proposal takes 23 s and 1.5 GB, and an agreed one takes 0.3 s.

## 2027-01-08, at eff30e9: one small bug, in the trace

### Bug
**`--trace` says that a skipped `refuses` or `withholds` happened.** Run this with `--trace`:

    artwork X
    museum Oslo
    museum Lima
    record Oslo 2027-03-01 2027-06-28
    delay 2 2
    at 0 Lima goes offline
    at 1 Lima refuses
    at 2 Lima comes online
    at 3 Oslo proposes Lima 2027-07-01 2027-09-30

- **Right answer:** the trace doesn't say that Lima stops endorsing, since it never does. NOTES.md
  says that an offline museum's action is skipped, and the trace leaves out every other skipped line.
- **What it did:** the trace shows an honest museum refusing and then endorsing, and contradicts the
  report below it:

         1  Lima stops endorsing
         5  Lima gets Oslo's proposal of version 2, endorses it, now holds version 2
      Lima couldn't carry out line 7 at tick 1: it's offline.

An offline cheat's `withholds` is likewise traced as "starts withholding its endorsements", and it
then goes on answering. The report and the final record are right in both cases.

### What was tried
The last review checked reports against a model, and traces only against an older build. So this one
looked at the trace, random delays, the command line and other kinds of size.
- 20,000 random scenarios with every action, most with random delays. Each trace was checked against
  its report, and for offline nodes that act, reused numbers, patience, the delay of each filing and
  the deadline. The bug above was all that this found.
- The same scenarios without `--trace`, moved 999,000,000 ticks later, with their ticks written out of
  order, and, where delays are fixed, with all times 1,000 times longer. Each gave the same run.
- 20,000 honest, online loans with only plain `proposes`. None without a condition went to the
  referee. For those with one, see points 1 and 2.
- Joiners, no-break spaces, direction marks and backslashes in a title, other forms of dates and
  numbers, odd line endings, bad options, extreme seeds, a folder, and closed input and output.
- Traces of 1,000 museums, 100,000 deputies and 100,000 versions, 250,000 links, 100,000 outages, and
  10,000 filings that each beat the last. Each took about 3 s or less. A clash of 200 took 1 to 16 s
  under five settings of `delay`, which is near README.md's figure.

### For the owner to decide
These follow from the rules, but could hurt a user. They're like the last review's points 1 and 2,
but need no chosen number and no clash: just one museum whose proposals overtake each other, under the
default delays. A and LONG are as above, and each was run after this opening:

    artwork X
    museum Oslo
    museum Lima
    museum Cairo
    record Oslo 2027-03-01 2027-06-28
    condition Lima days 120

1. **An amendment that nobody objects to can vanish.** `at 0 Oslo proposes A; at 0 Oslo proposes LONG`
   ends with the first terms restated as version 4, and the report never mentions A. Cairo got LONG
   first, so it passed over A. That happens with the default seed, and with 326 of the first 1,000.
   Should the report list a proposal that was passed over?
2. **One museum's own proposals can close an honest loan for good.** `at 0 Oslo proposes A; at 0 Oslo
   proposes Cairo 2027-10-01 2027-12-31; at 0 Oslo proposes LONG` with `--seed 20` closes on version 1
   at tick 43, with everyone online. So do 42 more of the first 1,000 seeds. Lima passes over version
   2 and Cairo over version 3, so nobody restates. README.md only warns of a lost clash.
3. **Coming online and going offline in one tick reads no mail, and is slow when repeated.** A museum
   that does so 10,000 times, while 10,000 proposals pile up for it, takes 38 s. That's unlikely input.
