# Reviews

## 2027-01-08, at a78e471: no bug found

### What was tried
- 30,000 random scenarios with every action, conditions, deputies, outages, uneven links and numbers
  up to the largest. Each report's skips, declines, restatements, filings and conclusion matched a
  separate model of README.md and NOTES.md. The model was written after reading the code, so it could
  share a misreading. 10,000 of them were run again with random delays and `--trace`, and all ended
  normally.
- 3,000 traced scenarios without `proposes version`, and 500 seeds of `invent`, print exactly what
  the build before that ticket did.
- Numbers at and past both limits, leap days, the years 0000 and 9999, names in other scripts, quotes,
  `#`, and museums called `version`, `10`, `to` and `dishonest`.
- A scenario that's empty, cut short, given twice, not UTF-8, or has CR LF and a byte-order mark. One
  read through a link, a named pipe or a slow pipe. The report piped back in, and a full disk.
- 100,000 deputies, 100,000 three-way clashes on chosen numbers, and 10,000 conditions against 10,000
  proposals. Each took under 3 s.

### For the owner to decide
These look deliberate, or follow from the rules, but could hurt a user. Each was run after this
opening. A `;` separates lines.

    artwork X
    museum Oslo
    museum Lima
    record Oslo 2027-03-01 2027-06-28
    delay 2 2

A stands for `Lima 2027-07-01 2027-09-30`, B for `Oslo 2027-10-01 2027-12-31`, and LONG for
`Oslo 2027-07-01 2027-12-31`. LIMIT is `condition Lima days 120`, which only LONG breaks, and CHEAT is
`museum Cairo dishonest`.

1. **An honest loan can close for good with no clash at all.** README.md only warns of a version that
   lost a clash. `LIMIT; at 0 Oslo proposes version 5 A; at 0 Lima proposes version 10 B; at 1 Oslo
   proposes version 20 LONG` closes on version 1 at tick 42, with everyone online. Versions 5 and 10
   are passed over but never declined, so nobody restates. Is that wanted too? If so, the warning
   should cover it.
2. **An amendment can be lost, or change its number, and the report doesn't say so.** `at 0 Oslo
   proposes version 10 A; at 0 Lima proposes version 10 B; at 1 Lima proposes version 11 LONG` only
   reports that both hold A as version 12. With `LIMIT; at 0 Oslo proposes version 10 LONG; at 3 Lima
   proposes version 10 A`, Lima's counteroffer is never mentioned, and the first terms stand as
   version 11. Should the report list dropped and renumbered proposals?
3. **A cheat can undo an agreed change.** With `CHEAT; link Lima Oslo 9 9; at 0 Oslo proposes A; at 3
   Cairo declines version 2`, all three endorse A, and yet the first terms come back as version 3.
   The owner has already settled this one.
4. **A cheat can win on timing.**
   - `CHEAT; deputy N for Lima; at 0 Oslo proposes A; at 3 Oslo goes offline; at 3 Lima goes offline;
     at 10 Cairo files version 1` closes on version 1. The deputy is online, and the report doesn't
     say that everyone endorsed version 2.
   - `CHEAT; period 4; at 0 Oslo proposes A; at 10 Cairo files version 1` closes on version 1 with
     everyone online. The report does point that out.
   - `CHEAT; at 0 Cairo withholds; at 0 Oslo proposes A; at 39 Cairo files` lets Cairo alone choose
     between versions 1 and 2, until the last tick.
5. **A restatement takes the registrar's next number.** `LIMIT; at 0 Oslo proposes version 10 LONG; at
   30 Oslo proposes version 11 A` skips the second line as out of date. So consecutive numbers on
   paper stop matching the record after one decline.
6. **One declined offer stops a museum from ever proposing again.** After `CHEAT; LIMIT; at 0 Cairo
   offers version 9223372036854775807 LONG to Lima`, Lima has no next number, and its choice of
   version 2 is out of date, though it holds version 1.
7. **NOTES.md's open question.** `at 0 Oslo proposes version 10 A; at 1 Oslo proposes version 10 B`
   skips the second line as out of date. The ticket's words would send it, but SPEC.md forbids that,
   so skipping is right, and only the wording is open.
8. **Declines are slow in very wide loans.** README.md's 30 s for a clash of 100 museums is right. It
   doesn't say that every cheat answers every restatement. With 400 museums, half of them dishonest,
   one declined proposal takes 23 s and 1.5 GB, and an agreed one takes 0.3 s.
