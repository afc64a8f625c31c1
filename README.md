# loan-record

Museums that share a touring artwork keep a private record of its custody and dates, and change it
by all endorsing a numbered version. If cooperation stops, any of them files its latest version with
a referee. The others, or their deputies, have until a deadline to present a newer one, and then the
record closes for good. This program simulates all of that, with delays and dishonest museums, so
that you can see which version would win and why.

## Running it
A scenario is a text file that says who shares the loan and what each of them does. This one is
scenarios/stale.loan:

    # Cairo forges a version, and then files an old one while both of the others are offline.
    artwork "The Blue Heron"
    museum Oslo
    museum Lima
    museum Cairo dishonest
    deputy Notary for Lima
    record Cairo 2027-03-01 2027-06-30

    at 0 Oslo proposes Oslo 2027-07-01 2027-10-31
    at 10 Lima proposes Lima 2027-11-01 2028-02-29
    at 20 Oslo goes offline
    at 20 Lima goes offline
    at 25 Cairo forges version 3 Cairo 2027-11-01 2028-02-29
    at 30 Cairo files version 1
    at 60 Oslo comes online

Build the program and run that scenario, from the top of the project:

    stet build -o tmp/loan-record
    tmp/loan-record run scenarios/stale.loan

It prints each filing, the referee's ruling on it, and the final record. Here Cairo's forgery is
refused, and Lima's deputy beats the old version while both honest museums are offline:

    Loan of The Blue Heron, shared by Oslo, Lima, Cairo (dishonest)

    Tick  Filed by         Version  Custody                          Ruling
      27  Cairo                  3  Cairo, 2027-11-01 to 2028-02-29  refused: lacks Oslo's endorsement
      31  Cairo                  1  Cairo, 2027-03-01 to 2027-06-30  opens the dispute
      33  Notary for Lima        3  Lima, 2027-11-01 to 2028-02-29   challenge upheld
      63  Oslo                   3  Lima, 2027-11-01 to 2028-02-29   refused: too late

    The record closed at tick 51.
    Final record: version 3 (Lima, 2027-11-01 to 2028-02-29)

Add `--trace` to see every step first, or `--seed N` to draw other delays. `invent` makes up a
scenario from a seed, and `run -` reads one from standard input:

    tmp/loan-record run scenarios/vanished.loan --trace --seed 5
    tmp/loan-record invent 1 | tmp/loan-record run -

A scenario and a seed always give the same run. The exit code is 0 whoever wins, and 2 for a bad
command line or scenario, or for output that can't be written.

## Scenarios
Each line is one statement, and is split into words as in a shell. A `#` at the start of a word
begins a comment, and a name with spaces, an apostrophe or a backslash goes in double quotes. Declare
a name before you use it. Time is in ticks, and no line may give more than a billion.

| Line | Meaning |
|-|-|
| `artwork TITLE` | What's on loan. This line is required. |
| `museum NAME [dishonest]` | A party. There are at least two. |
| `deputy NAME for MUSEUM` | Gets each version that an honest museum sees agreed, and challenges for it. |
| `record CUSTODIAN FROM UNTIL` | Version 1, which all have endorsed. Dates look like 2027-03-01. This line is required. |
| `condition MUSEUM within FROM UNTIL` | An honest museum only endorses a custody that lies within these dates, inclusive. |
| `condition MUSEUM days N` | It only endorses one of at most N days, counting both ends. |
| `condition MUSEUM bars CUSTODIAN` | It never endorses this custodian. |
| `period TICKS` | How long a dispute stays open. The default is 20. |
| `patience TICKS` | How long a museum waits for a version that it endorsed to be agreed, before it files its latest. The default is 20. |
| `delay LEAST MOST` | How long a message takes. The default is 1 to 3. |
| `link SENDER RECEIVER LEAST MOST` | The same, for one direction between two nodes. One may be `referee`. |
| `at TICK NAME ACTION` | One of the actions below. |

| Action | Who | Meaning |
|-|-|-|
| `goes offline`, `comes online` | museum or deputy | Its messages wait until it's back. |
| `proposes CUSTODIAN FROM UNTIL` | any museum | Asks everyone to endorse these terms under the next number. |
| `files` | any museum | Files its latest fully endorsed version. |
| `proposes version N CUSTODIAN FROM UNTIL` | honest | Proposes under this number, unless it's out of date. |
| `refuses` | honest | Endorses nothing from now on. |
| `files version N` | dishonest | Files an old or half-endorsed version. |
| `forges version N CUSTODIAN FROM UNTIL` | dishonest | Files these terms with another version's endorsements. |
| `offers version N CUSTODIAN FROM UNTIL to MUSEUM...` | dishonest | Proposes under any number, to just these museums. |
| `declines version N` | dishonest | Declines the version that it would file under that number, but keeps its endorsements. |
| `withholds` | dishonest | Stops answering proposals, but still collects the others' endorsements. |

Honest museums endorse, brief their deputies and challenge by themselves. A dishonest one endorses
anything, and never challenges unless the script says so. NOTES.md has the finer rules.

## Conditions
An honest museum may have any number of conditions, which hold for the whole run. Version 1 has to
meet them all. A museum's own proposal that breaks one is skipped and reported. It declines anyone
else's, by telling every other museum, and the report lists that.

A decline may be a lie, so it cancels nothing. But once a museum has heard declines of all the
versions that it's waiting on, it *restates*: it proposes the terms that it holds under its next
number. When that's agreed nobody is waiting any more, and the loan goes on. The report lists both,
in order, before the filings:

    Lima declined version 2 (Cairo, 2027-07-01 to 2027-12-31) at tick 2: over its 120-day limit.
    Oslo restated version 1 as version 3 at tick 4.

**An honest loan can still go to the referee.** A museum goes on waiting on a version that lost a
clash, or that a higher number overtook on its way to another museum, since nobody declined that one.
If the later proposals are then declined, perhaps nobody restates, and the record closes for good
though everyone is honest and online. Three plain proposals by one museum in one tick can do it. So
**let each proposal settle before anyone makes the next**: wait until it's agreed, or until the
restatement that follows its decline is.

## Choosing a number
`proposes version N` is an ordinary proposal under N, and later numbers go on from it. If it's tried
again after a clash, that's under the museum's next number. The line is skipped, and uses up no
number, if N is no higher than the version that the museum holds, is lower than a number that it has
endorsed or declined, or is one that it has endorsed with other terms:

    Oslo couldn't carry out line 8 at tick 1: version 7 is out of date.

Being offline, knowing of a dispute and refusing are given as the reason before that. A broken
condition comes after it, unless N's only fault is that it was endorsed with other terms.

## What became of a proposal
A version *goes through* when any honest museum comes to hold it, however briefly, or the record
closes on it. It isn't enough that everyone endorsed it. A proposal's *tries* are the version first
sent and each new try after a clash. If an honest museum's first try doesn't go through, the report
gives the lowest later one that did. If none did, it says so, unless it already lists one of them as
declined:

    Oslo's proposal of version 10 (Lima, 2027-07-01 to 2027-09-30) went through as version 12.
    Lima's proposal of version 10 (Oslo, 2027-10-01 to 2027-12-31) never went through.

These lines name the first try, and come in the order first sent, after the declines and restatements
and before the filings. Skipped lines, restatements and a dishonest museum's proposals get none.

## Limits on size and time
Each version takes a message between every pair of museums, so one version among 1,000
museums takes about 1.5 s and 370 MB. A clash among n museums can take n tries, so 200 that all
propose at once take up to about 13 s and 1.8 GB. Each museum that declines a try tells all the
others, so if half of the museums decline the other half's proposals in such a clash, 50 take about
1 s and 100 take about 30 s. Each proposal is checked against a museum's conditions one by one.

**A decline is slow in a wide loan with many dishonest museums,** since each of them answers every
restatement. Among 400 museums, half of them dishonest, one proposal that one museum declines takes
about 15 s and 2.5 GB. An agreed one takes 0.1 s.

## How sure it is
What's *proved* holds for every input. The proofs say what each node does with the mail and the orders
that it gets while it's online, and little about the simulator around it.

What's *tested* holds in the runs that were tried. Most of that is done by an audit of over 16,000
made-up scenarios with up to 20 museums, which have deputies, outages, slow links, cheats, conditions
and chosen numbers. It checks the rules below on whole runs, and compares all that each honest museum
tells the others with a plain model.

**A version counts only if every museum endorsed it.**
- It's proved that a version is valid exactly when every museum endorsed that number and those
  contents, and that an honest museum or a deputy only holds a valid one.
- It's checked at run time that version 1 is unanimous.
- Which proposals a museum agrees to, counting endorsements, the next number and clashes are only
  tested. No proof says that a proposal is ever agreed.

**Endorsements can't be forged.**
- The compiler enforces this, and the proofs rely on it. Making an endorsement takes that museum's
  *seal*. Only the simulator can issue a seal, and only a museum's endorsing code can use one.
- It's proved that a run never issues a museum's seal twice, or gives an honest museum's to a cheat.

**An honest museum never endorses two different versions with one number.**
- This is proved, version 1 included. So if any museum is honest, two valid versions with one number
  are the same.

**The highest valid version that arrives in time wins, and a closed record never reopens.**
- It's proved that the final version is a valid one that was filed before the deadline, and that no
  valid filing that came in time has a higher number. A deputy's filing only counts once the dispute
  is open.
- It's proved that the deadline is one period after the dispute opens and never moves, that a closed
  record never reopens or changes, and that the reason for each ruling is true.
- It's proved that a run has one referee, with the scenario's period and its numbers of museums and
  deputies.
- It's checked at run time that the referee's clock never goes back. Keeping that clock, and waking
  the referee on time, are only tested.

**An honest museum is never rolled back, if it or a deputy can answer in time.**
- The whole rule is only tested. The audit checks that a version that an honest museum holds is final
  or superseded, provided that the museum or any one of its deputies is online for a tick at which
  the version and the referee's notice must have reached it, and from which its challenge must arrive
  before the deadline. Only the longest delays of that node's own links count.
- Each node's part in it is proved. The referee sends every museum and deputy a true notice of each
  version that comes to stand, and of the close. An honest museum sends each new version that it
  holds to every one of its deputies. The code that keeps a node's version never goes back to an
  older one.
- It's proved that an honest museum or a deputy defends the version that it holds, from when it hears
  of a dispute until it hears of the close. That is, it has filed one at least as new, or has been
  told that one at least as new stands. A deputy does this for every valid version that it has
  received.

**An honest museum files when it's told to, or when it has waited too long.**
- It's proved that it files its latest version when it's told to. It also files when its patience runs
  out, if it has endorsed a newer version than it holds and knows of no dispute.
- Starting its patience, and waking it on time, are only tested.

**No final record breaks an honest museum's conditions.**
- It's proved that an honest museum never endorses terms that break them. So no valid version does
  either. The calendar's count of days is only tested.
- It's checked at run time that version 1 meets every condition.

**A museum declines and restates only when it should.**
- It's proved that an honest museum only declines a version that breaks one of its conditions. It only
  restates the terms that it holds, and only when it has noted a decline of every newer version that
  it endorsed. This is proved of the code that declines and restates.
- It's only tested that no other code does either, that both happen whenever they're due, and that
  declines are noted correctly.
- It's only tested that a restatement never undoes a change among honest museums, and that every run
  ends.

**A chosen number goes out as it is, or the line is skipped.**
- It's proved that an honest museum sends every other museum exactly that number and those terms, or
  else skips the proposal and changes nothing. It skips it just when it knows of a dispute, is
  refusing, can't endorse the terms, or the number is out of date. A proposal that's sent may still
  be dropped, or tried again under another number.
- Remembering that it's refusing and which numbers it has declined, and reporting the right reason for
  a skip, are only tested.

**The report accounts for every honest proposal.**
- Given a proposal's tries, the versions that went through and those that were declined, it's proved
  to be rightly judged: it went through as sent, under a later number (the lowest), or not at all,
  with a decline or without.
- Collecting those tries and versions, and printing the line, are only tested.

**The rest of the simulator is only tested.**
- That includes reading the scenario, and telling each museum its partners, its deputies and its
  patience.
- It includes the network: delivering what's sent, delays, seeds and going offline.
- It includes all that's printed, even the final record. A test apart from the audit checks that a run
  is traced just as if its skipped lines had never been written.

## The code
The nodes' rules use no I/O, and are in src/museum.stet, src/watcher.stet (a deputy) and
src/referee.stet. src/cheat.stet is the dishonest museum. src/simulator.stet drives them all over
src/network.stet, one step at a time. src/ledger.stet keeps what the report needs from those steps,
and src/report.stet puts it into words. src/defense.stet has the proofs about a node's whole life, and
isn't part of the program.

A module's own tests are beside it. src/command/ has examples of what the command prints, sorted by
rule. src/audit.tests runs the audit, whose checks are in src/audit/, and the scripts in test/ try
the built program on large loans. `stet prove --thorough` checks the proofs, and
`stet test --thorough --scripts` runs all of the tests.
