# loan-record

Museums that share a touring artwork keep a private record of its custody and dates, and change it
by all endorsing a numbered version. If cooperation stops, any of them files its latest version with
a referee. The others, or their deputies, have until a deadline to present a newer one, and then the
record closes for good. This program simulates all of that, with delays and dishonest museums.

    stet build -o tmp/loan-record
    tmp/loan-record run scenarios/stale.loan                      # the filings and the final record
    tmp/loan-record run scenarios/vanished.loan --trace --seed 5  # every step, with other delays
    tmp/loan-record invent 1 | tmp/loan-record run -              # a random scenario

The first run prints:

    Loan of The Blue Heron, shared by Oslo, Lima, Cairo (dishonest)

    Tick  Filed by         Version  Custody                          Ruling
      27  Cairo                  3  Cairo, 2027-11-01 to 2028-02-29  refused: Oslo didn't endorse it
      31  Cairo                  1  Cairo, 2027-03-01 to 2027-06-30  opens the dispute
      33  Notary for Lima        3  Lima, 2027-11-01 to 2028-02-29   challenge upheld
      63  Oslo                   3  Lima, 2027-11-01 to 2028-02-29   refused: too late

    The record closed at tick 51.
    Final record: version 3 (Lima, 2027-11-01 to 2028-02-29)

A scenario and a seed always give the same run. The exit code is 0 whoever wins, and 2 for a bad
command line or scenario.

## Scenarios
Each line is one statement. `#` begins a comment, and a name with spaces or an apostrophe goes in
double quotes. Declare a name before you use it. Time is in ticks, and no line may give more than a
billion.

| Line | Meaning |
|-|-|
| `artwork TITLE` | What's on loan. Required. |
| `museum NAME [dishonest]` | A party. There are at least two. |
| `deputy NAME for MUSEUM` | Gets each version that the museum sees agreed, and challenges for it. |
| `record CUSTODIAN FROM UNTIL` | Version 1, which all have endorsed. Dates look like 2027-03-01. Required. |
| `period TICKS` | How long a dispute stays open. The default is 20. |
| `patience TICKS` | How long a museum waits for a version that it endorsed to be agreed, before it files its latest. The default is 20. |
| `delay LEAST MOST` | How long a message takes. The default is 1 to 3. |
| `link SENDER RECEIVER LEAST MOST` | The same, for one direction between two nodes. One may be `referee`. |
| `at TICK NAME ACTION` | One of the actions below. |

| Action | Who | Meaning |
|-|-|-|
| `goes offline`, `comes online` | museum or deputy | Its messages wait until it's back. |
| `proposes CUSTODIAN FROM UNTIL` | any museum | Asks everyone to endorse these terms under the next number. |
| `files` | any museum | Files its latest fully endorsed version. |
| `refuses` | honest | Endorses nothing from now on. |
| `files version N` | dishonest | Files an old or half-endorsed version. |
| `forges version N CUSTODIAN FROM UNTIL` | dishonest | Files these terms with another version's endorsements. |
| `offers version N CUSTODIAN FROM UNTIL to MUSEUM...` | dishonest | Proposes under any number, to just these museums. |
| `withholds` | dishonest | Stops answering proposals, but still collects the others' endorsements. |

Honest museums endorse, brief their deputies and challenge by themselves. A dishonest one endorses
anything, and never challenges unless the script says so. NOTES.md has the finer rules.

## How sure it is
**Proved:**
- The test for unanimity passes a version exactly when every museum endorsed that number and those
  contents.
- The referee's final version is a valid one that was filed before the deadline, and no valid filing
  that came in time has a higher number. That covers every party's filings, and a deputy's once the
  dispute is open.
- The deadline is one period after the dispute opens, and never moves. No filing and no passing of
  time reopens or changes a closed record.
- An honest museum's signer never endorses two different versions with one number. So, given that
  its endorsements aren't forged, two valid versions with one number are the same.
- The watcher that keeps the latest version for an honest museum or a deputy only holds a valid one,
  and never goes back to an older one.

**Enforced by the compiler:** only a seal can make an endorsement, only the simulator can issue a
seal, and an honest museum can only use its seal through its signer.

**Only tested:** the rest of the museums' behavior, the network, reading scenarios and the report.
That includes the rule that nobody honest is rolled back. An audit of 2,000 random runs checks that
a version that an honest museum holds is final or superseded, provided that both the version and the
dispute come more than two of the longest delays before the deadline, and that the museum or its
deputy is online from then on. It checks the first four rules in NOTES.md on the same runs.

## The code
The nodes' rules use no I/O, and are in src/museum.stet, src/watcher.stet (a deputy) and
src/referee.stet. src/cheat.stet is the dishonest museum. src/simulator.stet drives them all over
src/network.stet. Each version takes a message between every pair of museums, so one version among
1,000 museums takes about 1.5 s and 370 MB.
