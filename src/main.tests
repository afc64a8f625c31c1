// These tests run the real main on a simulated machine.
import server/scenarios { CommandResult, run_command }

with scenarios

const vanished: [u8] = embed "../scenarios/vanished.loan"
const stale: [u8] = embed "../scenarios/stale.loan"

fn command(arguments: Str, input: [u8] = []) -> CommandResult {
  var result = CommandResult {}
  scenarios.run(main, autostart: false, files: [("vanished.loan", vanished)], () => {
    result = run_command(arguments, input)
  })

  result
}

fn play(scenario: [u8]) -> CommandResult { command("run -", scenario) }

fn play_traced(scenario: [u8]) -> CommandResult { command("run - --trace", scenario) }

fn printed(text: Str) -> CommandResult { CommandResult { stdout: "{text}\n" } }

fn complaint(message: Str) -> CommandResult {
  CommandResult { exit_code: 2, stderr: "loan-record: {message}\n" }
}

// The lines that open a scenario. There's one for each museum and three more, so a script that
// follows two museums begins at line 6. Every message takes two ticks.
fn opening(museums: [Str]) -> Text {
  members = museums.map(museum => "museum {museum}\n").join("")
  "artwork \"The Blue Heron\"\n{members}record Oslo 2027-03-01 2027-06-28\ndelay 2 2\n"
}

const two_museums: Text = opening(["Oslo", "Lima"])
const three_museums: Text = opening(["Oslo", "Lima", "Cairo"])
const one_and_a_cheat: Text = opening(["Oslo", "Cairo dishonest"])
const two_and_a_cheat: Text = opening(["Oslo", "Lima", "Cairo dishonest"])

test "a vanished museum's loan is closed" {
  expect command("run vanished.loan").stdout
    .ends_with("Final record: version 2 (Lima, 2027-07-01 to 2027-10-31)\n")
}

test "README.md's example, in which a deputy answers an old version" {
  expect play(stale) == printed("""
    Loan of The Blue Heron, shared by Oslo, Lima, Cairo (dishonest)

    Tick  Filed by         Version  Custody                          Ruling
      27  Cairo                  3  Cairo, 2027-11-01 to 2028-02-29  refused: lacks Oslo's endorsement
      31  Cairo                  1  Cairo, 2027-03-01 to 2027-06-30  opens the dispute
      33  Notary for Lima        3  Lima, 2027-11-01 to 2028-02-29   challenge upheld
      63  Oslo                   3  Lima, 2027-11-01 to 2028-02-29   refused: too late

    The record closed at tick 51.
    Final record: version 3 (Lima, 2027-11-01 to 2028-02-29)
    """)
}

test "a record that nobody files stays open" {
  script = "at 0 Oslo proposes Lima 2027-04-01 2027-04-30"
  expect play(two_museums + script) == printed("""
    Loan of The Blue Heron, shared by Oslo, Lima

    No dispute was opened, so the record is still open.
    Oslo holds version 2 (Lima, 2027-04-01 to 2027-04-30)
    Lima holds version 2 (Lima, 2027-04-01 to 2027-04-30)
    """)
}

test "a version that missed the deadline is pointed out, as is a skipped line" {
  script = """
    at 0 Lima goes offline
    at 0 Oslo proposes Lima 2027-04-01 2027-04-30
    at 1 Lima files
    at 99 Lima comes online
    at 99 Oslo goes offline
    link Lima referee 1 1
    """

  expect play(two_museums + script) == printed("""
    Loan of The Blue Heron, shared by Oslo, Lima

    Lima couldn't carry out line 8 at tick 1: it's offline.

    Tick  Filed by  Version  Custody                         Ruling
      22  Oslo            1  Oslo, 2027-03-01 to 2027-06-28  opens the dispute
     100  Lima            2  Lima, 2027-04-01 to 2027-04-30  refused: too late

    The record closed at tick 42.
    Final record: version 1 (Oslo, 2027-03-01 to 2027-06-28)
    Lima holds version 2, which didn't reach the referee in time.
    """)
}

// No two numbers or names that could be mixed up are the same here.
test "each ruling names the right version and museum" {
  script = """
    museum Cairo dishonest
    deputy Notary for Cairo
    deputy Clerk for Oslo
    link referee Clerk 1 1
    period 30
    at 0 Cairo offers version 4 Lima 2027-04-01 2027-04-30 to Oslo Lima
    at 5 Cairo offers version 7 Cairo 2027-05-01 2027-05-31 to Oslo Lima
    at 20 Lima goes offline
    at 20 Oslo goes offline
    at 20 Cairo files version 4
    at 21 Cairo files version 1
    at 30 Cairo files version 4
    at 15 Cairo offers version 9 Oslo 2027-06-01 2027-06-30 to Oslo
    at 31 Cairo files version 9
    at 50 Cairo files
    """

  expect play(two_museums + script) == printed("""
    Loan of The Blue Heron, shared by Oslo, Lima, Cairo (dishonest)

    Tick  Filed by        Version  Custody                          Ruling
      22  Cairo                 4  Lima, 2027-04-01 to 2027-04-30   opens the dispute
      23  Cairo                 1  Oslo, 2027-03-01 to 2027-06-28   refused: not newer than version 4
      25  Clerk for Oslo        7  Cairo, 2027-05-01 to 2027-05-31  challenge upheld
      32  Cairo                 4  Lima, 2027-04-01 to 2027-04-30   refused: not newer than version 7
      33  Cairo                 9  Oslo, 2027-06-01 to 2027-06-30   refused: lacks Lima's endorsement
      52  Cairo                 7  Cairo, 2027-05-01 to 2027-05-31  refused: too late

    The record closed at tick 52.
    Final record: version 7 (Cairo, 2027-05-01 to 2027-05-31)
    """)
}

test "an endorsement that's still on its way is only said to be lacking" {
  script = """
    museum Cairo dishonest
    at 0 Cairo proposes Lima 2027-04-01 2027-04-30  # The others endorse it at tick 2.
    at 3 Cairo files version 2
    at 9 Oslo files
    """

  expect play(two_museums + script) == printed("""
    Loan of The Blue Heron, shared by Oslo, Lima, Cairo (dishonest)

    Tick  Filed by  Version  Custody                         Ruling
       5  Cairo           2  Lima, 2027-04-01 to 2027-04-30  refused: lacks Oslo's endorsement
      11  Oslo            2  Lima, 2027-04-01 to 2027-04-30  opens the dispute

    The record closed at tick 31.
    Final record: version 2 (Lima, 2027-04-01 to 2027-04-30)
    """)
}

test "--trace tells each step before the report" {
  script = """
    deputy Notary for Lima
    at 0 Oslo proposes Lima 2027-04-01 2027-04-30
    at 5 Lima goes offline
    at 5 Oslo proposes Oslo 2027-05-01 2027-05-31
    """

  steps = """
       0  Oslo proposes version 2 (Lima, 2027-04-01 to 2027-04-30)
       2  Lima gets Oslo's proposal of version 2, endorses it, briefs Notary, now holds version 2
       4  Oslo gets Lima's endorsement of version 2, now holds version 2
       4  Notary gets version 2 from Lima
       5  Lima goes offline
       5  Oslo proposes version 3 (Oslo, 2027-05-01 to 2027-05-31)
      25  Oslo gives up waiting, files version 2
      27  referee gets version 2 from Oslo, announces that version 2 stands
      29  Oslo hears that version 2 stands
      29  Notary hears that version 2 stands
      47  referee closes the record on version 2
      49  Oslo hears that the record closed on version 2
      49  Notary hears that the record closed on version 2


    """

  input = two_museums + script
  expect play_traced(input).stdout == steps + play(input).stdout
}

test "a withheld version wins, and nobody is said to have missed the deadline" {
  script = """
    at 0 Cairo offers version 4 Oslo 2027-04-01 2027-04-30 to Oslo
    at 5 Cairo withholds
    at 6 Oslo proposes Cairo 2027-05-01 2027-05-31
    at 9 Oslo refuses
    at 10 Oslo files
    at 15 Oslo goes offline
    at 16 Cairo files
    at 40 Oslo comes online
    """

  expect play_traced(one_and_a_cheat + script) == printed("""
       0  Cairo proposes version 4 (Oslo, 2027-04-01 to 2027-04-30)
       2  Oslo gets Cairo's proposal of version 4, endorses it, now holds version 4
       4  Cairo gets Oslo's endorsement of version 4
       5  Cairo starts withholding its endorsements
       6  Oslo proposes version 5 (Cairo, 2027-05-01 to 2027-05-31)
       8  Cairo gets Oslo's proposal of version 5
       9  Oslo stops endorsing
      10  Oslo files version 4
      12  referee gets version 4 from Oslo, announces that version 4 stands
      14  Oslo hears that version 4 stands
      14  Cairo hears that version 4 stands
      15  Oslo goes offline
      16  Cairo files version 5
      18  referee gets version 5 from Cairo, announces that version 5 stands
      20  Cairo hears that version 5 stands
      32  referee closes the record on version 5
      34  Cairo hears that the record closed on version 5
      40  Oslo comes online
      40  Oslo hears that version 5 stands
      40  Oslo hears that the record closed on version 5

    Loan of The Blue Heron, shared by Oslo, Cairo (dishonest)

    Tick  Filed by  Version  Custody                          Ruling
      12  Oslo            4  Oslo, 2027-04-01 to 2027-04-30   opens the dispute
      18  Cairo           5  Cairo, 2027-05-01 to 2027-05-31  challenge upheld

    The record closed at tick 32.
    Final record: version 5 (Cairo, 2027-05-01 to 2027-05-31)
    """)
}

// Zero, each bit alone, and each of those negated.
fn telling_seeds() -> List<Int> {
  var seeds: List<Int> = [0, Int.min_value(), Int.max_value()]
  for bit in 0..63 { seeds += [1 << bit, -(1 << bit)] }
  seeds
}

// The report shows two delays of up to a billion ticks, which won't be the same by chance.
const wide_delays: Str = """
  link Oslo referee 1 1000000000
  link Lima referee 1 1000000000
  at 0 Oslo files
  at 0 Lima files
  """

test "every bit of --seed changes the run, and the default is 0" {
  input = two_museums + wide_delays
  reports = telling_seeds().map(seed => command("run - --seed {seed}", input).stdout)
  expect reports.all(text => text.contains("Final record: "))
  expect Set.of(reports).size == reports.size
  expect play(input).stdout == reports[0]
}

test "every bit of invent's seed changes the scenario, beyond its title" {
  stories = telling_seeds().map(seed => command("invent {seed}").stdout.lines()[1..].join("\n"))
  expect Set.of(stories).size == stories.size
}

test "the command gives the same runs for a seed as the audit sees" (seed: Int) {
  text = invent(seed)
  scenario = parser.parse(text)
  expect command("invent {seed}") == CommandResult { stdout: text }
  expect command("run - --seed {seed}", text)
    == CommandResult { stdout: report(scenario, simulator.run(scenario, seed, _ => {})) }
}

test "what invent prints can be run" {
  expect play(command("invent 7").stdout).stdout.contains("Final record: ")
}

test "bad input is refused with exit code 2" {
  expect command("run nowhere") == complaint("\"nowhere\": no such file or folder")
  expect play([255]) == complaint("the scenario isn't UTF-8")
  expect play("\nmuseum") == complaint("line 2: expected 'museum NAME [dishonest]'")
  expect command("run vanished.loan --seed x").exit_code == 2
}

test "a museum's own proposal is skipped for its first broken condition" {
  script = """
    condition Oslo bars Cairo
    condition Oslo within 2027-03-01 2028-03-31
    condition Oslo days 121
    at 0 Oslo proposes Cairo 2027-01-01 2027-12-31
    at 1 Oslo proposes Lima 2027-12-02 2028-04-01
    at 2 Oslo proposes Lima 2027-12-01 2028-03-31
    at 3 Oslo proposes Lima 2027-12-02 2028-03-31
    at 20 Oslo refuses
    at 21 Oslo proposes Cairo 2027-07-01 2027-07-31
    """

  expect play(three_museums + script) == printed("""
    Loan of The Blue Heron, shared by Oslo, Lima, Cairo

    Oslo couldn't carry out line 10 at tick 0: it bars Cairo.
    Oslo couldn't carry out line 11 at tick 1: outside 2027-03-01 to 2028-03-31.
    Oslo couldn't carry out line 12 at tick 2: over its 121-day limit.
    Oslo couldn't carry out line 15 at tick 21: it has stopped endorsing.

    No dispute was opened, so the record is still open.
    Oslo holds version 2 (Lima, 2027-12-02 to 2028-03-31)
    Lima holds version 2 (Lima, 2027-12-02 to 2028-03-31)
    Cairo holds version 2 (Lima, 2027-12-02 to 2028-03-31)
    """)
}

test "a condition that version 1 breaks is blamed, though the record comes later" {
  input = """
    artwork "The Blue Heron"
    museum Oslo
    museum Lima
    condition Lima days 119
    record Oslo 2027-03-01 2027-06-28
    """

  expect play(input) == complaint("line 4: version 1 breaks this condition")
}

test "declines are traced, and reported between the skipped lines and the filings" {
  script = """
    condition Oslo bars Cairo
    at 0 Cairo declines version 2
    at 0 Cairo proposes Cairo 2027-04-01 2027-04-30
    at 5 Cairo declines version 1
    at 8 Cairo files version 2
    """

  expect play_traced(one_and_a_cheat + script) == printed("""
       0  Cairo proposes version 2 (Cairo, 2027-04-01 to 2027-04-30)
       2  Oslo gets Cairo's proposal of version 2, declines version 2 (Cairo, 2027-04-01 to 2027-04-30): it bars Cairo
       4  Cairo hears that Oslo declines version 2
       5  Cairo declines version 1 (Oslo, 2027-03-01 to 2027-06-28): no reason given
       7  Oslo hears that Cairo declines version 1
       8  Cairo files version 2
      10  referee gets version 2 from Cairo

    Loan of The Blue Heron, shared by Oslo, Cairo (dishonest)

    Cairo couldn't carry out line 7 at tick 0: it has seen no version with that number.

    Oslo declined version 2 (Cairo, 2027-04-01 to 2027-04-30) at tick 2: it bars Cairo.
    Cairo declined version 1 (Oslo, 2027-03-01 to 2027-06-28) at tick 5: no reason given.

    Tick  Filed by  Version  Custody                          Ruling
      10  Cairo           2  Cairo, 2027-04-01 to 2027-04-30  refused: lacks Oslo's endorsement

    No dispute was opened, so the record is still open.
    Oslo holds version 1 (Oslo, 2027-03-01 to 2027-06-28)
    """)
}

test "a declined proposal is restated away, and the loan goes on" {
  script = """
    condition Lima days 120
    at 0 Oslo proposes Cairo 2027-07-01 2027-10-29
    at 50 Oslo proposes Cairo 2027-07-01 2027-10-28
    """

  expect play(three_museums + script) == printed("""
    Loan of The Blue Heron, shared by Oslo, Lima, Cairo

    Lima declined version 2 (Cairo, 2027-07-01 to 2027-10-29) at tick 2: over its 120-day limit.
    Oslo restated version 1 as version 3 at tick 4.
    Cairo restated version 1 as version 3 at tick 4.

    No dispute was opened, so the record is still open.
    Oslo holds version 4 (Cairo, 2027-07-01 to 2027-10-28)
    Lima holds version 4 (Cairo, 2027-07-01 to 2027-10-28)
    Cairo holds version 4 (Cairo, 2027-07-01 to 2027-10-28)
    """)
}

test "a cheat can't file a version that was declined" {
  script = """
    condition Lima within 2027-01-01 2028-12-31
    at 0 Cairo proposes Cairo 2027-07-01 2999-12-31
    at 30 Cairo files version 2
    at 31 Cairo files version 1
    """

  expect play(two_and_a_cheat + script) == printed("""
    Loan of The Blue Heron, shared by Oslo, Lima, Cairo (dishonest)

    Lima declined version 2 (Cairo, 2027-07-01 to 2999-12-31) at tick 2: outside 2027-01-01 to 2028-12-31.
    Oslo restated version 1 as version 3 at tick 4.

    Tick  Filed by  Version  Custody                          Ruling
      32  Cairo           2  Cairo, 2027-07-01 to 2999-12-31  refused: lacks Lima's endorsement
      33  Cairo           1  Oslo, 2027-03-01 to 2027-06-28   opens the dispute
      37  Oslo            3  Oslo, 2027-03-01 to 2027-06-28   challenge upheld
      37  Lima            3  Oslo, 2027-03-01 to 2027-06-28   refused: not newer than version 3

    The record closed at tick 53.
    Final record: version 3 (Oslo, 2027-03-01 to 2027-06-28)
    """)
}

test "a version that was falsely declined still wins if it's filed in time" {
  script = """
    at 0 Cairo withholds
    at 0 Oslo proposes Cairo 2027-07-01 2027-10-28
    at 1 Cairo declines version 2
    at 5 Cairo declines version 2
    link Cairo Lima 3 3
    link Lima referee 3 3
    at 35 Cairo files version 2
    """

  expect play(two_and_a_cheat + script) == printed("""
    Loan of The Blue Heron, shared by Oslo, Lima, Cairo (dishonest)

    Cairo couldn't carry out line 9 at tick 1: it has seen no version with that number.

    Cairo declined version 2 (Cairo, 2027-07-01 to 2027-10-28) at tick 5: no reason given.
    Oslo restated version 1 as version 3 at tick 7.
    Lima restated version 1 as version 3 at tick 8.

    Tick  Filed by  Version  Custody                          Ruling
      29  Oslo            1  Oslo, 2027-03-01 to 2027-06-28   opens the dispute
      31  Lima            1  Oslo, 2027-03-01 to 2027-06-28   refused: not newer than version 1
      37  Cairo           2  Cairo, 2027-07-01 to 2027-10-28  challenge upheld

    The record closed at tick 49.
    Final record: version 2 (Cairo, 2027-07-01 to 2027-10-28)
    """)
}

test "a museum doesn't restate until an earlier version is agreed, and then restates that" {
  script = """
    condition Lima bars Cairo
    link Cairo Oslo 9 9
    link Lima Cairo 12 12
    at 0 Oslo proposes Lima 2027-07-01 2027-10-28
    at 1 Oslo proposes Cairo 2027-11-01 2028-01-31
    """

  expect play(three_museums + script) == printed("""
    Loan of The Blue Heron, shared by Oslo, Lima, Cairo

    Lima declined version 3 (Cairo, 2027-11-01 to 2028-01-31) at tick 3: it bars Cairo.
    Oslo restated version 2 as version 4 at tick 11.

    No dispute was opened, so the record is still open.
    Oslo holds version 4 (Lima, 2027-07-01 to 2027-10-28)
    Lima holds version 4 (Lima, 2027-07-01 to 2027-10-28)
    Cairo holds version 4 (Lima, 2027-07-01 to 2027-10-28)
    """)
}

test "an ordinary proposal tries again against an earlier museum's restatement" {
  script = """
    condition Lima days 120
    at 0 Oslo proposes Lima 2027-07-01 2027-12-31
    at 3 Lima proposes Lima 2027-07-01 2027-09-30
    """

  expect play(two_museums + script) == printed("""
    Loan of The Blue Heron, shared by Oslo, Lima

    Lima declined version 2 (Lima, 2027-07-01 to 2027-12-31) at tick 2: over its 120-day limit.
    Oslo restated version 1 as version 3 at tick 4.

    Lima's proposal of version 3 (Lima, 2027-07-01 to 2027-09-30) went through as version 4.

    No dispute was opened, so the record is still open.
    Oslo holds version 4 (Lima, 2027-07-01 to 2027-09-30)
    Lima holds version 4 (Lima, 2027-07-01 to 2027-09-30)
    """)
}

test "a decline that overtakes its proposal still counts" {
  script = """
    condition Lima bars Cairo
    link Oslo Cairo 7 7
    link Lima Oslo 9 9
    at 0 Oslo proposes Cairo 2027-07-01 2027-10-28
    """

  expect play(three_museums + script) == printed("""
    Loan of The Blue Heron, shared by Oslo, Lima, Cairo

    Lima declined version 2 (Cairo, 2027-07-01 to 2027-10-28) at tick 2: it bars Cairo.
    Cairo restated version 1 as version 3 at tick 7.

    No dispute was opened, so the record is still open.
    Oslo holds version 3 (Oslo, 2027-03-01 to 2027-06-28)
    Lima holds version 3 (Oslo, 2027-03-01 to 2027-06-28)
    Cairo holds version 3 (Oslo, 2027-03-01 to 2027-06-28)
    """)
}

test "--trace tells of a restatement" {
  script = """
    condition Lima days 120
    at 0 Oslo proposes Lima 2027-04-01 2027-12-31
    """

  expect play_traced(two_museums + script).stdout.starts_with("""
       0  Oslo proposes version 2 (Lima, 2027-04-01 to 2027-12-31)
       2  Lima gets Oslo's proposal of version 2, declines version 2 (Lima, 2027-04-01 to 2027-12-31): over its 120-day limit
       4  Oslo hears that Lima declines version 2, restates version 1 as version 3
       6  Lima gets Oslo's restatement of version 1 as version 3, endorses it, now holds version 3
       8  Oslo gets Lima's endorsement of version 3, now holds version 3

    Loan of
    """)
}

test "later numbers go on from a chosen one" {
  script = """
    at 0 Oslo proposes version 10 Lima 2027-07-01 2027-09-30
    at 10 Lima proposes Cairo 2027-10-01 2027-12-31
    """

  expect play(three_museums + script) == printed("""
    Loan of The Blue Heron, shared by Oslo, Lima, Cairo

    No dispute was opened, so the record is still open.
    Oslo holds version 11 (Cairo, 2027-10-01 to 2027-12-31)
    Lima holds version 11 (Cairo, 2027-10-01 to 2027-12-31)
    Cairo holds version 11 (Cairo, 2027-10-01 to 2027-12-31)
    """)
}

test "a deputy defends a version with a chosen number" {
  script = """
    deputy Notary for Lima
    at 0 Oslo proposes version 10 Cairo 2027-10-01 2027-12-31
    at 10 Lima proposes version 20 Lima 2027-07-01 2027-09-30
    at 20 Oslo goes offline
    at 20 Lima goes offline
    at 25 Cairo files version 10
    """

  expect play(two_and_a_cheat + script) == printed("""
    Loan of The Blue Heron, shared by Oslo, Lima, Cairo (dishonest)

    Tick  Filed by         Version  Custody                          Ruling
      27  Cairo                 10  Cairo, 2027-10-01 to 2027-12-31  opens the dispute
      31  Notary for Lima       20  Lima, 2027-07-01 to 2027-09-30   challenge upheld

    The record closed at tick 47.
    Final record: version 20 (Lima, 2027-07-01 to 2027-09-30)
    """)
}

test "a chosen number that goes backwards is skipped" {
  script = """
    at 0 Oslo proposes version 10 Lima 2027-07-01 2027-09-30
    at 1 Oslo proposes version 7 Cairo 2027-10-01 2027-12-31
    at 10 Lima proposes version 9 Cairo 2027-10-01 2027-12-31
    at 11 Cairo proposes version 10 Lima 2027-07-01 2027-09-30
    """

  expect play(three_museums + script) == printed("""
    Loan of The Blue Heron, shared by Oslo, Lima, Cairo

    Oslo couldn't carry out line 8 at tick 1: version 7 is out of date.
    Lima couldn't carry out line 9 at tick 10: version 9 is out of date.
    Cairo couldn't carry out line 10 at tick 11: version 10 is out of date.

    No dispute was opened, so the record is still open.
    Oslo holds version 10 (Lima, 2027-07-01 to 2027-09-30)
    Lima holds version 10 (Lima, 2027-07-01 to 2027-09-30)
    Cairo holds version 10 (Lima, 2027-07-01 to 2027-09-30)
    """)
}

test "out of date comes between refusing and a condition, and uses no number" {
  script = """
    condition Lima days 120
    at 0 Oslo proposes version 10 Cairo 2027-07-01 2027-12-31
    at 3 Lima proposes version 5 Cairo 2027-07-01 2027-12-31
    at 20 Lima proposes version 20 Cairo 2027-07-01 2027-12-31
    at 21 Lima proposes version 15 Lima 2027-07-01 2027-09-30
    at 30 Lima refuses
    at 31 Lima proposes version 3 Cairo 2027-10-01 2027-12-31
    """

  expect play(three_museums + script) == printed("""
    Loan of The Blue Heron, shared by Oslo, Lima, Cairo

    Lima couldn't carry out line 9 at tick 3: version 5 is out of date.
    Lima couldn't carry out line 10 at tick 20: over its 120-day limit.
    Lima couldn't carry out line 13 at tick 31: it has stopped endorsing.

    Lima declined version 10 (Cairo, 2027-07-01 to 2027-12-31) at tick 2: over its 120-day limit.
    Oslo restated version 1 as version 11 at tick 4.
    Cairo restated version 1 as version 11 at tick 4.

    No dispute was opened, so the record is still open.
    Oslo holds version 15 (Lima, 2027-07-01 to 2027-09-30)
    Lima holds version 15 (Lima, 2027-07-01 to 2027-09-30)
    Cairo holds version 15 (Lima, 2027-07-01 to 2027-09-30)
    """)
}

test "a clash on a chosen number is tried again under the next one" {
  script = """
    at 0 Lima proposes version 10 Cairo 2027-10-01 2027-12-31
    at 0 Oslo proposes version 10 Lima 2027-07-01 2027-09-30
    """

  expect play(three_museums + script) == printed("""
    Loan of The Blue Heron, shared by Oslo, Lima, Cairo

    Lima's proposal of version 10 (Cairo, 2027-10-01 to 2027-12-31) never went through.
    Oslo's proposal of version 10 (Lima, 2027-07-01 to 2027-09-30) went through as version 11.

    No dispute was opened, so the record is still open.
    Oslo holds version 11 (Lima, 2027-07-01 to 2027-09-30)
    Lima holds version 11 (Lima, 2027-07-01 to 2027-09-30)
    Cairo holds version 11 (Lima, 2027-07-01 to 2027-09-30)
    """)
}

test "a museum can't choose one number for two different versions" {
  script = """
    at 0 Oslo proposes version 10 Lima 2027-04-01 2027-04-30
    at 1 Oslo proposes version 10 Oslo 2027-05-01 2027-05-31
    at 5 Oslo goes offline
    at 6 Oslo proposes version 1 Oslo 2027-05-01 2027-05-31
    """

  expect play_traced(two_museums + script) == printed("""
       0  Oslo proposes version 10 (Lima, 2027-04-01 to 2027-04-30)
       2  Lima gets Oslo's proposal of version 10, endorses it, now holds version 10
       4  Oslo gets Lima's endorsement of version 10, now holds version 10
       5  Oslo goes offline

    Loan of The Blue Heron, shared by Oslo, Lima

    Oslo couldn't carry out line 7 at tick 1: version 10 is out of date.
    Oslo couldn't carry out line 9 at tick 6: it's offline.

    No dispute was opened, so the record is still open.
    Oslo holds version 10 (Lima, 2027-04-01 to 2027-04-30)
    Lima holds version 10 (Lima, 2027-04-01 to 2027-04-30)
    """)
}

test "only an honest museum can choose a number, and only from 1 up" {
  terms = "Lima 2027-07-01 2027-09-30"
  expect play(two_and_a_cheat + "at 0 Oslo proposes version 0 {terms}")
    == complaint("line 7: '0' isn't a version number")
  expect play(two_and_a_cheat + "at 0 Cairo proposes version 10 {terms}") == complaint(
    "line 7: 'proposes version 10 {terms}' isn't something that a dishonest museum does"
  )
}

test "a museum can propose a version that it has already endorsed" {
  script = """
    at 0 Cairo offers version 5 Lima 2027-07-01 2027-09-30 to Oslo
    at 10 Oslo proposes version 5 Lima 2027-07-01 2027-09-30
    """

  expect play(two_and_a_cheat + script) == printed("""
    Loan of The Blue Heron, shared by Oslo, Lima, Cairo (dishonest)

    No dispute was opened, so the record is still open.
    Oslo holds version 5 (Lima, 2027-07-01 to 2027-09-30)
    Lima holds version 5 (Lima, 2027-07-01 to 2027-09-30)
    """)
}

test "an amendment that was overtaken is said never to have gone through" {
  script = """
    condition Lima days 120
    at 0 Oslo proposes Lima 2027-07-01 2027-09-30
    at 0 Oslo proposes Oslo 2027-07-01 2027-12-31
    """

  // It takes uneven delays for one proposal to overtake another.
  expect play(three_museums.trim_suffix("delay 2 2\n") + script) == printed("""
    Loan of The Blue Heron, shared by Oslo, Lima, Cairo

    Lima declined version 3 (Oslo, 2027-07-01 to 2027-12-31) at tick 1: over its 120-day limit.
    Cairo restated version 1 as version 4 at tick 4.

    Oslo's proposal of version 2 (Lima, 2027-07-01 to 2027-09-30) never went through.

    No dispute was opened, so the record is still open.
    Oslo holds version 4 (Oslo, 2027-03-01 to 2027-06-28)
    Lima holds version 4 (Oslo, 2027-03-01 to 2027-06-28)
    Cairo holds version 4 (Oslo, 2027-03-01 to 2027-06-28)
    """)
}

test "a renumbered proposal and lost ones are listed in the order first sent" {
  script = """
    at 0 Oslo proposes version 10 Lima 2027-07-01 2027-09-30
    at 0 Lima proposes version 10 Oslo 2027-10-01 2027-12-31
    at 1 Lima proposes version 11 Oslo 2027-07-01 2027-12-31
    """

  expect play(two_museums + script) == printed("""
    Loan of The Blue Heron, shared by Oslo, Lima

    Oslo's proposal of version 10 (Lima, 2027-07-01 to 2027-09-30) went through as version 12.
    Lima's proposal of version 10 (Oslo, 2027-10-01 to 2027-12-31) never went through.
    Lima's proposal of version 11 (Oslo, 2027-07-01 to 2027-12-31) never went through.

    No dispute was opened, so the record is still open.
    Oslo holds version 12 (Lima, 2027-07-01 to 2027-09-30)
    Lima holds version 12 (Lima, 2027-07-01 to 2027-09-30)
    """)
}

test "proposals that were overtaken and never declined take an honest loan to the referee" {
  script = """
    condition Lima days 120
    at 0 Oslo proposes version 5 Lima 2027-07-01 2027-09-30
    at 0 Lima proposes version 10 Oslo 2027-10-01 2027-12-31
    at 1 Oslo proposes version 20 Oslo 2027-07-01 2027-12-31
    """

  expect play(two_museums + script) == printed("""
    Loan of The Blue Heron, shared by Oslo, Lima

    Lima declined version 20 (Oslo, 2027-07-01 to 2027-12-31) at tick 3: over its 120-day limit.

    Oslo's proposal of version 5 (Lima, 2027-07-01 to 2027-09-30) never went through.
    Lima's proposal of version 10 (Oslo, 2027-10-01 to 2027-12-31) never went through.

    Tick  Filed by  Version  Custody                         Ruling
      22  Lima            1  Oslo, 2027-03-01 to 2027-06-28  opens the dispute
      23  Oslo            1  Oslo, 2027-03-01 to 2027-06-28  refused: not newer than version 1

    The record closed at tick 42.
    Final record: version 1 (Oslo, 2027-03-01 to 2027-06-28)
    """)
}

test "a lost counteroffer is listed, and a skipped line isn't" {
  script = """
    condition Lima days 120
    at 0 Oslo proposes version 10 Oslo 2027-07-01 2027-12-31
    at 3 Lima proposes version 10 Lima 2027-07-01 2027-09-30
    at 20 Lima proposes version 10 Lima 2027-07-01 2027-09-30
    """

  expect play(two_museums + script) == printed("""
    Loan of The Blue Heron, shared by Oslo, Lima

    Lima couldn't carry out line 9 at tick 20: version 10 is out of date.

    Lima declined version 10 (Oslo, 2027-07-01 to 2027-12-31) at tick 2: over its 120-day limit.
    Oslo restated version 1 as version 11 at tick 4.

    Lima's proposal of version 10 (Lima, 2027-07-01 to 2027-09-30) never went through.

    No dispute was opened, so the record is still open.
    Oslo holds version 11 (Oslo, 2027-03-01 to 2027-06-28)
    Lima holds version 11 (Oslo, 2027-03-01 to 2027-06-28)
    """)
}

test "a proposal that the record closes on, one sent again and a cheat's add no line" {
  script = """
    at 0 Cairo withholds
    at 0 Oslo proposes Lima 2027-07-01 2027-09-30
    at 5 Oslo proposes Oslo 2027-10-01 2027-12-31
    at 6 Oslo proposes version 3 Oslo 2027-10-01 2027-12-31
    at 10 Cairo offers version 4 Cairo 2027-10-01 2027-12-31 to Lima
    at 39 Cairo files version 2
    """

  expect play(two_and_a_cheat + script) == printed("""
    Loan of The Blue Heron, shared by Oslo, Lima, Cairo (dishonest)

    Oslo's proposal of version 3 (Oslo, 2027-10-01 to 2027-12-31) never went through.

    Tick  Filed by  Version  Custody                         Ruling
      28  Oslo            1  Oslo, 2027-03-01 to 2027-06-28  opens the dispute
      41  Cairo           2  Lima, 2027-07-01 to 2027-09-30  challenge upheld

    The record closed at tick 48.
    Final record: version 2 (Lima, 2027-07-01 to 2027-09-30)
    """)
}

test "a skipped `refuses` isn't traced" {
  script = """
    at 0 Lima goes offline
    at 1 Lima refuses
    at 2 Lima comes online
    at 3 Oslo proposes Lima 2027-07-01 2027-09-30
    """

  expect play_traced(two_museums + script) == printed("""
       0  Lima goes offline
       2  Lima comes online
       3  Oslo proposes version 2 (Lima, 2027-07-01 to 2027-09-30)
       5  Lima gets Oslo's proposal of version 2, endorses it, now holds version 2
       7  Oslo gets Lima's endorsement of version 2, now holds version 2

    Loan of The Blue Heron, shared by Oslo, Lima

    Lima couldn't carry out line 7 at tick 1: it's offline.

    No dispute was opened, so the record is still open.
    Oslo holds version 2 (Lima, 2027-07-01 to 2027-09-30)
    Lima holds version 2 (Lima, 2027-07-01 to 2027-09-30)
    """)
}

test "a skipped `withholds` isn't traced, and one that's carried out is" {
  script = """
    at 0 Cairo goes offline
    at 1 Cairo withholds
    at 2 Cairo comes online
    at 3 Oslo proposes Lima 2027-07-01 2027-09-30
    at 10 Cairo withholds
    """

  expect play_traced(two_and_a_cheat + script) == printed("""
       0  Cairo goes offline
       2  Cairo comes online
       3  Oslo proposes version 2 (Lima, 2027-07-01 to 2027-09-30)
       5  Lima gets Oslo's proposal of version 2, endorses it
       5  Cairo gets Oslo's proposal of version 2, endorses it
       7  Oslo gets Lima's endorsement of version 2
       7  Cairo gets Lima's endorsement of version 2
       7  Oslo gets Cairo's endorsement of version 2, now holds version 2
       7  Lima gets Cairo's endorsement of version 2, now holds version 2
      10  Cairo starts withholding its endorsements

    Loan of The Blue Heron, shared by Oslo, Lima, Cairo (dishonest)

    Cairo couldn't carry out line 8 at tick 1: it's offline.

    No dispute was opened, so the record is still open.
    Oslo holds version 2 (Lima, 2027-07-01 to 2027-09-30)
    Lima holds version 2 (Lima, 2027-07-01 to 2027-09-30)
    """)
}

test "a museum that drops out within a tick reads no mail until it stays" {
  script = """
    at 0 Lima goes offline
    at 1 Oslo proposes Lima 2027-07-01 2027-09-30
    at 2 Oslo proposes Oslo 2027-10-01 2027-12-31
    at 4 Lima comes online
    at 4 Lima goes offline
    at 5 Lima comes online
    at 5 Lima goes offline
    at 6 Lima comes online
    """

  expect play_traced(two_museums + script) == printed("""
       0  Lima goes offline
       1  Oslo proposes version 2 (Lima, 2027-07-01 to 2027-09-30)
       2  Oslo proposes version 3 (Oslo, 2027-10-01 to 2027-12-31)
       4  Lima comes online
       4  Lima goes offline
       5  Lima comes online
       5  Lima goes offline
       6  Lima comes online
       6  Lima gets Oslo's proposal of version 2, endorses it, now holds version 2
       6  Lima gets Oslo's proposal of version 3, endorses it, now holds version 3
       8  Oslo gets Lima's endorsement of version 2, now holds version 2
       8  Oslo gets Lima's endorsement of version 3, now holds version 3

    Loan of The Blue Heron, shared by Oslo, Lima

    No dispute was opened, so the record is still open.
    Oslo holds version 3 (Oslo, 2027-10-01 to 2027-12-31)
    Lima holds version 3 (Oslo, 2027-10-01 to 2027-12-31)
    """)
}
