// What the command prints when a museum chooses the number of its proposal.
import server/scenarios
import ../main {
  complaint, play, play_traced, printed, three_museums, two_and_a_cheat, two_museums,
}

with scenarios

test "only an honest museum can choose a number, and only from 1 up" {
  terms = "Lima 2027-07-01 2027-09-30"
  expect play(two_and_a_cheat + "at 0 Oslo proposes version 0 {terms}")
    == complaint("line 7: '0' isn't a version number")
  expect play(two_and_a_cheat + "at 0 Cairo proposes version 10 {terms}") == complaint(
    "line 7: 'proposes version 10 {terms}' isn't something that a dishonest museum does"
  )
}

test "later numbers go on from a chosen one" {
  script = """
    at 0 Oslo proposes version 10 Lima 2027-07-01 2027-09-30
    at 10 Lima proposes Cairo 2027-10-01 2027-12-31
    """

  expect play(three_museums + script) == printed("""
    Loan of The Blue Heron, shared by Oslo, Lima, Cairo

    No dispute was opened, so the record is still open.
    Oslo holds version 11 (Cairo, 2027-10-01 to 2027-12-31)
    Lima holds version 11 (Cairo, 2027-10-01 to 2027-12-31)
    Cairo holds version 11 (Cairo, 2027-10-01 to 2027-12-31)
    """)
}

test "a deputy defends a version with a chosen number" {
  script = """
    deputy Notary for Lima
    at 0 Oslo proposes version 10 Cairo 2027-10-01 2027-12-31
    at 10 Lima proposes version 20 Lima 2027-07-01 2027-09-30
    at 20 Oslo goes offline
    at 20 Lima goes offline
    at 25 Cairo files version 10
    """

  expect play(two_and_a_cheat + script) == printed("""
    Loan of The Blue Heron, shared by Oslo, Lima, Cairo (dishonest)

    Tick  Filed by         Version  Custody                          Ruling
      27  Cairo                 10  Cairo, 2027-10-01 to 2027-12-31  opens the dispute
      31  Notary for Lima       20  Lima, 2027-07-01 to 2027-09-30   challenge upheld

    The record closed at tick 47.
    Final record: version 20 (Lima, 2027-07-01 to 2027-09-30)
    """)
}

test "a museum can propose a version that it has already endorsed" {
  script = """
    at 0 Cairo offers version 5 Lima 2027-07-01 2027-09-30 to Oslo
    at 10 Oslo proposes version 5 Lima 2027-07-01 2027-09-30
    """

  expect play(two_and_a_cheat + script) == printed("""
    Loan of The Blue Heron, shared by Oslo, Lima, Cairo (dishonest)

    No dispute was opened, so the record is still open.
    Oslo holds version 5 (Lima, 2027-07-01 to 2027-09-30)
    Lima holds version 5 (Lima, 2027-07-01 to 2027-09-30)
    """)
}

test "a clash on a chosen number is tried again under the next one" {
  script = """
    at 0 Lima proposes version 10 Cairo 2027-10-01 2027-12-31
    at 0 Oslo proposes version 10 Lima 2027-07-01 2027-09-30
    """

  expect play(three_museums + script) == printed("""
    Loan of The Blue Heron, shared by Oslo, Lima, Cairo

    Lima's proposal of version 10 (Cairo, 2027-10-01 to 2027-12-31) never went through.
    Oslo's proposal of version 10 (Lima, 2027-07-01 to 2027-09-30) went through as version 11.

    No dispute was opened, so the record is still open.
    Oslo holds version 11 (Lima, 2027-07-01 to 2027-09-30)
    Lima holds version 11 (Lima, 2027-07-01 to 2027-09-30)
    Cairo holds version 11 (Lima, 2027-07-01 to 2027-09-30)
    """)
}

test "a chosen number that goes backwards is skipped" {
  script = """
    at 0 Oslo proposes version 10 Lima 2027-07-01 2027-09-30
    at 1 Oslo proposes version 7 Cairo 2027-10-01 2027-12-31
    at 10 Lima proposes version 9 Cairo 2027-10-01 2027-12-31
    at 11 Cairo proposes version 10 Lima 2027-07-01 2027-09-30
    """

  expect play(three_museums + script) == printed("""
    Loan of The Blue Heron, shared by Oslo, Lima, Cairo

    Oslo couldn't carry out line 8 at tick 1: version 7 is out of date.
    Lima couldn't carry out line 9 at tick 10: version 9 is out of date.
    Cairo couldn't carry out line 10 at tick 11: version 10 is out of date.

    No dispute was opened, so the record is still open.
    Oslo holds version 10 (Lima, 2027-07-01 to 2027-09-30)
    Lima holds version 10 (Lima, 2027-07-01 to 2027-09-30)
    Cairo holds version 10 (Lima, 2027-07-01 to 2027-09-30)
    """)
}

test "out of date comes between refusing and a condition, and uses no number" {
  script = """
    condition Lima days 120
    at 0 Oslo proposes version 10 Cairo 2027-07-01 2027-12-31
    at 3 Lima proposes version 5 Cairo 2027-07-01 2027-12-31
    at 20 Lima proposes version 20 Cairo 2027-07-01 2027-12-31
    at 21 Lima proposes version 15 Lima 2027-07-01 2027-09-30
    at 30 Lima refuses
    at 31 Lima proposes version 3 Cairo 2027-10-01 2027-12-31
    """

  expect play(three_museums + script) == printed("""
    Loan of The Blue Heron, shared by Oslo, Lima, Cairo

    Lima couldn't carry out line 9 at tick 3: version 5 is out of date.
    Lima couldn't carry out line 10 at tick 20: over its 120-day limit.
    Lima couldn't carry out line 13 at tick 31: it has stopped endorsing.

    Lima declined version 10 (Cairo, 2027-07-01 to 2027-12-31) at tick 2: over its 120-day limit.
    Oslo restated version 1 as version 11 at tick 4.
    Cairo restated version 1 as version 11 at tick 4.

    No dispute was opened, so the record is still open.
    Oslo holds version 15 (Lima, 2027-07-01 to 2027-09-30)
    Lima holds version 15 (Lima, 2027-07-01 to 2027-09-30)
    Cairo holds version 15 (Lima, 2027-07-01 to 2027-09-30)
    """)
}

test "a museum can't choose one number for two different versions" {
  script = """
    at 0 Oslo proposes version 10 Lima 2027-04-01 2027-04-30
    at 1 Oslo proposes version 10 Oslo 2027-05-01 2027-05-31
    at 5 Oslo goes offline
    at 6 Oslo proposes version 1 Oslo 2027-05-01 2027-05-31
    """

  expect play_traced(two_museums + script) == printed("""
       0  Oslo proposes version 10 (Lima, 2027-04-01 to 2027-04-30)
       2  Lima gets Oslo's proposal of version 10, endorses it, now holds version 10
       4  Oslo gets Lima's endorsement of version 10, now holds version 10
       5  Oslo goes offline

    Loan of The Blue Heron, shared by Oslo, Lima

    Oslo couldn't carry out line 7 at tick 1: version 10 is out of date.
    Oslo couldn't carry out line 9 at tick 6: it's offline.

    No dispute was opened, so the record is still open.
    Oslo holds version 10 (Lima, 2027-04-01 to 2027-04-30)
    Lima holds version 10 (Lima, 2027-04-01 to 2027-04-30)
    """)
}

test "a broken condition is given before a number that was endorsed with other terms" {
  script = """
    condition Oslo days 120
    at 0 Oslo proposes version 10 Lima 2027-07-01 2027-09-30
    at 1 Oslo proposes version 10 Oslo 2027-10-01 2027-12-31
    at 1 Oslo proposes version 10 Oslo 2027-07-01 2027-12-31
    """

  expect play(two_museums + script) == printed("""
    Loan of The Blue Heron, shared by Oslo, Lima

    Oslo couldn't carry out line 8 at tick 1: version 10 is out of date.
    Oslo couldn't carry out line 9 at tick 1: over its 120-day limit.

    No dispute was opened, so the record is still open.
    Oslo holds version 10 (Lima, 2027-07-01 to 2027-09-30)
    Lima holds version 10 (Lima, 2027-07-01 to 2027-09-30)
    """)
}

test "after the largest number nobody can propose, and a dispute is given as the reason first" {
  script = """
    at 0 Oslo proposes version 9223372036854775807 Lima 2027-07-01 2027-09-30
    at 10 Lima proposes Oslo 2027-10-01 2027-12-31
    at 10 Cairo proposes Oslo 2027-10-01 2027-12-31
    at 20 Lima files
    at 21 Lima proposes Oslo 2027-10-01 2027-12-31
    """

  expect play(two_and_a_cheat + script) == printed("""
    Loan of The Blue Heron, shared by Oslo, Lima, Cairo (dishonest)

    Lima couldn't carry out line 8 at tick 10: the version numbers have run out.
    Cairo couldn't carry out line 9 at tick 10: the version numbers have run out.
    Lima couldn't carry out line 11 at tick 21: the record has gone to the referee.

    Tick  Filed by              Version  Custody                         Ruling
      22  Lima      9223372036854775807  Lima, 2027-07-01 to 2027-09-30  opens the dispute

    The record closed at tick 42.
    Final record: version 9223372036854775807 (Lima, 2027-07-01 to 2027-09-30)
    """)
}
