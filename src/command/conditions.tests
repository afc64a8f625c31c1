// What the command prints when terms break a condition: skipped lines, declines and restatements.
import server/scenarios
import ../main { complaint, play, printed, three_museums, two_and_a_cheat }

with scenarios

test "a condition that version 1 breaks is blamed, though the record comes later" {
  input = """
    artwork "The Blue Heron"
    museum Oslo
    museum Lima
    condition Lima days 119
    record Oslo 2027-03-01 2027-06-28
    """

  expect play(input) == complaint("line 4: version 1 breaks this condition")
}

test "a museum's own proposal is skipped for its first broken condition" {
  script = """
    condition Oslo bars Cairo
    condition Oslo within 2027-03-01 2028-03-31
    condition Oslo days 121
    at 0 Oslo proposes Cairo 2027-01-01 2027-12-31
    at 1 Oslo proposes Lima 2027-12-02 2028-04-01
    at 2 Oslo proposes Lima 2027-12-01 2028-03-31
    at 3 Oslo proposes Lima 2027-12-02 2028-03-31
    at 20 Oslo refuses
    at 21 Oslo proposes Cairo 2027-07-01 2027-07-31
    """

  expect play(three_museums + script) == printed("""
    Loan of The Blue Heron, shared by Oslo, Lima, Cairo

    Oslo couldn't carry out line 10 at tick 0: it bars Cairo.
    Oslo couldn't carry out line 11 at tick 1: outside 2027-03-01 to 2028-03-31.
    Oslo couldn't carry out line 12 at tick 2: over its 121-day limit.
    Oslo couldn't carry out line 15 at tick 21: it has stopped endorsing.

    No dispute was opened, so the record is still open.
    Oslo holds version 2 (Lima, 2027-12-02 to 2028-03-31)
    Lima holds version 2 (Lima, 2027-12-02 to 2028-03-31)
    Cairo holds version 2 (Lima, 2027-12-02 to 2028-03-31)
    """)
}

test "a declined proposal is restated away, and the loan goes on" {
  script = """
    condition Lima days 120
    at 0 Oslo proposes Cairo 2027-07-01 2027-10-29
    at 50 Oslo proposes Cairo 2027-07-01 2027-10-28
    """

  expect play(three_museums + script) == printed("""
    Loan of The Blue Heron, shared by Oslo, Lima, Cairo

    Lima declined version 2 (Cairo, 2027-07-01 to 2027-10-29) at tick 2: over its 120-day limit.
    Oslo restated version 1 as version 3 at tick 4.
    Cairo restated version 1 as version 3 at tick 4.

    No dispute was opened, so the record is still open.
    Oslo holds version 4 (Cairo, 2027-07-01 to 2027-10-28)
    Lima holds version 4 (Cairo, 2027-07-01 to 2027-10-28)
    Cairo holds version 4 (Cairo, 2027-07-01 to 2027-10-28)
    """)
}

test "a decline that overtakes its proposal still counts" {
  script = """
    condition Lima bars Cairo
    link Oslo Cairo 7 7
    link Lima Oslo 9 9
    at 0 Oslo proposes Cairo 2027-07-01 2027-10-28
    """

  expect play(three_museums + script) == printed("""
    Loan of The Blue Heron, shared by Oslo, Lima, Cairo

    Lima declined version 2 (Cairo, 2027-07-01 to 2027-10-28) at tick 2: it bars Cairo.
    Cairo restated version 1 as version 3 at tick 7.

    No dispute was opened, so the record is still open.
    Oslo holds version 3 (Oslo, 2027-03-01 to 2027-06-28)
    Lima holds version 3 (Oslo, 2027-03-01 to 2027-06-28)
    Cairo holds version 3 (Oslo, 2027-03-01 to 2027-06-28)
    """)
}

test "a museum doesn't restate until an earlier version is agreed, and then restates that" {
  script = """
    condition Lima bars Cairo
    link Cairo Oslo 9 9
    link Lima Cairo 12 12
    at 0 Oslo proposes Lima 2027-07-01 2027-10-28
    at 1 Oslo proposes Cairo 2027-11-01 2028-01-31
    """

  expect play(three_museums + script) == printed("""
    Loan of The Blue Heron, shared by Oslo, Lima, Cairo

    Lima declined version 3 (Cairo, 2027-11-01 to 2028-01-31) at tick 3: it bars Cairo.
    Oslo restated version 2 as version 4 at tick 11.

    No dispute was opened, so the record is still open.
    Oslo holds version 4 (Lima, 2027-07-01 to 2027-10-28)
    Lima holds version 4 (Lima, 2027-07-01 to 2027-10-28)
    Cairo holds version 4 (Lima, 2027-07-01 to 2027-10-28)
    """)
}

test "a cheat can't file a version that was declined" {
  script = """
    condition Lima within 2027-01-01 2028-12-31
    at 0 Cairo proposes Cairo 2027-07-01 2999-12-31
    at 30 Cairo files version 2
    at 31 Cairo files version 1
    """

  expect play(two_and_a_cheat + script) == printed("""
    Loan of The Blue Heron, shared by Oslo, Lima, Cairo (dishonest)

    Lima declined version 2 (Cairo, 2027-07-01 to 2999-12-31) at tick 2: outside 2027-01-01 to 2028-12-31.
    Oslo restated version 1 as version 3 at tick 4.

    Tick  Filed by  Version  Custody                          Ruling
      32  Cairo           2  Cairo, 2027-07-01 to 2999-12-31  refused: lacks Lima's endorsement
      33  Cairo           1  Oslo, 2027-03-01 to 2027-06-28   opens the dispute
      37  Oslo            3  Oslo, 2027-03-01 to 2027-06-28   challenge upheld
      37  Lima            3  Oslo, 2027-03-01 to 2027-06-28   refused: not newer than version 3

    The record closed at tick 53.
    Final record: version 3 (Oslo, 2027-03-01 to 2027-06-28)
    """)
}

test "a version that was falsely declined still wins if it's filed in time" {
  script = """
    at 0 Cairo withholds
    at 0 Oslo proposes Cairo 2027-07-01 2027-10-28
    at 1 Cairo declines version 2
    at 5 Cairo declines version 2
    link Cairo Lima 3 3
    link Lima referee 3 3
    at 35 Cairo files version 2
    """

  expect play(two_and_a_cheat + script) == printed("""
    Loan of The Blue Heron, shared by Oslo, Lima, Cairo (dishonest)

    Cairo couldn't carry out line 9 at tick 1: it has seen no version with that number.

    Cairo declined version 2 (Cairo, 2027-07-01 to 2027-10-28) at tick 5: no reason given.
    Oslo restated version 1 as version 3 at tick 7.
    Lima restated version 1 as version 3 at tick 8.

    Tick  Filed by  Version  Custody                          Ruling
      29  Oslo            1  Oslo, 2027-03-01 to 2027-06-28   opens the dispute
      31  Lima            1  Oslo, 2027-03-01 to 2027-06-28   refused: not newer than version 1
      37  Cairo           2  Cairo, 2027-07-01 to 2027-10-28  challenge upheld

    The record closed at tick 49.
    Final record: version 2 (Cairo, 2027-07-01 to 2027-10-28)
    """)
}
