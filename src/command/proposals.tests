// What the command prints of proposals that were lost, or went through under another number.
import server/scenarios
import ../main { one_and_a_cheat, play, printed, three_museums, two_and_a_cheat, two_museums }

with scenarios

test "an ordinary proposal tries again against an earlier museum's restatement" {
  script = """
    condition Lima days 120
    at 0 Oslo proposes Lima 2027-07-01 2027-12-31
    at 3 Lima proposes Lima 2027-07-01 2027-09-30
    """

  expect play(two_museums + script) == printed("""
    Loan of The Blue Heron, shared by Oslo, Lima

    Lima declined version 2 (Lima, 2027-07-01 to 2027-12-31) at tick 2: over its 120-day limit.
    Oslo restated version 1 as version 3 at tick 4.

    Lima's proposal of version 3 (Lima, 2027-07-01 to 2027-09-30) went through as version 4.

    No dispute was opened, so the record is still open.
    Oslo holds version 4 (Lima, 2027-07-01 to 2027-09-30)
    Lima holds version 4 (Lima, 2027-07-01 to 2027-09-30)
    """)
}

test "a renumbered proposal and lost ones are listed in the order first sent" {
  script = """
    at 0 Oslo proposes version 10 Lima 2027-07-01 2027-09-30
    at 0 Lima proposes version 10 Oslo 2027-10-01 2027-12-31
    at 1 Lima proposes version 11 Oslo 2027-07-01 2027-12-31
    """

  expect play(two_museums + script) == printed("""
    Loan of The Blue Heron, shared by Oslo, Lima

    Oslo's proposal of version 10 (Lima, 2027-07-01 to 2027-09-30) went through as version 12.
    Lima's proposal of version 10 (Oslo, 2027-10-01 to 2027-12-31) never went through.
    Lima's proposal of version 11 (Oslo, 2027-07-01 to 2027-12-31) never went through.

    No dispute was opened, so the record is still open.
    Oslo holds version 12 (Lima, 2027-07-01 to 2027-09-30)
    Lima holds version 12 (Lima, 2027-07-01 to 2027-09-30)
    """)
}

test "an amendment that was overtaken is said never to have gone through" {
  script = """
    condition Lima days 120
    at 0 Oslo proposes Lima 2027-07-01 2027-09-30
    at 0 Oslo proposes Oslo 2027-07-01 2027-12-31
    """

  // It takes uneven delays for one proposal to overtake another.
  expect play(three_museums.trim_suffix("delay 2 2\n") + script) == printed("""
    Loan of The Blue Heron, shared by Oslo, Lima, Cairo

    Lima declined version 3 (Oslo, 2027-07-01 to 2027-12-31) at tick 1: over its 120-day limit.
    Cairo restated version 1 as version 4 at tick 4.

    Oslo's proposal of version 2 (Lima, 2027-07-01 to 2027-09-30) never went through.

    No dispute was opened, so the record is still open.
    Oslo holds version 4 (Oslo, 2027-03-01 to 2027-06-28)
    Lima holds version 4 (Oslo, 2027-03-01 to 2027-06-28)
    Cairo holds version 4 (Oslo, 2027-03-01 to 2027-06-28)
    """)
}

test "proposals that were overtaken and never declined take an honest loan to the referee" {
  script = """
    condition Lima days 120
    at 0 Oslo proposes version 5 Lima 2027-07-01 2027-09-30
    at 0 Lima proposes version 10 Oslo 2027-10-01 2027-12-31
    at 1 Oslo proposes version 20 Oslo 2027-07-01 2027-12-31
    """

  expect play(two_museums + script) == printed("""
    Loan of The Blue Heron, shared by Oslo, Lima

    Lima declined version 20 (Oslo, 2027-07-01 to 2027-12-31) at tick 3: over its 120-day limit.

    Oslo's proposal of version 5 (Lima, 2027-07-01 to 2027-09-30) never went through.
    Lima's proposal of version 10 (Oslo, 2027-10-01 to 2027-12-31) never went through.

    Tick  Filed by  Version  Custody                         Ruling
      22  Lima            1  Oslo, 2027-03-01 to 2027-06-28  opens the dispute
      23  Oslo            1  Oslo, 2027-03-01 to 2027-06-28  refused: not newer than version 1

    The record closed at tick 42.
    Final record: version 1 (Oslo, 2027-03-01 to 2027-06-28)
    """)
}

test "a lost counteroffer is listed, and a skipped line isn't" {
  script = """
    condition Lima days 120
    at 0 Oslo proposes version 10 Oslo 2027-07-01 2027-12-31
    at 3 Lima proposes version 10 Lima 2027-07-01 2027-09-30
    at 20 Lima proposes version 10 Lima 2027-07-01 2027-09-30
    """

  expect play(two_museums + script) == printed("""
    Loan of The Blue Heron, shared by Oslo, Lima

    Lima couldn't carry out line 9 at tick 20: version 10 is out of date.

    Lima declined version 10 (Oslo, 2027-07-01 to 2027-12-31) at tick 2: over its 120-day limit.
    Oslo restated version 1 as version 11 at tick 4.

    Lima's proposal of version 10 (Lima, 2027-07-01 to 2027-09-30) never went through.

    No dispute was opened, so the record is still open.
    Oslo holds version 11 (Oslo, 2027-03-01 to 2027-06-28)
    Lima holds version 11 (Oslo, 2027-03-01 to 2027-06-28)
    """)
}

test "a proposal that the record closes on, one sent again and a cheat's add no line" {
  script = """
    at 0 Cairo withholds
    at 0 Oslo proposes Lima 2027-07-01 2027-09-30
    at 5 Oslo proposes Oslo 2027-10-01 2027-12-31
    at 6 Oslo proposes version 3 Oslo 2027-10-01 2027-12-31
    at 10 Cairo offers version 4 Cairo 2027-10-01 2027-12-31 to Lima
    at 39 Cairo files version 2
    """

  expect play(two_and_a_cheat + script) == printed("""
    Loan of The Blue Heron, shared by Oslo, Lima, Cairo (dishonest)

    Oslo's proposal of version 3 (Oslo, 2027-10-01 to 2027-12-31) never went through.

    Tick  Filed by  Version  Custody                         Ruling
      28  Oslo            1  Oslo, 2027-03-01 to 2027-06-28  opens the dispute
      41  Cairo           2  Lima, 2027-07-01 to 2027-09-30  challenge upheld

    The record closed at tick 48.
    Final record: version 2 (Lima, 2027-07-01 to 2027-09-30)
    """)
}

test "choosing a version that the museum has just restated makes a proposal" {
  script = """
    condition Lima days 120
    at 0 Cairo goes offline
    at 0 Oslo proposes Oslo 2027-07-01 2027-12-31
    at 5 Oslo proposes version 3 Oslo 2027-03-01 2027-06-28
    """

  expect play(three_museums + script) == printed("""
    Loan of The Blue Heron, shared by Oslo, Lima, Cairo

    Lima declined version 2 (Oslo, 2027-07-01 to 2027-12-31) at tick 2: over its 120-day limit.
    Oslo restated version 1 as version 3 at tick 4.

    Oslo's proposal of version 3 (Oslo, 2027-03-01 to 2027-06-28) never went through.

    Tick  Filed by  Version  Custody                         Ruling
      27  Oslo            1  Oslo, 2027-03-01 to 2027-06-28  opens the dispute
      28  Lima            1  Oslo, 2027-03-01 to 2027-06-28  refused: not newer than version 1

    The record closed at tick 47.
    Final record: version 1 (Oslo, 2027-03-01 to 2027-06-28)
    """)
}

// Cairo has endorsed the restatement in advance, so one letter takes Oslo to version 2 and on to 4.
test "a proposal that was only held in the middle of a step has gone through" {
  script = """
    at 0 Cairo offers version 4 Cairo 2027-07-01 2027-09-30 to Cairo
    at 1 Oslo proposes Cairo 2027-07-01 2027-09-30
    at 2 Oslo proposes Oslo 2027-10-01 2027-12-31
    at 3 Cairo offers version 3 Oslo 2027-10-01 2027-12-31 to Cairo
    at 3 Cairo declines version 3
    """

  expect play(one_and_a_cheat + script) == printed("""
    Loan of The Blue Heron, shared by Oslo, Cairo (dishonest)

    Cairo declined version 3 (Oslo, 2027-10-01 to 2027-12-31) at tick 3: no reason given.
    Oslo restated version 2 as version 4 at tick 5.

    No dispute was opened, so the record is still open.
    Oslo holds version 4 (Cairo, 2027-07-01 to 2027-09-30)
    """)
}
