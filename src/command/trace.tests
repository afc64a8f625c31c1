// What --trace prints.
import server/scenarios
import ../main { one_and_a_cheat, play, play_traced, printed, two_and_a_cheat, two_museums }

with scenarios

test "--trace tells each step before the report" {
  script = """
    deputy Notary for Lima
    at 0 Oslo proposes Lima 2027-04-01 2027-04-30
    at 5 Lima goes offline
    at 5 Oslo proposes Oslo 2027-05-01 2027-05-31
    """

  steps = """
       0  Oslo proposes version 2 (Lima, 2027-04-01 to 2027-04-30)
       2  Lima gets Oslo's proposal of version 2, endorses it, briefs Notary, now holds version 2
       4  Oslo gets Lima's endorsement of version 2, now holds version 2
       4  Notary gets version 2 from Lima
       5  Lima goes offline
       5  Oslo proposes version 3 (Oslo, 2027-05-01 to 2027-05-31)
      25  Oslo gives up waiting, files version 2
      27  referee gets version 2 from Oslo, announces that version 2 stands
      29  Oslo hears that version 2 stands
      29  Notary hears that version 2 stands
      47  referee closes the record on version 2
      49  Oslo hears that the record closed on version 2
      49  Notary hears that the record closed on version 2


    """

  input = two_museums + script
  expect play_traced(input).stdout == steps + play(input).stdout
}

test "declines are traced, and reported between the skipped lines and the filings" {
  script = """
    condition Oslo bars Cairo
    at 0 Cairo declines version 2
    at 0 Cairo proposes Cairo 2027-04-01 2027-04-30
    at 5 Cairo declines version 1
    at 8 Cairo files version 2
    """

  expect play_traced(one_and_a_cheat + script) == printed("""
       0  Cairo proposes version 2 (Cairo, 2027-04-01 to 2027-04-30)
       2  Oslo gets Cairo's proposal of version 2, declines version 2 (Cairo, 2027-04-01 to 2027-04-30): it bars Cairo
       4  Cairo hears that Oslo declines version 2
       5  Cairo declines version 1 (Oslo, 2027-03-01 to 2027-06-28): no reason given
       7  Oslo hears that Cairo declines version 1
       8  Cairo files version 2
      10  referee gets version 2 from Cairo

    Loan of The Blue Heron, shared by Oslo, Cairo (dishonest)

    Cairo couldn't carry out line 7 at tick 0: it has seen no version with that number.

    Oslo declined version 2 (Cairo, 2027-04-01 to 2027-04-30) at tick 2: it bars Cairo.
    Cairo declined version 1 (Oslo, 2027-03-01 to 2027-06-28) at tick 5: no reason given.

    Tick  Filed by  Version  Custody                          Ruling
      10  Cairo           2  Cairo, 2027-04-01 to 2027-04-30  refused: lacks Oslo's endorsement

    No dispute was opened, so the record is still open.
    Oslo holds version 1 (Oslo, 2027-03-01 to 2027-06-28)
    """)
}

test "--trace tells of a restatement" {
  script = """
    condition Lima days 120
    at 0 Oslo proposes Lima 2027-04-01 2027-12-31
    """

  expect play_traced(two_museums + script).stdout.starts_with("""
       0  Oslo proposes version 2 (Lima, 2027-04-01 to 2027-12-31)
       2  Lima gets Oslo's proposal of version 2, declines version 2 (Lima, 2027-04-01 to 2027-12-31): over its 120-day limit
       4  Oslo hears that Lima declines version 2, restates version 1 as version 3
       6  Lima gets Oslo's restatement of version 1 as version 3, endorses it, now holds version 3
       8  Oslo gets Lima's endorsement of version 3, now holds version 3

    Loan of
    """)
}

test "a skipped `refuses` isn't traced" {
  script = """
    at 0 Lima goes offline
    at 1 Lima refuses
    at 2 Lima comes online
    at 3 Oslo proposes Lima 2027-07-01 2027-09-30
    """

  expect play_traced(two_museums + script) == printed("""
       0  Lima goes offline
       2  Lima comes online
       3  Oslo proposes version 2 (Lima, 2027-07-01 to 2027-09-30)
       5  Lima gets Oslo's proposal of version 2, endorses it, now holds version 2
       7  Oslo gets Lima's endorsement of version 2, now holds version 2

    Loan of The Blue Heron, shared by Oslo, Lima

    Lima couldn't carry out line 7 at tick 1: it's offline.

    No dispute was opened, so the record is still open.
    Oslo holds version 2 (Lima, 2027-07-01 to 2027-09-30)
    Lima holds version 2 (Lima, 2027-07-01 to 2027-09-30)
    """)
}

test "a skipped `withholds` isn't traced, and one that's carried out is" {
  script = """
    at 0 Cairo goes offline
    at 1 Cairo withholds
    at 2 Cairo comes online
    at 3 Oslo proposes Lima 2027-07-01 2027-09-30
    at 10 Cairo withholds
    """

  expect play_traced(two_and_a_cheat + script) == printed("""
       0  Cairo goes offline
       2  Cairo comes online
       3  Oslo proposes version 2 (Lima, 2027-07-01 to 2027-09-30)
       5  Lima gets Oslo's proposal of version 2, endorses it
       5  Cairo gets Oslo's proposal of version 2, endorses it
       7  Oslo gets Lima's endorsement of version 2
       7  Cairo gets Lima's endorsement of version 2
       7  Oslo gets Cairo's endorsement of version 2, now holds version 2
       7  Lima gets Cairo's endorsement of version 2, now holds version 2
      10  Cairo starts withholding its endorsements

    Loan of The Blue Heron, shared by Oslo, Lima, Cairo (dishonest)

    Cairo couldn't carry out line 8 at tick 1: it's offline.

    No dispute was opened, so the record is still open.
    Oslo holds version 2 (Lima, 2027-07-01 to 2027-09-30)
    Lima holds version 2 (Lima, 2027-07-01 to 2027-09-30)
    """)
}

test "a museum that drops out within a tick reads no mail until it stays" {
  script = """
    at 0 Lima goes offline
    at 1 Oslo proposes Lima 2027-07-01 2027-09-30
    at 2 Oslo proposes Oslo 2027-10-01 2027-12-31
    at 4 Lima comes online
    at 4 Lima goes offline
    at 5 Lima comes online
    at 5 Lima goes offline
    at 6 Lima comes online
    """

  expect play_traced(two_museums + script) == printed("""
       0  Lima goes offline
       1  Oslo proposes version 2 (Lima, 2027-07-01 to 2027-09-30)
       2  Oslo proposes version 3 (Oslo, 2027-10-01 to 2027-12-31)
       4  Lima comes online
       4  Lima goes offline
       5  Lima comes online
       5  Lima goes offline
       6  Lima comes online
       6  Lima gets Oslo's proposal of version 2, endorses it, now holds version 2
       6  Lima gets Oslo's proposal of version 3, endorses it, now holds version 3
       8  Oslo gets Lima's endorsement of version 2, now holds version 2
       8  Oslo gets Lima's endorsement of version 3, now holds version 3

    Loan of The Blue Heron, shared by Oslo, Lima

    No dispute was opened, so the record is still open.
    Oslo holds version 3 (Oslo, 2027-10-01 to 2027-12-31)
    Lima holds version 3 (Oslo, 2027-10-01 to 2027-12-31)
    """)
}

test "a deputy is briefed and hears each notice, and an offline museum hears none" {
  script = """
    deputy Notary for Lima
    period 10
    patience 8
    at 0 Oslo proposes Lima 2027-07-01 2027-09-30
    at 3 Oslo goes offline
    at 5 Lima proposes Oslo 2027-10-01 2027-12-31
    """

  expect play_traced(two_museums + script) == printed("""
       0  Oslo proposes version 2 (Lima, 2027-07-01 to 2027-09-30)
       2  Lima gets Oslo's proposal of version 2, endorses it, briefs Notary, now holds version 2
       3  Oslo goes offline
       4  Notary gets version 2 from Lima
       5  Lima proposes version 3 (Oslo, 2027-10-01 to 2027-12-31)
      13  Lima gives up waiting, files version 2
      15  referee gets version 2 from Lima, announces that version 2 stands
      17  Lima hears that version 2 stands
      17  Notary hears that version 2 stands
      25  referee closes the record on version 2
      27  Lima hears that the record closed on version 2
      27  Notary hears that the record closed on version 2

    Loan of The Blue Heron, shared by Oslo, Lima

    Lima's proposal of version 3 (Oslo, 2027-10-01 to 2027-12-31) never went through.

    Tick  Filed by  Version  Custody                         Ruling
      15  Lima            2  Lima, 2027-07-01 to 2027-09-30  opens the dispute

    The record closed at tick 25.
    Final record: version 2 (Lima, 2027-07-01 to 2027-09-30)
    """)
}
