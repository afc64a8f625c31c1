// What the command prints of filings, challenges and the final record.
import server/scenarios
import ../main {
  complaint, one_and_a_cheat, play, play_traced, printed, two_and_a_cheat, two_museums,
}

with scenarios

test "a record that nobody files stays open" {
  script = "at 0 Oslo proposes Lima 2027-04-01 2027-04-30"
  expect play(two_museums + script) == printed("""
    Loan of The Blue Heron, shared by Oslo, Lima

    No dispute was opened, so the record is still open.
    Oslo holds version 2 (Lima, 2027-04-01 to 2027-04-30)
    Lima holds version 2 (Lima, 2027-04-01 to 2027-04-30)
    """)
}

// No two numbers or names that could be mixed up are the same here.
test "each ruling names the right version and museum" {
  script = """
    museum Cairo dishonest
    deputy Notary for Cairo
    deputy Clerk for Oslo
    link referee Clerk 1 1
    period 30
    at 0 Cairo offers version 4 Lima 2027-04-01 2027-04-30 to Oslo Lima
    at 5 Cairo offers version 7 Cairo 2027-05-01 2027-05-31 to Oslo Lima
    at 20 Lima goes offline
    at 20 Oslo goes offline
    at 20 Cairo files version 4
    at 21 Cairo files version 1
    at 30 Cairo files version 4
    at 15 Cairo offers version 9 Oslo 2027-06-01 2027-06-30 to Oslo
    at 31 Cairo files version 9
    at 50 Cairo files
    """

  expect play(two_museums + script) == printed("""
    Loan of The Blue Heron, shared by Oslo, Lima, Cairo (dishonest)

    Tick  Filed by        Version  Custody                          Ruling
      22  Cairo                 4  Lima, 2027-04-01 to 2027-04-30   opens the dispute
      23  Cairo                 1  Oslo, 2027-03-01 to 2027-06-28   refused: not newer than version 4
      25  Clerk for Oslo        7  Cairo, 2027-05-01 to 2027-05-31  challenge upheld
      32  Cairo                 4  Lima, 2027-04-01 to 2027-04-30   refused: not newer than version 7
      33  Cairo                 9  Oslo, 2027-06-01 to 2027-06-30   refused: lacks Lima's endorsement
      52  Cairo                 7  Cairo, 2027-05-01 to 2027-05-31  refused: too late

    The record closed at tick 52.
    Final record: version 7 (Cairo, 2027-05-01 to 2027-05-31)
    """)
}

test "an endorsement that's still on its way is only said to be lacking" {
  script = """
    museum Cairo dishonest
    at 0 Cairo proposes Lima 2027-04-01 2027-04-30  # The others endorse it at tick 2.
    at 3 Cairo files version 2
    at 9 Oslo files
    """

  expect play(two_museums + script) == printed("""
    Loan of The Blue Heron, shared by Oslo, Lima, Cairo (dishonest)

    Tick  Filed by  Version  Custody                         Ruling
       5  Cairo           2  Lima, 2027-04-01 to 2027-04-30  refused: lacks Oslo's endorsement
      11  Oslo            2  Lima, 2027-04-01 to 2027-04-30  opens the dispute

    The record closed at tick 31.
    Final record: version 2 (Lima, 2027-04-01 to 2027-04-30)
    """)
}

test "a version that missed the deadline is pointed out, as is a skipped line" {
  script = """
    at 0 Lima goes offline
    at 0 Oslo proposes Lima 2027-04-01 2027-04-30
    at 1 Lima files
    at 99 Lima comes online
    at 99 Oslo goes offline
    link Lima referee 1 1
    """

  expect play(two_museums + script) == printed("""
    Loan of The Blue Heron, shared by Oslo, Lima

    Lima couldn't carry out line 8 at tick 1: it's offline.

    Tick  Filed by  Version  Custody                         Ruling
      22  Oslo            1  Oslo, 2027-03-01 to 2027-06-28  opens the dispute
     100  Lima            2  Lima, 2027-04-01 to 2027-04-30  refused: too late

    The record closed at tick 42.
    Final record: version 1 (Oslo, 2027-03-01 to 2027-06-28)
    Lima holds version 2, which didn't reach the referee in time.
    """)
}

test "a withheld version wins, and nobody is said to have missed the deadline" {
  script = """
    at 0 Cairo offers version 4 Oslo 2027-04-01 2027-04-30 to Oslo
    at 5 Cairo withholds
    at 6 Oslo proposes Cairo 2027-05-01 2027-05-31
    at 9 Oslo refuses
    at 10 Oslo files
    at 15 Oslo goes offline
    at 16 Cairo files
    at 40 Oslo comes online
    """

  expect play_traced(one_and_a_cheat + script) == printed("""
       0  Cairo proposes version 4 (Oslo, 2027-04-01 to 2027-04-30)
       2  Oslo gets Cairo's proposal of version 4, endorses it, now holds version 4
       4  Cairo gets Oslo's endorsement of version 4
       5  Cairo starts withholding its endorsements
       6  Oslo proposes version 5 (Cairo, 2027-05-01 to 2027-05-31)
       8  Cairo gets Oslo's proposal of version 5
       9  Oslo stops endorsing
      10  Oslo files version 4
      12  referee gets version 4 from Oslo, announces that version 4 stands
      14  Oslo hears that version 4 stands
      14  Cairo hears that version 4 stands
      15  Oslo goes offline
      16  Cairo files version 5
      18  referee gets version 5 from Cairo, announces that version 5 stands
      20  Cairo hears that version 5 stands
      32  referee closes the record on version 5
      34  Cairo hears that the record closed on version 5
      40  Oslo comes online
      40  Oslo hears that version 5 stands
      40  Oslo hears that the record closed on version 5

    Loan of The Blue Heron, shared by Oslo, Cairo (dishonest)

    Tick  Filed by  Version  Custody                          Ruling
      12  Oslo            4  Oslo, 2027-04-01 to 2027-04-30   opens the dispute
      18  Cairo           5  Cairo, 2027-05-01 to 2027-05-31  challenge upheld

    The record closed at tick 32.
    Final record: version 5 (Cairo, 2027-05-01 to 2027-05-31)
    """)
}

test "a forgery opens nothing, and a challenge on the deadline leaves its version behind" {
  script = """
    period 10
    link Oslo referee 8 8
    at 0 Oslo proposes Lima 2027-07-01 2027-09-30
    at 5 Lima goes offline
    at 8 Cairo forges version 2 Cairo 2027-07-01 2027-09-30
    at 10 Cairo files version 1
    """

  expect play(two_and_a_cheat + script) == printed("""
    Loan of The Blue Heron, shared by Oslo, Lima, Cairo (dishonest)

    Tick  Filed by  Version  Custody                          Ruling
      10  Cairo           2  Cairo, 2027-07-01 to 2027-09-30  refused: lacks Oslo's endorsement
      12  Cairo           1  Oslo, 2027-03-01 to 2027-06-28   opens the dispute
      22  Oslo            2  Lima, 2027-07-01 to 2027-09-30   refused: too late

    The record closed at tick 22.
    Final record: version 1 (Oslo, 2027-03-01 to 2027-06-28)
    Oslo holds version 2, which didn't reach the referee in time.
    Lima holds version 2, which didn't reach the referee in time.
    """)
}

test "a deputy can't be told to file" {
  script = """
    deputy Notary for Lima
    at 5 Notary files
    """

  expect play(two_museums + script)
    == complaint("line 7: a deputy only 'goes offline' or 'comes online'")
}
