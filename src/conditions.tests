import ./samples { terms }

fn date(text: Str) -> time.Date { time.Date.parse(text) else panic("not a date") }

fn custody(from: Str, until: Str) -> Terms {
  Terms { custodian: 0, from: date(from), until: date(until) }
}

test "a custody may touch either end of the dates allowed, but not pass one" {
  year = Condition.within(date("2027-03-01"), date("2028-02-29"))
  expect year.allows(custody("2027-03-01", "2028-02-29"))
  expect not year.allows(custody("2027-02-28", "2027-03-01"))
  expect not year.allows(custody("2028-02-29", "2028-03-01"))
}

fn fewest_days_allowing(from: Str, until: Str) -> Int {
  var most: Days = 1
  while not Condition.days(most).allows(custody(from, until)) { most += 1 }
  most
}

test "days are counted with both ends, and with leap days" {
  expect fewest_days_allowing("2027-03-01", "2027-03-01") == 1
  expect fewest_days_allowing("2027-02-28", "2027-03-01") == 2
  expect fewest_days_allowing("2028-02-28", "2028-03-01") == 3
  expect fewest_days_allowing("2000-01-01", "2999-12-31") == 365_243
  expect Condition.days(Int.max_value()).allows(custody("0001-01-01", "9999-12-31"))
}

test "the first broken condition is the one that's given" {
  expect first_broken([], terms()) is none
  expect first_broken([:bars(1), :days(31)], terms()) is none
  expect first_broken([:bars(1), :days(30), :days(5), :bars(0)], terms()) == :days(30)
}
