// What an honest museum asks of every version that it endorses.
import time
import ./record { Party, Terms }

pub type Days = Int where it >= 1

pub type Condition = within(from: time.Date, until: time.Date) | days(Days) | bars(Party)

// Both ends count, of the dates allowed and of the custody.
pub fn Condition.allows(self, terms: Terms) -> Bool {
  match self {
    :within(from, until) => from <= terms.from and terms.until <= until
    :days(most) => terms.until.day_number() - terms.from.day_number() + 1 <= most
    :bars(party) => terms.custodian != party
  }
}

pub fn first_broken(conditions: [Condition], terms: Terms) -> Condition? {
  conditions.first_where(condition => not condition.allows(terms))
}
