// What an honest museum asks of every version that it endorses.
import time
import ./record { Party, Terms }

pub type Days = Int where it >= 1

pub type Condition = within(from: time.Date, until: time.Date) | days(Days) | bars(Party)

// What the conditions ask, for the claims.
pub spec fn meets_all(terms: Terms, conditions: [Condition]) -> Bool {
  every condition in conditions {
    match condition {
      :within(from, until) => from <= terms.from <= until and from <= terms.until <= until
      :days(most) => terms.until.day_number() < terms.from.day_number() + most
      :bars(party) => terms.custodian != party
    }
  }
}

// Both ends count, of the dates allowed and of the custody.
pub fn Condition.allows(self, terms: Terms) -> Bool {
  match self {
    :within(from, until) => from <= terms.from and terms.until <= until
    :days(most) => terms.until.day_number() - terms.from.day_number() + 1 <= most
    :bars(party) => terms.custodian != party
  }
}

pub fn first_broken(conditions: [Condition], terms: Terms) -> Condition? {
  claim (result is none) == meets_all(terms, conditions)

  conditions.first_where(condition => not condition.allows(terms))
}
