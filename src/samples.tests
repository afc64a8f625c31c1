// Values for the tests of a loan among three museums.
import time
import ./endorsements { Certificate, Endorsement, Seal }
import ./record { Number, Party, Terms, Version }

pub fn terms(custodian: Party = 0, last_day: time.Day = 31) -> Terms {
  Terms {
    custodian,
    from: time.Date { year: 2027, month: 3, day: 1 },
    until: time.Date { year: 2027, month: 3, day: last_day },
  }
}

pub fn version(number: Number, custodian: Party = 0) -> Version {
  Version { number, terms: terms(custodian) }
}

pub fn endorsement(party: Party, of: Version) -> Endorsement { Seal.issue(party).endorse(of) }

pub fn certificate(of: Version, endorsers: [Party] = [0, 1, 2]) -> Certificate {
  Certificate { version: of, endorsements: endorsers.map(party => endorsement(party, of)) }
}
