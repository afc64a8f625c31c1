// The loan record, and who shares it.
import time

// Museums are numbered from 0, in the order that the loan lists them.
pub type Party = Size

pub type Number = Int where it >= 1

// Which museum has the artwork, and from when until when.
pub data Terms { custodian: Party, from: time.Date, until: time.Date } where from <= until

pub data Version { number: Number, terms: Terms }
