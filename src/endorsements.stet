// Unforgeable endorsements, which stand in for digital signatures. Anyone can copy one, but only
// the holder of a museum's seal can make one, and nobody can alter it.
import ./record { Party, Version }

pub unique type Seal { pub readonly party: Party }

pub fn Seal.issue(party: Party) -> Seal { Seal { party } }

pub type Endorsement { pub readonly party: Party, pub readonly version: Version }

pub fn Seal.endorse(self, version: Version) -> Endorsement {
  claim result.party == @party and result.version == version

  Endorsement { party: @party, version }
}

// A version, and what's offered as evidence that it was agreed. Anyone can put one together, so it
// means nothing until `is_unanimous` has passed it.
pub data Certificate { version: Version, endorsements: List<Endorsement> }

pub spec fn endorsed_by(certificate: Certificate, party: Int) -> Bool {
  any endorsement in certificate.endorsements {
    endorsement.party == party and endorsement.version == certificate.version
  }
}

pub spec fn endorsed_by_all(certificate: Certificate, museums: Int) -> Bool {
  every party in 0..museums { endorsed_by(certificate, party) }
}

// Returns the first museum that hasn't endorsed exactly this version, if there is one.
pub fn Certificate.first_missing(self, museums: Size) -> Party? {
  claim (result is none) == endorsed_by_all(self, museums)
  claim if result is some(party) { party < museums and not endorsed_by(self, party) }

  var endorsers = Set<Party>()
  for at, endorsement in @endorsements {
    invariant every earlier in @endorsements[..at] {
      if earlier.version == @version { endorsers.has(earlier.party) }
    }

    if endorsement.version == @version { endorsers.add(endorsement.party) }
  }

  for party in 0..museums {
    if not endorsers.has(party) { return party }
  }

  none
}

pub fn Certificate.is_unanimous(self, museums: Size) -> Bool {
  // A version counts if every museum endorsed exactly the same contents, and not otherwise.
  claim result == endorsed_by_all(self, museums)

  @first_missing(museums) is none
}
