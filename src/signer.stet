// An honest museum's only way to endorse. It keeps the seal where no other code can reach it.
import ./conditions { Condition, first_broken, meets_all }
import ./endorsements { Certificate, Endorsement, Seal, endorsed_by_all }
import ./record { Party, Version }

pub unique type Signer {
  seal: Seal,
  pub readonly conditions: List<Condition>,
  pub readonly highest: Int = 0,           // The highest number endorsed so far, or 0 at first.
  pub readonly last: Endorsement? = none,  // Kept so that it can be sent again as a proposal.
  pub readonly history: ProofOnly<List<Version>> = proof_only([]),
}
  // It never endorses two different versions with one number.
  claim every first in @history {
    every second in @history { first.number != second.number or first == second }
  }

  claim every version in @history { version.number <= @highest }

  // What it keeps is its own endorsement of its highest version, so sending that adds nothing new.
  claim if @last is some(own) {
    own.party == @seal.party and own.version.number == @highest and @history.has(own.version)
  } else {
    @highest == 0
  }

  // It never endorses terms that break its conditions, and those never change.
  claim every version in @history { meets_all(version.terms, @conditions) }
  claim every method { @conditions == old @conditions }

  // It never forgets a version that it has endorsed.
  claim every method {
    every version in old @history { @history.has(version) }
  }

pub fn Signer.new(take seal: Seal, conditions: [Condition] = []) -> Signer {
  claim result.party() == (old seal).party and result.highest == 0
  claim result.conditions == conditions

  Signer { seal, conditions }
}

pub fn Signer.party(self) -> Party { @seal.party }

// Numbers only go up, so the highest one is all that has to be remembered.
pub fn Signer.endorse(edit self, version: Version) -> Endorsement? {
  claim (result is not none)
    == (version.number > old @highest and meets_all(version.terms, @conditions))
  claim if result is some(made) { made.party == @party() and made.version == version }
  claim @history == if result is none { old @history } else { old @history + [version] }
  claim @highest == if result is none { old @highest } else { version.number }
  claim @party() == (old self).party()

  if version.number <= @highest or first_broken(@conditions, version.terms) is not none {
    return none
  }

  own = @seal.endorse(version)
  @highest = version.number
  @last = own
  @history = proof_only(@history + [version])
  own
}

// Whether every endorsement in this signer's name is one that it really made.
pub spec fn is_unforged(certificate: Certificate, signer: Signer) -> Bool {
  every endorsement in certificate.endorsements {
    if endorsement.party == signer.party() { signer.history.has(endorsement.version) }
  }
}

// One honest museum is enough for the referee never to face two valid versions with one number,
// whatever the others endorse.
pub proof fn one_valid_version_per_number(
  honest: Signer,
  museums: Size,
  first: Certificate,
  second: Certificate,
) {
  require honest.party() < museums
  require is_unforged(first, honest) and is_unforged(second, honest)
  require endorsed_by_all(first, museums) and endorsed_by_all(second, museums)

  claim first.version.number != second.version.number or first.version == second.version
}

// No valid version breaks an honest museum's conditions, whatever the others endorse. So no final
// record does, and nothing that it declines can ever be agreed.
pub proof fn valid_versions_meet_conditions(honest: Signer, museums: Size, valid: Certificate) {
  require honest.party() < museums
  require is_unforged(valid, honest) and endorsed_by_all(valid, museums)

  claim meets_all(valid.version.terms, honest.conditions)
}
