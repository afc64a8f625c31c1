import ./samples { certificate, endorsement, terms, version }

test "a version counts when everyone endorsed it, in any order" {
  expect certificate(version(2), [2, 0, 1]).is_unanimous(3)
}

test "neither a repeat nor an outsider makes up for a missing museum" {
  expect certificate(version(2), [0, 2, each(0, 2, 3)]).first_missing(3) == 1
  expect certificate(version(2), []).first_missing(3) == 0
}

test "an endorsement of another number, custodian or date doesn't count" {
  other = each(version(3), version(2, custodian: 1), Version { number: 2, terms: terms(0, 30) })
  var mixed = certificate(version(2), [0, 1])
  mixed.endorsements.push(endorsement(2, other))
  expect mixed.first_missing(3) == 2

  // Nor does it spoil a full set.
  mixed.endorsements.push(endorsement(2, version(2)))
  expect mixed.is_unanimous(3)
}
