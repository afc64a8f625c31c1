import ./samples { endorsement, version }

test "a number is endorsed once, and numbers may be skipped but not revisited" {
  var signer = Signer.new(Seal.issue(1))
  expect signer.endorse(version(2, custodian: 0)) == endorsement(1, version(2, custodian: 0))
  expect signer.endorse(version(2, custodian: 1)) is none
  expect signer.endorse(version(5)) == endorsement(1, version(5))
  expect signer.endorse(version(2, custodian: 1)) is none
  expect signer.endorse(version(4)) is none
}

test "terms that break a condition aren't endorsed, and don't use up their number" {
  var signer = Signer.new(Seal.issue(1), [:bars(2)])
  expect signer.endorse(version(5, custodian: 2)) is none
  expect signer.endorse(version(2)) == endorsement(1, version(2))
}
