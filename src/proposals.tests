import ./samples { version }

fn fate_given(gone_through: [Version], declined: [Version] = []) -> Fate {
  proposal = Proposal { by: 0, first: version(2), retries: [version(3), version(5)] }
  proposal.fate(Set.of(gone_through), Set.of(declined))
}

test "the first try counts before the lowest later one, and that before a decline" {
  expect fate_given([version(3), version(2)], [version(2)]) == :went_through
  expect fate_given([version(5), version(3)], [version(2)]) == :renumbered(3)
  expect fate_given([], [version(each(2, 3, 5))]) == :declined
}

test "other terms under a try's number, or its terms under another, aren't a try" {
  others = [version(2, custodian: 1), version(3, custodian: 1), version(4)]
  expect fate_given(others, others) == :lost
}
