import ./endorsements { Seal }
import ./samples { certificate, endorsement, terms, version }

// The second of three museums, which waits for ten ticks.
fn new_museum(deputies: [Party] = [0, 1], conditions: [Condition] = []) -> Museum {
  var signer = Signer.new(Seal.issue(1), conditions)
  _ = signer.endorse(version(1))
  Museum.new(signer, Roster { museums: 3, deputies }, 10, certificate(version(1)))
}

fn Museum.gets_proposal(edit self, party: Party, of: Version, at: Tick = 0) -> List<Letter> {
  @receive(at, :museum(party), :proposal(endorsement(party, of)))
}

fn Museum.gets_endorsement(edit self, party: Party, of: Version) -> List<Letter> {
  @receive(0, :museum(party), :endorsement(endorsement(party, of)))
}

fn to_both(message: Message) -> List<Letter> {
  [Letter { to: :museum(0), message }, Letter { to: :museum(2), message }]
}

fn decline_of(version: Version, broken: Condition? = none) -> Message {
  :decline(Frozen.of(Decline { version, broken }))
}

fn Museum.gets_decline(edit self, of: Version, at: Tick = 0) -> List<Letter> {
  @receive(at, :museum(2), decline_of(of))
}

fn restatement(party: Party, of: Version, held: Number = 1) -> Message {
  :restatement(endorsement(party, of), held)
}

fn filing_of(of: Version, endorsers: [Party]) -> Letter {
  Letter { to: :referee, message: :filing(certificate(of, endorsers)) }
}

test "a proposal is agreed with its last endorsement, and goes to the museum's own deputy" {
  var museum = new_museum()
  expect museum.decide(0, :propose(terms())) == to_both(:proposal(endorsement(1, version(2))))
  expect museum.gets_endorsement(0, version(2)).is_empty()
  expect museum.gets_endorsement(each(0, 3), version(2)).is_empty()
  expect museum.gets_endorsement(2, version(2, custodian: 2)).is_empty()
  expect museum.latest() == version(1)
  expect museum.gets_endorsement(2, version(2))
    == [Letter { to: :deputy(1), message: :briefing(certificate(version(2), [1, 0, 2])) }]
  expect museum.latest() == version(2) and museum.alarm() is none
}

test "each of a museum's deputies is briefed, and nobody else's" {
  var museum = new_museum(deputies: [1, 0, 1, 2, 1])
  _ = museum.gets_proposal(0, version(2))
  briefed: List<Node> = [:deputy(0), :deputy(2), :deputy(4)]
  expect museum.gets_endorsement(2, version(2))
    == briefed.map(to => Letter { to, message: :briefing(certificate(version(2))) })
}

test "only the first proposal with a number is endorsed" {
  var museum = new_museum()
  expect museum.gets_proposal(0, version(1, custodian: 2)).is_empty()
  expect museum.gets_proposal(0, version(2)) == to_both(:endorsement(endorsement(1, version(2))))
  expect museum.gets_proposal(each(0, 2), version(2, custodian: 2)).is_empty()
}

test "in a clash, a museum yields to an earlier one and tries again against a later one" {
  var museum = new_museum()
  _ = museum.decide(0, :propose(terms(1)))
  expect museum.gets_proposal(0, version(2, custodian: 0)).is_empty()
  expect museum.gets_proposal(2, version(2, custodian: 2))
    == to_both(:proposal(endorsement(1, version(3, custodian: 1))))
}

test "a late rival doesn't revive a proposal that has been agreed or overtaken" {
  var museum = new_museum()
  _ = museum.decide(0, :propose(terms()))
  if each(true, false) {
    for party in [0, 2] { _ = museum.gets_endorsement(party, version(2)) }
  } else {
    _ = museum.gets_proposal(0, version(3, custodian: 1))
  }

  expect museum.gets_proposal(2, version(2, custodian: 2)).is_empty()
}

test "agreeing on a version drops the tallies that it makes useless, and keeps the later ones" {
  var museum = new_museum()
  for other in [version(2), version(3, custodian: 2), version(4)] {
    _ = museum.gets_endorsement(2, other)
  }

  _ = museum.gets_proposal(0, version(3))
  _ = museum.gets_endorsement(2, version(3))
  _ = museum.gets_endorsement(2, version(3))
  expect museum.latest() == version(3) and museum.tallies.keys() == [4]
}

test "patience runs from the most recent endorsement, and not from a rival that was passed over" {
  var museum = new_museum()
  _ = museum.gets_proposal(0, version(2), at: 5)
  _ = museum.gets_proposal(0, version(3), at: 8)
  _ = museum.gets_proposal(2, version(3, custodian: 2), at: 9)
  expect museum.alarm() == 18
  _ = museum.decide(12, :propose(terms()))
  expect museum.alarm() == 22
}

test "a museum files its latest version, once, when its patience runs out" {
  var museum = new_museum()
  _ = museum.gets_proposal(0, version(2), at: 5)
  expect museum.alarm() == 15 and museum.wake(14).is_empty()
  expect museum.wake(15) == [filing_of(version(1), [0, 1, 2])]
  expect museum.wake(16).is_empty()

  // If the version is completed after all, it goes to the referee too.
  expect museum.gets_endorsement(2, version(2)).has(filing_of(version(2), [0, 1, 2]))
}

test "nothing is endorsed during a dispute, after refusing, or for an outside custodian" {
  var museum = new_museum()
  expect museum.gets_proposal(0, version(2, custodian: 3)).is_empty()
  expect museum.decide(0, :propose(terms(3))) fails :no_such_museum

  _ = museum.decide(0, :refuse)
  expect museum.gets_proposal(0, version(2)).is_empty()
  expect museum.decide(0, :propose(terms())) fails :refusing

  museum = new_museum()
  _ = museum.receive(0, :referee, :notice(:standing(1)))
  expect museum.gets_proposal(0, version(2)).is_empty()
  expect museum.decide(0, :propose(terms())) fails :in_dispute
}

test "a proposal that uses up the numbers doesn't stop a museum from filing" {
  var museum = new_museum()
  _ = museum.gets_proposal(0, version(Int.max_value()))
  expect museum.decide(0, :propose(terms())) fails :out_of_numbers
  expect museum.wake(10) == [filing_of(version(1), [0, 1, 2])]
}

test "a museum doesn't propose what breaks its conditions, but gives any other reason first" {
  var museum = new_museum(conditions: [:bars(2)])
  expect museum.decide(0, :propose(terms(2))) fails :breach(:bars(2))
  expect museum.alarm() is none
  _ = museum.gets_proposal(0, version(Int.max_value()))
  expect museum.decide(0, :propose(terms(2))) fails :out_of_numbers
}

test "each proposal that breaks a condition is declined, whatever its number" {
  var museum = new_museum(conditions: [:days(31), :bars(2)])
  _ = museum.gets_proposal(0, version(3), at: 5)
  unwelcome = version(each(1, 3, 4), custodian: 2)
  for _ in 0..2 {
    expect museum.gets_proposal(0, unwelcome, at: 7) == to_both(decline_of(unwelcome, :bars(2)))
  }

  expect museum.gets_endorsement(2, unwelcome).is_empty()
  expect museum.alarm() == 15
}

test "a museum that's refusing or knows of a dispute declines nothing" {
  var museum = new_museum(conditions: [:bars(2)])
  _ = museum.decide(0, each(:refuse, :file))
  expect museum.gets_proposal(0, version(2, custodian: 2)).is_empty()
}

test "a decliner endorses other terms under that or a lower number, but proposes above it" {
  var museum = new_museum(conditions: [:bars(2)])
  for number in [5, 3] { _ = museum.gets_proposal(0, version(number, custodian: 2)) }
  other = version(each(2, 5))
  expect museum.gets_proposal(0, other) == to_both(:endorsement(endorsement(1, other)))
  expect museum.decide(0, :propose(terms())) == to_both(:proposal(endorsement(1, version(6))))
}

test "a museum that declines a rival still tries again, above all that it has declined" {
  var museum = new_museum(conditions: [:bars(2)])
  _ = museum.decide(0, :propose(terms()))
  _ = museum.gets_proposal(0, version(7, custodian: 2))
  rival = version(2, custodian: 2)
  expect museum.gets_proposal(2, rival)
    == to_both(decline_of(rival, :bars(2))) + to_both(:proposal(endorsement(1, version(8))))
}

test "a museum that has declined the last number can still endorse, but not propose" {
  var museum = new_museum(conditions: [:bars(2)])
  _ = museum.gets_proposal(0, version(Int.max_value(), custodian: 2))
  expect museum.decide(0, :propose(terms())) fails :out_of_numbers
  expect museum.gets_proposal(0, version(2)) == to_both(:endorsement(endorsement(1, version(2))))
}

test "a museum restates once every version that it's waiting on is declined, in either order" {
  var museum = new_museum()
  awaited = [version(2, custodian: 1), version(3, custodian: 1)]
  for it in awaited { _ = museum.gets_proposal(0, it) }
  for other in [version(2), version(3), version(9, custodian: 1)] {
    expect museum.gets_decline(other).is_empty()
  }

  first = each(0, 1)
  expect museum.gets_decline(awaited[first], at: 3).is_empty() and museum.alarm() == 10
  expect museum.gets_decline(awaited[1 - first], at: 4) == to_both(restatement(1, version(4)))
  expect museum.alarm() == 14

  // It's now waiting on the restatement too.
  expect museum.gets_decline(awaited[first]).is_empty()
}

test "a decline that came first counts against the museum's own proposal and restatement" {
  var museum = new_museum()
  for it in [version(2, custodian: 1), version(3)] { expect museum.gets_decline(it).is_empty() }
  expect museum.decide(0, :propose(terms(1)))
    == to_both(:proposal(endorsement(1, version(2, custodian: 1))))
      + to_both(restatement(1, version(3)))
      + to_both(restatement(1, version(4)))
}

test "a version that was declined is still endorsed, and can still be agreed" {
  var museum = new_museum()
  disputed = version(2, custodian: 1)
  _ = museum.gets_decline(disputed)
  expect museum.gets_proposal(0, disputed)
    == to_both(:endorsement(endorsement(1, disputed))) + to_both(restatement(1, version(3)))
  _ = museum.gets_endorsement(2, disputed)
  expect museum.latest() == disputed
}

test "a museum that couldn't propose doesn't restate" {
  var museum = new_museum()
  awaited = version(2, custodian: 1)
  _ = museum.gets_proposal(0, awaited)
  _ = museum.decide(0, each(:refuse, :file))
  expect museum.gets_decline(awaited).is_empty()

  museum = new_museum()
  _ = museum.gets_proposal(0, version(Int.max_value()))
  expect museum.gets_decline(version(Int.max_value())).is_empty() and museum.alarm() == 10
}

test "a restatement is numbered above what the museum has declined" {
  var museum = new_museum(conditions: [:bars(2)])
  _ = museum.gets_proposal(0, version(2, custodian: 1))
  _ = museum.gets_proposal(0, version(6, custodian: 2))
  expect museum.gets_decline(version(2, custodian: 1)) == to_both(restatement(1, version(7)))
}

test "identical restatements endorse each other, and none tries again in a clash" {
  var museum = new_museum()
  _ = museum.decide(0, :propose(terms(1)))
  _ = museum.gets_decline(version(2, custodian: 1))
  rival = version(each(2, 3), custodian: 2)
  expect museum.gets_proposal(2, rival).is_empty()
  expect museum.receive(0, :museum(2), restatement(2, rival)).is_empty()
  for party in [0, 2] {
    _ = museum.receive(0, :museum(party), restatement(party, version(3)))
  }

  expect museum.latest() == version(3)
}

test "an ordinary proposal tries again against anyone's restatement, unless they're the same" {
  var museum = new_museum()
  rival = each(0, 2)
  _ = museum.decide(0, :propose(terms(1)))
  expect museum.receive(0, :museum(rival), restatement(rival, version(2)))
    == to_both(:proposal(endorsement(1, version(3, custodian: 1))))
  expect museum.receive(0, :museum(rival), restatement(rival, version(3, custodian: 1))).is_empty()
}

fn Museum.chooses(edit self, chosen: Version, at: Tick = 0) -> List<Letter> {
  @decide(at, :propose_version(chosen))
}

test "a chosen number may be one that was declined, but no lower" {
  var museum = new_museum(conditions: [:bars(2)])
  expect museum.chooses(version(1)) fails :out_of_date(1)
  _ = museum.gets_proposal(0, version(7, custodian: 2))
  expect museum.chooses(version(6, custodian: each(0, 2))) fails :out_of_date(6)
  expect museum.chooses(version(7, custodian: 2)) fails :breach(:bars(2))
  expect museum.alarm() is none
  expect museum.chooses(version(7), at: 3) == to_both(:proposal(endorsement(1, version(7))))
  expect museum.alarm() == 13
}

test "a number that was endorsed can't be chosen for other terms" {
  var museum = new_museum(conditions: [:bars(2)])
  _ = if each(true, false) {
    museum.chooses(version(5))
  } else {
    museum.gets_proposal(0, version(5))
  }

  expect museum.chooses(version(5, custodian: 1), at: 3) fails :out_of_date(5)
  expect museum.chooses(version(5, custodian: 2), at: 3) fails :breach(:bars(2))
  expect museum.alarm() == 10
}

test "a dispute and refusing are given as reasons before a number that's out of date" {
  var museum = new_museum()
  _ = museum.decide(0, :refuse)
  expect museum.chooses(version(1)) fails :refusing
  _ = museum.decide(0, :file)
  expect museum.chooses(version(1)) fails :in_dispute
}

test "a museum that chooses the last number can't try again or restate, but still files" {
  var museum = new_museum()
  last = version(Int.max_value())
  expect museum.chooses(last) == to_both(:proposal(endorsement(1, last)))
  expect museum.gets_proposal(2, version(Int.max_value(), custodian: 2)).is_empty()
  expect museum.gets_decline(last).is_empty()
  expect museum.wake(10) == [filing_of(version(1), [0, 1, 2])]
}

test "a version that's proposed again is waited for afresh, and tried again in a clash" {
  var museum = new_museum()
  _ = museum.gets_proposal(0, version(5))
  expect museum.chooses(version(5), at: 4) == to_both(:proposal(endorsement(1, version(5))))
  expect museum.gets_proposal(0, version(5), at: 6).is_empty() and museum.alarm() == 14
  expect museum.gets_proposal(2, version(5, custodian: 2))
    == to_both(:proposal(endorsement(1, version(6))))
}

test "a version can't be proposed again once it's held, or a higher one is endorsed or declined" {
  var museum = new_museum(conditions: [:bars(2)])
  _ = museum.gets_proposal(0, version(5))
  _ = museum.gets_proposal(2, each(version(5), version(6), version(6, custodian: 2)))
  expect museum.chooses(version(5)) fails :out_of_date(5)
}
