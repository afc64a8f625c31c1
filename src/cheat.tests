import ./samples { certificate, endorsement, version }

type SmallNumber = Int where 1 <= it <= 3
type OneOfTwo = Int where 0 <= it <= 1
data Mail { from: OneOfTwo, number: SmallNumber, custodian: OneOfTwo, is_proposal: Bool }

test "a cheat files the version that a search of all its mail would pick" (inbox: List<Mail>) {
  var cheat = Cheat.new(Seal.issue(2), Roster { museums: 3, deputies: [] })
  cheat.join(certificate(version(1)))
  var endorsers = Map<Version, List<Party>>()
  endorsers[version(1)] = [0, 1, 2]
  for mail in inbox {
    it = endorsement(mail.from, version(mail.number, mail.custodian))
    _ = cheat.receive(if mail.is_proposal { :proposal(it) } else { :endorsement(it) })
    endorsers.get_or_insert(it.version, []).push_unique(mail.from)
    if mail.is_proposal { endorsers[it.version].push_unique(2) }

    known = endorsers.map((of, parties) => certificate(of, parties))
    latest = known.filter(one => one.is_unanimous(3)).max_by(one => one.version.number)
    expect latest is some(expected) and cheat.play(:file_latest) == [filing(expected)]
    best =
      known.filter(one => one.version.number == mail.number).max_by(one => one.endorsements.size)
    expect best is some(fullest) and cheat.play(:file(mail.number)) == [filing(fullest)]

    // It declines the one that it would file, and forgets nothing.
    message = Message.decline(Frozen.of(Decline {
      version: best?.version else panic("seen"),
      broken: none,
    }))

    expect cheat.play(:decline(mail.number))
      == [Letter { to: :museum(0), message }, Letter { to: :museum(1), message }]
  }
}
