import ./samples { certificate, version }

// Three museums, a deputy for the second, and ten ticks to challenge.
fn new_referee() -> Referee { Referee.new(Roster { museums: 3, deputies: [1] }, 10) }

fn Referee.file(edit self, at: Tick, from: Node, filed: Certificate) -> Ruling {
  _ = @advance_to(at)
  _ = @hear(from, filed)
  @docket[@docket.size - 1].ruling
}

test "a challenge counts up to the tick before the deadline, and doesn't extend it" {
  var referee = new_referee()
  expect referee.file(5, :museum(2), certificate(version(1))) == :opened
  expect referee.file(14, :deputy(0), certificate(version(3))) == :upheld
  expect referee.final_version() is none
  expect referee.file(15, :museum(0), certificate(version(4))) == :too_late
  expect referee.file(1_000_000, :museum(0), certificate(version(5))) == :too_late
  expect referee.final_version() == version(3)
}

test "an invalid filing doesn't start the clock, and nor does a deputy or an outsider" {
  var referee = new_referee()
  expect referee.file(1, :museum(0), certificate(version(9), [0, 2])) == :not_endorsed(1)
  outsider = each(Node.deputy(0), Node.deputy(1), Node.museum(3), Node.referee)
  expect referee.file(2, outsider, certificate(version(2))) == :not_entitled
  expect referee.advance_to(100).is_empty() and referee.dispute is none
}

test "of two valid versions with one number, the first stands" {
  var referee = new_referee()
  expect referee.file(0, :museum(0), certificate(version(2, custodian: 0))) == :opened
  expect referee.file(0, :museum(1), certificate(version(2, custodian: 1))) == :not_newer(2)
  _ = referee.advance_to(10)
  expect referee.final_version() == version(2, custodian: 0)
}

test "an older version is refused in favor of the one that stood when it came" {
  var referee = new_referee()
  expect referee.file(0, :museum(0), certificate(version(3))) == :opened
  expect referee.file(1, :museum(1), certificate(version(5))) == :upheld
  expect referee.file(2, :museum(2), certificate(version(each(1, 4)))) == :not_newer(5)
}

test "during a dispute, a deputy that isn't on the roster is still an outsider" {
  var referee = new_referee()
  expect referee.file(0, :museum(0), certificate(version(1))) == :opened
  expect referee.file(1, :deputy(1), certificate(version(2))) == :not_entitled
}

test "every museum and deputy hears of each new standing version, and once of the close" {
  everyone: List<Node> = [:museum(0), :museum(1), :museum(2), :deputy(0)]
  var referee = new_referee()
  for number in [1, 2] {
    expect referee.hear(:museum(0), certificate(version(number)))
      == everyone.map(to => Letter { to, message: :notice(:standing(number)) })
  }

  expect referee.hear(:museum(0), certificate(version(1))).is_empty()
  expect referee.advance_to(9).is_empty()
  expect referee.advance_to(10) == everyone.map(to => Letter { to, message: :notice(:closed(2)) })
  expect referee.advance_to(11).is_empty()
}

type Small = Int where 1 <= it <= 4
data Attempt { wait: Small, number: Small, by_deputy: Bool, is_valid: Bool }

test "the winner is the one that a plain reading of the rules picks" (attempts: List<Attempt>) {
  var referee = new_referee(), now = 0, valid = List<(Tick, Attempt)>()
  for attempt in attempts {
    now += attempt.wait - 1
    from: Node = if attempt.by_deputy { :deputy(0) } else { :museum(0) }
    endorsers: List<Party> = if attempt.is_valid { [0, 1, 2] } else { [0, 1] }
    _ = referee.file(now, from, certificate(version(attempt.number), endorsers))
    if attempt.is_valid { valid.push((now, attempt)) }
  }

  _ = referee.advance_to(now + 10)
  var in_time = List<Int>()
  if valid.find_where(filing => not filing.1.by_deputy) is some(first) {
    for (at, attempt) in valid[first..] {
      if at < valid[first].0 + 10 { in_time.push(attempt.number) }
    }
  }

  expect referee.final_version()?.number == in_time.max()
}
