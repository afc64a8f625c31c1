import ./parser
import ./proposals { Proposal }
import ./referee { Ruling }
import ./report { why_skipped }
import ./samples { version }

// Oslo is museum 0, Lima is 1 and Cairo is 2. Every message takes two ticks.
fn loan(script: [Str], cairo: Str) -> Scenario {
  opening = """
    artwork Heron
    museum Oslo
    museum Lima
    {cairo}
    record Oslo 2027-03-01 2027-03-31
    delay 2 2
    period 10
    patience 10

    """

  parser.parse(opening + script.join("\n"))
}

fn play(script: [Str], cairo: Str = "museum Cairo") -> Outcome {
  run(loan(script, cairo), 0, _ => {})
}

fn Outcome.docket(self) -> List<(Tick, Node, Int, Ruling)> {
  @referee.docket.map(it => (it.at, it.from, Int(it.certificate.version.number), it.ruling))
}

// Each line that was skipped, with the reason in the report's words.
fn skipped_lines(script: [Str], cairo: Str = "museum Cairo") -> List<Text> {
  scenario = loan(script, cairo)
  ledger = run(scenario, 0, _ => {}).ledger
  ledger.skipped.map(it => "{it.cue.line}: {why_skipped(scenario, it.obstacle)}")
}

const to_lima: Str = "at 0 Oslo proposes Lima 2027-03-01 2027-03-31"

test "while the museums cooperate, the referee sees nothing" {
  outcome = play([to_lima, "at 9 Lima proposes Cairo 2027-03-01 2027-03-31"])
  expect outcome.holdings.values() == List.filled(3, version(3, custodian: 2))
  expect outcome.docket().is_empty() and outcome.referee.final_version() is none
}

test "when all three propose at once, they settle on the first one's terms" {
  outcome = play([
    "at 0 Cairo proposes Cairo 2027-03-01 2027-03-31",
    "at 0 Lima proposes Oslo 2027-03-01 2027-03-31",
    to_lima,
  ])
  expect outcome.holdings.values() == List.filled(3, version(4, custodian: 1))
  expect outcome.docket().is_empty()
}

test "in a clash of three, the second museum's retry can overtake the first one's proposal" {
  script = [
    "link Cairo Oslo 9 9",
    "link Lima Oslo 1 6",
    "at 0 Cairo proposes Cairo 2027-03-01 2027-03-31",
    "at 0 Lima proposes Lima 2027-03-01 2027-03-31",
    "at 0 Oslo proposes Oslo 2027-03-01 2027-03-31",
  ]
  scenario = Scenario { ..loan(script, "museum Cairo"), patience: 99 }
  var winners = Set<Party>()
  for seed in 0..100 {
    winners.add(run(scenario, seed, _ => {}).holdings[0].terms.custodian)
  }

  expect winners.keys().sorted() == [0, 1]
}

test "when a museum vanishes or refuses, the others close on the last agreed version" {
  outcome = play([
    to_lima,
    each("at 9 Cairo goes offline", "at 9 Cairo refuses"),
    "at 10 Lima proposes Cairo 2027-03-01 2027-03-31",
  ])
  expect outcome.docket() == [(22, :museum(1), 2, :opened), (24, :museum(0), 2, :not_newer(2))]
  expect outcome.referee.final_version() == version(2, custodian: 1)
}

test "a version that's completed during the dispute wins" {
  outcome = play([to_lima, "at 3 Oslo files"])
  expect outcome.docket() == [
    (5, :museum(0), 1, :opened),
    (6, :museum(0), 2, :upheld),
    // The others heard of version 1 a tick before they heard of the challenge.
    (9, :museum(1), 2, :not_newer(2)),
    (9, :museum(2), 2, :not_newer(2)),
  ]
  expect outcome.referee.final_version() == version(2, custodian: 1)
}

test "a museum that slept through its alarm reads its mail before it files" {
  outcome = play([to_lima, "at 1 Oslo goes offline", "at 50 Oslo comes online"])
  expect outcome.holdings[0] == version(2, custodian: 1) and outcome.docket().is_empty()
}

test "what can't be done is reported" {
  skipped = skipped_lines([
    "at 0 Lima goes offline",
    "at 0 Lima files",
    "at 0 Oslo files",
    "at 0 Oslo proposes Lima 2027-03-01 2027-03-31",
  ])
  expect skipped == ["10: it's offline", "12: the record has gone to the referee"]
}

test "a version that lost a clash was never declined, so it holds up a restatement" {
  outcome = play([
    "condition Lima bars Cairo",
    to_lima,
    "at 0 Lima proposes Oslo 2027-03-01 2027-03-31",
    "at 1 Oslo proposes Cairo 2027-03-01 2027-03-31",
  ])
  expect outcome.ledger.remarks.map(remark => remark.gist is :declined(_)) == [true]
  expect outcome.referee.final_version() == version(1)
}

test "one museum's three proposals can close an honest loan, unless each is left to settle" {
  gap = each(0, 15)
  scenario = parser.parse("""
    artwork Heron
    museum Oslo
    museum Lima
    museum Cairo
    record Oslo 2027-03-01 2027-06-28
    condition Lima days 120
    at 0 Oslo proposes Lima 2027-07-01 2027-09-30
    at {gap} Oslo proposes Cairo 2027-10-01 2027-12-31
    at {2 * gap} Oslo proposes Oslo 2027-07-01 2027-12-31
    """)
  var closed = 0
  for seed in 0..1000 {
    if run(scenario, seed, _ => {}).referee.final_version() is not none { closed += 1 }
  }

  expect closed == if gap == 0 { 43 } else { 0 }
}

const crooked: Str = "museum Cairo dishonest"

test "a cheat's plain proposal takes the next number, and is agreed like any other" {
  outcome = play([to_lima, "at 9 Cairo proposes Cairo 2027-03-01 2027-03-31"], crooked)
  expect outcome.holdings.values() == List.filled(2, version(3, custodian: 2))
}

test "an old version is beaten by the museums that hold a newer one" {
  outcome = play([to_lima, "at 10 Cairo files version 1"], crooked)
  expect outcome.docket() == [
    (12, :museum(2), 1, :opened),
    (16, :museum(0), 2, :upheld),
    (16, :museum(1), 2, :not_newer(2)),
  ]
  expect outcome.referee.final_version() == version(2, custodian: 1)
}

test "an old version wins while the others are offline, unless a deputy answers" {
  script = [
    to_lima,
    "at 5 Oslo goes offline",
    "at 5 Lima goes offline",
    "at 5 Cairo files version 1",
  ]
  expect play(script, crooked).referee.final_version() == version(1)

  outcome = play(script, "{crooked}\ndeputy Notary for Lima")
  expect outcome.docket() == [(7, :museum(2), 1, :opened), (11, :deputy(0), 2, :upheld)]
  expect outcome.referee.final_version() == version(2, custodian: 1)
}

test "any one of a museum's deputies can answer while the rest are offline" {
  deputies: List<Text> = ["Notary", "Clerk", "Agent"]
  online = each(0..deputies.size)
  var script = deputies.map(name => "deputy {name} for Lima")
  for name in ["Oslo", "Lima"] + deputies {
    if name != deputies[online] { script.push("at 5 {name} goes offline") }
  }

  outcome = play([script.join("\n"), to_lima, "at 5 Cairo files version 1"], crooked)
  expect outcome.docket() == [(7, :museum(2), 1, :opened), (11, :deputy(online), 2, :upheld)]
  expect outcome.referee.final_version() == version(2, custodian: 1)
}

test "a challenge that arrives on the deadline is too late" {
  script = [to_lima, "at 5 Lima goes offline", "at 10 Cairo files version 1"]
  expect play(script + ["link Oslo referee 7 7"], crooked).docket()[1]
    == (21, :museum(0), 2, :upheld)
  expect play(script + ["link Oslo referee 8 8"], crooked).docket()[1]
    == (22, :museum(0), 2, :too_late)
}

test "endorsements can't be moved to other terms or another number" {
  forged = each(
    "2 Cairo 2027-03-01 2027-03-31",
    "2 Lima 2027-03-01 2027-03-30",
    "3 Lima 2027-03-01 2027-03-31",
  )
  outcome = play([to_lima, "at 10 Cairo forges version {forged}"], crooked)
  expect outcome.referee.docket.map(entry => entry.ruling) == [:not_endorsed(0)]
  expect outcome.referee.dispute is none
}

test "two versions offered under one number both come to nothing" {
  outcome = play(
    [
      "at 0 Cairo offers version 2 Oslo 2027-03-01 2027-03-31 to Oslo",
      "at 0 Cairo offers version 2 Lima 2027-03-01 2027-03-31 to Lima",
      "at 1 Cairo offers version 2 Oslo 2027-03-01 2027-03-31 to Lima",
      "at 6 Cairo files version 2",
    ],
    crooked,
  )
  expect outcome.docket()[0] == (8, :museum(2), 2, :not_endorsed(1))
  expect outcome.referee.final_version() == version(1)
}

test "nobody honest endorses a second version 1" {
  offer = "at 0 Cairo offers version 1 Cairo 2027-03-01 2027-03-31 to Oslo Lima"
  var letters_sent = List<(Node, Int)>()
  _ = run(loan([offer], crooked), 0, step => letters_sent.push((step.event.node, step.sent.size)))
  expect letters_sent == [(:museum(2), 2), (:museum(0), 0), (:museum(1), 0)]
}

test "a withheld version wins if it's filed in time, since everyone did endorse it" {
  script = ["at 0 Cairo withholds", to_lima]
  in_time = play(script + ["at 19 Cairo files"], crooked)
  expect in_time.referee.final_version() == version(2, custodian: 1)
  expect in_time.holdings.values() == [version(1), version(1)]
  expect play(script + ["at 20 Cairo files"], crooked).referee.final_version() == version(1)
}

test "a cheat can't file a version that it never saw, or count past the last number" {
  skipped = skipped_lines(
    [
      "at 0 Cairo files version 2",
      "at 0 Cairo offers version {Int.max_value()} Oslo 2027-03-01 2027-03-31 to Cairo",
      "at 0 Cairo proposes Oslo 2027-03-01 2027-03-31",
    ],
    crooked,
  )
  expect skipped
    == ["9: it has seen no version with that number", "11: the version numbers have run out"]
}

// Cairo has endorsed the restatement in advance, so one letter takes Oslo to version 2 and on to 4.
test "a version goes through even if it's only held in the middle of a step" {
  scenario = parser.parse("""
    artwork Heron
    museum Oslo
    museum Cairo dishonest
    record Oslo 2027-03-01 2027-03-31
    delay 2 2
    at 0 Cairo offers version 4 Cairo 2027-03-01 2027-03-31 to Cairo
    at 1 Oslo proposes Cairo 2027-03-01 2027-03-31
    at 2 Oslo proposes Oslo 2027-03-01 2027-03-31
    at 3 Cairo offers version 3 Oslo 2027-03-01 2027-03-31 to Cairo
    at 3 Cairo declines version 3
    """)
  var agreed = List<List<Version>>()
  outcome = run(scenario, 0, step => if not step.agreed.is_empty() { agreed.push(step.agreed) })
  expect agreed == [[version(2, custodian: 1), version(4, custodian: 1)]]
  expect outcome.ledger.gone_through == Set.of([version(2, custodian: 1), version(4, custodian: 1)])
}

test "choosing its last try makes no second proposal, but choosing another's version makes one" {
  outcome = play([
    "at 0 Cairo goes offline",
    to_lima,
    "at 0 Lima proposes Oslo 2027-03-01 2027-03-31",
    "at 3 Oslo proposes version 3 Lima 2027-03-01 2027-03-31",
    "at 5 Lima proposes version 3 Lima 2027-03-01 2027-03-31",
  ])
  expect outcome.ledger.skipped.is_empty()
  expect outcome.ledger.proposals.all == [
    Proposal { by: 0, first: version(2, custodian: 1), retries: [version(3, custodian: 1)] },
    Proposal { by: 1, first: version(2) },
    Proposal { by: 1, first: version(3, custodian: 1) },
  ]
}

test "a museum that chooses the version that it restated makes a proposal of it" {
  outcome = play([
    "condition Lima bars Lima",
    "at 0 Cairo goes offline",
    to_lima,
    "at 5 Oslo proposes version 3 Oslo 2027-03-01 2027-03-31",
  ])
  expect outcome.ledger.remarks.last()?.gist == :restated(1, 3)
    and outcome.ledger.skipped.is_empty()
  expect outcome.ledger.proposals.all.map(it => it.first) == [version(2, custodian: 1), version(3)]
}
