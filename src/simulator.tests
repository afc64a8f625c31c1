import ./parser
import ./referee { Ruling }
import ./samples { version }

// Oslo is museum 0, Lima is 1 and Cairo is 2. Every message takes two ticks.
fn play(script: [Str], cairo: Str = "museum Cairo") -> Outcome {
  opening = """
    artwork Heron
    museum Oslo
    museum Lima
    {cairo}
    record Oslo 2027-03-01 2027-03-31
    delay 2 2
    period 10
    patience 10

    """

  run(parser.parse(opening + script.join("\n")), 0, _ => {})
}

fn Outcome.docket(self) -> List<(Tick, Node, Int, Ruling)> {
  @referee.docket.map(it => (it.at, it.from, Int(it.certificate.version.number), it.ruling))
}

const to_lima: Str = "at 0 Oslo proposes Lima 2027-03-01 2027-03-31"

test "while the museums cooperate, the referee sees nothing" {
  outcome = play([to_lima, "at 9 Lima proposes Cairo 2027-03-01 2027-03-31"])
  expect outcome.holdings.values() == List.filled(3, version(3, custodian: 2))
  expect outcome.docket().is_empty() and outcome.referee.final_version() is none
}

test "when all three propose at once, they settle on the first one's terms" {
  outcome = play([
    "at 0 Cairo proposes Cairo 2027-03-01 2027-03-31",
    "at 0 Lima proposes Oslo 2027-03-01 2027-03-31",
    to_lima,
  ])
  expect outcome.holdings.values() == List.filled(3, version(4, custodian: 1))
  expect outcome.docket().is_empty()
}

test "when a museum vanishes or refuses, the others close on the last agreed version" {
  outcome = play([
    to_lima,
    each("at 9 Cairo goes offline", "at 9 Cairo refuses"),
    "at 10 Lima proposes Cairo 2027-03-01 2027-03-31",
  ])
  expect outcome.docket() == [(22, :museum(1), 2, :opened), (24, :museum(0), 2, :not_newer(2))]
  expect outcome.referee.final_version() == version(2, custodian: 1)
}

test "a version that's completed during the dispute wins" {
  outcome = play([to_lima, "at 3 Oslo files"])
  expect outcome.docket() == [
    (5, :museum(0), 1, :opened),
    (6, :museum(0), 2, :upheld),
    // The others heard of version 1 a tick before they heard of the challenge.
    (9, :museum(1), 2, :not_newer(2)),
    (9, :museum(2), 2, :not_newer(2)),
  ]
  expect outcome.referee.final_version() == version(2, custodian: 1)
}

test "a museum that slept through its alarm reads its mail before it files" {
  outcome = play([to_lima, "at 1 Oslo goes offline", "at 50 Oslo comes online"])
  expect outcome.holdings[0] == version(2, custodian: 1) and outcome.docket().is_empty()
}

test "what can't be done is reported" {
  outcome = play([
    "at 0 Lima goes offline",
    "at 0 Lima files",
    "at 0 Oslo files",
    "at 0 Oslo proposes Lima 2027-03-01 2027-03-31",
  ])
  expect outcome.skipped.map(skipped => "{skipped.cue.line}: {skipped.reason}")
    == ["10: it's offline", "12: the record has gone to the referee"]
}
