// Puts a run's outcome into words.
import unicode
import ./protocol { Decline, Node }
import ./record { Terms, Version }
import ./referee { Entry, Referee }
import ./scenario { Scenario }
import ./simulator { Outcome }

pub fn report(scenario: Scenario, outcome: Outcome) -> Text {
  names = scenario.museums
    .map(museum => museum.name + if museum.is_honest { "" } else { " (dishonest)" })
    .join(", ")
  sections = [
    "Loan of {scenario.artwork}, shared by {names}\n",
    skipped_lines(scenario, outcome),
    remarks(scenario, outcome),
    fates(scenario, outcome),
    docket(scenario, outcome.referee),
    conclusion(scenario, outcome),
  ]

  sections.filter(section => not section.is_empty()).join("\n")
}

fn skipped_lines(scenario: Scenario, outcome: Outcome) -> Text {
  var text = ""
  for skipped in outcome.skipped {
    cue = skipped.cue
    actor = scenario.name_of(cue.actor)
    text.add("{actor} couldn't carry out line {cue.line} at tick {cue.at}: {skipped.reason}.\n")
  }

  text
}

fn remarks(scenario: Scenario, outcome: Outcome) -> Text {
  var text = ""
  for remark in outcome.remarks {
    name = scenario.name_of(remark.by)
    text.add(match remark.gist {
      :declined(it) => "{name} declined {describe(scenario, it.version)} at tick {remark.at}: {why(scenario, it)}.\n"
      :restated(held, number) =>
        "{name} restated version {held} as version {number} at tick {remark.at}.\n"
    })
  }

  text
}

pub fn why(scenario: Scenario, decline: Decline) -> Text {
  if decline.broken is some(condition) { scenario.reason_for(condition) } else { "no reason given" }
}

// Tells of each proposal that didn't go through as first sent, unless a decline already does.
fn fates(scenario: Scenario, outcome: Outcome) -> Text {
  var declined = Set<Version>(), text = ""
  for remark in outcome.remarks {
    if remark.gist is :declined(decline) { declined.add(decline.version) }
  }

  for proposal in outcome.proposals {
    ending = match proposal.fate(outcome.gone_through, declined) {
      :went_through | :declined => continue
      :renumbered(number) => "went through as version {number}"
      :lost => "never went through"
    }

    name = scenario.name_of(:museum(proposal.by))
    text.add("{name}'s proposal of {describe(scenario, proposal.first)} {ending}.\n")
  }

  text
}

fn docket(scenario: Scenario, referee: Referee) -> Text {
  if referee.docket.is_empty() { return "" }
  var rows: List<List<Text>> = [["Tick", "Filed by", "Version", "Custody", "Ruling"]]
  for entry in referee.docket {
    version = entry.certificate.version
    rows.push([
      "{entry.at}",
      filer(scenario, entry.from),
      "{version.number}",
      custody(scenario, version.terms),
      ruling(scenario, entry),
    ])
  }

  unicode.format_table(rows, [:right, :left, :right])
}

fn filer(scenario: Scenario, node: Node) -> Text {
  :deputy(deputy) = node else return scenario.name_of(node)
  "{scenario.name_of(node)} for {scenario.name_of(:museum(scenario.deputies[deputy].museum))}"
}

fn ruling(scenario: Scenario, entry: Entry) -> Text {
  match entry.ruling {
    :opened => "opens the dispute"
    :upheld => "challenge upheld"
    :not_newer(standing) => "refused: not newer than version {standing}"
    :not_endorsed(party) => "refused: lacks {scenario.name_of(:museum(party))}'s endorsement"
    :not_entitled => "refused: not entitled to file"
    :too_late => "refused: too late"
  }
}

fn conclusion(scenario: Scenario, outcome: Outcome) -> Text {
  settled = outcome.referee.final_version() else return open_record(scenario, outcome)
  dispute = outcome.referee.dispute else panic("only a dispute closes a record")
  var text = "The record closed at tick {dispute.deadline}.\n"
  text.add("Final record: {describe(scenario, settled)}\n")
  for party, held in outcome.holdings {
    if held.number > settled.number {
      name = scenario.name_of(:museum(party))
      text.add("{name} holds version {held.number}, which didn't reach the referee in time.\n")
    }
  }

  text
}

fn open_record(scenario: Scenario, outcome: Outcome) -> Text {
  var text = "No dispute was opened, so the record is still open.\n"
  for party, held in outcome.holdings {
    text.add("{scenario.name_of(:museum(party))} holds {describe(scenario, held)}\n")
  }

  text
}

pub fn describe(scenario: Scenario, version: Version) -> Text {
  "version {version.number} ({custody(scenario, version.terms)})"
}

fn custody(scenario: Scenario, terms: Terms) -> Text {
  "{scenario.name_of(:museum(terms.custodian))}, {terms.from} to {terms.until}"
}
