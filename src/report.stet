// Puts a run's outcome into words.
import unicode
import ./conditions { Condition }
import ./ledger { Ledger }
import ./obstacle { Obstacle }
import ./protocol { Decline, Node }
import ./record { Terms, Version }
import ./referee { Entry, Referee }
import ./scenario { Scenario }
import ./simulator { Outcome }

pub fn report(scenario: Scenario, outcome: Outcome) -> Text {
  names = scenario.museums
    .map(museum => museum.name + if museum.is_honest { "" } else { " (dishonest)" })
    .join(", ")
  sections = [
    "Loan of {scenario.artwork}, shared by {names}\n",
    skipped_lines(scenario, outcome.ledger),
    remarks(scenario, outcome.ledger),
    fates(scenario, outcome.ledger),
    docket(scenario, outcome.referee),
    conclusion(scenario, outcome),
  ]

  sections.filter(section => not section.is_empty()).join("\n")
}

fn skipped_lines(scenario: Scenario, ledger: Ledger) -> Text {
  var text = ""
  for skipped in ledger.skipped {
    cue = skipped.cue
    actor = scenario.name_of(cue.actor)
    reason = why_skipped(scenario, skipped.obstacle)
    text.add("{actor} couldn't carry out line {cue.line} at tick {cue.at}: {reason}.\n")
  }

  text
}

pub fn why_skipped(scenario: Scenario, obstacle: Obstacle) -> Text {
  match obstacle {
    :offline => "it's offline"
    :in_dispute => "the record has gone to the referee"
    :refusing => "it has stopped endorsing"
    :no_such_museum => "the custodian isn't a party to the loan"
    :out_of_numbers => "the version numbers have run out"
    :out_of_date(number) => "version {number} is out of date"
    :breach(condition) => breach(scenario, condition)
    :unknown_version => "it has seen no version with that number"
  }
}

pub fn why_declined(scenario: Scenario, decline: Decline) -> Text {
  if decline.broken is some(condition) { breach(scenario, condition) } else { "no reason given" }
}

// What a museum says of terms that break this condition.
fn breach(scenario: Scenario, broken: Condition) -> Text {
  match broken {
    :within(from, until) => "outside {from} to {until}"
    :days(most) => "over its {most}-day limit"
    :bars(party) => "it bars {scenario.name_of(:museum(party))}"
  }
}

fn remarks(scenario: Scenario, ledger: Ledger) -> Text {
  var text = ""
  for remark in ledger.remarks {
    name = scenario.name_of(remark.by)
    text.add(match remark.gist {
      :declined(decline) => {
        reason = why_declined(scenario, decline)
        "{name} declined {describe(scenario, decline.version)} at tick {remark.at}: {reason}.\n"
      }
      :restated(held, number) =>
        "{name} restated version {held} as version {number} at tick {remark.at}.\n"
    })
  }

  text
}

// Tells of each proposal that didn't go through as first sent, unless a decline already does.
fn fates(scenario: Scenario, ledger: Ledger) -> Text {
  var text = ""
  for proposal in ledger.proposals.all {
    ending = match ledger.fate_of(proposal) {
      :went_through | :declined => continue
      :renumbered(number) => "went through as version {number}"
      :lost => "never went through"
    }

    name = scenario.name_of(:museum(proposal.by))
    text.add("{name}'s proposal of {describe(scenario, proposal.first)} {ending}.\n")
  }

  text
}

fn docket(scenario: Scenario, referee: Referee) -> Text {
  if referee.docket.is_empty() { return "" }
  var rows: List<List<Text>> = [["Tick", "Filed by", "Version", "Custody", "Ruling"]]
  for entry in referee.docket {
    version = entry.certificate.version
    rows.push([
      "{entry.at}",
      filer(scenario, entry.from),
      "{version.number}",
      custody(scenario, version.terms),
      ruling(scenario, entry),
    ])
  }

  unicode.format_table(rows, [:right, :left, :right])
}

fn filer(scenario: Scenario, node: Node) -> Text {
  :deputy(deputy) = node else return scenario.name_of(node)
  "{scenario.name_of(node)} for {scenario.name_of(:museum(scenario.deputies[deputy].museum))}"
}

fn ruling(scenario: Scenario, entry: Entry) -> Text {
  match entry.ruling {
    :opened => "opens the dispute"
    :upheld => "challenge upheld"
    :not_newer(standing) => "refused: not newer than version {standing}"
    :not_endorsed(party) => "refused: lacks {scenario.name_of(:museum(party))}'s endorsement"
    :not_entitled => "refused: not entitled to file"
    :too_late => "refused: too late"
  }
}

fn conclusion(scenario: Scenario, outcome: Outcome) -> Text {
  settled = outcome.referee.final_version() else return open_record(scenario, outcome)
  dispute = outcome.referee.dispute else panic("only a dispute closes a record")
  var text = "The record closed at tick {dispute.deadline}.\n"
  text.add("Final record: {describe(scenario, settled)}\n")
  for party, held in outcome.holdings {
    if held.number > settled.number {
      name = scenario.name_of(:museum(party))
      text.add("{name} holds version {held.number}, which didn't reach the referee in time.\n")
    }
  }

  text
}

fn open_record(scenario: Scenario, outcome: Outcome) -> Text {
  var text = "No dispute was opened, so the record is still open.\n"
  for party, held in outcome.holdings {
    text.add("{scenario.name_of(:museum(party))} holds {describe(scenario, held)}\n")
  }

  text
}

pub fn describe(scenario: Scenario, version: Version) -> Text {
  "version {version.number} ({custody(scenario, version.terms)})"
}

fn custody(scenario: Scenario, terms: Terms) -> Text {
  "{scenario.name_of(:museum(terms.custodian))}, {terms.from} to {terms.until}"
}
