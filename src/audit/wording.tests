// The audit's own words for what the report says. They're kept apart from src/report.stet, so that
// one slip can't change both.
import ../conditions { Condition }
import ../record { Terms, Version }
import ../scenario { Scenario }

pub fn custody(scenario: Scenario, terms: Terms) -> Text {
  "{scenario.museums[terms.custodian].name}, {terms.from} to {terms.until}"
}

pub fn naming(scenario: Scenario, version: Version) -> Text {
  "version {version.number} ({custody(scenario, version.terms)})"
}

pub fn reason_for(scenario: Scenario, broken: Condition?) -> Text {
  match broken {
    some(:within(from, until)) => "outside {from} to {until}"
    some(:days(most)) => "over its {most}-day limit"
    some(:bars(party)) => "it bars {scenario.museums[party].name}"
    none => "no reason given"
  }
}
