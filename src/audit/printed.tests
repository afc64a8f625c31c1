// Checks each section of the printed report, against the run's letters and the plain model.
import ../endorsements { Certificate }
import ../protocol { Node }
import ../scenario { Scenario }
import ./cases { Reached }
import ./model { Model, Word, words_to }
import ./run { Run, bears_endorsement }
import ./wording { custody, naming, reason_for }

// A line that chose a number is reported just if it was skipped, once and with the right reason.
pub fn check_skips(run: Run, models: [Model]) {
  for model in models {
    name = run.scenario.museums[model.party].name
    for (cue, reason) in model.skips {
      opening = "{name} couldn't carry out line {cue.line} at tick {cue.at}: "
      printed = run.report.lines().filter_map(line => line.strip_prefix(opening))
      expect printed.join("\n") == if reason is some(it) { "{it}." } else { "" }
    }
  }
}

fn remark_line(scenario: Scenario, name: Str, tick: Int, word: Word) -> Text? {
  if word is :restates(version, held) {
    return "{name} restated version {held} as version {version.number} at tick {tick}.\n"
  }

  :declines(decline) = word else return none
  reason = reason_for(scenario, decline.broken)
  "{name} declined {naming(scenario, decline.version)} at tick {tick}: {reason}.\n"
}

// Each decline and restatement is listed once, in the order sent.
pub fn check_remarks(run: Run) {
  Run { scenario, steps, report, .. } = run
  var section = ""
  for step in steps {
    :museum(party) = step.event.node else continue
    for word in words_to(step, (party + 1) % scenario.museums.size) {
      section.add(remark_line(scenario, scenario.museums[party].name, step.event.at, word) else "")
    }
  }

  printed =
    report.split_text("\n\n").filter(it => it.contains(" declined ") or it.contains(" restated "))
  expect printed.map(it => "{it}\n") == [section].filter(it => not it.is_empty())
}

// Each proposal went through under its first number, or the report says what became of it. The
// report says nothing else about proposals.
pub fn check_proposals(run: Run, models: [Model], edit reached: Reached) {
  Run { scenario, final, report, .. } = run
  held = models.flat_map(model => model.ever_held)
  var section = ""
  for it in models.flat_map(model => model.proposals).sorted_by(it => (it.cue.at, it.cue.line)) {
    first = it.tries[0]
    passed = it.tries.filter(version => held.has(version) or version == final)
    declined = it.tries.filter(version => report.contains(" declined {naming(scenario, version)} "))
    opening = "{scenario.name_of(it.cue.actor)}'s proposal of {naming(scenario, first)}"
    if not passed.has(first) {
      if passed.map(version => version.number).min() is some(lowest) {
        section.add("{opening} went through as version {lowest}.\n")
        reached.add(:renumbered_a_proposal)
      } else if declined.is_empty() {
        section.add("{opening} never went through.\n")
        reached.add(:lost_a_proposal)
      }
    }

    if not declined.is_empty() and not declined.has(first) {
      reached.add(:had_a_later_try_declined)
    }

    if not declined.is_empty() and not passed.is_empty() {
      reached.add(:had_a_declined_proposal_go_through)
    }
  }

  printed = report.split_text("\n\n").filter(it => it.contains("'s proposal of "))
  expect printed.map(it => "{it}\n") == [section].filter(it => not it.is_empty())
}

fn filer(run: Run, node: Node) -> Text {
  match node {
    :museum(party) => run.scenario.museums[party].name
    :deputy(index) => {
      deputy = run.scenario.deputies[index]
      "{deputy.name} for {run.scenario.museums[deputy.museum].name}"
    }
    :referee => panic("the referee doesn't file")
  }
}

// All that the report could truthfully say of a filing. `standing` is the number that it had to
// beat.
fn true_rulings(run: Run, filed: Certificate, standing: Int?, is_late: Bool) -> List<Text> {
  if is_late { return ["refused: too late"] }
  if run.is_valid(filed) {
    to_beat = standing else return ["opens the dispute"]
    if filed.version.number > to_beat { return ["challenge upheld"] }
    return ["refused: not newer than version {to_beat}"]
  }

  var rulings = List<Text>()
  for party, museum in run.scenario.museums {
    if not bears_endorsement(filed, party) {
      rulings.push("refused: lacks {museum.name}'s endorsement")
    }
  }

  rulings
}

// The report has a row for each filing that reached the referee, and each row is true.
pub fn check_docket(run: Run, edit reached: Reached) {
  (deadline, final) = run.closing()
  table = run.report.split_text("\n\n").first_where(section => section.starts_with("Tick"))
    else panic("the report has no table of filings")
  var rows = table.lines()[1..].map(row => row.words().list().join(" ")), standing: Int? = none
  for step in run.steps {
    :delivery(from, :filing(filed)) = step.event.cause else continue
    (at, version) = (step.event.at, filed.version)
    row = rows.remove(0)
    facts = "{at} {filer(run, from)} {version.number} {custody(run.scenario, version.terms)}"
    expect true_rulings(run, filed, standing, at >= deadline).map(it => "{facts} {it}").has(row)

    if run.is_valid(filed) {
      standing = max(standing else version.number, version.number)
    } else if version == final and at < deadline {
      reached.add(:final_version_once_refused_as_incomplete)
    }
  }

  expect rows.is_empty()
}

pub fn check_conclusion(run: Run) {
  (deadline, final) = run.closing()
  var ending = "\n\nThe record closed at tick {deadline}.\n"
  ending.add("Final record: {naming(run.scenario, final)}\n")
  for party, held in run.holdings {
    if held.number <= final.number { continue }
    name = run.scenario.museums[party].name
    ending.add("{name} holds version {held.number}, which didn't reach the referee in time.\n")
  }

  expect run.report.ends_with(ending)
}
