// Audits whole runs of made-up scenarios. The checks themselves are in src/audit/.
import ./audit/cases { Coverage, Reached, rare_cases }
import ./audit/model { check_museums }
import ./audit/ordeals { haggle, ordeal }
import ./audit/printed
import ./audit/rules { check_rules, has_rivals }
import ./audit/run { Run, play }
import ./inventor { invent }

data Audited { run: Run, reached: Reached }

// Plays a scenario that ends with a filing, and makes every check.
fn audit(text: Str, delays: Int) -> Audited {
  run = play(text, delays)
  var reached = audit_amendments(run)
  check_rules(run, edit reached)
  printed.check_docket(run, edit reached)
  printed.check_conclusion(run)
  Audited { run, reached }
}

// The part of the audit that holds whether or not the record closes.
fn audit_amendments(run: Run) -> Reached {
  var reached = Reached()
  models = check_museums(run, edit reached)
  printed.check_skips(run, models)
  printed.check_remarks(run)
  printed.check_proposals(run, models, edit reached)
  reached
}

// Audits the scenario of each seed from 0 up. The seed chooses the delays too.
fn audit_batch(size: Size, scenario_of: fn(Int) -> Text) -> Coverage {
  var coverage = Coverage()
  for seed in 0..size {
    for case in audit(scenario_of(seed), seed).reached { coverage.increment(case) }
  }

  coverage
}

test "every rule holds in a random scenario" (story: Int, delays: Int) {
  _ = audit(invent(story), delays)
}

test "every rule holds in 2,000 scenarios, in which museums and deputies often have to answer" {
  set_time_limit(120s)
  coverage = audit_batch(2000, invent)
  expect coverage[:by_museum] >= 200 and coverage[:by_deputy_alone] >= 20
}

test "every rule holds in a harsh scenario" (story: Int, delays: Int) {
  _ = audit(ordeal(story), delays)
}

test "every rule holds in 5,000 harsh scenarios, which reach each hard case often" {
  set_time_limit(120s)
  coverage = audit_batch(5000, seed => ordeal(seed))
  expect rare_cases(coverage, [:disputes], least: 50) == []
}

test "every rule holds in 300 harsh scenarios with 6 to 20 museums" {
  set_time_limit(120s)
  coverage = audit_batch(300, seed => ordeal(seed, 6, 20))
  expect coverage[:by_museum] >= 100 and coverage[:by_deputy_alone] >= 10
}

test "every rule holds in a scenario with conditions" (story: Int, delays: Int) {
  _ = audit(haggle(story, most_museums: 8), delays)
}

test "every rule holds in 4,000 scenarios with conditions, which reach each hard case often" {
  set_time_limit(120s)
  coverage = audit_batch(4000, seed => haggle(seed))
  expect rare_cases(coverage, [:amendments], least: 20) == []
}

test "every rule holds in a scenario with chosen numbers" (story: Int, delays: Int) {
  _ = audit(haggle(story, most_museums: 8, chooses_numbers: true), delays)
}

test "every rule holds in 4,000 scenarios with chosen numbers, which reach each hard case often" {
  set_time_limit(120s)
  coverage = audit_batch(4000, seed => haggle(seed, chooses_numbers: true))
  expect rare_cases(coverage, [:amendments, :chosen_numbers], least: 20) == []
}

test "every rule holds in 1,000 scenarios that often close on a version that nobody honest held" {
  set_time_limit(120s)
  var unheld = 0
  for seed in 0..1000 {
    var text = haggle(seed, chooses_numbers: true)
    text.add("\nmuseum Hoarder dishonest\nat {seed % 10} Hoarder withholds\n")
    for at in 10..60 by 5 { text.add("at {at} Hoarder files\n") }
    run = audit(text, seed).run
    if run.final is some(final) and run.holdings.all((_, held) => held.number < final.number) {
      unheld += 1
    }
  }

  expect unheld >= 100
}

type EarlyTick = Int where 0 <= it <= 12
type City = oslo | lima | cairo | kyoto
data ProposalLine { at: EarlyTick, by: City, custodian: City }
type ProposalLines = List<ProposalLine> where 1 <= it.size <= 8

test "honest museums whose proposals cross all end on one new version, with no referee" (
  proposals: ProposalLines,
  seed: Int,
) {
  var text = City.all.map(city => "museum {city.name}\n").join("")
  text.add("artwork Heron\nrecord oslo 2027-03-01 2027-03-31\ndelay 1 5\n")
  for it in proposals {
    text.add("at {it.at} {it.by.name} proposes {it.custodian.name} 2027-04-01 2027-04-30\n")
  }

  run = play(text, seed)
  expect run.final is none
  expect run.holdings[0].number > 1 and run.holdings.all((_, held) => held == run.holdings[0])
}

// Nobody runs out of patience here, so a dispute can't be what stops them.
fn patient_loan(bars: [(City, City)]) -> Text {
  var text = City.all.map(city => "museum {city.name}\n").join("")
  text.add("artwork Heron\nrecord oslo 2027-03-01 2027-03-31\ndelay 1 5\npatience 1000000000\n")
  for (by, barred) in bars {
    if barred != :oslo { text.add("condition {by.name} bars {barred.name}\n") }
  }

  text
}

test "honest museums stop by themselves, however declines, restatements and clashes meet" (
  proposals: ProposalLines,
  bars: List<(City, City)>,
  seed: Int,
) {
  var text = patient_loan(bars)
  for it in proposals {
    text.add("at {it.at} {it.by.name} proposes {it.custodian.name} 2027-04-01 2027-04-30\n")
  }

  run = play(text, seed)
  _ = audit_amendments(run)
  expect run.holdings.all((_, held) => held == run.holdings[0])

  // A lone proposal never ends the loan.
  if proposals.size == 1 { expect run.final is none }
}

type SmallNumber = Int where 1 <= it <= 8

test "honest museums that choose their numbers stop by themselves too" (
  proposals: List<(ProposalLine, SmallNumber?)>,
  bars: List<(City, City)>,
  seed: Int,
) {
  var text = patient_loan(bars)
  for (it, number) in proposals {
    chosen = number.map(n => "version {n}") else ""
    text.add(
      "at {it.at} {it.by.name} proposes {chosen} {it.custodian.name} 2027-04-01 2027-04-30\n"
    )
  }

  run = play(text, seed)
  _ = audit_amendments(run)
  expect run.holdings.all((_, held) => held == run.holdings[0])
  for party in run.honest_museums() { expect not has_rivals(run.endorsed_by(party)) }
}

// This asks nothing about tries or numbers. Each amendment has dates of its own, so a registrar can
// look for those.
test "a registrar is never left in the dark about an amendment, or misled" (
  proposals: ProposalLines,
  bars: List<(City, City)>,
  seed: Int,
) {
  var text = patient_loan(bars)
  for index, it in proposals {
    text.add("at {it.at} {it.by.name} proposes {it.custodian.name} 2027-04-01 2027-04-1{index}\n")
  }

  run = play(text, seed)
  held = run.honest_museums().flat_map(party => run.agreements(party))
  for cue in run.scenario.script {
    :decide(:propose(terms)) = cue.action else continue
    if run.report.contains(" couldn't carry out line {cue.line} ") { continue }
    dates = "{terms.from} to {terms.until})"
    is_written_off =
      run.report.contains("{dates} never went through.") or run.report.contains("{dates} at tick ")
    expect is_written_off != held.any(((_, version)) => version.terms == terms)
  }
}
