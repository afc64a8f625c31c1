// Checks the rules over whole runs. It works from the letters on the network, and calls none of the
// nodes' code, so that a slip there isn't repeated here.
import ./endorsements { Certificate }
import ./inventor { invent }
import ./parser
import ./protocol { Node, Notice, Tick }
import ./record { Party, Version }
import ./scenario { Scenario }
import ./simulator { Step }

type Run { scenario: Scenario, steps: List<Step>, final: Version?, holdings: List<Version> }

fn play(text: Str, seed: Int) -> Run {
  scenario = parser.parse(text)
  var steps = List<Step>()
  outcome = simulator.run(scenario, seed, step => steps.push(step))
  Run {
    scenario,
    steps,
    final: outcome.referee.final_version(),
    holdings: outcome.holdings.values(),
  }
}

fn Run.honest_museums(self) -> List<Party> {
  var parties = List<Party>()
  for party, museum in @scenario.museums {
    if museum.is_honest { parties.push(party) }
  }

  parties
}

// The versions that a museum was seen to endorse.
fn Run.endorsed_by(self, party: Party) -> Set<Version> {
  var versions = Set.of([Version { number: 1, terms: @scenario.first_terms }])
  for step in @steps {
    for letter in step.sent {
      if step.event.node == :museum(party) and letter.message is :proposal(it) | :endorsement(it) {
        expect it.party == party
        versions.add(it.version)
      }
    }
  }

  versions
}

fn Run.is_valid(self, filed: Certificate) -> Bool {
  for party in 0..@scenario.museums.size {
    if not filed.endorsements.any(it => it.party == party and it.version == filed.version) {
      return false
    }
  }

  true
}

// The valid versions that reached the referee before the deadline, and when.
fn Run.timely_filings(self) -> List<(Tick, Version)> {
  var filings = List<(Tick, Version)>()
  for step in @steps {
    :delivery(_, :filing(filed)) = step.event.cause else continue
    is_timely = filings.is_empty() or step.event.at < filings[0].0 + @scenario.period
    if is_timely and @is_valid(filed) { filings.push((step.event.at, filed.version)) }
  }

  filings
}

fn Run.stays_online(self, node: Node, from: Tick, until: Tick) -> Bool {
  cues =
    @scenario.script.filter(cue => cue.actor == node and cue.action is :go_offline | :come_online)
  cues.last_where(cue => cue.at <= from)?.action != :go_offline
    and not cues.any(cue => from < cue.at <= until and cue.action is :go_offline)
}

fn Run.check_endorsements(self, final: Version) {
  for party in @honest_museums() {
    versions = @endorsed_by(party)
    expect Set.of(versions.map(version => version.number)).size == versions.size
    expect versions.has(final)
  }
}

// The referee's last word is the close, which is said once, on the deadline.
fn Run.check_closing(self, deadline: Tick, final: Version) {
  var notices = List<(Tick, Notice)>()
  for step in @steps {
    for letter in step.sent {
      if letter.to == :museum(0) and letter.message is :notice(notice) {
        notices.push((step.event.at, notice))
      }
    }
  }

  expect notices.last() == (deadline, :closed(final.number))
  expect notices.count(notice => notice.1 is :closed(_)) == 1
}

// How often a newer version than the first one filed had to be defended, and by whom.
data Defenses { by_museum: Int = 0, by_deputy_alone: Int = 0 }

// A notice or a briefing has to arrive, and then a challenge, so that's two delays.
fn Run.check_no_rollback(self, final: Version, edit defenses: Defenses) {
  (opened_at, first) = @timely_filings()[0]
  deadline = opened_at + @scenario.period
  slowest = max(@scenario.delay.most, @scenario.links.values().map(it => it.most).max() else 0)
  for step in @steps {
    held = step.agreed else continue
    since = max(step.event.at, opened_at)
    if since + 2 * slowest >= deadline { continue }

    is_present = @stays_online(step.event.node, since, deadline)
    var has_deputy = false
    for index, deputy in @scenario.deputies {
      if step.event.node == :museum(deputy.museum)
          and @stays_online(:deputy(index), since, deadline) {
        has_deputy = true
      }
    }

    if not is_present and not has_deputy { continue }
    expect final == held or final.number > held.number
    if held.number > first.number {
      if is_present { defenses.by_museum += 1 } else { defenses.by_deputy_alone += 1 }
    }
  }
}

fn audit(story: Int, delays: Int, edit defenses: Defenses) {
  run = play(invent(story), delays)
  final = run.final else panic("an invented scenario ends with a filing")
  filings = run.timely_filings()
  expect final == filings.max_by(filing => filing.1.number)?.1
  run.check_endorsements(final)
  run.check_closing(filings[0].0 + run.scenario.period, final)
  run.check_no_rollback(final, edit defenses)
}

test "every rule holds in a random scenario" (story: Int, delays: Int) {
  var defenses = Defenses {}
  audit(story, delays, edit defenses)
}

test "every rule holds in 2,000 scenarios, in which museums and deputies often have to answer" {
  set_time_limit(120s)
  var defenses = Defenses {}
  for seed in 0..2000 { audit(seed, seed, edit defenses) }
  expect defenses.by_museum >= 200 and defenses.by_deputy_alone >= 20
}

type EarlyTick = Int where 0 <= it <= 12
type City = oslo | lima | cairo | kyoto
data Proposal { at: EarlyTick, by: City, custodian: City }
type Proposals = List<Proposal> where 1 <= it.size <= 8

test "honest museums whose proposals cross all end on one new version, with no referee" (
  proposals: Proposals,
  seed: Int,
) {
  var text = City.all.map(city => "museum {city.name}\n").join("")
  text.add("artwork Heron\nrecord oslo 2027-03-01 2027-03-31\ndelay 1 5\n")
  for it in proposals {
    text.add("at {it.at} {it.by.name} proposes {it.custodian.name} 2027-04-01 2027-04-30\n")
  }

  run = play(text, seed)
  expect run.final is none
  expect run.holdings[0].number > 1 and run.holdings.all(held => held == run.holdings[0])
}
