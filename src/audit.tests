// Checks the rules over whole runs. It works from the letters on the network, and calls none of the
// nodes' code, so that a slip there isn't repeated here.
import ./endorsements { Certificate }
import ./haggling { Turn, check_haggling }
import ./inventor { invent }
import ./ordeals { haggle, ordeal }
import ./parser
import ./protocol { Message, Node, Notice, Tick }
import ./record { Party, Version }
import ./report { report }
import ./scenario { Delay, Scenario }
import ./simulator
import ./step { Step }

type Run {
  scenario: Scenario,
  steps: List<Step>,
  final: Version?,
  holdings: Map<Party, Version>,
  report: Text,
}

// The cases that a set of runs has to reach, or it would show little. The first five are ways in
// which a newer version than the first one filed had to be defended.
type Case =
  | by_museum
  | by_deputy_alone
  | by_later_deputy_alone
  | with_no_tick_to_spare
  | despite_slow_link
  | rivals_split_honest_museums
  | gave_up_waiting
  | final_version_once_refused_as_incomplete

type Reached = Map<Case, Int>

fn play(text: Str, seed: Int) -> Run {
  scenario = parser.parse(text)
  var steps = List<Step>()
  outcome = simulator.run(scenario, seed, step => {
    steps.push(step)
    expect steps.size < 100_000  // Every run ends, and these are small.
  })

  final = outcome.referee.final_version()
  Run { scenario, steps, final, holdings: outcome.holdings, report: report(scenario, outcome) }
}

fn Run.honest_museums(self) -> List<Party> {
  var parties = List<Party>()
  for party, museum in @scenario.museums {
    if museum.is_honest { parties.push(party) }
  }

  parties
}

// The versions that a museum was seen to endorse.
fn Run.endorsed_by(self, party: Party) -> Set<Version> {
  var versions = Set.of([Version { number: 1, terms: @scenario.first_terms }])
  for step in @steps {
    for letter in step.sent {
      if step.event.node == :museum(party)
          and letter.message is :proposal(it) | :endorsement(it) | :restatement(it, _) {
        expect it.party == party
        versions.add(it.version)
      }
    }
  }

  versions
}

fn bears_endorsement(filed: Certificate, party: Party) -> Bool {
  filed.endorsements.any(it => it.party == party and it.version == filed.version)
}

fn Run.is_valid(self, filed: Certificate) -> Bool {
  for party in 0..@scenario.museums.size {
    if not bears_endorsement(filed, party) { return false }
  }

  true
}

// The valid versions that reached the referee before the deadline, and when.
fn Run.timely_filings(self) -> List<(Tick, Version)> {
  var filings = List<(Tick, Version)>()
  for step in @steps {
    :delivery(_, :filing(filed)) = step.event.cause else continue
    is_timely = filings.is_empty() or step.event.at < filings[0].0 + @scenario.period
    if is_timely and @is_valid(filed) { filings.push((step.event.at, filed.version)) }
  }

  filings
}

// The first tick from this one on in which a node reads its mail. The script's lines for a tick
// come before its mail, so the last of them decides.
fn Run.next_online(self, node: Node, from: Tick) -> Tick? {
  cues = @scenario.script
    .filter(cue => cue.actor == node and cue.action is :go_offline | :come_online)
    .sorted_by(cue => cue.at)
  for tick in [from] + cues.map(cue => max(cue.at, from)) {
    if cues.last_where(cue => cue.at <= tick)?.action != :go_offline { return tick }
  }

  none
}

fn Run.delay(self, from: Node, to: Node) -> Delay {
  @scenario.links.get((from, to)) else @scenario.delay
}

// Each time that an honest museum came to have everyone's endorsement of a newer version.
fn Run.agreements(self, party: Party) -> List<(Tick, Version)> {
  var endorsers = Map<Version, Set<Party>>()
  var agreements: List<(Tick, Version)> = [(0, Version { number: 1, terms: @scenario.first_terms })]
  for step in @steps {
    if step.event.node != :museum(party) { continue }
    var messages = step.sent.map(letter => letter.message), agreed = List<Version>()
    if step.event.cause is :delivery(_, message) { messages.insert(0, message) }
    for message in messages {
      if message is :proposal(it) | :endorsement(it) | :restatement(it, _) {
        endorsers.get_or_insert(it.version, Set()).add(it.party)
        is_newer = agreements.all(((_, held)) => held.number < it.version.number)
        if is_newer and endorsers[it.version].size == @scenario.museums.size {
          agreed.push(it.version)
          agreements.push((step.event.at, it.version))
        }
      }
    }

    expect step.agreed == agreed
  }

  agreements
}

fn Run.check_endorsements(self, final: Version, edit reached: Reached) {
  var by_anyone_honest = Set<Version>()
  for party in @honest_museums() {
    versions = @endorsed_by(party)
    expect not has_rivals(versions)
    expect versions.has(final)
    by_anyone_honest.add_all(versions)
  }

  if has_rivals(by_anyone_honest.intersection(@offers())) {
    reached.increment(:rivals_split_honest_museums)
  }
}

fn has_rivals(versions: Set<Version>) -> Bool {
  Set.of(versions.map(version => version.number)).size != versions.size
}

fn Run.offers(self) -> Set<Version> {
  Set.of(@scenario.script.filter_map(cue => if cue.action is :cheat(:offer(it, _)) {
    it
  } else {
    none
  }))
}

// The referee's last word is the close, which is said once, on the deadline.
fn Run.check_closing(self, deadline: Tick, final: Version) {
  var notices = List<(Tick, Notice)>()
  for step in @steps {
    for letter in step.sent {
      if letter.to == :museum(0) and letter.message is :notice(notice) {
        notices.push((step.event.at, notice))
      }
    }
  }

  expect notices.last() == (deadline, :closed(final.number))
  expect notices.count(notice => notice.1 is :closed(_)) == 1
}

// How many ticks are to spare, at worst, when this node's challenge for a museum reaches the
// referee. It needs the version and the referee's notice, and then to be online for one tick. Only
// its own links count. Returns none if the challenge may be too late.
fn Run.slack(self, defender: Node, museum: Node, agreed_at: Tick, opened_at: Tick) -> Size? {
  briefed_at = agreed_at + if defender == museum { 0 } else { @delay(museum, defender).most }
  told_at = opened_at + @delay(:referee, defender).most
  sent_at = try @next_online(defender, max(briefed_at, told_at))
  last_chance = opened_at + @scenario.period - 1
  Size.of(last_chance - (sent_at + @delay(defender, :referee).most))
}

fn Run.check_no_rollback(self, party: Party, final: Version, edit reached: Reached) {
  (opened_at, first) = @timely_filings()[0]
  museum = Node.museum(party)
  var defenders: List<Node> = [museum]
  for index, deputy in @scenario.deputies {
    if deputy.museum == party { defenders.push(:deputy(index)) }
  }

  agreements = @agreements(party)
  expect agreements.last()?.1 == @holdings[party]
  for (agreed_at, held) in agreements {
    slacks = defenders.map(defender => @slack(defender, museum, agreed_at, opened_at))
    first_able = slacks.find_where(slack => slack is not none) else continue
    expect final == held or final.number > held.number

    if held.number <= first.number { continue }
    reached.increment(if first_able == 0 { :by_museum } else { :by_deputy_alone })
    if first_able > 1 { reached.increment(:by_later_deputy_alone) }
    if slacks.all(slack => slack is none | some(0)) { reached.increment(:with_no_tick_to_spare) }
    if @scenario.links.any((_, delay) => delay.least >= @scenario.period) {
      reached.increment(:despite_slow_link)
    }
  }
}

// A museum isn't left waiting for a version that never comes. By the time that it's out of patience
// and online, it has gone to the referee or heard from it.
fn Run.check_giving_up(self, party: Party, edit reached: Reached) {
  own = @steps.filter(step => step.event.node == :museum(party))
  last_endorsement = own.last_where(step => {
    step.sent.any(letter => letter.message is :proposal(_) | :endorsement(_) | :restatement(_, _))
  }) else return

  due = @next_online(:museum(party), last_endorsement.event.at + @scenario.patience) else return
  if own.first_where(step => step.event.cause is :alarm and not step.sent.is_empty()) is some(it) {
    expect it.event.at == due
    reached.increment(:gave_up_waiting)
  }

  if @endorsed_by(party).all(version => version.number <= @holdings[party].number) { return }
  first_contact = own.first_where(step => {
    step.event.cause is :delivery(:referee, _) or step.sent.any(letter => letter.to is :referee)
  })

  expect first_contact is some(step) and step.event.at <= due
}

// Each letter arrives once and unaltered, within its link's delays or else as soon as its node is
// back.
fn Run.check_network(self) {
  var posted = Map<(Node, Node, Message), List<Tick>>()
  for step in @steps {
    (at, node) = (step.event.at, step.event.node)
    if step.event.cause is not :cue(_) { expect @next_online(node, at) == at }
    if step.event.cause is :delivery(from, message) {
      // Equal letters can't be told apart, so they're matched in order.
      sent_at = posted[(from, node, message)].remove(0)
      delay = @delay(from, node)
      expect sent_at + delay.least <= at <= (@next_online(node, sent_at + delay.most) else at)
    }

    for letter in step.sent {
      posted.get_or_insert((node, letter.to, letter.message), []).push(at)
    }
  }

  for (from, to, _), unread in posted {
    for sent_at in unread {
      expect @next_online(to, sent_at + @delay(from, to).most) is none
    }
  }
}

// Every endorsement in an honest museum's name that's filed is one that it was seen to make.
fn Run.check_unforged(self, party: Party) {
  genuine = @endorsed_by(party)
  for step in @steps {
    :delivery(_, :filing(filed)) = step.event.cause else continue
    expect filed.endorsements.all(it => it.party != party or genuine.has(it.version))
  }
}

fn Run.custody(self, version: Version) -> Text {
  terms = version.terms
  "{@scenario.museums[terms.custodian].name}, {terms.from} to {terms.until}"
}

fn Run.filer(self, node: Node) -> Text {
  match node {
    :museum(party) => @scenario.museums[party].name
    :deputy(index) => {
      deputy = @scenario.deputies[index]
      "{deputy.name} for {@scenario.museums[deputy.museum].name}"
    }
    :referee => panic("the referee doesn't file")
  }
}

// All that the report could truthfully say of a filing. `standing` is the number that it had to
// beat.
fn Run.true_rulings(self, filed: Certificate, standing: Int?, is_late: Bool) -> List<Text> {
  if is_late { return ["refused: too late"] }
  if @is_valid(filed) {
    to_beat = standing else return ["opens the dispute"]
    if filed.version.number > to_beat { return ["challenge upheld"] }
    return ["refused: not newer than version {to_beat}"]
  }

  var rulings = List<Text>()
  for party, museum in @scenario.museums {
    if not bears_endorsement(filed, party) {
      rulings.push("refused: lacks {museum.name}'s endorsement")
    }
  }

  rulings
}

// The report has a row for each filing that reached the referee, and each row is true.
fn Run.check_printed_docket(self, deadline: Tick, edit reached: Reached) {
  table = @report.split_text("\n\n").first_where(section => section.starts_with("Tick"))
    else panic("the report has no table of filings")
  var rows = table.lines()[1..].map(row => row.words().list().join(" ")), standing: Int? = none
  for step in @steps {
    :delivery(from, :filing(filed)) = step.event.cause else continue
    (at, version) = (step.event.at, filed.version)
    row = rows.remove(0)
    facts = "{at} {@filer(from)} {version.number} {@custody(version)}"
    expect @true_rulings(filed, standing, at >= deadline).map(it => "{facts} {it}").has(row)

    if @is_valid(filed) {
      standing = max(standing else version.number, version.number)
    } else if version == @final and at < deadline {
      reached.increment(:final_version_once_refused_as_incomplete)
    }
  }

  expect rows.is_empty()
}

fn Run.check_printed_conclusion(self, deadline: Tick, final: Version) {
  var ending = "\n\nThe record closed at tick {deadline}.\n"
  ending.add("Final record: version {final.number} ({@custody(final)})\n")
  for party, held in @holdings {
    if held.number <= final.number { continue }
    name = @scenario.museums[party].name
    ending.add("{name} holds version {held.number}, which didn't reach the referee in time.\n")
  }

  expect @report.ends_with(ending)
}

fn audit(text: Str, delays: Int, edit reached: Reached) -> Set<Turn> {
  run = play(text, delays)
  run.check_network()
  final = run.final else panic("an audited scenario ends with a filing")
  filings = run.timely_filings()
  expect final == filings.max_by(filing => filing.1.number)?.1
  run.check_endorsements(final, edit reached)
  deadline = filings[0].0 + run.scenario.period
  run.check_closing(deadline, final)
  run.check_printed_docket(deadline, edit reached)
  run.check_printed_conclusion(deadline, final)
  expect run.holdings.keys() == run.honest_museums()
  for party in run.honest_museums() {
    run.check_unforged(party)
    run.check_giving_up(party, edit reached)
    run.check_no_rollback(party, final, edit reached)
  }

  check_haggling(run.scenario, run.steps, run.final, run.report)
}

test "every rule holds in a random scenario" (story: Int, delays: Int) {
  var reached = Reached()
  _ = audit(invent(story), delays, edit reached)
}

test "every rule holds in 2,000 scenarios, in which museums and deputies often have to answer" {
  set_time_limit(120s)
  var reached = Reached()
  for seed in 0..2000 { _ = audit(invent(seed), seed, edit reached) }
  expect reached[:by_museum] >= 200 and reached[:by_deputy_alone] >= 20
}

test "every rule holds in a harsh scenario" (story: Int, delays: Int) {
  var reached = Reached()
  _ = audit(ordeal(story), delays, edit reached)
}

test "every rule holds in 5,000 harsh scenarios, which reach each hard case often" {
  set_time_limit(120s)
  var reached = Reached()
  for seed in 0..5000 { _ = audit(ordeal(seed), seed, edit reached) }
  expect Case.all.filter(case => (reached.get(case) else 0) < 50) == []
}

test "every rule holds in 300 harsh scenarios with 6 to 20 museums" {
  set_time_limit(120s)
  var reached = Reached()
  for seed in 0..300 { _ = audit(ordeal(seed, 6, 20), seed, edit reached) }
  expect reached[:by_museum] >= 100 and reached[:by_deputy_alone] >= 10
}

test "every rule holds in a scenario with conditions" (story: Int, delays: Int) {
  var reached = Reached()
  _ = audit(haggle(story, most_museums: 8), delays, edit reached)
}

test "every rule holds in 4,000 scenarios with conditions, which reach each hard turn often" {
  set_time_limit(120s)
  var reached = Reached(), turns = Map<Turn, Int>()
  for seed in 0..4000 {
    for turn in audit(haggle(seed), seed, edit reached) { turns.increment(turn) }
  }

  expect Turn.all.filter(turn => not turn.is_a_choice() and (turns.get(turn) else 0) < 20) == []
}

test "every rule holds in a scenario with chosen numbers" (story: Int, delays: Int) {
  var reached = Reached()
  _ = audit(haggle(story, most_museums: 8, chooses_numbers: true), delays, edit reached)
}

test "every rule holds in 4,000 scenarios with chosen numbers, which reach each hard turn often" {
  set_time_limit(120s)
  var reached = Reached(), turns = Map<Turn, Int>()
  for seed in 0..4000 {
    text = haggle(seed, chooses_numbers: true)
    for turn in audit(text, seed, edit reached) { turns.increment(turn) }
  }

  expect Turn.all.filter(turn => (turns.get(turn) else 0) < 20) == []
}

test "every rule holds in 1,000 scenarios that often close on a version that nobody honest held" {
  set_time_limit(120s)
  var reached = Reached(), unheld = 0
  for seed in 0..1000 {
    var text = haggle(seed, chooses_numbers: true)
    text.add("\nmuseum Hoarder dishonest\nat {seed % 10} Hoarder withholds\n")
    for at in 10..60 by 5 { text.add("at {at} Hoarder files\n") }
    _ = audit(text, seed, edit reached)
    run = play(text, seed)
    if run.final is some(final) and run.holdings.all((_, held) => held.number < final.number) {
      unheld += 1
    }
  }

  expect unheld >= 100
}

type EarlyTick = Int where 0 <= it <= 12
type City = oslo | lima | cairo | kyoto
data Proposal { at: EarlyTick, by: City, custodian: City }
type Proposals = List<Proposal> where 1 <= it.size <= 8

test "honest museums whose proposals cross all end on one new version, with no referee" (
  proposals: Proposals,
  seed: Int,
) {
  var text = City.all.map(city => "museum {city.name}\n").join("")
  text.add("artwork Heron\nrecord oslo 2027-03-01 2027-03-31\ndelay 1 5\n")
  for it in proposals {
    text.add("at {it.at} {it.by.name} proposes {it.custodian.name} 2027-04-01 2027-04-30\n")
  }

  run = play(text, seed)
  expect run.final is none
  expect run.holdings[0].number > 1 and run.holdings.all((_, held) => held == run.holdings[0])
}

// Nobody runs out of patience here, so a dispute can't be what stops them.
fn patient_loan(bars: [(City, City)]) -> Text {
  var text = City.all.map(city => "museum {city.name}\n").join("")
  text.add("artwork Heron\nrecord oslo 2027-03-01 2027-03-31\ndelay 1 5\npatience 1000000000\n")
  for (by, barred) in bars {
    if barred != :oslo { text.add("condition {by.name} bars {barred.name}\n") }
  }

  text
}

test "honest museums stop by themselves, however declines, restatements and clashes meet" (
  proposals: Proposals,
  bars: List<(City, City)>,
  seed: Int,
) {
  var text = patient_loan(bars)
  for it in proposals {
    text.add("at {it.at} {it.by.name} proposes {it.custodian.name} 2027-04-01 2027-04-30\n")
  }

  run = play(text, seed)
  _ = check_haggling(run.scenario, run.steps, run.final, run.report)
  expect run.holdings.all((_, held) => held == run.holdings[0])

  // A lone proposal never ends the loan.
  if proposals.size == 1 { expect run.final is none }
}

type SmallNumber = Int where 1 <= it <= 8

test "honest museums that choose their numbers stop by themselves too" (
  proposals: List<(Proposal, SmallNumber?)>,
  bars: List<(City, City)>,
  seed: Int,
) {
  var text = patient_loan(bars)
  for (it, number) in proposals {
    chosen = number.map(n => "version {n}") else ""
    text.add(
      "at {it.at} {it.by.name} proposes {chosen} {it.custodian.name} 2027-04-01 2027-04-30\n"
    )
  }

  run = play(text, seed)
  _ = check_haggling(run.scenario, run.steps, run.final, run.report)
  expect run.holdings.all((_, held) => held == run.holdings[0])
  for party in run.honest_museums() { expect not has_rivals(run.endorsed_by(party)) }
}

// This asks nothing about tries or numbers. Each amendment has dates of its own, so a registrar can
// look for those.
test "a registrar is never left in the dark about an amendment, or misled" (
  proposals: Proposals,
  bars: List<(City, City)>,
  seed: Int,
) {
  var text = patient_loan(bars)
  for index, it in proposals {
    text.add("at {it.at} {it.by.name} proposes {it.custodian.name} 2027-04-01 2027-04-1{index}\n")
  }

  run = play(text, seed)
  held = run.honest_museums().flat_map(party => run.agreements(party))
  for cue in run.scenario.script {
    :decide(:propose(terms)) = cue.action else continue
    if run.report.contains(" couldn't carry out line {cue.line} ") { continue }
    dates = "{terms.from} to {terms.until})"
    is_written_off =
      run.report.contains("{dates} never went through.") or run.report.contains("{dates} at tick ")
    expect is_written_off != held.any(((_, version)) => version.terms == terms)
  }
}
