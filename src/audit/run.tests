// Plays a scenario for the audit, and works out what happened from the letters on the network. It
// calls none of the nodes' code, so that a slip there isn't repeated here.
import ../endorsements { Certificate }
import ../parser
import ../protocol { Node, Tick }
import ../record { Party, Version }
import ../report { report }
import ../scenario { Delay, Scenario }
import ../simulator
import ../step { Step }

pub data Run {
  scenario: Scenario,
  steps: List<Step>,
  final: Version?,
  holdings: Map<Party, Version>,
  report: Text,
}

pub fn play(text: Str, seed: Int) -> Run {
  scenario = parser.parse(text)
  var steps = List<Step>()
  outcome = simulator.run(scenario, seed, step => {
    steps.push(step)
    expect steps.size < 100_000  // Every run ends, and these are small.
  })

  final = outcome.referee.final_version()
  Run { scenario, steps, final, holdings: outcome.holdings, report: report(scenario, outcome) }
}

pub fn Run.honest_museums(self) -> List<Party> {
  var parties = List<Party>()
  for party, museum in @scenario.museums {
    if museum.is_honest { parties.push(party) }
  }

  parties
}

// The versions that a museum was seen to endorse.
pub fn Run.endorsed_by(self, party: Party) -> Set<Version> {
  var versions = Set.of([Version { number: 1, terms: @scenario.first_terms }])
  for step in @steps {
    for letter in step.sent {
      if step.event.node == :museum(party)
          and letter.message is :proposal(it) | :endorsement(it) | :restatement(it, _) {
        expect it.party == party
        versions.add(it.version)
      }
    }
  }

  versions
}

pub fn bears_endorsement(filed: Certificate, party: Party) -> Bool {
  filed.endorsements.any(it => it.party == party and it.version == filed.version)
}

pub fn Run.is_valid(self, filed: Certificate) -> Bool {
  for party in 0..@scenario.museums.size {
    if not bears_endorsement(filed, party) { return false }
  }

  true
}

// The valid versions that reached the referee before the deadline, and when.
pub fn Run.timely_filings(self) -> List<(Tick, Version)> {
  var filings = List<(Tick, Version)>()
  for step in @steps {
    :delivery(_, :filing(filed)) = step.event.cause else continue
    is_timely = filings.is_empty() or step.event.at < filings[0].0 + @scenario.period
    if is_timely and @is_valid(filed) { filings.push((step.event.at, filed.version)) }
  }

  filings
}

// The first tick from this one on in which a node reads its mail. The script's lines for a tick
// come before its mail, so the last of them decides.
pub fn Run.next_online(self, node: Node, from: Tick) -> Tick? {
  cues = @scenario.script
    .filter(cue => cue.actor == node and cue.action is :go_offline | :come_online)
    .sorted_by(cue => cue.at)
  for tick in [from] + cues.map(cue => max(cue.at, from)) {
    if cues.last_where(cue => cue.at <= tick)?.action != :go_offline { return tick }
  }

  none
}

pub fn Run.delay(self, from: Node, to: Node) -> Delay {
  @scenario.links.get((from, to)) else @scenario.delay
}

// Each time that an honest museum came to have everyone's endorsement of a newer version.
pub fn Run.agreements(self, party: Party) -> List<(Tick, Version)> {
  var endorsers = Map<Version, Set<Party>>()
  var agreements: List<(Tick, Version)> = [(0, Version { number: 1, terms: @scenario.first_terms })]
  for step in @steps {
    if step.event.node != :museum(party) { continue }
    var messages = step.sent.map(letter => letter.message), agreed = List<Version>()
    if step.event.cause is :delivery(_, message) { messages.insert(0, message) }
    for message in messages {
      if message is :proposal(it) | :endorsement(it) | :restatement(it, _) {
        endorsers.get_or_insert(it.version, Set()).add(it.party)
        is_newer = agreements.all(((_, held)) => held.number < it.version.number)
        if is_newer and endorsers[it.version].size == @scenario.museums.size {
          agreed.push(it.version)
          agreements.push((step.event.at, it.version))
        }
      }
    }

    expect step.agreed == agreed
  }

  agreements
}

// The referee's deadline, and the version that it closed on.
pub fn Run.closing(self) -> (Tick, Version) {
  final = @final else panic("an audited scenario ends with a filing")
  (@timely_filings()[0].0 + @scenario.period, final)
}
