// Runs a scenario. It hands out the seals, and then carries each event to the node that it's for.
import ./cheat { Cheat }
import ./endorsements { Certificate, Seal }
import ./ledger { Ledger }
import ./museum { Museum }
import ./network { Event, Network }
import ./obstacle { Obstacle }
import ./protocol { Letter, Node, Tick }
import ./record { Party, Version }
import ./referee { Referee }
import ./scenario { Cue, Scenario }
import ./signer { Signer }
import ./step { Step }
import ./watcher { Watcher }

pub data Outcome {
  referee: Referee,
  holdings: Map<Party, Version>,  // Each honest museum's latest version.
  ledger: Ledger,
}

type Simulation {
  network: Network,
  referee: Referee,
  museums: Map<Party, Museum> = Map(),
  cheats: Map<Party, Cheat> = Map(),
  deputies: List<Watcher> = [],
}

// Runs until nothing more can happen. The seed chooses the delays.
pub fn run<E>(scenario: Scenario, seed: Int, observe: fn(Step) fails E) -> Outcome {
  // A museum gets one seal, and an honest museum's is only ever used by its signer. So what's
  // proved of a signer holds for every endorsement in that museum's name, from version 1 on.
  claim before Seal.issue(party) { not Seal.issue(party) called } except [observe]
  claim before Cheat.new(seal, _) { scenario.museums.get(seal.party)?.is_honest == false } except [
    observe,
  ]
  claim before Signer.new(seal, conditions) {
    scenario.museums.get(seal.party) is some(member) and member.conditions == conditions
  } except [observe]

  claim never uses Seal.endorse except [Signer.endorse, Cheat.endorse, Cheat.play]

  // A run has one referee, who goes by the scenario's period and by all of its museums and
  // deputies.
  claim before Referee.new(_, _) { not Referee.new called } except [observe]
  claim if succeeds {
    result.referee.period == scenario.period
      and result.referee.roster.museums == scenario.museums.size
      and result.referee.roster.deputies.size == scenario.deputies.size
  }

  var simulation = Simulation.new(scenario, seed), ledger = Ledger.new()
  while simulation.network.next() is some(event) {
    step = simulation.handle(event)
    ledger.note(scenario, step)
    observe(step)
  }

  if simulation.referee.final_version() is some(final) { ledger.note_close(final) }
  var holdings = Map<Party, Version>()
  for party, museum in simulation.museums { holdings[party] = museum.latest() }
  Outcome { referee: simulation.referee, holdings, ledger }
}

fn Simulation.new(scenario: Scenario, seed: Int) -> Simulation {
  claim result.referee.period == scenario.period
    and result.referee.roster.museums == scenario.museums.size
    and result.referee.roster.deputies.size == scenario.deputies.size

  roster = scenario.roster()
  var simulation = Simulation {
    network: Network.new(scenario.delay, scenario.links, seed),
    referee: Referee.new(roster, scenario.period),
  }

  // Everyone endorses version 1 in person, before the clock starts.
  version = Version { number: 1, terms: scenario.first_terms }
  var first = Certificate { version, endorsements: [] }, signers = List<Signer>()
  for party, member in scenario.museums {
    seal = Seal.issue(party)
    if member.is_honest {
      var signer = Signer.new(seal, member.conditions)
      first.endorsements.push(
        signer.endorse(version)
          else panic("the parser has checked version 1 against its conditions")
      )
      signers.push(signer)
    } else {
      var cheat = Cheat.new(seal, roster)
      first.endorsements.push(cheat.endorse(version))
      simulation.cheats[party] = cheat
    }
  }

  for signer in take signers {
    party = signer.party()
    simulation.museums[party] = Museum.new(signer, roster, scenario.patience, first)
  }

  for _, edit cheat in simulation.cheats { cheat.join(first) }
  for _ in roster.deputies { simulation.deputies.push(Watcher.new(roster.museums, first)) }
  for cue in scenario.script {
    simulation.network.schedule(Event { at: cue.at, node: cue.actor, cause: :cue(cue) })
  }

  simulation
}

fn Simulation.handle(edit self, take event: Event) -> Step {
  claim @referee.period == old @referee.period and @referee.roster == old @referee.roster

  node = event.node
  held = @latest_of(node)
  alarm = @alarm_of(node)
  sent = @dispatch(event) catch obstacle { return Step { event, obstacle } }
  for letter in sent { @network.send(node, letter) }

  // An alarm that has been replaced still goes off, and its museum ignores it.
  if @alarm_of(node) is some(at) and alarm != at {
    @network.schedule(Event { at, node, cause: if node is :referee { :deadline } else { :alarm } })
  }

  var step = Step { event, sent }
  if held is some(before) and @latest_of(node) is some(after) and after != before {
    step.agreed = newly_held(before, after, step.sent)
  }

  step
}

// The versions that a museum came to hold in a step, from what it held at each end. It can only
// pass through one on the way by restating it, and then its letters tell which.
fn newly_held(before: Version, after: Version, sent: [Letter]) -> List<Version> {
  for letter in sent {
    if letter.message is :restatement(own, number) and before.number < number < after.number {
      return [Version { number, terms: own.version.terms }, after]
    }
  }

  [after]
}

fn Simulation.latest_of(self, node: Node) -> Version? {
  :museum(party) = node else return none
  (try @museums.get(party)).latest()
}

fn Simulation.alarm_of(self, node: Node) -> Tick? {
  match node {
    :museum(party) => (try @museums.get(party)).alarm()
    :deputy(_) => none
    :referee => @referee.dispute?.deadline
  }
}

// Returns the letters that the node sends. It fails if a line of the script has to be skipped.
fn Simulation.dispatch(edit self, event: Event) -> List<Letter> {
  match (event.node, event.cause) {
    (_, :cue(cue)) => @perform(cue)
    (:referee, :delivery(from, :filing(certificate))) =>
      @referee.advance_to(event.at) + @referee.hear(from, certificate)
    (:referee, :deadline) => @referee.advance_to(event.at)
    (:deputy(deputy), :delivery(from, message)) => @deputies[deputy].receive(from, message)
    (:museum(party), :delivery(_, message)) if @cheats.has(party) => @cheats[party].receive(message)
    (:museum(party), :delivery(from, message)) => @museums[party].receive(event.at, from, message)
    (:museum(party), :alarm) => @museums[party].wake(event.at)
    else => panic("no node sends or schedules this")
  }
}

fn Simulation.perform(edit self, cue: Cue) -> List<Letter> {
  match (cue.actor, cue.action) {
    (_, :go_offline) => @network.disconnect(cue.actor)
    (_, :come_online) => @network.reconnect(cue.actor)
    _ if not @network.is_online(cue.actor) => fail Obstacle.offline
    (:museum(party), :decide(decision)) => return @museums[party].decide(cue.at, decision)
    (:museum(party), :cheat(trick)) => return @cheats[party].play(trick)
    else => panic("the parser only gives a node actions that suit it")
  }

  []
}
