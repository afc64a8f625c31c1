// Runs a scenario. It hands out the seals, and then carries each event to the node that it's for.
import ./cheat { Cheat }
import ./endorsements { Certificate, Seal }
import ./museum { Museum }
import ./network { Event, Network }
import ./obstacle { Obstacle }
import ./proposals { Proposal, Proposals }
import ./protocol { Decline, Letter, Message, Node, Tick }
import ./record { Number, Party, Version }
import ./referee { Referee }
import ./scenario { Cue, Scenario }
import ./signer { Signer }
import ./watcher { Watcher }

// An event, and what its node did about it.
pub data Step {
  event: Event,
  sent: List<Letter>,
  agreed: Version?,     // The version that this step completed, at an honest museum.
  obstacle: Obstacle?,  // Why the event was skipped, if it was a line of the script.
}

// A line of the script that couldn't be carried out.
pub data Skipped { cue: Cue, obstacle: Obstacle }

// Something that a museum told all the others, and that the report lists.
pub data Remark { at: Tick, by: Node, gist: Gist }
pub type Gist = declined(Decline) | restated(held: Number, number: Number)

pub data Outcome {
  referee: Referee,
  holdings: Map<Party, Version>,  // Each honest museum's latest version.
  skipped: List<Skipped>,
  remarks: List<Remark>,
  proposals: List<Proposal>,   // The honest museums', in the order first sent.
  gone_through: Set<Version>,  // All that an honest museum came to hold, and the final version.
}

type Simulation {
  network: Network,
  referee: Referee,
  museums: Map<Party, Museum> = Map(),
  cheats: Map<Party, Cheat> = Map(),
  deputies: List<Watcher> = [],
  skipped: List<Skipped> = [],
  remarks: List<Remark> = [],
  proposals: Proposals = Proposals.new(),
  ever_held: Set<Version> = Set(),  // By any honest museum.
}

// Runs until nothing more can happen. The seed chooses the delays.
pub fn run<E>(scenario: Scenario, seed: Int, observe: fn(Step) fails E) -> Outcome {
  // A museum gets one seal, and an honest museum's is only ever used by its signer. So what's
  // proved of a signer holds for every endorsement in that museum's name, from version 1 on.
  claim before Seal.issue(party) { not Seal.issue(party) called } except [observe]
  claim before Cheat.new(seal, _) { scenario.museums.get(seal.party)?.is_honest == false } except [
    observe,
  ]
  claim before Signer.new(seal, conditions) {
    scenario.museums.get(seal.party) is some(member) and member.conditions == conditions
  } except [observe]

  claim never uses Seal.endorse except [Signer.endorse, Cheat.endorse, Cheat.play]

  // A run has one referee, who goes by the scenario's period and by all of its museums and
  // deputies.
  claim before Referee.new(_, _) { not Referee.new called } except [observe]
  claim if succeeds {
    result.referee.period == scenario.period
      and result.referee.roster.museums == scenario.museums.size
      and result.referee.roster.deputies.size == scenario.deputies.size
  }

  var simulation = Simulation.new(scenario, seed)
  while simulation.network.next() is some(event) { observe(simulation.handle(event)) }

  var holdings = Map<Party, Version>(), gone_through = take simulation.ever_held
  for party, museum in simulation.museums { holdings[party] = museum.latest() }
  if simulation.referee.final_version() is some(settled) { gone_through.add(settled) }
  Outcome {
    referee: simulation.referee,
    holdings,
    skipped: simulation.skipped,
    remarks: simulation.remarks,
    proposals: simulation.proposals.all,
    gone_through,
  }
}

fn Simulation.new(scenario: Scenario, seed: Int) -> Simulation {
  claim result.referee.period == scenario.period
    and result.referee.roster.museums == scenario.museums.size
    and result.referee.roster.deputies.size == scenario.deputies.size

  roster = scenario.roster()
  var simulation = Simulation {
    network: Network.new(scenario.delay, scenario.links, seed),
    referee: Referee.new(roster, scenario.period),
  }

  // Everyone endorses version 1 in person, before the clock starts.
  version = Version { number: 1, terms: scenario.first_terms }
  var first = Certificate { version, endorsements: [] }, signers = List<Signer>()
  for party, member in scenario.museums {
    seal = Seal.issue(party)
    if member.is_honest {
      var signer = Signer.new(seal, member.conditions)
      first.endorsements.push(
        signer.endorse(version)
          else panic("the parser has checked version 1 against its conditions")
      )
      signers.push(signer)
    } else {
      var cheat = Cheat.new(seal, roster)
      first.endorsements.push(cheat.endorse(version))
      simulation.cheats[party] = cheat
    }
  }

  for signer in take signers {
    party = signer.party()
    simulation.museums[party] = Museum.new(signer, roster, scenario.patience, first)
  }

  for _, edit cheat in simulation.cheats { cheat.join(first) }
  for _ in roster.deputies { simulation.deputies.push(Watcher.new(roster.museums, first)) }
  for cue in scenario.script {
    simulation.network.schedule(Event { at: cue.at, node: cue.actor, cause: :cue(cue) })
  }

  simulation
}

fn Simulation.handle(edit self, take event: Event) -> Step {
  claim @referee.period == old @referee.period and @referee.roster == old @referee.roster

  node = event.node
  held = @latest_of(node)
  alarm = @alarm_of(node)
  sent = @dispatch(event) catch obstacle {
    if event.cause is :cue(cue) { @skipped.push(Skipped { cue, obstacle }) }
    return Step { event, sent: [], agreed: none, obstacle }
  }

  for letter in sent {
    @network.send(node, letter)
    if is_first_copy(node, letter) { @note(event, letter.message) }
  }

  // An alarm that has been replaced still goes off, and its museum ignores it.
  if @alarm_of(node) is some(at) and alarm != at {
    @network.schedule(Event { at, node, cause: if node is :referee { :deadline } else { :alarm } })
  }

  latest = @latest_of(node)
  agreed = if latest != held { latest } else { none }
  if agreed is some(version) { @ever_held.add(version) }
  Step { event, sent, agreed, obstacle: none }
}

// What a museum tells all the others is only noted once.
fn is_first_copy(sender: Node, letter: Letter) -> Bool {
  letter.to == :museum(if sender == :museum(0) { 1 } else { 0 })
}

// Keeps what the report needs of a message that was sent in answer to this event.
fn Simulation.note(edit self, event: Event, message: Message) {
  Event { at, node: by, .. } = event
  match message {
    :decline(decline) => @remarks.push(Remark { at, by, gist: :declined(decline) })
    :restatement(own, held) => {
      @remarks.push(Remark { at, by, gist: :restated(held, own.version.number) })

      // One letter can complete a version and then its restatement, so no step ends on the first.
      @ever_held.add(Version { number: held, terms: own.version.terms })
    }
    :proposal(own) if @cheats.has(own.party) => {}
    :proposal(own) if event.cause is :cue(_) => @proposals.add(own.party, own.version)
    :proposal(own) => @proposals.retry(own.party, own.version)
    :endorsement(_) | :briefing(_) | :filing(_) | :notice(_) => {}
  }
}

fn Simulation.latest_of(self, node: Node) -> Version? {
  :museum(party) = node else return none
  (try @museums.get(party)).latest()
}

fn Simulation.alarm_of(self, node: Node) -> Tick? {
  match node {
    :museum(party) => (try @museums.get(party)).alarm()
    :deputy(_) => none
    :referee => @referee.dispute?.deadline
  }
}

// Returns the letters that the node sends. It fails if a line of the script has to be skipped.
fn Simulation.dispatch(edit self, event: Event) -> List<Letter> {
  match (event.node, event.cause) {
    (_, :cue(cue)) => @perform(cue)
    (:referee, :delivery(from, :filing(certificate))) =>
      @referee.advance_to(event.at) + @referee.hear(from, certificate)
    (:referee, :deadline) => @referee.advance_to(event.at)
    (:deputy(deputy), :delivery(from, message)) => @deputies[deputy].receive(from, message)
    (:museum(party), :delivery(_, message)) if @cheats.has(party) => @cheats[party].receive(message)
    (:museum(party), :delivery(from, message)) => @museums[party].receive(event.at, from, message)
    (:museum(party), :alarm) => @museums[party].wake(event.at)
    else => panic("no node sends or schedules this")
  }
}

fn Simulation.perform(edit self, cue: Cue) -> List<Letter> {
  match (cue.actor, cue.action) {
    (_, :go_offline) => @network.disconnect(cue.actor)
    (_, :come_online) => @network.reconnect(cue.actor)
    _ if not @network.is_online(cue.actor) => fail Obstacle.offline
    (:museum(party), :decide(decision)) => return @museums[party].decide(cue.at, decision)
    (:museum(party), :cheat(trick)) => return @cheats[party].play(trick)
    else => panic("the parser only gives a node actions that suit it")
  }

  []
}
