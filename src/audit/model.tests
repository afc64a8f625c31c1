// A slow, plain model of how an honest museum numbers, endorses, declines, restates and tries
// again. Each museum's mail is replayed through it, and it calls none of the nodes' code.
import ../conditions { Condition }
import ../protocol { Decline, Message }
import ../record { Party, Terms, Version }
import ../scenario { Cue, Scenario }
import ../step { Step }
import ./cases { Reached }
import ./run { Run }
import ./wording { reason_for }

// What a museum tells the others, less the endorsement that goes with it.
pub type Word =
  | proposes(Version)
  | endorses(Version)
  | restates(Version, of: Int)
  | declines(Decline)

fn word_in(message: Message) -> Word? {
  match message {
    :proposal(it) => :proposes(it.version)
    :endorsement(it) => :endorses(it.version)
    :restatement(it, held) => :restates(it.version, held)
    :decline(it) => :declines(it)
    else => none
  }
}

fn breaks(terms: Terms, condition: Condition) -> Bool {
  days = terms.from.through(terms.until)
  match condition {
    :within(from, until) => days.any(day => day < from or day > until)
    :days(most) => days.size > most
    :bars(party) => terms.custodian == party
  }
}

// The line that made a proposal, and each version that it was tried as.
pub data ModelProposal { cue: Cue, tries: List<Version> }

pub data Model {
  party: Party,
  museums: Size,
  conditions: List<Condition>,
  held: Version,
  ever_held: List<Version> = [],
  proposals: List<ModelProposal> = [],
  endorsed: List<Version>,
  endorsers: Map<Version, Set<Party>> = Map(),
  declined: List<Version> = [],
  heard_declined: List<Version> = [],
  said: List<Word> = [],
  skips: List<(Cue, Text?)> = [],  // Each line that chose a number, and any reason to skip it.
  is_refusing: Bool = false,
  knows_of_dispute: Bool = false,
}

fn Model.is_silent(self) -> Bool { @is_refusing or @knows_of_dispute }

fn Model.broken_by(self, terms: Terms) -> Condition? {
  @conditions.first_where(condition => breaks(terms, condition))
}

fn Model.count(edit self, party: Party, version: Version) {
  @endorsers.get_or_insert(version, Set()).add(party)
  if @endorsers[version].size == @museums and version.number > @held.number {
    @held = version
    @ever_held.push(version)
  }
}

fn Model.endorse(edit self, version: Version, word: Word) {
  @said.push(word)
  @endorsed.push(version)
  @count(@party, version)
}

fn Model.next(self, terms: Terms) -> Version {
  highest = (@endorsed + @declined).map(it => it.number).max() else panic("it endorsed version 1")
  Version { number: highest + 1, terms }
}

// Returns the version, if it sends one.
fn Model.propose(edit self, terms: Terms) -> Version? {
  if @is_silent() or @broken_by(terms) is not none { return none }
  version = @next(terms)
  @endorse(version, :proposes(version))
  version
}

// Returns the reason, if it doesn't propose this version.
fn Model.choose(edit self, scenario: Scenario, version: Version, edit reached: Reached) -> Text? {
  if @knows_of_dispute { return "the record has gone to the referee" }
  if @is_refusing { return "it has stopped endorsing" }

  number = version.number
  out_of_date = "version {number} is out of date"
  if version == @held { reached.add(:chose_a_held_version) }
  if number <= @held.number or @endorsed.any(it => it.number > number) { return out_of_date }
  if @declined.any(it => it.number > number) {
    reached.add(:chose_below_a_decline)
    return out_of_date
  }

  if @broken_by(version.terms) is some(broken) { return reason_for(scenario, broken) }
  if @endorsed.any(it => it.number == number and it != version) {
    reached.add(:chose_an_endorsed_number_for_other_terms)
    return out_of_date
  }

  if @endorsed.has(version) { reached.add(:chose_an_endorsed_version) }
  if @declined.any(it => it.number == number) { reached.add(:chose_a_declined_number) }
  @endorse(version, :proposes(version))
  none
}

fn Model.consider(
  edit self,
  from: Party,
  version: Version,
  is_restated: Bool,
  edit reached: Reached,
) {
  @count(from, version)
  broken = @broken_by(version.terms)
  if @is_silent() {
    if broken is not none { reached.add(:kept_silent) }
    return
  }

  if broken is not none {
    @said.push(:declines(Decline { version, broken }))
    @declined.push(version)
  }

  last = @endorsed[@endorsed.size - 1]
  is_clash = last.number == version.number and last != version and last != @held
  if is_clash and @said.has(:proposes(last)) and (is_restated or @party < from) {
    if @propose(last.terms) is some(again) {
      for edit proposal in @proposals {
        if proposal.tries.has(last) { proposal.tries.push(again) }
      }
    }

    if broken is not none { reached.add(:declined_and_tried_again) }
    if from < @party { reached.add(:tried_again_against_earlier_restater) }
  } else if broken is none and version.number > last.number {
    @endorse(version, :endorses(version))
  }
}

fn Model.must_restate(self) -> Bool {
  awaited = @endorsed.filter(it => it.number > @held.number)
  not @is_silent() and not awaited.is_empty() and awaited.all(it => @heard_declined.has(it))
}

fn Model.follow(edit self, scenario: Scenario, step: Step, is_online: Bool, edit reached: Reached) {
  match step.event.cause {
    :cue(cue) if cue.action is :decide(:propose_version(version)) => {
      reason: Text? = if is_online {
        @choose(scenario, version, edit reached)
      } else {
        "it's offline"
      }

      @skips.push((cue, reason))
      if reason is none and @proposals.any(it => it.tries.has(version)) {
        reached.add(:chose_its_last_proposal)
      } else if reason is none {
        @proposals.push(ModelProposal { cue, tries: [version] })
      }
    }
    :cue(cue) if is_online => {
      if cue.action is :decide(:propose(terms)) and @propose(terms) is some(version) {
        @proposals.push(ModelProposal { cue, tries: [version] })
      }

      if cue.action is :decide(:refuse) { @is_refusing = true }
    }
    :delivery(_, :proposal(it)) => @consider(it.party, it.version, false, edit reached)
    :delivery(_, :restatement(it, _)) => @consider(it.party, it.version, true, edit reached)
    :delivery(_, :endorsement(it)) => @count(it.party, it.version)
    :delivery(_, :decline(it)) => @heard_declined.push(it.version)
    :delivery(:referee, _) => @knows_of_dispute = true
    else => {}
  }

  if step.sent.any(letter => letter.to is :referee) { @knows_of_dispute = true }
  while @must_restate() {
    version = @next(@held.terms)
    @endorse(version, :restates(version, @held.number))
    if step.event.cause is not :delivery(_, :decline(_)) {
      reached.add(:restated_with_no_decline_in_the_mail)
    }

    if @must_restate() { reached.add(:restated_twice_at_once) }
  }
}

pub fn words_to(step: Step, party: Party) -> List<Word> {
  step.sent.filter(letter => letter.to == :museum(party)).filter_map(it => word_in(it.message))
}

// In each step, the museum tells every other one just what the model does.
fn replay(run: Run, party: Party, edit reached: Reached) -> Model {
  Run { scenario, steps, .. } = run
  first = Version { number: 1, terms: scenario.first_terms }
  var model = Model {
    party,
    museums: scenario.museums.size,
    conditions: scenario.museums[party].conditions,
    held: first,
    endorsed: [first],
  }

  var is_online = true
  for step in steps {
    if step.event.node != :museum(party) { continue }
    if step.event.cause is :cue(cue) and cue.action is :go_offline | :come_online {
      is_online = cue.action is :come_online
    }

    before = model.said.size
    model.follow(scenario, step, is_online, edit reached)
    for other in 0..model.museums {
      if other != party { expect words_to(step, other) == model.said[before..] }
    }
  }

  model
}

// A version is agreed if everyone endorsed it, whether or not anyone saw that.
fn check_nothing_undone(models: [Model], edit reached: Reached) {
  agreed = models[0].endorsed.filter(it => models.all(model => model.endorsed.has(it)))
  for word in models.flat_map(model => model.said) {
    if word is :restates(version, _) and agreed.has(version) {
      below = agreed.filter(it => it.number < version.number).max_by(it => it.number)
      expect below?.terms == version.terms
      if version.terms != agreed[0].terms { reached.add(:agreed_to_restate_a_change) }
    }
  }
}

// Checks each honest museum against a model, and returns the models as the run leaves them.
pub fn check_museums(run: Run, edit reached: Reached) -> List<Model> {
  var models = List<Model>()
  for party in run.honest_museums() { models.push(replay(run, party, edit reached)) }

  // rules.tests checks that every honest museum endorsed the final record, so this covers that too.
  for model in models {
    expect model.endorsed.all(it => model.broken_by(it.terms) is none)
  }

  if models.size == run.scenario.museums.size { check_nothing_undone(models, edit reached) }
  models
}
