// The audit's checks of numbering, conditions, declines, restatements, clashes and what became of
// each proposal. They replay each honest museum's mail through a slow, plain model, which calls
// none of the nodes' code.
import ./conditions { Condition }
import ./protocol { Decline, Message }
import ./record { Party, Terms, Version }
import ./scenario { Cue, Scenario }
import ./step { Step }

// The turns that a set of runs has to reach, or it would show little.
pub type Turn =
  | kept_silent
  | declined_and_tried_again
  | tried_again_against_earlier_restater
  | restated_with_no_decline_in_the_mail
  | restated_twice_at_once
  | agreed_to_restate_a_change
  | lost_a_proposal
  | renumbered_a_proposal
  | had_a_later_try_declined
  | had_a_declined_proposal_go_through
  | chose_its_last_proposal
  | chose_a_declined_number
  | chose_an_endorsed_version
  | chose_an_endorsed_number_for_other_terms
  | chose_a_held_version
  | chose_below_a_decline

// Only a scenario with chosen numbers can reach these.
pub fn Turn.is_a_choice(self) -> Bool { @name.starts_with("chose_") }

// What a museum tells the others, less the endorsement that goes with it.
type Word = proposes(Version) | endorses(Version) | restates(Version, of: Int) | declines(Decline)

fn word_in(message: Message) -> Word? {
  match message {
    :proposal(it) => :proposes(it.version)
    :endorsement(it) => :endorses(it.version)
    :restatement(it, held) => :restates(it.version, held)
    :decline(it) => :declines(it)
    else => none
  }
}

fn breaks(terms: Terms, condition: Condition) -> Bool {
  days = terms.from.through(terms.until)
  match condition {
    :within(from, until) => days.any(day => day < from or day > until)
    :days(most) => days.size > most
    :bars(party) => terms.custodian == party
  }
}

fn wording(scenario: Scenario, broken: Condition?) -> Text {
  match broken {
    some(:within(from, until)) => "outside {from} to {until}"
    some(:days(most)) => "over its {most}-day limit"
    some(:bars(party)) => "it bars {scenario.museums[party].name}"
    none => "no reason given"
  }
}

data Proposal { cue: Cue, tries: List<Version> }

type Model {
  party: Party,
  museums: Size,
  conditions: List<Condition>,
  held: Version,
  ever_held: List<Version> = [],
  proposals: List<Proposal> = [],
  endorsed: List<Version>,
  endorsers: Map<Version, Set<Party>> = Map(),
  declined: List<Version> = [],
  heard_declined: List<Version> = [],
  said: List<Word> = [],
  skips: List<(Cue, Text?)> = [],  // Each line that chose a number, and any reason to skip it.
  is_refusing: Bool = false,
  knows_of_dispute: Bool = false,
}

fn Model.is_silent(self) -> Bool { @is_refusing or @knows_of_dispute }

fn Model.broken_by(self, terms: Terms) -> Condition? {
  @conditions.first_where(condition => breaks(terms, condition))
}

fn Model.count(edit self, party: Party, version: Version) {
  @endorsers.get_or_insert(version, Set()).add(party)
  if @endorsers[version].size == @museums and version.number > @held.number {
    @held = version
    @ever_held.push(version)
  }
}

fn Model.endorse(edit self, version: Version, word: Word) {
  @said.push(word)
  @endorsed.push(version)
  @count(@party, version)
}

fn Model.next(self, terms: Terms) -> Version {
  highest = (@endorsed + @declined).map(it => it.number).max() else panic("it endorsed version 1")
  Version { number: highest + 1, terms }
}

// Returns the version, if it sends one.
fn Model.propose(edit self, terms: Terms) -> Version? {
  if @is_silent() or @broken_by(terms) is not none { return none }
  version = @next(terms)
  @endorse(version, :proposes(version))
  version
}

// Returns the reason, if it doesn't propose this version.
fn Model.choose(edit self, scenario: Scenario, version: Version, edit turns: Set<Turn>) -> Text? {
  if @knows_of_dispute { return "the record has gone to the referee" }
  if @is_refusing { return "it has stopped endorsing" }

  number = version.number
  out_of_date = "version {number} is out of date"
  if version == @held { turns.add(:chose_a_held_version) }
  if number <= @held.number or @endorsed.any(it => it.number > number) { return out_of_date }
  if @declined.any(it => it.number > number) {
    turns.add(:chose_below_a_decline)
    return out_of_date
  }

  if @broken_by(version.terms) is some(broken) { return wording(scenario, broken) }
  if @endorsed.any(it => it.number == number and it != version) {
    turns.add(:chose_an_endorsed_number_for_other_terms)
    return out_of_date
  }

  if @endorsed.has(version) { turns.add(:chose_an_endorsed_version) }
  if @declined.any(it => it.number == number) { turns.add(:chose_a_declined_number) }
  @endorse(version, :proposes(version))
  none
}

fn Model.consider(
  edit self,
  from: Party,
  version: Version,
  is_restated: Bool,
  edit turns: Set<Turn>,
) {
  @count(from, version)
  broken = @broken_by(version.terms)
  if @is_silent() {
    if broken is not none { turns.add(:kept_silent) }
    return
  }

  if broken is not none {
    @said.push(:declines(Decline { version, broken }))
    @declined.push(version)
  }

  last = @endorsed[@endorsed.size - 1]
  is_clash = last.number == version.number and last != version and last != @held
  if is_clash and @said.has(:proposes(last)) and (is_restated or @party < from) {
    if @propose(last.terms) is some(again) {
      for edit proposal in @proposals {
        if proposal.tries.has(last) { proposal.tries.push(again) }
      }
    }

    if broken is not none { turns.add(:declined_and_tried_again) }
    if from < @party { turns.add(:tried_again_against_earlier_restater) }
  } else if broken is none and version.number > last.number {
    @endorse(version, :endorses(version))
  }
}

fn Model.must_restate(self) -> Bool {
  awaited = @endorsed.filter(it => it.number > @held.number)
  not @is_silent() and not awaited.is_empty() and awaited.all(it => @heard_declined.has(it))
}

fn Model.follow(edit self, scenario: Scenario, step: Step, is_online: Bool, edit turns: Set<Turn>) {
  match step.event.cause {
    :cue(cue) if cue.action is :decide(:propose_version(version)) => {
      reason: Text? = if is_online {
        @choose(scenario, version, edit turns)
      } else {
        "it's offline"
      }

      @skips.push((cue, reason))
      if reason is none and @proposals.any(it => it.tries.has(version)) {
        turns.add(:chose_its_last_proposal)
      } else if reason is none {
        @proposals.push(Proposal { cue, tries: [version] })
      }
    }
    :cue(cue) if is_online => {
      if cue.action is :decide(:propose(terms)) and @propose(terms) is some(version) {
        @proposals.push(Proposal { cue, tries: [version] })
      }

      if cue.action is :decide(:refuse) { @is_refusing = true }
    }
    :delivery(_, :proposal(it)) => @consider(it.party, it.version, false, edit turns)
    :delivery(_, :restatement(it, _)) => @consider(it.party, it.version, true, edit turns)
    :delivery(_, :endorsement(it)) => @count(it.party, it.version)
    :delivery(_, :decline(it)) => @heard_declined.push(it.version)
    :delivery(:referee, _) => @knows_of_dispute = true
    else => {}
  }

  if step.sent.any(letter => letter.to is :referee) { @knows_of_dispute = true }
  while @must_restate() {
    version = @next(@held.terms)
    @endorse(version, :restates(version, @held.number))
    if step.event.cause is not :delivery(_, :decline(_)) {
      turns.add(:restated_with_no_decline_in_the_mail)
    }

    if @must_restate() { turns.add(:restated_twice_at_once) }
  }
}

fn words_to(step: Step, party: Party) -> List<Word> {
  step.sent.filter(letter => letter.to == :museum(party)).filter_map(it => word_in(it.message))
}

// In each step, the museum tells every other one just what the model does.
fn replay(scenario: Scenario, steps: [Step], party: Party, edit turns: Set<Turn>) -> Model {
  first = Version { number: 1, terms: scenario.first_terms }
  var model = Model {
    party,
    museums: scenario.museums.size,
    conditions: scenario.museums[party].conditions,
    held: first,
    endorsed: [first],
  }

  var is_online = true
  for step in steps {
    if step.event.node != :museum(party) { continue }
    if step.event.cause is :cue(cue) and cue.action is :go_offline | :come_online {
      is_online = cue.action is :come_online
    }

    before = model.said.size
    model.follow(scenario, step, is_online, edit turns)
    for other in 0..model.museums {
      if other != party { expect words_to(step, other) == model.said[before..] }
    }
  }

  model
}

// A version is agreed if everyone endorsed it, whether or not anyone saw that.
fn check_nothing_undone(models: [Model], edit turns: Set<Turn>) {
  agreed = models[0].endorsed.filter(it => models.all(model => model.endorsed.has(it)))
  for word in models.flat_map(model => model.said) {
    if word is :restates(version, _) and agreed.has(version) {
      below = agreed.filter(it => it.number < version.number).max_by(it => it.number)
      expect below?.terms == version.terms
      if version.terms != agreed[0].terms { turns.add(:agreed_to_restate_a_change) }
    }
  }
}

fn naming(scenario: Scenario, version: Version) -> Text {
  Terms { custodian, from, until } = version.terms
  "version {version.number} ({scenario.museums[custodian].name}, {from} to {until})"
}

fn report_line(scenario: Scenario, name: Str, tick: Int, word: Word) -> Text? {
  if word is :restates(version, held) {
    return "{name} restated version {held} as version {version.number} at tick {tick}.\n"
  }

  :declines(decline) = word else return none
  reason = wording(scenario, decline.broken)
  "{name} declined {naming(scenario, decline.version)} at tick {tick}: {reason}.\n"
}

fn check_printed_remarks(scenario: Scenario, steps: [Step], report: Str) {
  var section = ""
  for step in steps {
    :museum(party) = step.event.node else continue
    for word in words_to(step, (party + 1) % scenario.museums.size) {
      section.add(report_line(scenario, scenario.museums[party].name, step.event.at, word) else "")
    }
  }

  printed =
    report.split_text("\n\n").filter(it => it.contains(" declined ") or it.contains(" restated "))
  expect printed.map(it => "{it}\n") == [section].filter(it => not it.is_empty())
}

// A line that chose a number is reported just if it was skipped, once and with the right reason.
fn check_printed_skips(name: Str, model: Model, report: Str) {
  for (cue, reason) in model.skips {
    opening = "{name} couldn't carry out line {cue.line} at tick {cue.at}: "
    printed = report.lines().filter_map(line => line.strip_prefix(opening))
    expect printed.join("\n") == if reason is some(it) { "{it}." } else { "" }
  }
}

// Each proposal went through under its first number, or the report says what became of it. The
// report says nothing else about proposals.
fn check_printed_proposals(
  scenario: Scenario,
  models: [Model],
  final: Version?,
  report: Str,
  edit turns: Set<Turn>,
) {
  held = models.flat_map(model => model.ever_held)
  var section = ""
  for it in models.flat_map(model => model.proposals).sorted_by(it => (it.cue.at, it.cue.line)) {
    first = it.tries[0]
    passed = it.tries.filter(version => held.has(version) or version == final)
    declined = it.tries.filter(version => report.contains(" declined {naming(scenario, version)} "))
    opening = "{scenario.name_of(it.cue.actor)}'s proposal of {naming(scenario, first)}"
    if not passed.has(first) {
      if passed.map(version => version.number).min() is some(lowest) {
        section.add("{opening} went through as version {lowest}.\n")
        turns.add(:renumbered_a_proposal)
      } else if declined.is_empty() {
        section.add("{opening} never went through.\n")
        turns.add(:lost_a_proposal)
      }
    }

    if not declined.is_empty() and not declined.has(first) { turns.add(:had_a_later_try_declined) }
    if not declined.is_empty() and not passed.is_empty() {
      turns.add(:had_a_declined_proposal_go_through)
    }
  }

  printed = report.split_text("\n\n").filter(it => it.contains("'s proposal of "))
  expect printed.map(it => "{it}\n") == [section].filter(it => not it.is_empty())
}

pub fn check_haggling(
  scenario: Scenario,
  steps: [Step],
  final: Version?,
  report: Str,
) -> Set<Turn> {
  var turns = Set<Turn>(), models = List<Model>()
  for party, museum in scenario.museums {
    if museum.is_honest { models.push(replay(scenario, steps, party, edit turns)) }
  }

  // The audit checks that every honest museum endorsed the final record, so this covers that too.
  for model in models {
    expect model.endorsed.all(it => model.broken_by(it.terms) is none)
  }

  for model in models {
    check_printed_skips(scenario.museums[model.party].name, model, report)
  }

  if models.size == scenario.museums.size { check_nothing_undone(models, edit turns) }
  check_printed_remarks(scenario, steps, report)
  check_printed_proposals(scenario, models, final, report, edit turns)
  turns
}
