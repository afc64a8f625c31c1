// Puts each step of a run into words, for --trace.
import ./network { Cause }
import ./protocol { Letter, Message, Node }
import ./report { describe, why_declined }
import ./scenario { Action, Scenario }
import ./step { Step }

// Returns none for a step in which nothing happened, such as an alarm that's no longer needed.
pub fn trace_line(scenario: Scenario, step: Step) -> Text? {
  if step.obstacle is not none { return none }
  var clauses = List<Text>()
  if trigger(scenario, step.event.cause) is some(clause) { clauses.push(clause) }
  if step.event.cause is :alarm and not step.sent.is_empty() { clauses.push("gives up waiting") }
  clauses.append(step.sent.map(letter => sending(scenario, letter)))
  clauses.dedup()  // A letter to everyone is told once.
  if step.agreed.last() is some(version) { clauses.push("now holds version {version.number}") }
  if clauses.is_empty() { return none }
  tick = "{step.event.at}".pad_start(4)
  "{tick}  {scenario.name_of(step.event.node)} {clauses.join(", ")}\n"
}

fn trigger(scenario: Scenario, cause: Cause) -> Text? {
  match cause {
    :cue(cue) => change_of_state(cue.action)
    :delivery(from, message) => receiving(scenario.name_of(from), message)
    :deadline | :alarm => none
  }
}

// The other actions show in the letters that they send.
table change_of_state(action: Action) -> Str? {
  :go_offline       => "goes offline"
  :come_online      => "comes online"
  :decide(:refuse)  => "stops endorsing"
  :cheat(:withhold) => "starts withholding its endorsements"
  else              => none
}

fn receiving(sender: Str, message: Message) -> Text {
  match message {
    :proposal(it) => "gets {sender}'s proposal of version {it.version.number}"
    :endorsement(it) => "gets {sender}'s endorsement of version {it.version.number}"
    :decline(it) => "hears that {sender} declines version {it.version.number}"
    :restatement(it, held) =>
      "gets {sender}'s restatement of version {held} as version {it.version.number}"
    :briefing(it) | :filing(it) => "gets version {it.version.number} from {sender}"
    :notice(:standing(number)) => "hears that version {number} stands"
    :notice(:closed(number)) => "hears that the record closed on version {number}"
  }
}

fn sending(scenario: Scenario, letter: Letter) -> Text {
  match letter.message {
    :proposal(it) => "proposes {describe(scenario, it.version)}"
    :endorsement(_) => "endorses it"
    :decline(it) => "declines {describe(scenario, it.version)}: {why_declined(scenario, it)}"
    :restatement(it, held) => "restates version {held} as version {it.version.number}"
    :briefing(_) => "briefs {scenario.name_of(letter.to)}"
    :filing(it) => "files version {it.version.number}"
    :notice(:standing(number)) => "announces that version {number} stands"
    :notice(:closed(number)) => "closes the record on version {number}"
  }
}
