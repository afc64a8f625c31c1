// Keeps the report's books. It only reads a run's steps, so it can't change what happens.
import ./network { Event }
import ./obstacle { Obstacle }
import ./proposals { Fate, Proposal, Proposals }
import ./protocol { Decline, Letter, Node, Tick }
import ./record { Number, Version }
import ./scenario { Cue, Scenario }
import ./step { Step }

// A line of the script that couldn't be carried out.
pub data Skipped { cue: Cue, obstacle: Obstacle }

// Something that a museum told all the others, and that the report lists.
pub data Remark { at: Tick, by: Node, gist: Gist }
pub type Gist = declined(Decline) | restated(held: Number, number: Number)

pub type Ledger {
  pub readonly skipped: List<Skipped> = [],
  pub readonly remarks: List<Remark> = [],
  pub readonly proposals: Proposals = Proposals.new(),  // The honest museums' only.
  // All that an honest museum came to hold, and the version that the record closed on.
  pub readonly gone_through: Set<Version> = Set(),
  declined: Set<Version> = Set(),
}

pub fn Ledger.new() -> Ledger { Ledger {} }

pub fn Ledger.note(edit self, scenario: Scenario, step: Step) {
  Event { at, node: by, cause } = step.event
  if cause is :cue(cue) and step.obstacle is some(obstacle) {
    @skipped.push(Skipped { cue, obstacle })
  }

  @gone_through.extend(step.agreed)
  for index, letter in step.sent {
    match letter.message {
      :endorsement(_) | :briefing(_) | :filing(_) | :notice(_) => {}
      _ if is_copy(step.sent, index) => {}
      :decline(decline) => {
        @remarks.push(Remark { at, by, gist: :declined(decline) })
        @declined.add(decline.version)
      }
      :restatement(own, held) =>
        @remarks.push(Remark { at, by, gist: :restated(held, own.version.number) })
      :proposal(own) if not scenario.museums[own.party].is_honest => {}
      :proposal(own) if cause is :cue(_) => @proposals.add(own.party, own.version)
      :proposal(own) => @proposals.retry(own.party, own.version)
    }
  }
}

// A message to several museums is a row of letters that differ only in their address, whichever
// museums those are. No museum says the same thing twice in one step, so a repeat is such a copy.
fn is_copy(letters: [Letter], index: Size) -> Bool {
  index > 0 and letters[index].message == letters[index - 1].message
}

pub fn Ledger.note_close(edit self, final: Version) { @gone_through.add(final) }

pub fn Ledger.fate_of(self, proposal: Proposal) -> Fate { proposal.fate(@gone_through, @declined) }
