// What the simulator tells the ledger, the trace and the audit about a run.
import ./network { Event }
import ./obstacle { Obstacle }
import ./protocol { Letter }
import ./record { Version }

// An event, and what its node did about it.
pub data Step {
  event: Event,
  sent: List<Letter> = [],
  // The versions that an honest museum came to hold, oldest first. There can be two, since one
  // letter can complete a version and then its restatement.
  agreed: List<Version> = [],
  obstacle: Obstacle? = none,  // Why the event was skipped, if it was a line of the script.
}
