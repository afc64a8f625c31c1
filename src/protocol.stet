// The nodes, and the messages that pass between them.
import ./conditions { Condition }
import ./endorsements { Certificate, Endorsement }
import ./record { Number, Party, Version }

// Simulated time, in ticks since the loan was signed.
pub type Tick = Int

pub type Node = museum(Party) | deputy(Size) | referee

// Who takes part. Deputy i answers for the museum `deputies[i]`.
pub data Roster { museums: Size, deputies: List<Party> }

// What the referee tells the museums and their deputies.
pub type Notice =
  | standing(Number)  // A dispute is open, and this is the version to beat.
  | closed(Number)    // The record has closed on this version.

// A museum's word that it won't endorse a version. A dishonest one may be lying, and gives no
// reason.
pub data Decline { version: Version, broken: Condition? }

pub type Message =
  | proposal(Endorsement)  // The proposer's endorsement, which asks for everyone else's.
  | endorsement(Endorsement)  // An answer to a proposal.
  | decline(Frozen<Decline>)  // Held in line, it would make every message larger and slower.
  | restatement(Endorsement, of: Number)  // A proposal of the terms of a version that's held.
  | briefing(Certificate)  // A museum's latest version, for its deputy.
  | filing(Certificate)  // A version for the referee, to open a dispute or to challenge.
  | notice(Notice)

// The network adds the sender, so a node can't pose as another.
pub data Letter { to: Node, message: Message }

pub fn filing(certificate: Certificate) -> Letter {
  Letter { to: :referee, message: :filing(certificate) }
}

// Returns the museums and then the deputies.
pub fn Roster.members(self) -> List<Node> {
  claim every party in 0..@museums { result.has(:museum(party)) }
  claim every deputy in 0..@deputies.size { result.has(:deputy(deputy)) }

  var members = List<Node>()
  for party in 0..@museums { members.push(:museum(party)) }
  for deputy in 0..@deputies.size { members.push(:deputy(deputy)) }
  members
}

pub fn Roster.to_other_museums(self, sender: Party, message: Message) -> List<Letter> {
  claim every letter in result { letter.message == message }
  claim every party in 0..@museums {
    party == sender or result.has(Letter { to: :museum(party), message })
  }

  var letters = List<Letter>()
  for party in 0..@museums {
    if party != sender { letters.push(Letter { to: :museum(party), message }) }
  }

  letters
}
