// Proves each node's part in the rule that nobody honest is rolled back, over its whole life. The
// nodes here get any messages from anyone, in any order, and are judged by the letters that they
// send. Whether those arrive in time is up to the network, and audit.tests tests that.
import ./endorsements { Certificate, endorsed_by_all }
import ./museum { Decision, Museum }
import ./protocol { Letter, Message, Node, Notice, Roster, Tick }
import ./signer { Signer }
import ./watcher { Watcher }

pub data Mail { from: Node, message: Message }
pub type Input = mail(Mail) | decision(Decision) | alarm

// All that a node has heard from the referee, and all that it has sent to anyone.
data Diary { heard: List<Notice> = [], sent: List<Letter> = [] }

fn Diary.note(edit self, mail: Mail) {
  if mail.from is :referee and mail.message is :notice(notice) { @heard.push(notice) }
}

spec fn Diary.heard_of_close(self) -> Bool {
  any notice in @heard { notice is :closed(_) }
}

// Whether the referee has announced this number or a higher one, or has been sent a valid version
// of one.
spec fn Diary.secures(self, number: Int, museums: Int) -> Bool {
  (any notice in @heard { notice is :standing(standing) and standing >= number })
    or any letter in @sent {
      letter.to == :referee
        and letter.message is :filing(filed)
        and endorsed_by_all(filed, museums)
        and filed.version.number >= number
    }
}

// A node that has heard of a dispute, and not of its close, has seen to it that this number can't
// lose to an older one.
spec fn Diary.defends(self, number: Int, museums: Int) -> Bool {
  @heard.is_empty() or @heard_of_close() or @secures(number, museums)
}

// Whether what the watcher believes about the dispute really happened.
spec fn Diary.bears_out(self, watcher: Watcher) -> Bool {
  if watcher.is_closed { return @heard_of_close() }
  match watcher.to_beat {
    some(number) => @secures(number, watcher.museums)
    none => @heard.is_empty()
  }
}

// Whatever happens to an honest museum, it defends its latest version and has sent it to all of its
// deputies.
pub fn museum_does_its_part(
  take signer: Signer,
  roster: Roster,
  patience: Size,
  first: Certificate,
  life: [(Tick, Input)],
) -> ProofOnly<Bool> {
  proved require signer.history.has(first.version) and signer.highest == first.version.number
  claim result

  party = signer.party()
  var museum = Museum.new(signer, roster, patience, first), diary = Diary {}
  for (now, input) in life {
    invariant diary.bears_out(museum.watcher)

    // Deputies start with the first version, so only later ones have to be sent.
    invariant museum.watcher.latest == first or museum.briefs_deputies(diary.sent)

    if input is :mail(mail) { diary.note(mail) }
    diary.sent += match input {
      :mail(mail) => museum.receive(now, mail.from, mail.message)
      :decision(decision) => museum.decide(now, decision) catch _ { [] }
      :alarm => museum.wake(now)
    }
  }

  held = museum.watcher.latest
  proof_only(
    held.version == museum.latest()
      and endorsed_by_all(held, roster.museums)
      and diary.defends(held.version.number, roster.museums)
      and every deputy in 0..roster.deputies.size {
        if roster.deputies[deputy] == party and held != first {
          diary.sent.has(Letter { to: :deputy(deputy), message: :briefing(held) })
        }
      },
  )
}

// Whatever else a deputy gets, it defends every valid version that it's sent.
pub fn deputy_does_its_part(museums: Size, first: Certificate, life: [Mail]) -> ProofOnly<Bool> {
  claim result

  var deputy = Watcher.new(museums, first), diary = Diary {}
  for at, mail in life {
    invariant deputy.museums == museums and diary.bears_out(deputy)
    invariant every earlier in life[..at] {
      if earlier.message is :briefing(briefed) and endorsed_by_all(briefed, museums) {
        briefed.version.number <= deputy.number()
      }
    }

    diary.note(mail)
    diary.sent += deputy.receive(mail.from, mail.message)
  }

  proof_only(
    every mail in life {
      if mail.message is :briefing(briefed) and endorsed_by_all(briefed, museums) {
        diary.defends(briefed.version.number, museums)
      }
    }
  )
}
