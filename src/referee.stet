// The referee, who sees nothing of the loan until someone files a version, and then settles it.
import ./endorsements { Certificate, endorsed_by, endorsed_by_all }
import ./protocol { Letter, Message, Node, Notice, Roster, Tick }
import ./record { Number, Party, Version }

// How many ticks a dispute stays open.
pub type Period = Int where it >= 1

pub type Ruling =
  | opened
  | upheld
  | not_newer(standing: Number)
  | not_endorsed(missing: Party)  // Missing from the filing, though it may have been made.
  | not_entitled
  | too_late

// One filing, and what became of it.
pub data Entry { at: Tick, from: Node, certificate: Certificate, ruling: Ruling }

pub data Dispute { opened_at: Tick, deadline: Tick, standing: Version }

// Any museum may file. A deputy may only answer a dispute that's already open.
spec fn is_entitled(roster: Roster, from: Node, has_dispute: Bool) -> Bool {
  match from {
    :museum(party) => party < roster.museums
    :deputy(deputy) => has_dispute and deputy < roster.deputies.size
    :referee => false
  }
}

// Whether a filing was valid and came before the deadline.
spec fn counts(entry: Entry, roster: Roster, deadline: Tick) -> Bool {
  entry.at < deadline
    and entry.ruling != :not_entitled
    and endorsed_by_all(entry.certificate, roster.museums)
}

// Whether these letters give this notice, and nothing else, to every museum and every deputy.
spec fn announces(letters: [Letter], roster: Roster, notice: Notice) -> Bool {
  message = Message.notice(notice)
  (every letter in letters { letter.message == message })
    and (every party in 0..roster.museums { letters.has(Letter { to: :museum(party), message }) })
    and (every deputy in 0..roster.deputies.size {
      letters.has(Letter { to: :deputy(deputy), message })
    })
}

pub type Referee {
  pub readonly roster: Roster,
  pub readonly period: Period,
  pub readonly now: Tick = 0,
  pub readonly dispute: Dispute? = none,
  pub readonly docket: List<Entry> = [],
}
  // The version that stands was filed in time, with every museum's endorsement.
  claim if @dispute is some(dispute) {
    any entry in @docket {
      counts(entry, @roster, dispute.deadline) and entry.certificate.version == dispute.standing
    }
  }

  // No valid filing that came in time has a higher number.
  claim every entry in @docket {
    if entry.ruling != :not_entitled and endorsed_by_all(entry.certificate, @roster.museums) {
      @dispute is some(dispute)
        and (entry.at >= dispute.deadline
          or entry.certificate.version.number <= dispute.standing.number)
    }
  }

  // A closed record never reopens or changes.
  claim every method {
    if (old self).final_version() is some(settled) { @final_version() == settled }
  }

  // The deadline never moves, and a version only gives way to one with a higher number.
  claim every method {
    if old @dispute is some(was) {
      @dispute is some(dispute)
        and dispute.deadline == was.deadline
        and (dispute.standing == was.standing or dispute.standing.number > was.standing.number)
    }
  }

  claim every method { @roster == old @roster and @period == old @period }

pub fn Referee.new(roster: Roster, period: Period) -> Referee {
  claim result.roster == roster and result.period == period
  claim result.dispute is none and result.docket.is_empty()

  Referee { roster, period }
}

// Returns none until the record has closed, which it does on the stroke of the deadline.
pub fn Referee.final_version(self) -> Version? {
  claim (result is not none) == (@dispute is some(dispute) and @now >= dispute.deadline)
  claim if result is some(settled) { @dispute is some(dispute) and settled == dispute.standing }

  dispute = try @dispute
  if @now >= dispute.deadline { dispute.standing } else { none }
}

// Moves the referee's clock on, and tells everyone if that closes the record.
pub fn Referee.advance_to(edit self, now: Tick) -> List<Letter> {
  require now >= @now
  claim @now == now and @dispute == old @dispute and @docket == old @docket
  claim if (old self).final_version() is none and @final_version() is some(settled) {
    announces(result, @roster, :closed(settled.number))
  } else {
    result.is_empty()
  }

  was_closed = @final_version() is not none
  @now = now
  settled = @final_version() else return []
  if was_closed { [] } else { to_everyone(@roster, :closed(settled.number)) }
}

// Rules on a filing that arrives now, and tells everyone if its version now stands.
pub fn Referee.hear(edit self, from: Node, certificate: Certificate) -> List<Letter> {
  // Every filing goes on the docket as it came, and only an outsider's is set aside unread.
  claim @docket.size == (old @docket).size + 1 and @docket[..@docket.size - 1] == old @docket
  claim @docket.last() is some(entry)
    and entry.at == old @now
    and entry.from == from
    and entry.certificate == certificate
    and (entry.ruling != :not_entitled) == is_entitled(@roster, from, old @dispute is not none)

  // The first valid filing leaves the others a whole period to answer.
  claim if old @dispute is none and @dispute is some(dispute) {
    dispute.opened_at == @now and dispute.deadline == @now + @period
  }

  // Everyone hears of each version that comes to stand, and of no other.
  claim if @dispute != old @dispute {
    @dispute is some(dispute) and announces(result, @roster, :standing(dispute.standing.number))
  } else {
    result.is_empty()
  }

  // The reason on the docket is true.
  claim @docket.last() is some(entry) and match entry.ruling {
    :opened => old @dispute is none and @dispute?.standing == certificate.version
    :upheld => old @dispute is some(was)
      and was.standing.number < certificate.version.number
      and @dispute?.standing == certificate.version
    :not_newer(number) => old @dispute is some(was)
      and was.standing.number == number
      and certificate.version.number <= number
    :not_endorsed(party) => party < @roster.museums and not endorsed_by(certificate, party)
    :not_entitled => not is_entitled(@roster, from, old @dispute is not none)
    :too_late => old @dispute is some(was) and @now >= was.deadline
  }

  // A filing that's refused changes nothing, so it can't start the clock.
  claim @docket.last() is some(entry)
    and (entry.ruling is :opened | :upheld or @dispute == old @dispute)

  claim @now == old @now

  ruling = @ruling_on(from, certificate)
  version = certificate.version
  if ruling is :opened {
    @dispute = Dispute { opened_at: @now, deadline: @now + @period, standing: version }
  } else if ruling is :upheld and edit @dispute is some(dispute) {
    dispute.standing = version
  }

  @docket.push(Entry { at: @now, from, certificate, ruling })
  if ruling is :opened | :upheld { to_everyone(@roster, :standing(version.number)) } else { [] }
}

fn Referee.ruling_on(self, from: Node, certificate: Certificate) -> Ruling {
  if not @may_file(from) { return :not_entitled }
  if @final_version() is not none { return :too_late }
  if certificate.first_missing(@roster.museums) is some(party) { return :not_endorsed(party) }
  dispute = @dispute else return :opened
  standing = dispute.standing.number
  if certificate.version.number > standing { :upheld } else { :not_newer(standing) }
}

fn Referee.may_file(self, from: Node) -> Bool {
  match from {
    :museum(party) => party < @roster.museums
    :deputy(deputy) => @dispute is not none and deputy < @roster.deputies.size
    :referee => false
  }
}

fn to_everyone(roster: Roster, notice: Notice) -> List<Letter> {
  claim announces(result, roster, notice)

  roster.members().map(to => Letter { to, message: :notice(notice) })
}
