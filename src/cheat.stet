// A dishonest museum. It endorses every proposal, even two with one number, keeps every endorsement
// that it sees, and ignores the referee. Beyond that it does what the script says.
import ./endorsements { Certificate, Endorsement, Seal }
import ./obstacle { Obstacle }
import ./protocol { Decline, Letter, Message, Roster, filing }
import ./record { Number, Party, Terms, Version }

pub type Trick =
  | propose(Terms)                   // Proposes to everyone, as an honest museum would.
  | offer(Version, to: List<Party>)  // Proposes under any number, to whom it likes.
  | withhold                         // From now on, keeps its answers to proposals to itself.
  | decline(Number)                  // Says that it won't endorse a version, though it may have.
  | file_latest
  | file(Number)    // Files an old version, or one that isn't fully endorsed.
  | forge(Version)  // Files terms of its own, with another version's endorsements.

pub unique type Cheat {
  seal: Seal,
  roster: Roster,
  seen: Map<Version, Map<Party, Endorsement>> = Map(),
  // For each number, the version with the most endorsements, or in a tie the first one seen.
  leaders: Map<Number, Version> = Map(),
  highest: Int = 0,
  highest_agreed: Number = 1,
  is_withholding: Bool = false,
}

pub fn Cheat.new(take seal: Seal, roster: Roster) -> Cheat { Cheat { seal, roster } }

// Gives it the version that everyone endorsed when the loan was made, which it needs before it
// plays.
pub fn Cheat.join(edit self, first: Certificate) {
  for endorsement in first.endorsements { @hoard(endorsement) }
}

pub fn Cheat.receive(edit self, message: Message) -> List<Letter> {
  match message {
    :proposal(proposal) | :restatement(proposal, _) => {
      @hoard(proposal)
      own = @endorse(proposal.version)
      if not @is_withholding {
        return @roster.to_other_museums(own.party, :endorsement(own))
      }
    }
    :endorsement(endorsement) => @hoard(endorsement)
    :decline(_) | :briefing(_) | :filing(_) | :notice(_) => {}
  }

  []
}

pub fn Cheat.play(edit self, trick: Trick) -> List<Letter> {
  match trick {
    :propose(terms) => {
      number = @highest.checked_add(1) else fail Obstacle.out_of_numbers
      own = @endorse(Version { number, terms })
      @roster.to_other_museums(own.party, :proposal(own))
    }
    :offer(version, parties) => {
      own = @endorse(version)
      parties.map(party => Letter { to: :museum(party), message: :proposal(own) })
    }
    :withhold => {
      @is_withholding = true
      []
    }
    :decline(number) => {
      version = @leaders.get(number) else fail Obstacle.unknown_version
      @roster.to_other_museums(@seal.party, :decline(Frozen.of(Decline { version, broken: none })))
    }
    :file_latest => [filing(@latest())]
    :file(number) => [filing(@best_numbered(number) else fail Obstacle.unknown_version)]
    :forge(version) => {
      genuine = @best_numbered(version.number) else @latest()
      endorsements = genuine.endorsements + [@seal.endorse(version)]
      [filing(Certificate { version, endorsements })]
    }
  }
}

pub fn Cheat.endorse(edit self, version: Version) -> Endorsement {
  own = @seal.endorse(version)
  @hoard(own)
  own
}

fn Cheat.hoard(edit self, endorsement: Endorsement) {
  version = endorsement.version
  @seen.get_or_insert(version, Map())[endorsement.party] = endorsement
  @highest = max(@highest, version.number)
  if @seen[version].size == @roster.museums {
    @highest_agreed = max(@highest_agreed, version.number)
  }

  leader = @leaders.get(version.number) else version
  if @rank(version) >= @rank(leader) { @leaders[version.number] = version }
}

fn Cheat.rank(self, version: Version) -> (Int, Int) {
  position = @seen.position(version) else panic("only a version that it has seen is ranked")
  (@seen.value_at(position).size, -position)
}

fn Cheat.latest(self) -> Certificate {
  @best_numbered(@highest_agreed) else panic("the first one was agreed")
}

fn Cheat.best_numbered(self, number: Number) -> Certificate? {
  version = try @leaders.get(number)
  Certificate { version, endorsements: @seen[version].values() }
}
