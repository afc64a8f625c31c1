// The rules that an honest museum follows.
import sorted { SortedMap }
import ./conditions { Condition, first_broken, meets_all }
import ./endorsements { Certificate, Endorsement }
import ./obstacle { Obstacle }
import ./protocol { Decline, Letter, Message, Node, Roster, Tick }
import ./record { Number, Party, Terms, Version }
import ./signer { Signer }
import ./waitlist { Waitlist }
import ./watcher { Watcher, files, notice_in }

// What a museum's staff can tell it to do.
pub type Decision = propose(Terms) | propose_version(Version) | file | refuse

pub unique type Museum {
  pub readonly roster: Roster,
  patience: Size,  // How many ticks it waits for a version that it endorsed to be agreed.
  pub readonly signer: Signer,
  pub readonly watcher: Watcher,
  // The endorsements of versions not yet agreed.
  tallies: SortedMap<Number, Map<Terms, Map<Party, Endorsement>>> = SortedMap(),
  waitlist: Waitlist = Waitlist.new(),
  proposed: Version? = none,  // What it endorsed last, if that was an ordinary proposal of its own.
  highest_declined: Int = 0,
  endorsed_at: Tick = 0,
  is_refusing: Bool = false,
}
  // It never loses track of a version that it endorsed above the one that it holds.
  claim every version in @signer.history {
    version.number <= @watcher.number() or @waitlist.knows_of(version)
  }

// `first` is the version that everyone endorsed when the loan was made.
pub fn Museum.new(
  take signer: Signer,
  roster: Roster,
  patience: Size,
  first: Certificate,
) -> Museum {
  proved require signer.history.has(first.version)       // So its number is taken.
  proved require signer.highest == first.version.number  // So it's waiting on nothing.

  Museum { roster, patience, signer, watcher: Watcher.new(roster.museums, first) }
}

pub fn Museum.latest(self) -> Version { @watcher.latest.version }

// Whether these letters take the museum's latest version to every one of its deputies.
pub spec fn Museum.briefs_deputies(self, letters: [Letter]) -> Bool {
  every deputy, museum in @roster.deputies {
    if museum == @signer.party() {
      letters.has(Letter { to: :deputy(deputy), message: :briefing(@watcher.latest) })
    }
  }
}

// Whether nothing stands in the way of proposing this version under its own number.
pub spec fn Museum.may_choose(self, chosen: Version) -> Bool {
  @watcher.to_beat is none
    and not @watcher.is_closed
    and not @is_refusing
    and chosen.terms.custodian < @roster.museums
    and meets_all(chosen.terms, @signer.conditions)
    and chosen.number > @watcher.latest.version.number
    and chosen.number >= @highest_declined
    and every endorsed in @signer.history { endorsed.number < chosen.number or endorsed == chosen }
}

// Whether these letters propose this version to every other museum, and propose no other.
pub spec fn Museum.proposes_just(self, chosen: Version, letters: [Letter]) -> Bool {
  (every letter in letters {
    if letter.message is :proposal(own) { own.version == chosen }
  })
    and every party in 0..@roster.museums {
      party == @signer.party() or any letter in letters {
        letter.to == :museum(party) and letter.message is :proposal(_)
      }
    }
}

spec fn has_no_proposal(letters: [Letter]) -> Bool {
  every letter in letters { letter.message is not :proposal(_) }
}

pub fn Museum.decide(edit self, now: Tick, decision: Decision) -> List<Letter> {
  claim if @watcher.latest != old @watcher.latest { succeeds and @briefs_deputies(result) }
  claim @watcher.keeps_track(old @watcher, none, if succeeds { result } else { [] })

  // Nothing stops it from going to the referee.
  claim if decision is :file { succeeds and files(result, old @watcher.latest) }

  // A chosen number goes out exactly as it is, or else is refused and uses nothing up.
  claim if decision is :propose_version(chosen) {
    succeeds == (old self).may_choose(chosen)
      and if succeeds { @proposes_just(chosen, result) } else { identical(self, old self) }
  }

  match decision {
    :propose(terms) => @propose(now, terms) + @restate(now)
    :propose_version(version) => @propose(now, version.terms, version.number) + @restate(now)
    :file => @watcher.file()
    :refuse => {
      @is_refusing = true
      []
    }
  }
}

pub fn Museum.receive(edit self, now: Tick, from: Node, message: Message) -> List<Letter> {
  // It never takes up a version without sending it to all of its deputies.
  claim if @watcher.latest != old @watcher.latest { @briefs_deputies(result) }
  claim @watcher.keeps_track(old @watcher, notice_in(from, message), result)

  @react(now, from, message) + @restate(now)
}

fn Museum.react(edit self, now: Tick, from: Node, message: Message) -> List<Letter> {
  claim if @watcher.latest != old @watcher.latest { @briefs_deputies(result) }
  claim @watcher.keeps_track(old @watcher, notice_in(from, message), result)

  match message {
    :proposal(proposal) | :restatement(proposal, _) => @tally(proposal)
      + @decline(proposal.version)
      + @answer(now, proposal, is_restatement: message is :restatement(_, _))
    :endorsement(endorsement) => @tally(endorsement)
    :decline(decline) => {
      @waitlist.hear(decline.version)
      []
    }
    :notice(_) => @watcher.receive(from, message)
    :briefing(_) | :filing(_) => []
  }
}

fn Museum.is_waiting(self) -> Bool { @signer.highest > @watcher.number() }

// When it will give up on a version that it endorsed. It can't just forget one, since another
// museum may be holding the full set of endorsements back.
pub fn Museum.alarm(self) -> Tick? {
  if @watcher.knows_of_dispute() or not @is_waiting() { return none }
  @endorsed_at + @patience
}

pub fn Museum.wake(edit self, now: Tick) -> List<Letter> {
  claim @watcher.latest == old @watcher.latest
  claim @watcher.keeps_track(old @watcher, none, result)

  // It gives up just when it has waited out its patience for a version, and knows of no dispute.
  spec is_waiting = old @signer.highest > old @watcher.latest.version.number
  spec is_unaware = old @watcher.to_beat is none and not old @watcher.is_closed
  claim if is_waiting and is_unaware and now >= @endorsed_at + @patience {
    files(result, @watcher.latest)
  } else {
    result.is_empty()
  }

  if @alarm() is some(due) and now >= due { @watcher.file() } else { [] }
}

fn Museum.objection(self, terms: Terms) -> Obstacle? {
  if @watcher.knows_of_dispute() { return :in_dispute }
  if @is_refusing { return :refusing }
  if terms.custodian >= @roster.museums { :no_such_museum } else { none }
}

// Proposes these terms under the chosen number, or else under its next one.
fn Museum.propose(edit self, now: Tick, terms: Terms, chosen: Number? = none) -> List<Letter> {
  claim if @watcher.latest != old @watcher.latest { succeeds and @briefs_deputies(result) }
  claim @watcher.keeps_track(old @watcher, none, if succeeds { result } else { [] })
  claim if succeeds and chosen is some(number) { @proposes_just(Version { number, terms }, result) }

  own = @endorse_own(now, terms, chosen)
  @proposed = own.version
  @to_others(:proposal(own)) + @tally(own)
}

// Once all that it's waiting on has been declined, it proposes the terms that it holds. If that's
// agreed, it supersedes the declined versions, so nobody has to trust a decline.
fn Museum.restate(edit self, now: Tick) -> List<Letter> {
  claim if @watcher.latest != old @watcher.latest { @briefs_deputies(result) }
  claim @watcher.keeps_track(old @watcher, none, result)
  claim has_no_proposal(result)

  // This only repeats if a cheat has declined the restatement in advance. The waitlist is asked
  // first, so that it drops what has been agreed.
  var letters = List<Letter>()
  while @waitlist.is_all_declined(above: @watcher.number()) and @is_waiting() {
    letters += @restate_once(now) catch _ { break }
  }

  letters
}

fn Museum.restate_once(edit self, now: Tick) -> List<Letter> {
  // It never restates past a version that it endorsed, unless it has heard that one declined.
  proved require every version in @signer.history {
    version.number <= @watcher.number() or @waitlist.declined.has(version)
  }

  claim if succeeds {
    every letter in result {
      if letter.message is :restatement(own, number) {
        Version { number, terms: own.version.terms } == old @watcher.latest.version
      }
    }
  }

  claim if @watcher.latest != old @watcher.latest { succeeds and @briefs_deputies(result) }
  claim @watcher.keeps_track(old @watcher, none, if succeeds { result } else { [] })
  claim if succeeds { has_no_proposal(result) }

  held = @latest()
  own = @endorse_own(now, held.terms)
  @to_others(:restatement(own, of: held.number)) + @tally(own)
}

// Endorses a proposal or a restatement of its own. The order of the tests is a rule, since the
// report gives the first obstacle: an objection, the number, and then the conditions. A number
// whose only fault is that it was endorsed with other terms comes last.
fn Museum.endorse_own(edit self, now: Tick, terms: Terms, chosen: Number? = none) -> Endorsement {
  if @objection(terms) is some(objection) { fail objection }
  if chosen is some(number) and @has_passed(number) { fail Obstacle.out_of_date(number) }
  version = Version { number: chosen else @next_number(), terms }
  if first_broken(@signer.conditions, terms) is some(condition) { fail Obstacle.breach(condition) }

  // It may choose the version that it last endorsed, and then waits for that afresh.
  if @signer.last is some(own) and own.version == version {
    @endorsed_at = now
    return own
  }

  // The signer refuses a number that it has already used for other terms.
  @endorse(now, version) else fail Obstacle.out_of_date(version.number)
}

// The highest number that it has endorsed or declined.
fn Museum.highest_used(self) -> Int { max(@signer.highest, @highest_declined) }

fn Museum.next_number(self) -> Number {
  @highest_used().checked_add(1) else fail Obstacle.out_of_numbers
}

// Whether it holds this number or a higher one, or has used a higher one.
fn Museum.has_passed(self, number: Number) -> Bool {
  number <= @watcher.number() or number < @highest_used()
}

fn Museum.endorse(edit self, now: Tick, version: Version) -> Endorsement? {
  own = try @signer.endorse(version)
  @waitlist.add(version)
  @proposed = none
  @endorsed_at = now
  own
}

// Tells the others if a proposal breaks one of its conditions, whatever its number.
fn Museum.decline(edit self, version: Version) -> List<Letter> {
  // It only declines what it will never endorse.
  claim result.is_empty() or not meets_all(version.terms, @signer.conditions)
  claim every letter in result { letter.message is :decline(it) and it.version == version }

  if @watcher.knows_of_dispute() or @is_refusing { return [] }
  broken = first_broken(@signer.conditions, version.terms) else return []
  @highest_declined = max(@highest_declined, version.number)
  @to_others(:decline(Frozen.of(Decline { version, broken })))
}

fn Museum.answer(
  edit self,
  now: Tick,
  proposal: Endorsement,
  is_restatement: Bool,
) -> List<Letter> {
  claim if @watcher.latest != old @watcher.latest { @briefs_deputies(result) }
  claim @watcher.keeps_track(old @watcher, none, result)

  if @wins_clash_with(proposal, is_restatement) is some(terms) {
    // If it can't try again, its alarm takes the matter to the referee.
    return @propose(now, terms) catch _ { [] }
  }

  if @objection(proposal.version.terms) is not none { return [] }
  own = @endorse(now, proposal.version) else return []
  @to_others(:endorsement(own)) + @tally(own)
}

// When two museums propose different versions with one number, neither can ever be agreed. The
// museum that's listed first proposes its terms again under the next number, and the other yields.
// But a restatement always yields.
fn Museum.wins_clash_with(self, rival: Endorsement, is_restatement: Bool) -> Terms? {
  own = try @proposed
  clashes = rival.version.number == own.number and rival.version != own
  is_pending = own.number > @watcher.number()
  has_priority = is_restatement or @signer.party() < rival.party
  if clashes and is_pending and has_priority { own.terms } else { none }
}

// Counts an endorsement. If it completes a version, that becomes the latest and the deputies get
// it.
fn Museum.tally(edit self, endorsement: Endorsement) -> List<Letter> {
  claim if @watcher.latest != old @watcher.latest { @briefs_deputies(result) }
  claim @watcher.keeps_track(old @watcher, none, result)
  claim has_no_proposal(result)

  version = endorsement.version
  if version.number <= @watcher.number() or endorsement.party >= @roster.museums { return [] }
  edit tally = @tallies.get_or_insert(version.number, Map()).get_or_insert(version.terms, Map())
  tally[endorsement.party] = endorsement
  if tally.size < @roster.museums { return [] }

  agreed = Certificate { version, endorsements: tally.values() }
  while @tallies.first() is some(lowest) and lowest.key <= version.number {
    _ = @tallies.pop_first()
  }

  var letters = @watcher.keep(agreed)
  for deputy, museum in @roster.deputies {
    if museum == @signer.party() {
      letters.push(Letter { to: :deputy(deputy), message: :briefing(agreed) })
    }
  }

  letters
}

fn Museum.to_others(self, message: Message) -> List<Letter> {
  @roster.to_other_museums(@signer.party(), message)
}
