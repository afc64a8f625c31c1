// The versions that an honest museum has endorsed, and those that it has heard declined.
import ./record { Number, Version }

pub type Waitlist {
  endorsed: List<Version> = [],  // Less those that were found to be declined or superseded.
  // A decline can overtake its proposal, so any of them may matter.
  pub readonly declined: Set<Version> = Set(),
}

pub fn Waitlist.new() -> Waitlist { Waitlist {} }

pub spec fn Waitlist.knows_of(self, version: Version) -> Bool {
  @endorsed.has(version) or @declined.has(version)
}

pub fn Waitlist.add(edit self, version: Version) { @endorsed.push(version) }

pub fn Waitlist.hear(edit self, declined: Version) { @declined.add(declined) }

// `above` is the number that the museum holds, which only goes up. So a version that's passed over
// can be dropped, and a long backlog isn't searched again for each letter.
pub fn Waitlist.is_all_declined(edit self, above: Number) -> Bool {
  claim @declined == old @declined
  claim every version in old @endorsed { version.number <= above or @knows_of(version) }
  claim result
    == every version in old @endorsed { version.number <= above or @declined.has(version) }

  while @endorsed.last() is some(last) and (last.number <= above or @declined.has(last)) {
    _ = @endorsed.pop()
  }

  @endorsed.is_empty()
}
