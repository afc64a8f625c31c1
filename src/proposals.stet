// Follows each honest museum's proposals through their tries, to tell what became of them.
import ./record { Number, Party, Version }

// Its tries are the version first sent, and each new try after a clash.
pub data Proposal { by: Party, first: Version, retries: List<Version> = [] }

pub type Fate = went_through | renumbered(Number) | declined | lost

pub fn Proposal.fate(self, gone_through: Set<Version>, declined: Set<Version>) -> Fate {
  // Whatever is said of a proposal is true, and one that went through is never written off.
  claim (result is :went_through) == gone_through.has(@first)
  claim if result is :renumbered(number) {
    (any it in @retries { gone_through.has(it) and it.number == number })
      and every it in @retries { not gone_through.has(it) or it.number >= number }
  }

  claim if result is :declined | :lost {
    (every it in @retries { not gone_through.has(it) })
      and (result is :declined) == (declined.has(@first) or any it in @retries { declined.has(it) })
  }

  if gone_through.has(@first) { return :went_through }
  if @retries.filter(it => gone_through.has(it)).min_by(it => it.number) is some(lowest) {
    return :renumbered(lowest.number)
  }

  if declined.has(@first) or @retries.any(it => declined.has(it)) { :declined } else { :lost }
}

fn Proposal.last_try(self) -> Version { @retries.last() else @first }

pub type Proposals {
  pub readonly all: List<Proposal> = [],  // In the order first sent.
  latest: Map<Party, Size> = Map(),       // Where each museum's latest one is in `all`.
}

pub fn Proposals.new() -> Proposals { Proposals {} }

// A museum that sends the very version that it last proposed makes no second proposal.
pub fn Proposals.add(edit self, by: Party, version: Version) {
  if @latest.get(by) is some(at) and @all[at].last_try() == version { return }
  @latest[by] = @all.size
  @all.push(Proposal { by, first: version })
}

// A museum only ever tries its latest proposal again.
pub fn Proposals.retry(edit self, by: Party, version: Version) {
  @all[@latest[by]].retries.push(version)
}
