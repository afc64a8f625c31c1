// Keeps the latest agreed version, and presents it whenever the referee has an older one. Every
// honest museum has a watcher. A deputy is a watcher and nothing else, so it can't endorse.
import ./endorsements { Certificate, endorsed_by_all }
import ./protocol { Letter, Message, Node, Notice, filing }
import ./record { Number }

pub type Watcher {
  pub readonly museums: Size,
  pub readonly latest: Certificate,
  // The highest number that the referee is known to have, or has been sent from here.
  pub readonly to_beat: Number? = none,
  pub readonly is_closed: Bool = false,
}
  claim endorsed_by_all(@latest, @museums)

  // It never sits on a newer version during a dispute.
  claim if @to_beat is some(number) { @is_closed or @number() <= number }

  claim every method {
    @number() >= (old self).number() and @museums == old @museums
  }

pub fn Watcher.new(museums: Size, first: Certificate) -> Watcher {
  require first.is_unanimous(museums)

  Watcher { museums, latest: first }
}

pub fn Watcher.number(self) -> Number { @latest.version.number }

pub fn Watcher.knows_of_dispute(self) -> Bool { @to_beat is not none or @is_closed }

pub spec fn files(letters: [Letter], certificate: Certificate) -> Bool {
  letters.size == 1
    and letters[0].to == :referee
    and letters[0].message is :filing(filed)
    and filed == certificate
}

// A notice only counts if it comes from the referee.
pub spec fn notice_in(from: Node, message: Message) -> Notice? {
  if from is :referee and message is :notice(notice) { notice } else { none }
}

// Whether a step left a watcher with a true picture of the dispute. It misses no notice and forgets
// none, and only believes that the referee has a version if it was told so, or sent that itself.
pub spec fn Watcher.keeps_track(self, was: Watcher, heard: Notice?, sent: [Letter]) -> Bool {
  if was.is_closed or heard is some(:closed(_)) { return @is_closed }  // Nothing else matters then.
  not @is_closed and match @to_beat {
    none => was.to_beat is none and heard is not some(:standing(_))
    some(number) => was.to_beat == number
      or heard == :standing(number)
      or (number == @latest.version.number
        and sent.has(Letter { to: :referee, message: :filing(@latest) }))
  }
}

pub fn Watcher.receive(edit self, from: Node, message: Message) -> List<Letter> {
  claim @keeps_track(old self, notice_in(from, message), result)

  // A deputy holds at least what it has been sent, in whatever order that came.
  claim if message is :briefing(certificate) and endorsed_by_all(certificate, @museums) {
    @latest.version.number >= certificate.version.number
  }

  match message {
    :briefing(certificate) => @keep(certificate)
    :notice(notice) if from is :referee => @heed(notice)
    :notice(_)
      | :proposal(_)
      | :endorsement(_)
      | :decline(_)
      | :restatement(_, _)
      | :filing(_) => []
  }
}

// Takes up a version if it's valid and newer.
pub fn Watcher.keep(edit self, certificate: Certificate) -> List<Letter> {
  claim @latest
    == if endorsed_by_all(certificate, @museums)
        and certificate.version.number > (old self).number() {
          certificate
        } else {
          old @latest
        }

  // A version that turns up during a dispute is presented at once, if it would win.
  claim if old @to_beat is some(number) and number < @number() and not @is_closed {
    files(result, @latest)
  } else {
    result.is_empty()
  }

  if certificate.version.number <= @number() or not certificate.is_unanimous(@museums) { return [] }
  must_challenge = @to_beat is some(number) and number < certificate.version.number
  @latest = certificate
  if not must_challenge or @is_closed { return [] }
  @to_beat = certificate.version.number
  [filing(@latest)]
}

// Notices can overtake each other, so an older one never undoes a newer one.
fn Watcher.heed(edit self, notice: Notice) -> List<Letter> {
  // The first news of an older version is answered at once.
  claim if notice is :standing(number)
      and number < @number()
      and not (old self).knows_of_dispute() {
    files(result, @latest)
  } else {
    result.is_empty()
  }

  claim @knows_of_dispute() and @latest == old @latest

  match notice {
    :closed(_) => {
      @is_closed = true
      []
    }
    :standing(number) => {
      must_challenge = not @knows_of_dispute() and number < @number()
      @to_beat = max(@to_beat else number, max(number, @number()))
      if must_challenge { [filing(@latest)] } else { [] }
    }
  }
}

// Goes to the referee without waiting for a dispute.
pub fn Watcher.file(edit self) -> List<Letter> {
  claim files(result, @latest) and @latest == old @latest and @knows_of_dispute()

  @to_beat = max(@to_beat else @number(), @number())
  [filing(@latest)]
}
