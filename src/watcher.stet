// Keeps the latest agreed version, and presents it whenever the referee has an older one. Every
// honest museum has a watcher. A deputy is a watcher and nothing else, so it can't endorse.
import ./endorsements { Certificate, endorsed_by_all }
import ./protocol { Letter, Message, Node, Notice, filing }
import ./record { Number }

pub type Watcher {
  pub readonly museums: Size,
  pub readonly latest: Certificate,
  // The highest number that the referee is known to have, or has been sent from here.
  pub readonly to_beat: Number? = none,
  pub readonly is_closed: Bool = false,
}
  claim endorsed_by_all(@latest, @museums)

  // It never sits on a newer version during a dispute.
  claim if @to_beat is some(number) { @is_closed or @number() <= number }

  claim every method {
    @number() >= (old self).number() and @museums == old @museums
  }

pub fn Watcher.new(museums: Size, first: Certificate) -> Watcher {
  require first.is_unanimous(museums)

  Watcher { museums, latest: first }
}

pub fn Watcher.number(self) -> Number { @latest.version.number }

pub fn Watcher.knows_of_dispute(self) -> Bool { @to_beat is not none or @is_closed }

pub spec fn files(letters: [Letter], certificate: Certificate) -> Bool {
  letters.size == 1
    and letters[0].to == :referee
    and letters[0].message is :filing(filed)
    and filed == certificate
}

pub fn Watcher.receive(edit self, from: Node, message: Message) -> List<Letter> {
  match message {
    :briefing(certificate) => @keep(certificate)
    :notice(notice) if from is :referee => @heed(notice)
    :notice(_) | :proposal(_) | :endorsement(_) | :filing(_) => []
  }
}

// Takes up a version if it's valid and newer.
pub fn Watcher.keep(edit self, certificate: Certificate) -> List<Letter> {
  claim @latest
    == if endorsed_by_all(certificate, @museums)
        and certificate.version.number > (old self).number() {
          certificate
        } else {
          old @latest
        }

  // A version that turns up during a dispute is presented at once, if it would win.
  claim if old @to_beat is some(number) and number < @number() and not @is_closed {
    files(result, @latest)
  } else {
    result.is_empty()
  }

  if certificate.version.number <= @number() or not certificate.is_unanimous(@museums) { return [] }
  must_challenge = @to_beat is some(number) and number < certificate.version.number
  @latest = certificate
  if not must_challenge or @is_closed { return [] }
  @to_beat = certificate.version.number
  [filing(@latest)]
}

// Notices can overtake each other, so an older one never undoes a newer one.
fn Watcher.heed(edit self, notice: Notice) -> List<Letter> {
  // The first news of an older version is answered at once.
  claim if notice is :standing(number)
      and number < @number()
      and not (old self).knows_of_dispute() {
    files(result, @latest)
  } else {
    result.is_empty()
  }

  claim @knows_of_dispute() and @latest == old @latest

  match notice {
    :closed(_) => {
      @is_closed = true
      []
    }
    :standing(number) => {
      must_challenge = not @knows_of_dispute() and number < @number()
      @to_beat = max(@to_beat else number, max(number, @number()))
      if must_challenge { [filing(@latest)] } else { [] }
    }
  }
}

// Goes to the referee without waiting for a dispute.
pub fn Watcher.file(edit self) -> List<Letter> {
  claim files(result, @latest) and @latest == old @latest and @knows_of_dispute()

  @to_beat = max(@to_beat else @number(), @number())
  [filing(@latest)]
}
