// Checks the rules of endorsing, filing, closing and the network, over a whole run that has closed.
import ../protocol { Message, Node, Notice, Tick }
import ../record { Party, Version }
import ./cases { Reached }
import ./run { Run }

pub fn check_rules(run: Run, edit reached: Reached) {
  check_network(run)
  (deadline, final) = run.closing()
  expect final == run.timely_filings().max_by(filing => filing.1.number)?.1
  check_endorsements(run, final, edit reached)
  check_closing(run, deadline, final)
  expect run.holdings.keys() == run.honest_museums()
  for party in run.honest_museums() {
    check_unforged(run, party)
    check_giving_up(run, party, edit reached)
    check_no_rollback(run, party, final, edit reached)
  }
}

fn check_endorsements(run: Run, final: Version, edit reached: Reached) {
  var by_anyone_honest = Set<Version>()
  for party in run.honest_museums() {
    versions = run.endorsed_by(party)
    expect not has_rivals(versions)
    expect versions.has(final)
    by_anyone_honest.add_all(versions)
  }

  if has_rivals(by_anyone_honest.intersection(offers(run))) {
    reached.add(:rivals_split_honest_museums)
  }
}

pub fn has_rivals(versions: Set<Version>) -> Bool {
  Set.of(versions.map(version => version.number)).size != versions.size
}

fn offers(run: Run) -> Set<Version> {
  Set.of(run.scenario.script.filter_map(cue => if cue.action is :cheat(:offer(it, _)) {
    it
  } else {
    none
  }))
}

// The referee's last word is the close, which is said once, on the deadline.
fn check_closing(run: Run, deadline: Tick, final: Version) {
  var notices = List<(Tick, Notice)>()
  for step in run.steps {
    for letter in step.sent {
      if letter.to == :museum(0) and letter.message is :notice(notice) {
        notices.push((step.event.at, notice))
      }
    }
  }

  expect notices.last() == (deadline, :closed(final.number))
  expect notices.count(notice => notice.1 is :closed(_)) == 1
}

// How many ticks are to spare, at worst, when this node's challenge for a museum reaches the
// referee. It needs the version and the referee's notice, and then to be online for one tick. Only
// its own links count. Returns none if the challenge may be too late.
fn slack(run: Run, defender: Node, museum: Node, agreed_at: Tick, opened_at: Tick) -> Size? {
  briefed_at = agreed_at + if defender == museum { 0 } else { run.delay(museum, defender).most }
  told_at = opened_at + run.delay(:referee, defender).most
  sent_at = try run.next_online(defender, max(briefed_at, told_at))
  last_chance = opened_at + run.scenario.period - 1
  Size.of(last_chance - (sent_at + run.delay(defender, :referee).most))
}

fn check_no_rollback(run: Run, party: Party, final: Version, edit reached: Reached) {
  (opened_at, first) = run.timely_filings()[0]
  museum = Node.museum(party)
  var defenders: List<Node> = [museum]
  for index, deputy in run.scenario.deputies {
    if deputy.museum == party { defenders.push(:deputy(index)) }
  }

  agreements = run.agreements(party)
  expect agreements.last()?.1 == run.holdings[party]
  for (agreed_at, held) in agreements {
    slacks = defenders.map(defender => slack(run, defender, museum, agreed_at, opened_at))
    first_able = slacks.find_where(slack => slack is not none) else continue
    expect final == held or final.number > held.number

    if held.number <= first.number { continue }
    reached.add(if first_able == 0 { :by_museum } else { :by_deputy_alone })
    if first_able > 1 { reached.add(:by_later_deputy_alone) }
    if slacks.all(slack => slack is none | some(0)) { reached.add(:with_no_tick_to_spare) }
    if run.scenario.links.any((_, delay) => delay.least >= run.scenario.period) {
      reached.add(:despite_slow_link)
    }
  }
}

// A museum isn't left waiting for a version that never comes. By the time that it's out of patience
// and online, it has gone to the referee or heard from it.
fn check_giving_up(run: Run, party: Party, edit reached: Reached) {
  own = run.steps.filter(step => step.event.node == :museum(party))
  last_endorsement = own.last_where(step => {
    step.sent.any(letter => letter.message is :proposal(_) | :endorsement(_) | :restatement(_, _))
  }) else return

  due = run.next_online(:museum(party), last_endorsement.event.at + run.scenario.patience)
    else return
  if own.first_where(step => step.event.cause is :alarm and not step.sent.is_empty()) is some(it) {
    expect it.event.at == due
    reached.add(:gave_up_waiting)
  }

  if run.endorsed_by(party).all(version => version.number <= run.holdings[party].number) { return }
  first_contact = own.first_where(step => {
    step.event.cause is :delivery(:referee, _) or step.sent.any(letter => letter.to is :referee)
  })

  expect first_contact is some(step) and step.event.at <= due
}

// Each letter arrives once and unaltered, within its link's delays or else as soon as its node is
// back.
fn check_network(run: Run) {
  var posted = Map<(Node, Node, Message), List<Tick>>()
  for step in run.steps {
    (at, node) = (step.event.at, step.event.node)
    if step.event.cause is not :cue(_) { expect run.next_online(node, at) == at }
    if step.event.cause is :delivery(from, message) {
      // Equal letters can't be told apart, so they're matched in order.
      sent_at = posted[(from, node, message)].remove(0)
      delay = run.delay(from, node)
      expect sent_at + delay.least <= at <= (run.next_online(node, sent_at + delay.most) else at)
    }

    for letter in step.sent {
      posted.get_or_insert((node, letter.to, letter.message), []).push(at)
    }
  }

  for (from, to, _), unread in posted {
    for sent_at in unread {
      expect run.next_online(to, sent_at + run.delay(from, to).most) is none
    }
  }
}

// Every endorsement in an honest museum's name that's filed is one that it was seen to make.
fn check_unforged(run: Run, party: Party) {
  genuine = run.endorsed_by(party)
  for step in run.steps {
    :delivery(_, :filing(filed)) = step.event.cause else continue
    expect filed.endorsements.all(it => it.party != party or genuine.has(it.version))
  }
}
