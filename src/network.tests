fn notice_for(to: Node) -> Letter { Letter { to, message: :notice(:closed(1)) } }

test "a message takes as long as its link says, in that direction only" (seed: Int) {
  links = Map.of_pairs([((Node.referee, Node.museum(0)), Delay { least: 30, most: 30 })])
  var network = Network.new(Delay { least: 2, most: 4 }, links, seed)
  network.send(:referee, notice_for(:museum(0)))
  network.send(:museum(0), notice_for(:referee))
  expect network.next() is some(first) and first.node == :referee and 2 <= first.at <= 4
  expect network.next() is some(second) and second.node == :museum(0) and second.at == 30
  expect network.next() is none
}

test "a node that comes back gets its mail, and then its alarm" {
  var network = Network.new(Delay { least: 5, most: 5 }, Map(), 0)
  node = Node.museum(0)
  network.reconnect(node)  // It's online already, so this does nothing.
  network.disconnect(node)
  network.schedule(Event { at: 1, node, cause: :alarm })
  network.send(:referee, notice_for(node))
  network.schedule(Event { at: 40, node: :referee, cause: :deadline })
  expect network.next()?.at == 40
  expect network.next() is none

  network.disconnect(node)  // Going offline twice loses nothing.
  network.reconnect(node)
  expect network.next() == Event { at: 40, node, cause: :delivery(:referee, :notice(:closed(1))) }
  expect network.next() == Event { at: 40, node, cause: :alarm }
}

test "mail that waited is read in the order sent, though it arrived in another" {
  links = Map.of_pairs([((Node.referee, Node.museum(0)), Delay { least: 9, most: 9 })])
  var network = Network.new(Delay { least: 1, most: 1 }, links, 0)
  network.disconnect(:museum(0))
  network.send(:referee, notice_for(:museum(0)))
  network.send(:museum(1), notice_for(:museum(0)))
  expect network.next() is none

  network.reconnect(:museum(0))
  expect network.next()?.cause is some(:delivery(:referee, _))
  expect network.next()?.cause is some(:delivery(:museum(1), _))
}

test "every delay from the least to the most occurs" (seed: Int) {
  var network = Network.new(Delay { least: 2, most: 5 }, Map(), seed), ticks = List<Tick>()
  for _ in 0..200 { network.send(:referee, notice_for(:museum(0))) }
  while network.next() is some(event) { ticks.push_unique(event.at) }
  expect ticks == [2, 3, 4, 5]
}

type EarlyTick = Int where 0 <= it <= 6
type Pair = Int where 0 <= it <= 1
type Planned = comes_online | goes_offline | mail | alarm

fn planned_event(line: Size, at: Tick, node: Node, what: Planned) -> Event {
  cause: Cause = match what {
    :comes_online => :cue(Cue { at, actor: node, action: :come_online, line })
    :goes_offline => :cue(Cue { at, actor: node, action: :go_offline, line })
    :mail => :delivery(:referee, :notice(:standing(line + 1)))
    :alarm => :alarm
  }

  Event { at, node, cause }
}

// In each tick the script's lines come first. Then the nodes that are left online get all that's
// due, in the order sent, with the alarms last.
fn plain_order(events: [Event]) -> List<Event> {
  var order = List<Event>(), waiting = copy events, offline = Set<Node>()
  for now in 0..=6 {
    for event in events {
      :cue(cue) = event.cause else continue
      if event.at != now { continue }
      order.push(event)
      if cue.action is :go_offline {
        offline.add(event.node)
      } else {
        offline.swap_remove(event.node)
      }
    }

    due = waiting.filter(it => it.at <= now and not offline.has(it.node))
    order += due.filter(it => it.cause is :delivery(_, _)).map(it => Event { ..it, at: now })
    order += due.filter(it => it.cause is :alarm).map(it => Event { ..it, at: now })
    waiting.retain(it => not due.has(it))
  }

  order
}

test "mail is read at the right tick and in the right order, however nodes come and go" (
  plan: List<(EarlyTick, Pair, Planned)>,
) {
  var network = Network.new(Delay { least: 1, most: 1 }, Map(), 0), events = List<Event>()
  for line, (at, party, what) in plan { events.push(planned_event(line, at, :museum(party), what)) }
  for event in events { network.schedule(event) }

  var order = List<Event>()
  while network.next() is some(event) {
    if event.cause is :cue(cue) {
      if cue.action is :go_offline {
        network.disconnect(event.node)
      } else {
        network.reconnect(event.node)
      }
    }

    order.push(event)
  }

  expect order == plain_order(events)
}
