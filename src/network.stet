// The simulated network and clock. Messages are delayed, so they can overtake each other, but they
// are never lost or altered. Those for a node that's offline wait until it's back.
import random
import ./protocol { Letter, Message, Node, Tick }
import ./scenario { Cue, Delay }

pub type Cause = deadline | cue(Cue) | delivery(from: Node, message: Message) | alarm

pub data Event { at: Tick, node: Node, cause: Cause }

// The order of the events within one tick. Alarms come last, so that a museum reads its mail
// before it gives up on anyone.
table rank(cause: Cause) -> Int {
  :deadline       => 0
  :cue(_)         => 1
  :delivery(_, _) => 2
  :alarm          => 3
}

type Queued { event: Event, serial: Int }

fn is_earlier(a: Queued, b: Queued) -> Bool {
  (a.event.at, rank(a.event.cause), a.serial) < (b.event.at, rank(b.event.cause), b.serial)
}

pub type Network {
  delay: Delay,
  links: Map<(Node, Node), Delay>,
  rng: random.Rng,
  now: Tick = 0,
  next_serial: Int = 0,
  queue: Heap<Queued> = Heap(),
  mailboxes: Map<Node, List<Queued>> = Map(),  // There's one for each node that's offline.
  // The mail of nodes that came back in this tick. It stays out of the queue until the tick's cues
  // are over, so that going offline again costs nothing.
  unopened: Map<Node, List<Queued>> = Map(),
}

pub fn Network.new(delay: Delay, links: Map<(Node, Node), Delay>, seed: Int) -> Network {
  Network { delay, links, rng: random.new(seed) }
}

pub fn Network.schedule(edit self, take event: Event) {
  require event.at >= @now

  @queue.push(Queued { event, serial: @next_serial }, is_earlier)
  @next_serial += 1
}

pub fn Network.send(edit self, from: Node, letter: Letter) {
  delay = @links.get((from, letter.to)) else @delay
  at = @now + @rng.between(delay.least, delay.most)
  @schedule(Event { at, node: letter.to, cause: :delivery(from, letter.message) })
}

// Moves time on to the next event, or returns none if nothing more will happen. Most of a run is
// spent moving events about in the queue, which `simd` speeds up.
pub simd fn Network.next(edit self) -> Event? {
  if not @unopened.is_empty() and not @has_cue_now() { @open_mail() }
  loop {
    queued = try @queue.pop(is_earlier)
    @now = queued.event.at
    if queued.event.cause is :cue(_) { return queued.event }
    edit mailbox = @mailboxes.get(queued.event.node) else return queued.event
    mailbox.push(queued)
  }
}

fn Network.has_cue_now(self) -> Bool {
  @queue.peek() is some(first) and first.event.at == @now and first.event.cause is :cue(_)
}

fn Network.open_mail(edit self) {
  for _, mail in take replace(edit @unopened, Map()) {
    for queued in take mail {
      @queue.push(Queued { ..queued, event: Event { ..queued.event, at: @now } }, is_earlier)
    }
  }
}

pub fn Network.is_online(self, node: Node) -> Bool { not @mailboxes.has(node) }

pub fn Network.disconnect(edit self, node: Node) {
  if @is_online(node) { @mailboxes[node] = @unopened.swap_remove(node) else [] }
}

pub fn Network.reconnect(edit self, node: Node) {
  mailbox = @mailboxes.swap_remove(node) else return
  @unopened[node] = mailbox
}
