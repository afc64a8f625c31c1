fn notice_for(to: Node) -> Letter { Letter { to, message: :notice(:closed(1)) } }

test "a message takes as long as its link says, in that direction only" (seed: Int) {
  links = Map.of_pairs([((Node.referee, Node.museum(0)), Delay { least: 30, most: 30 })])
  var network = Network.new(Delay { least: 2, most: 4 }, links, seed)
  network.send(:referee, notice_for(:museum(0)))
  network.send(:museum(0), notice_for(:referee))
  expect network.next() is some(first) and first.node == :referee and 2 <= first.at <= 4
  expect network.next() is some(second) and second.node == :museum(0) and second.at == 30
  expect network.next() is none
}

test "a node that comes back gets its mail, and then its alarm" {
  var network = Network.new(Delay { least: 5, most: 5 }, Map(), 0)
  node = Node.museum(0)
  network.reconnect(node)  // It's online already, so this does nothing.
  network.disconnect(node)
  network.schedule(Event { at: 1, node, cause: :alarm })
  network.send(:referee, notice_for(node))
  network.schedule(Event { at: 40, node: :referee, cause: :deadline })
  expect network.next()?.at == 40
  expect network.next() is none

  network.disconnect(node)  // Going offline twice loses nothing.
  network.reconnect(node)
  expect network.next() == Event { at: 40, node, cause: :delivery(:referee, :notice(:closed(1))) }
  expect network.next() == Event { at: 40, node, cause: :alarm }
}
