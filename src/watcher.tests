import ./samples { certificate, version }

fn holding(number: Number) -> Watcher { Watcher.new(3, certificate(version(number))) }

fn challenge(number: Number) -> List<Letter> {
  [Letter { to: :referee, message: :filing(certificate(version(number))) }]
}

fn Watcher.brief(edit self, number: Number) -> List<Letter> {
  @receive(:museum(0), :briefing(certificate(version(number))))
}

fn Watcher.tell(edit self, notice: Notice) -> List<Letter> { @receive(:referee, :notice(notice)) }

test "an old version is challenged once, and a current one isn't" {
  var watcher = holding(3)
  expect watcher.tell(:standing(1)) == challenge(3)
  expect watcher.tell(:standing(2)).is_empty()

  watcher = holding(3)
  expect watcher.tell(:standing(each(3, 4))).is_empty()
}

test "a briefing that arrives after the notice is presented if it would win" {
  var watcher = holding(1)
  expect watcher.tell(:standing(3)).is_empty()
  expect watcher.tell(:standing(1)).is_empty()  // This one was overtaken.
  expect watcher.brief(3).is_empty()
  expect watcher.brief(4) == challenge(4)
}

test "a briefing that's old or not unanimous is ignored" {
  var watcher = holding(1)
  expect watcher.brief(3).is_empty() and watcher.brief(2).is_empty()
  expect watcher.receive(:museum(0), :briefing(certificate(version(9), [0, 1]))).is_empty()
  expect watcher.tell(:standing(1)) == challenge(3)
}

test "a museum can't silence a watcher by posing as the referee" {
  var watcher = holding(2)
  expect watcher.receive(:museum(2), :notice(each(Notice.closed(1), Notice.standing(9)))).is_empty()
  expect watcher.tell(:standing(1)) == challenge(2)
}

test "nothing is challenged once the record is known to be closed" {
  var watcher = holding(2)
  expect watcher.tell(:closed(1)).is_empty()
  expect watcher.tell(:standing(1)).is_empty() and watcher.brief(3).is_empty()
}
