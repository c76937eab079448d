import ./host { Host, prices, stock }

test "a lookup after a write gets a call of its own, which later ones share" {
  var host = Host()
  ann = host.start("ann")
  host.ask(ann, "a")
  expect host.poll() == "a"

  host.batcher.note_write(prices)
  host.ask(ann, "a")
  expect host.poll() == "a"
  expect host.succeed(0) == "a=row"

  host.ask(ann, "a")
  expect host.poll() == ""
  expect host.succeed(1) == "a=row a=row"
}

test "the end of an older call with several keys leaves the newer one open to sharing" {
  var host = Host()
  ann = host.start("ann")
  host.ask(ann, "a b")
  expect host.poll() == "a b"
  host.batcher.note_write(prices)
  host.ask(ann, "a")
  expect host.poll() == "a"
  expect host.succeed(0) == "a=row b=row"

  host.ask(ann, "a b")
  expect host.poll() == "b"
}

test "lookups on both sides of a write share a call that's sent after it" {
  var host = Host()
  ann = host.start("ann")
  host.ask(ann, "a")
  host.batcher.note_write(prices)
  host.ask(ann, "a")
  expect host.poll() == "a"
  expect host.succeed(0) == "a=row a=row"
}

test "a write to one backend leaves another's calls open to sharing" {
  var host = Host()
  ann = host.start("ann")
  host.ask(ann, "a")
  expect host.poll() == "a"
  host.batcher.note_write(stock)
  host.ask(ann, "a")
  expect host.poll() == ""
}
