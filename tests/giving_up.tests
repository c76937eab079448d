import ./host { Host }

test "a lookup times out at its own deadline, and the late reply goes only to the others" {
  var host = Host()
  ann = host.start("ann")
  host.ask(ann, "a", deadline: 50ms)
  host.ask(ann, "a", deadline: 90ms)
  host.batcher.finish_worker(ann)
  expect host.poll() == "a" and host.wake_at == 50ms

  expect host.poll_at(50ms - 1us) == "" and host.timeouts == ""
  expect host.poll_at(50ms) == "" and host.timeouts == "a=timed_out" and host.wake_at == 90ms
  expect host.succeed(0) == "a=row"
  expect host.poll_at(90ms) == "" and host.timeouts == "" and host.batcher.is_idle()
}

test "a lookup that's already late is never sent" {
  var host = Host()
  ann = host.start("ann")
  host.ask(ann, "a", deadline: each(0s, -1h))
  host.batcher.finish_worker(ann)
  expect host.poll() == "" and host.timeouts == "a=timed_out" and host.batcher.is_idle()
}

test "a key is left out once nobody wants it, and that call can't then be shared for it" {
  var host = Host()
  ann = host.start("ann")
  expect host.cancel(host.ask(ann, "a a")) == "a=canceled"
  expect host.cancel(host.ask(ann, "b")) == "b=canceled"
  expect host.poll() == "a"
  host.ask(ann, "b")
  expect host.poll() == "b"
}

test "canceling an answered lookup does nothing" {
  var host = Host()
  lookup = host.ask(host.start("ann"), "a")
  expect host.poll() == "a" and host.succeed(0) == "a=row"
  expect host.cancel(lookup) == ""
}

test "a key isn't blamed because the bad key's lookup has left the call" {
  var host = Host()
  bad = host.ask(host.start("ann"), "a bad")
  expect host.poll() == "a bad"
  expect host.cancel(bad) == "bad=canceled"
  expect host.finish(0, :rejected) == ""
  expect host.poll() == "a"
}
