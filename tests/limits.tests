import /batcher { Batcher, Settings }
import ./host { Host, busy_host, prices, stock }

test "a negative limit is refused, and any other is taken" {
  var batcher = Batcher()
  settings = Settings { max_keys: 1, max_wait: 0s, latency_guess: 0s }
  expect batcher.add_backend(Settings { ..settings, max_calls: -1 }) fails :invalid_settings
  expect batcher.add_backend(Settings { ..settings, max_calls: Int.max_value() }) == 0
}

test "each call that ends makes room for one more, however it ends" {
  var host = Host(max_keys: 1, max_calls: 2)
  host.ask(host.start("ann"), "a b c d")
  expect host.poll() == "a | b" and host.wake_at is none
  _ = host.finish(each(0, 1), each(:rows([]), :rejected, :unavailable))
  expect host.poll() == "c"
}

test "a call counts while it's overdue and unwanted, and the limit outranks a deadline" {
  var host = Host(max_calls: 1)
  ann = host.start("ann")
  unwanted = host.ask(ann, "a")
  expect host.poll() == "a" and host.cancel(unwanted) == "a=canceled"

  host.now = 1h
  host.ask(ann, "a", deadline: 2h)
  expect host.poll() == "" and host.wake_at == 2h
  expect host.poll_at(2h) == "" and host.timeouts == "a=timed_out"
}

test "private calls share their backend's limit, and another backend has its own" {
  var host = busy_host()
  ann = host.start("ann")
  host.ask(ann, "a", is_private: true)
  host.ask(ann, "b", stock)
  expect host.poll() == "b"
  expect host.succeed(1) == "b=row" and host.poll() == ""
  expect host.succeed(0) == "x=row" and host.poll() == "ann: a"
}

test "the batch that was opened first leaves first, even if it got in line last" {
  var host = busy_host(max_wait: 5ms)
  ann = host.start("ann")
  host.ask(ann, "a", is_private: true)
  host.ask(ann, "b c")
  expect host.poll() == ""
  host.now = 5ms
  if each(false, true) { expect host.poll() == "" }
  expect host.succeed(0) == "x=row" and host.poll() == "ann: a"
}

test "a batch that's still held for more keys doesn't keep a later one from the room" {
  var host = busy_host(max_wait: 5ms)
  ann = host.start("ann")
  host.ask(ann, "a", is_private: true)
  host.ask(ann, "b c")
  expect host.succeed(0) == "x=row" and host.poll() == "b c"
}

test "a batch in line isn't held again, though a worker is running" {
  var host = busy_host(max_keys: 10, max_wait: 1h)
  ann = host.start("ann")
  host.batcher.block(ann, host.ask(ann, "a"))
  expect host.poll() == ""
  host.ask(host.start("bo"), "b")
  expect host.succeed(0) == "x=row" and host.poll() == "a b"
}

test "a batch in line takes keys until it's full, and is shared after a write" {
  var host = busy_host()
  ann = host.start("ann")
  host.ask(ann, "a")
  expect host.poll() == ""
  host.batcher.note_write(prices)
  host.ask(ann, "a x c")
  expect host.succeed(0) == "x=row" and host.poll() == "a x"
  expect host.succeed(1) == "a=row a=row x=row" and host.poll() == "c"
}

test "halves keep their call's place, and take no new keys in line" {
  var host = Host(max_keys: 4, max_calls: 1)
  ann = host.start("ann")
  host.ask(ann, "bad a b c d")
  expect host.poll() == "bad a b c"
  expect host.finish(0, :rejected) == "" and host.poll() == "bad a"
  host.ask(ann, "c e")
  expect host.finish(1, :rejected) == "" and host.poll() == "bad"
  expect host.finish(2, :rejected) == "bad=rejected" and host.poll() == "a"
  expect host.succeed(3) == "a=row" and host.poll() == "b c"
  expect host.succeed(4) == "b=row c=row c=row" and host.poll() == "d e"
}

test "a key that nobody wants is left out of a batch in line" {
  var host = busy_host()
  unwanted = host.ask(host.start("ann"), "a b")
  expect host.poll() == "" and host.cancel(unwanted) == "b=canceled"
  expect host.succeed(0) == "x=row" and host.poll() == "a"
}

test "a batch in line that nobody wants is dropped at once, and its place with it" {
  var host = busy_host()
  ann = host.start("ann")
  unwanted = host.ask(ann, "a", deadline: 1ms)
  host.ask(ann, "b", is_private: true)
  expect host.poll() == ""
  if each(false, true) {
    expect host.cancel(unwanted) == "a=canceled"
  } else {
    expect host.poll_at(1ms) == "" and host.timeouts == "a=timed_out"
  }

  host.ask(ann, "a")
  expect host.succeed(0) == "x=row" and host.poll() == "ann: b"
}

// Until a call returns rows, the next is allowed 30 ms.
test "a batch is too late only if none of its unanswered lookups has time" {
  var host = busy_host()
  ann = host.start("ann")
  host.ask(ann, "a", deadline: 30ms - 1us)
  patient = host.ask(ann, "b", deadline: each(some(30ms), none))
  host.ask(ann, "c")
  expect host.poll() == ""

  gives_up = each(false, true)
  if gives_up { expect host.cancel(patient) == "b=canceled" }
  _ = host.finish(0, :unavailable)
  expect host.poll() == if gives_up { "c" } else { "a b" }
}

test "a batch that was passed over gets its turn back when a lookup shares its key" {
  var host = busy_host(max_keys: 1)
  ann = host.start("ann")
  host.ask(ann, "a", deadline: 5ms)
  host.ask(ann, "b c")
  _ = host.finish(0, :unavailable)
  expect host.poll() == "b" and host.wake_at == 5ms
  host.ask(ann, "a")
  _ = host.finish(1, :unavailable)
  expect host.poll() == "a"
}

test "a half that's too late is passed over, and is still sent if there's room in time" {
  var host = Host(max_keys: 2, max_calls: 1)
  ann = host.start("ann")
  host.ask(ann, "a", deadline: 5ms)
  host.ask(ann, "b c")
  expect host.poll() == "a b" and host.finish(0, :rejected) == ""
  expect host.poll() == "b" and host.finish(1, :rejected) == "b=rejected"
  expect host.poll() == "c" and host.finish(2, :rejected) == "c=rejected"
  expect host.poll() == "a"
}

test "the parts of a batch that was too large are judged one by one" {
  var host = busy_host(max_keys: 4)
  ann = host.start("ann")
  host.ask(ann, "a b c", deadline: 5ms)
  host.ask(ann, "d e")
  host.batcher.set_max_keys(prices, 1)
  for position, key in ["d", "e", "a", "b", "c"] {
    _ = host.finish(position, :unavailable)
    expect host.poll() == key
  }
}

test "time in line isn't response time" {
  var host = busy_host(max_wait: 1h)
  ann = host.start("ann")
  host.ask(ann, "a b")
  expect host.poll_at(1s) == ""
  expect host.finish(0, :unavailable) == "x=unavailable" and host.poll() == "a b"
  host.now += 10ms
  expect host.succeed(1) == "a=row b=row"

  // One call of 10 ms is allowed 30 ms.
  host.ask(ann, "c", deadline: 2s)
  expect host.poll() == "" and host.wake_at == 2s - 30ms
}

test "a batch is held for the answers to a call, but not while that's in line" {
  var host = busy_host(max_wait: 50ms)
  ann = host.start("ann")
  host.batcher.block(ann, host.ask(ann, "a"))
  expect host.poll() == ""

  host.now = 1ms
  bo = host.start("bo")
  host.batcher.block(bo, host.ask(bo, "b", stock))
  expect host.poll() == "b"
  expect host.finish(1, :unavailable) == "b=unavailable"
  expect host.succeed(0) == "x=row" and host.poll() == "a"

  host.now = 2ms
  host.batcher.block(bo, host.ask(bo, "c", stock))
  expect host.poll() == ""
}
