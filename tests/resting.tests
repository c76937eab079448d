import /batcher { Batcher, Settings }
import /core/reply { Reply }
import /core/terms { WorkerId }
import ./host { Host, stock }

const ann: WorkerId = 0

fn new_host(max_wait: Duration = 0s, max_calls: Int = 0, rest: Duration = 100ms) -> Host {
  var host = Host(max_keys: 2, max_wait: max_wait, max_calls: max_calls, rest: rest)
  _ = host.start("ann")
  host
}

// Has a call for a new key leave at once, and returns its position.
fn Host.send_one(edit self) -> Int {
  key = "k{@calls.size}"
  @ask(ann, key, deadline: @now + 1us)
  if @poll() != key { panic("the backend should have room") }
  @calls.size - 1
}

fn Host.end_calls(edit self, replies: [Reply]) {
  for reply in replies { _ = @finish(@send_one(), reply) }
}

fn Host.go_down(edit self) { @end_calls([:unavailable, :unavailable, :unavailable]) }

fn Host.is_resting(self) -> Bool {
  var probe = copy self
  probe.ask(ann, "probe")
  _ = probe.poll()
  probe.turned_away == "probe=resting"
}

test "a negative rest is refused, and no rest is none" {
  var batcher = Batcher()
  settings = Settings { max_keys: 1, max_wait: 0s, latency_guess: 0s, rest: -1us }
  expect batcher.add_backend(settings) fails :invalid_settings

  var host = new_host(rest: 0s)
  host.go_down()
  host.ask(ann, "a b c")
  expect host.poll() == "a b | c"
}

test "a trial goes to the first batch that isn't too late" {
  var host = new_host()
  host.go_down()
  host.now = 100ms
  host.ask(ann, "a b", deadline: 105ms)
  host.ask(ann, "c")
  expect host.poll() == "c"
}

test "a rest takes three unavailable calls, which rows interrupt and a rejection doesn't" {
  var host = new_host()
  host.end_calls([:unavailable, :unavailable, :rows([]), :unavailable, :rejected, :rejected])
  host.end_calls([:rejected, :unavailable, :rejected])
  expect not host.is_resting()
  host.end_calls([:unavailable])
  expect host.is_resting()
  host.now = 100ms - 1us
  expect host.is_resting()
  host.now = 100ms
  expect not host.is_resting()
}

test "a rest fails what's held, ready or in line, and spares other backends" {
  var host = new_host(max_wait: 1h, max_calls: 1)
  host.end_calls([:unavailable, :unavailable])
  last = host.send_one()
  host.ask(ann, "a b")
  host.ask(ann, "held", is_private: true)
  host.ask(ann, "s t u v w", stock)
  expect host.poll() == "s t"
  host.ask(ann, "c d")

  expect host.finish(last, :unavailable) == "k2=unavailable" and host.poll() == ""
  expect host.turned_away == "held=resting c=resting d=resting a=resting b=resting"
  expect host.succeed(3) == "s=row t=row" and host.poll() == "u v"
}

test "a call in flight answers its own lookups during a rest, and takes no more" {
  var host = new_host()
  host.ask(ann, "a")
  expect host.poll() == "a"
  host.go_down()
  host.ask(ann, "a")
  expect host.succeed(0) == "a=row"
  expect host.poll() == "" and host.turned_away == "a=resting" and host.is_resting()
}

test "a call that's rejected during a rest isn't split, and only a lone key is blamed" {
  var host = new_host()
  host.ask(ann, "a b bad")
  expect host.poll() == "a b | bad"
  host.go_down()
  expect host.finish(0, :rejected) == "" and host.finish(1, :rejected) == "bad=rejected"
  expect host.poll() == "" and host.turned_away == "a=resting b=resting"
  host.batcher.finish_worker(ann)
  expect host.batcher.is_idle()
}

test "a late poll still fails a rest's lookups, and none that came after it" {
  var host = new_host()
  host.end_calls([:unavailable, :unavailable])
  last = host.send_one()
  host.ask(ann, "a")
  _ = host.finish(last, :unavailable)
  host.ask(ann, "b")
  host.ask(ann, "late", deadline: 50ms)
  expect host.cancel(host.ask(ann, "gone")) == "gone=canceled"

  host.now = 100ms
  host.ask(ann, "b a")
  expect host.poll() == "b a"
  expect host.turned_away == "a=resting b=resting" and host.timeouts == "late=timed_out"
}

test "a trial has one call at a time, until one returns rows" {
  var host = new_host()
  host.go_down()
  host.now = 100ms
  host.ask(ann, "bad a b c d e")
  expect host.poll() == "bad a"
  expect host.finish(3, :rejected) == "" and host.poll() == "bad"
  expect host.finish(4, :rejected) == "bad=rejected" and host.poll() == "a"
  expect host.succeed(5) == "a=row" and host.poll() == "b c | d e"

  host.end_calls([:unavailable, :unavailable])
  expect not host.is_resting()
}

test "one unavailable call on trial starts a whole new rest" {
  var host = new_host()
  host.go_down()
  host.ask(ann, "early")
  expect host.poll_at(100ms) == ""
  host.ask(ann, "a b c")
  expect host.poll() == "a b"
  host.now = 110ms
  expect host.finish(3, :unavailable) == "a=unavailable b=unavailable"
  expect host.poll() == "" and host.turned_away == "c=resting"
  host.now = 210ms - 1us
  expect host.is_resting()
}

test "a call from before a rest neither lengthens nor ends it, nor the trial" {
  var host = new_host()
  host.ask(ann, "old")
  expect host.poll() == "old"
  host.go_down()
  host.now = each(50ms, 100ms)
  _ = host.finish(0, each(:rows([]), :rejected, :unavailable))
  expect host.is_resting() == (host.now < 100ms)

  host.now = 100ms
  host.ask(ann, "a b c")
  expect host.poll() == "a b"
}

test "a call from before a rest isn't the trial's one call, but counts toward the limit" {
  var host = new_host(max_calls: 2)
  host.ask(ann, "old")
  expect host.poll() == "old"
  host.go_down()
  host.now = 100ms
  host.ask(ann, "a b c d e")
  expect host.poll() == "a b"
  expect host.succeed(4) == "a=row b=row" and host.poll() == "c d"
  expect host.succeed(0) == "old=row" and host.poll() == "e"
}

test "after the trial, a call from before the rest can reset the count but not add to it" {
  var host = new_host()
  host.ask(ann, "old")
  expect host.poll() == "old"
  host.go_down()
  host.now = 100ms
  host.end_calls([:rows([]), :unavailable, :unavailable])

  has_rows = each(false, true)
  _ = host.finish(0, if has_rows { :rows([]) } else { :unavailable })
  expect not host.is_resting()
  host.end_calls([:unavailable])
  expect host.is_resting() == not has_rows
}
