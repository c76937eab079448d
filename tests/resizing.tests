// Changes of a backend's max_keys. go/lookup/resize_test.go has timed examples of whole pages.

import /core/terms { BackendId }
import ./host { Host, busy_host, prices, stock }

fn Host.resize(edit self, max_keys: Int) { @batcher.set_max_keys(prices, max_keys) }

// Ends the latest call until there are no more, and returns the calls that this led to.
fn Host.serve_line(edit self) -> Text {
  var calls = List<Text>()
  loop {
    _ = @succeed(@calls.size - 1)
    call = @poll()
    if call == "" { return calls.join(", ") }
    calls.push(call)
  }
}

test "a refused change, the same value and another backend's change all leave a batch alone" {
  var host = Host(max_keys: 3, max_wait: 5ms)
  ann = host.start("ann")
  host.ask(ann, "a b")
  expect host.resize(each(0, -1, Int.min_value())) fails :invalid_settings
  expect host.batcher.set_max_keys(BackendId(each(-1, 2)), 1) fails :unknown_backend
  host.resize(3)
  host.batcher.set_max_keys(stock, each(1, 9))
  expect host.poll() == "" and host.wake_at == 5ms
  host.ask(ann, "c d")
  expect host.poll() == "a b c"
}

test "a held batch goes on filling after a raise, and keeps its time to leave" {
  var host = Host(max_keys: 2, max_wait: 5ms)
  ann = host.start("ann")
  host.ask(ann, "a", is_private: true)
  expect host.poll_at(1ms) == ""
  host.resize(each(4, Int.max_value()))
  host.ask(ann, "b c", is_private: true)
  expect host.poll() == "" and host.wake_at == 5ms
  expect host.poll_at(5ms) == "ann: a b c"
}

test "a lower limit sends each held batch that it fills or overfills, and holds the others" {
  var host = Host(max_wait: 5ms)
  ann = host.start("ann")
  bo = host.start("bo")
  host.ask(ann, "a b")
  host.ask(ann, "a b c d e", is_private: true)
  host.ask(bo, "a", is_private: true)
  host.resize(2)
  expect host.poll() == "a b | ann: a b | ann: c d | ann: e" and host.wake_at == 5ms
  host.ask(bo, "b c", is_private: true)
  expect host.poll() == "bo: a b"
}

test "a batch that's too large takes the fewest calls, with its keys in order" {
  keys = List.filled_by(each(1..20), key => "{key}")
  max_keys = each(1..6)
  var host = Host(max_keys: 20, max_calls: each(0, 20))
  host.ask(host.start("ann"), keys.join(" "))
  host.resize(max_keys)
  expect host.poll() == keys.chunks(max_keys).map(call => call.join(" ")).join(" | ")
}

test "unwanted keys are left out before a batch is split" {
  var host = Host()
  ann = host.start("ann")
  unwanted = host.ask(ann, "a b")
  host.ask(ann, "c d e")
  host.resize(2)
  expect host.cancel(unwanted) == "b=canceled" and host.poll() == "a c | d e"
}

test "the parts of a batch keep its place in line, and take duplicates but no new keys" {
  var host = busy_host(max_keys: 5, in_line: "a b c d e f")
  host.resize(2)
  expect host.poll() == ""
  expect host.succeed(0) == "x=row" and host.poll() == "a b"
  (max_keys, calls) = each((2, "c d, e, f g"), (9, "c d e, f g"))
  host.resize(max_keys)
  host.ask(host.start("bo"), "a e g")
  expect host.serve_line() == calls
}

test "a part that nobody wants is dropped from the line" {
  var host = busy_host(max_keys: 3, in_line: "a b c d")
  host.resize(2)
  expect host.succeed(0) == "x=row" and host.poll() == "a b"
  expect host.cancel(3) == "c=canceled" and host.serve_line() == "d"
}

test "a limit that's lowered and put back leaves the batches in line whole" {
  var host = busy_host(max_keys: 3, in_line: "a b c d e")
  host.resize(1)
  expect host.poll() == ""
  host.resize(3)
  expect host.serve_line() == "a b c, d e"
}

test "after a raise, only the newest batch in line takes more keys" {
  var host = busy_host(max_keys: 2, in_line: "a b c d")
  host.resize(3)
  host.ask(host.start("bo"), "e f")
  expect host.serve_line() == "a b, c d e, f"
}

test "a call in flight is still shared, and if it's rejected, its halves go by the new limit" {
  var host = Host()
  ann = host.start("ann")
  host.ask(ann, "a b c d bad")
  expect host.poll() == "a b c d bad"
  host.resize(2)
  host.ask(ann, "d")
  expect host.poll() == ""
  expect host.finish(0, :rejected) == "" and host.poll() == "a b | c d | bad"
  expect host.succeed(2) == "c=row d=row d=row" and host.finish(3, :rejected) == "bad=rejected"
}

test "a change keeps the response times that were learned" {
  var host = Host(max_keys: 1, max_wait: 1h)
  ann = host.start("ann")
  host.ask(ann, "a")
  expect host.poll() == "a"
  host.now = 100ms
  expect host.succeed(0) == "a=row"
  host.resize(2)
  host.ask(ann, "b", deadline: 1s)
  expect host.poll() == "" and host.wake_at == 1s - 300ms
}

test "a change keeps the count of unavailable calls, the rest and the trial" {
  var host = Host(max_keys: 1, rest: 100ms)
  ann = host.start("ann")
  host.ask(ann, "a b c")
  expect host.poll() == "a | b | c"
  for call in 0..3 {
    _ = host.finish(call, :unavailable)
    host.resize(5 + call)
  }

  host.ask(ann, "d")
  expect host.poll() == "" and host.turned_away == "d=resting"
  host.now = 100ms
  host.ask(ann, "a b c d e")
  host.resize(2)
  expect host.poll() == "a b"
  expect host.succeed(3) == "a=row b=row" and host.poll() == "c d | e"
}
