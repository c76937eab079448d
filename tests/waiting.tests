// A backend here is assumed to take 10 ms, and so is allowed 30 ms until a call has been timed.

import ./host { Host, stock }

// Starts a worker that asks for these keys, and blocks on the last.
fn Host.ask_and_block(edit self, name: Str, keys: Str, is_private: Bool = false) {
  worker = @start(name)
  @batcher.block(worker, @ask(worker, keys, is_private: is_private))
}

test "a batch is held until the last worker stops running" {
  var host = Host(max_wait: 5ms)
  bo = host.start("bo")
  host.ask_and_block("ann", "a")
  expect host.poll() == "" and host.wake_at == 5ms

  lookup = host.ask(bo, "b")
  match each("waits", "leaves", "finishes") {
    "waits" => host.batcher.block(bo, lookup)
    "leaves" => host.batcher.block(bo, none)
    else => host.batcher.finish_worker(bo)
  }

  expect host.poll() == "a b" and host.wake_at is none
}

test "a busy worker holds a batch for no longer than max_wait from its first key" {
  var host = Host(max_wait: 5ms)
  ann = host.start("ann")
  host.batcher.block(ann, none)
  host.batcher.unblock(ann)
  host.ask(ann, "a")
  expect host.poll_at(5ms - 1us) == ""
  host.ask(ann, "b")
  expect host.poll_at(5ms) == "a b"
}

test "a full batch doesn't wait" {
  var host = Host(max_keys: 2, max_wait: 5ms)
  host.ask(host.start("ann"), "a b b c")
  expect host.poll() == "a b"
}

test "a private batch waits only for its own customer's workers" {
  var host = Host(max_wait: 5ms)
  _ = host.start("bo")
  sidebar = host.start("ann")
  host.ask_and_block("ann", "a", is_private: true)
  expect host.poll() == ""
  host.batcher.finish_worker(sidebar)
  expect host.poll() == "ann: a"
}

test "the tightest deadline sends a batch early enough for its reply" {
  var host = Host(max_wait: 1s)
  ann = host.start("ann")
  host.ask(ann, "a", deadline: 100ms)
  expect host.poll() == "" and host.wake_at == 70ms
  host.ask(ann, "b", deadline: 50ms)
  host.ask(ann, "c", deadline: 1_000_000h)
  expect host.poll() == "" and host.wake_at == 20ms
  expect host.poll_at(20ms) == "a b c"
}

test "deadlines that look hopeless are still tried, and still share a call" {
  var host = Host(max_wait: 1s)
  ann = host.start("ann")
  for key in ["a", "b", "c"] {
    host.ask(ann, key, deadline: 8ms)
    expect host.poll() == "" and host.wake_at == 400us
  }

  expect host.poll_at(400us) == "a b c"
}

test "a reply's time is learned for its backend alone, and a failure's isn't" {
  var host = Host(max_wait: 1s)
  host.ask_and_block("ann", "a")
  expect host.poll() == "a"
  host.now = 2ms
  has_worked = each(true, false)
  _ = host.finish(0, if has_worked { :rows([]) } else { each(:rejected, :unavailable) })

  bo = host.start("bo")
  host.ask(bo, "b", deadline: 100ms)
  expect host.poll() == "" and host.wake_at == if has_worked { 94ms } else { 70ms }
  host.ask(bo, "b", stock, deadline: 90ms)
  expect host.poll() == "" and host.wake_at == 60ms
}

test "the lookups that a reply's answers lead to share one call" {
  var host = Host(max_wait: 5ms)
  workers = [host.start("ann"), host.start("bo")]
  for worker in workers { host.batcher.block(worker, host.ask(worker, "kit")) }
  expect host.poll() == "kit"
  expect host.succeed(0) == "kit=row kit=row"

  host.batcher.block(workers[0], host.ask(workers[0], "nut"))
  expect host.poll() == ""
  host.batcher.block(workers[1], host.ask(workers[1], "bolt"))
  expect host.poll() == "nut bolt"
}

test "parts that wait for their parent's lookup are blocked, and its answer wakes them together" {
  var host = Host(max_wait: 50ms)
  parent = host.start("ann")
  tea = host.ask(parent, "tea", is_private: each(false, true))
  parts = [host.start("ann"), host.start("ann")]
  if each(false, true) {
    host.batcher.block(parent, none)
  } else {
    host.batcher.finish_worker(parent)
  }

  for part in parts { host.batcher.block(part, tea) }
  expect host.poll().ends_with("tea") and host.succeed(0) == "tea=row"

  first = each(0, 1)
  host.batcher.block(parts[first], host.ask(parts[first], "jam"))
  expect host.poll() == ""
  host.batcher.block(parts[1 - first], host.ask(parts[1 - first], "ham"))
  expect host.poll() == "jam ham"
}

test "a worker that waits for an answer that it already has is still running" {
  var host = Host(max_wait: 5ms)
  ann = host.start("ann")
  answered = host.ask(ann, "a")
  expect host.poll_at(5ms) == "a" and host.succeed(0) == "a=row"
  host.ask(ann, "b")
  host.batcher.block(ann, answered)
  expect host.poll() == ""
}

// Ann is waiting for a call that was sent at 0 ms, and at this time Bo blocks on another key.
fn second_round(time: Duration, max_wait: Duration, is_private: Bool = false) -> Host {
  var host = Host(max_wait: max_wait)
  host.ask_and_block("ann", "a")
  _ = host.poll()
  host.now = time
  host.ask_and_block("bo", "b", is_private)
  host
}

test "with everyone blocked, a batch waits for a reply that's expected within its window" {
  var host = second_round(8ms, max_wait: 5ms)
  expect host.poll() == "" and host.wake_at == 13ms
  host.now = 10ms
  expect host.succeed(0) == "a=row" and host.poll() == ""
  host.batcher.block(0, host.ask(0, "c"))
  expect host.poll() == "b c"
}

test "it doesn't wait for a reply that's expected later" {
  var host = second_round(each(2ms, 5ms), max_wait: 5ms)
  expect host.poll() == "b"
}

test "it doesn't wait for a reply that wakes nobody who could add to it" {
  var host = second_round(8ms, max_wait: 5ms, is_private: true)
  expect host.poll() == "bo: b"
}

test "it stops waiting when the reply is overdue" {
  var host = second_round(8ms, max_wait: 1s)
  expect host.poll() == "" and host.wake_at == 30ms
  expect host.poll_at(30ms) == "b"
}

test "it keeps to the time that it had allowed, when another reply changes the estimate" {
  var host = second_round(0s, max_wait: 1s)
  expect host.poll() == "b"
  host.now = 1ms
  host.ask_and_block("cy", "c")
  expect host.poll() == "" and host.wake_at == 30ms

  host.now = 2ms
  host.batcher.finish_worker(1)
  expect host.poll() == "" and host.succeed(1) == "b=row"
  expect host.poll() == "" and host.wake_at == 30ms
}

test "it stops waiting when a lookup that serves a call joins it, but not while a worker runs" {
  var host = second_round(8ms, max_wait: 5ms)
  expect host.poll() == ""
  server = host.start("cy", serves_call: true)
  key = each("b", "c")
  lookup = host.ask(server, key)
  expect host.poll() == ""
  host.batcher.block(server, lookup)
  expect host.poll() == if key == "b" { "b" } else { "b c" }
}

test "it stops waiting even if the worker that serves a call asked while it was away" {
  var host = second_round(8ms, max_wait: 5ms)
  server = host.start("cy", serves_call: true)
  host.batcher.block(server, none)
  expect host.poll() == ""
  host.ask(server, "c")
  expect host.poll() == "b c"
}

test "it stops waiting when the call is split" {
  var host = Host(max_wait: 1s)
  host.ask_and_block("ann", "a b")
  expect host.poll() == "a b"
  host.now = 1ms
  host.ask_and_block("bo", "c")
  expect host.poll() == "" and host.finish(0, :rejected) == ""
  expect host.poll() == "a | b | c"
}

test "it waits for the half of a split call that a worker is now waiting for" {
  var host = Host(max_wait: 1s)
  host.ask_and_block("ann", "a b")
  expect host.poll() == "a b" and host.finish(0, :rejected) == "" and host.poll() == "a | b"
  host.now = 1ms
  host.ask_and_block("bo", "c")
  expect host.poll() == "" and host.wake_at == 30ms
  expect host.finish(2, :rejected) == "b=rejected" and host.poll() == ""
  host.batcher.block(0, host.ask(0, "d"))
  expect host.poll() == "c d"
}

test "a page's calls to two backends go side by side" {
  var host = Host(max_wait: 1s)
  ann = host.start("ann")
  price = host.ask(ann, "a")
  host.ask(ann, "b", stock)
  host.batcher.block(ann, price)
  expect host.poll() == "a | b"
}

test "a page that fills a call doesn't wait for its reply before sending the rest" {
  var host = Host(max_keys: 2, max_wait: 1s)
  ann = host.start("ann")
  first = host.ask(ann, "a b")
  expect host.poll() == "a b"
  host.now = 1us
  host.ask(ann, "c")
  host.ask(ann, "d", stock)
  host.batcher.block(ann, first)
  expect host.poll() == "c | d"
}

// Two of Ann's parts are waiting for a price each, and the first has just had its answer.
fn second_step() -> Host {
  var host = Host(max_keys: 2, max_wait: 1s)
  for keys in ["a b", "c"] { host.ask_and_block("ann", keys) }
  _ = host.poll()
  host.now = 10ms
  _ = host.succeed(0)
  host
}

test "a step's keys wait for the previous step's reply, but not for their own step's" {
  var host = second_step()
  host.batcher.block(0, host.ask(0, "d e f", stock))
  expect host.poll() == "d e"
  host.now = 11ms
  expect host.poll() == "" and host.succeed(1) == "c=row"
  host.batcher.block(1, host.ask(1, "g h", stock))
  expect host.poll() == "f g | h"
}

test "a step's calls go side by side, though another page's first step shares their batches" {
  var host = second_step()
  host.batcher.block(0, host.ask(0, "d", stock))
  bo = host.start("bo")
  host.batcher.block(bo, host.ask(bo, "e", stock))
  expect host.poll() == "d e"

  host.now = 11ms
  cy = host.start("cy")
  host.batcher.block(cy, host.ask(cy, "f", stock))
  expect host.poll() == "" and host.succeed(1) == "c=row"
  host.batcher.block(1, host.ask(1, "f", stock))
  expect host.poll() == "f"
}

test "a page that shares a call doesn't wait for its reply before sending the rest" {
  var host = Host(max_wait: 1s)
  host.ask_and_block("bo", "a")
  expect host.poll() == "a"
  host.now = 1ms
  ann = host.start("ann")
  shared = host.ask(ann, "a")
  host.ask(ann, "b", is_private: true)
  host.batcher.block(ann, shared)
  expect host.poll() == "ann: b"
}

test "a stuck call doesn't capture later lookups of its key" {
  var host = Host()
  host.ask_and_block("ann", "a")
  expect host.poll() == "a"
  host.now = 30ms
  host.ask_and_block("bo", "a")
  expect host.poll() == "a"
  expect host.succeed(1) == "a=row" and host.succeed(0) == "a=row"
}

test "a call is overdue by its own backend's allowance" {
  var host = Host(stock_guess: 2ms)
  ann = host.start("ann")
  host.ask(ann, "a", stock)
  host.ask(ann, "b")
  expect host.poll() == "a | b"

  for (time, calls) in [(6ms - 1us, ""), (6ms, "a")] {
    host.now = time
    host.ask(ann, "a", stock)
    host.ask(ann, "b")
    expect host.poll() == calls
  }
}

test "a reply is expected by its own backend's typical time, and not the held batch's" {
  (stock_guess, time, calls) = each((4ms, 1ms, ""), (20ms, 8ms, "b"))
  var host = Host(max_wait: 5ms, stock_guess: stock_guess)
  ann = host.start("ann")
  host.batcher.block(ann, host.ask(ann, "a", stock))
  expect host.poll() == "a"
  host.now = time
  host.ask_and_block("bo", "b")
  expect host.poll() == calls
}

test "a worker can't block on another customer's lookup" {
  var host = Host()
  lookup = host.ask(host.start("ann"), "a")
  expect host.batcher.block(host.start("bo"), lookup) fails :not_own_lookup
}

expect Host(max_wait: -1us) fails :invalid_settings
