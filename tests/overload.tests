// Gives a backend more lookups than it can serve. go/lookup/overload_test.go has timed examples of
// whole pages.

import random
import /batcher { Batcher, Request, Settings }
import /core/ledger { Call }
import /core/reply { Reply }
import /core/samples { customer }
import /core/terms { BackendId, LookupId, Scope, Time }

const backend: BackendId = 0

// Each call takes just this long, so the backend's estimate stays still once it has settled.
const call_time = 10ms
const allowance = 11ms

data Wish { scope: Scope, key: u8, deadline: Time? }

fn Wish.is_in(self, call: Call) -> Bool { call.lane.scope == @scope and call.keys.has([@key]) }

// No batch is held here, so a lookup that isn't in a call is in line.
data Rush {
  rng: random.Rng,
  batcher: Batcher = Batcher(),
  now: Time = 0s,
  unanswered: Map<LookupId, Wish> = Map(),
  in_flight: Deque<(Call, Time)> = Deque(),
}

fn Rush.new(seed: u64) -> Rush {
  var rush = Rush { rng: random.new(seed) }
  max_calls = 1 + rush.rng.below(3)
  rest = rush.rng.below(3) * 1ms
  settings = Settings { max_keys: 4, max_wait: 0s, latency_guess: call_time, max_calls, rest }
  _ = rush.batcher.add_backend(settings)
  for _ in 0..50 {
    rush.ask(Wish { scope: :everyone, key: 0, deadline: none })
    rush.poll()
    rush.now += call_time
    rush.end_due_calls(has_trouble: false)
  }

  rush
}

fn Rush.ask(edit self, wish: Wish) {
  worker = @batcher.start_worker(wish.scope)
  is_private = wish.scope is not :everyone
  request = Request { backend, key: [wish.key], is_private, deadline: wish.deadline }
  @unanswered[@batcher.ask(worker, request, @now)] = wish
  @batcher.finish_worker(worker)
}

fn Rush.end_due_calls(edit self, has_trouble: Bool) {
  while @in_flight.first() is some((call, due)) and due <= @now {
    reply =
      [Reply.rows(call.keys), :rejected, :unavailable][@rng.below(if has_trouble { 3 } else { 1 })]
    for answer in @batcher.finish_call(call.id, reply, @now) {
      @unanswered.swap_remove(answer.lookup)
    }

    _ = @in_flight.pop_front()
  }
}

fn Rush.has_time(self, wish: Wish) -> Bool {
  if wish.deadline is some(deadline) { deadline - @now >= allowance } else { true }
}

fn Rush.poll(edit self) {
  work = @batcher.poll(@now)
  for answer in work.answers { @unanswered.swap_remove(answer.lookup) }
  for call in work.calls { @in_flight.push_back((call, @now + call_time)) }

  hopeful = @unanswered.values().filter(wish => @has_time(wish))
  if hopeful.any(wish => not @in_flight.any(((call, _)) => wish.is_in(call))) {
    for call in work.calls { expect hopeful.any(wish => wish.is_in(call)) }
  }
}

test "no room goes to a call that's too late for everyone, while another could use it" (seed: u64) {
  var rush = Rush(seed)
  for _ in 0..300 {
    rush.now += 1ms
    rush.end_due_calls(has_trouble: true)
    for _ in 0..rush.rng.below(3) {
      scope = [Scope.everyone, customer("ann"), customer("bo")][rush.rng.below(3)]
      time_left = rush.rng.below(40) * 1ms
      deadline: Time? = if time_left == 0s { none } else { rush.now + time_left }
      rush.ask(Wish { scope, key: u8(rush.rng.below(20)), deadline })
    }

    if rush.rng.below(10) == 0 { rush.batcher.set_max_keys(backend, 1 + rush.rng.below(6)) }
    if rush.rng.below(5) == 0 and rush.rng.choice(rush.unanswered.keys()) is some(unwanted) {
      _ = rush.batcher.cancel(unwanted)
      rush.unanswered.swap_remove(unwanted)
    }

    rush.poll()
  }
}
