// Runs random histories through the exports, and audits each against the rules in NOTES.md. The
// audit keeps its own records, and sees only what a host would. Those records catch harm, such as a
// wrong or stale answer. A model catches waste, such as a needless call or a needless wait.

import random
import /batcher { Batcher, Request, Settings }
import /core/ledger { Call }
import /core/reply { Answer, Reply }
import /core/samples { customer }
import /core/terms { BackendId, Lane, LookupId, Scope, Time, WorkerId }
import ./model { Model, Thread }

// A key is one byte. The backends reject any call with the first, and have no row for the second.
const bad_key: u8 = 0
const absent_key: u8 = 1
const key_count = 7

// An `order` is a place in the sequence of lookups, writes and calls.
data Asked {
  asker: Scope,
  serves_call: Bool,
  lane: Lane,
  key: u8,
  time: Time,
  deadline: Time?,
  // How long its backend was allowed for a call at that time.
  allowance: Duration,
  order: Int,
}

data Sent { call: Call, order: Int }
data Write { backend: BackendId, order: Int }

data Audit {
  rng: random.Rng,
  // One call in this many ends as unavailable.
  outage_odds: Int = 8,
  changes_max_keys: Bool = false,
  batcher: Batcher = Batcher(),
  model: Model = Model(),
  settings: List<Settings> = [],
  now: Time = 0s,
  wake_at: Time? = none,
  order: Int = 0,
  threads: Map<WorkerId, Thread> = Map(),
  unanswered: Map<LookupId, Asked> = Map(),
  in_flight: List<Sent> = [],
  writes: List<Write> = [],
  // The backend of each call that has ended as unavailable.
  outages: List<BackendId> = [],
}

// Each backend gets a limit up to `most_calls` or none, and likewise a rest.
fn Audit.new(seed: u64, most_calls: Int = 0, longest_rest_ms: Int = 0) -> Audit {
  var audit = Audit { rng: random.new(seed) }
  for _ in 0..2 {
    max_keys = 1 + audit.rng.below(5)
    max_wait = audit.rng.below(4) * 3ms
    latency_guess = audit.rng.below(3) * 2ms
    max_calls = audit.rng.below(most_calls + 1)
    rest = audit.rng.below(longest_rest_ms + 1) * 1ms
    settings = Settings { max_keys, max_wait, latency_guess, max_calls, rest }
    _ = audit.batcher.add_backend(settings)
    audit.model.add_backend(settings)
    audit.settings.push(settings)
  }

  audit
}

fn Audit.next_order(edit self) -> Int {
  @order += 1
  @order
}

fn Audit.step(edit self) {
  match @rng.below(16) {
    0 => {
      scope = [Scope.everyone, customer("ann"), customer("bo")][@rng.below(3)]
      _ = @start(scope)
    }
    1 => {
      write = Write { backend: BackendId(@rng.below(2)), order: @next_order() }
      @batcher.note_write(write.backend)
      @model.note_write(write.backend)
      @writes.push(write)
    }
    2 => @cancel()
    3 | 4 => @now += @rng.below(3) * 1ms
    5 | 6 | 7 => @reply()
    else => @work()
  }

  @model.end_rounds(@threads.values())
}

fn Audit.start(edit self, scope: Scope) -> WorkerId {
  serves_call = @rng.below(5) == 0
  worker = @batcher.start_worker(scope, serves_call)
  @threads[worker] = Thread { scope, serves_call, step: @model.running_step(scope) }
  worker
}

fn Audit.work(edit self) {
  if @threads.is_empty() { return }
  worker = @threads.key_at(@rng.below(@threads.size))
  thread = @threads[worker]

  match @rng.below(9) {
    0 => {
      @batcher.finish_worker(worker)
      @threads.swap_remove(worker)
    }
    1 => {
      @batcher.unblock(worker)
      step = max(thread.step, if thread.is_away { @model.running_step(thread.scope) } else { 0 })
      @threads[worker] = Thread { ..thread, step, is_away: false, awaits: none }
    }
    2 | 3 | 4 => {
      awaits = @rng.choice(@unanswered.filter((_, asked) => asked.asker == thread.scope).keys())
      @batcher.block(worker, awaits)
      step = max(thread.step, if awaits is some(lookup) { @model.step_of(lookup) + 1 } else { 0 })
      @threads[worker] = Thread { ..thread, step, is_away: awaits is none, awaits }
    }
    else => @ask(worker)
  }
}

fn Audit.ask(edit self, worker: WorkerId) {
  Thread { scope, serves_call, .. } = copy @threads[worker]
  backend = BackendId(@rng.below(2))
  key = u8(@rng.below(key_count))
  is_private = scope is not :everyone and @rng.below(2) == 0
  deadline: Time? = if @rng.below(2) == 0 { none } else { @now + (@rng.below(30) - 1) * 1ms }
  id = @batcher.ask(worker, Request { backend, key: [key], is_private, deadline }, @now)

  lane = Lane { backend, scope: if is_private { scope } else { :everyone } }
  allowance = @model.allowance(lane)
  asked = Asked {
    asker: scope,
    serves_call,
    lane,
    key,
    time: @now,
    deadline,
    allowance,
    order: @next_order(),
  }

  expect @unanswered.put(id, asked) is none
  @model.begin_rounds(scope, id)
  @model.ask(id, @threads[worker], lane, [key], deadline, @now)
}

fn Audit.set_max_keys(edit self) {
  backend = BackendId(@rng.below(2))
  max_keys = [0, 1, 1, 2, 2, 3, 4, key_count, key_count, key_count][@rng.below(10)]
  if max_keys == 0 {
    expect @batcher.set_max_keys(backend, max_keys) fails :invalid_settings
    return
  }

  @batcher.set_max_keys(backend, max_keys)
  @model.set_max_keys(backend, max_keys, @now)
  @settings[Int(backend)].max_keys = max_keys
}

// Lookups that come one at a time seldom make a batch large enough to be split several times.
fn Audit.ask_for_many(edit self) {
  worker = @start(:everyone)
  for _ in 0..8 { @ask(worker) }
  @batcher.finish_worker(worker)
  @threads.swap_remove(worker)
  @model.end_rounds(@threads.values())
}

fn Audit.cancel(edit self) {
  id = LookupId(@rng.below(@order + 1))
  for answer in @batcher.cancel(id) {
    expect answer == Answer { lookup: id, outcome: :canceled }
    _ = @cross_off(answer)
  }

  expect not @unanswered.has(id)
}

fn Audit.cross_off(edit self, answer: Answer) -> Asked {
  @model.withdraw(answer.lookup)
  @unanswered.swap_remove(answer.lookup) else panic("a lookup was answered twice")
}

// Whether the rules let this call answer this lookup.
fn Audit.may_serve(self, sent: Sent, asked: Asked) -> Bool {
  is_stale = @writes.any(
    write => write.backend == asked.lane.backend and sent.order < write.order < asked.order
  )
  sent.call.lane == asked.lane and sent.call.keys.has([asked.key]) and not is_stale
}

fn Audit.reply(edit self) {
  if @in_flight.is_empty() { return }
  sent = @in_flight.remove(@rng.below(@in_flight.size))
  var rows = sent.call.keys.filter(key => key != [absent_key])

  // A backend may repeat a row, or add one that nobody asked for.
  for _ in 0..@rng.below(3) { rows.push([u8(2 + @rng.below(key_count))]) }
  @rng.shuffle(edit rows)
  is_down = @rng.below(@outage_odds) == 0
  if is_down { @outages.push(sent.call.lane.backend) }
  reply: Reply = if is_down {
    :unavailable
  } else if rows.has([bad_key]) {
    :rejected
  } else {
    :rows(rows)
  }

  answers = @batcher.finish_call(sent.call.id, reply, @now)
  expected = @model.finish_call(sent.call.id, reply, @now)
  expect Set.of(answers.map(answer => answer.lookup)) == expected
  for answer in answers {
    asked = @cross_off(answer)
    expect @may_serve(sent, asked)
    expect match answer.outcome {
      :row(at) => reply is :rows(_) and rows.find_last_where(key => key == [asked.key]) == at
      :missing => asked.key == absent_key
      :rejected => asked.key == bad_key
      :unavailable => is_down
      :timed_out | :canceled | :resting => false
    }
  }
}

fn Audit.poll(edit self) {
  @settle_doubts()
  work = @batcher.poll(@now)
  @wake_at = work.wake_at
  expect not @wakes_by(@now)
  for answer in work.answers.filter(answer => answer.outcome is not :resting) {
    expect @cross_off(answer).deadline is some(deadline) and deadline <= @now
  }

  turned_away = work.answers.filter(answer => answer.outcome is :resting)
  expect Set.of(turned_away.map(answer => answer.lookup)) == @model.take_turned_away()
  for answer in turned_away {
    backend = @cross_off(answer).lane.backend
    expect @settings[Int(backend)].rest > 0s and @outages.count(down => down == backend) >= 3
  }

  @model.end_rounds(@threads.values())
  @model.check_poll(work.calls, work.wake_at, @threads.values(), @now)
  for call in work.calls {
    @check_call(call)
    sent = Sent { call, order: @next_order() }
    @in_flight.push(sent)
  }

  for _, asked in @unanswered {
    if asked.deadline is some(deadline) { expect @wakes_by(deadline) }
    is_sent = @in_flight.any(sent => @may_serve(sent, asked))
    if not is_sent and @model.has_room(asked.lane, @now) { @check_held(asked) }
  }
}

fn Audit.is_under_limit(self, backend: BackendId) -> Bool {
  limit = @settings[Int(backend)].max_calls
  limit == 0 or @in_flight.count(sent => sent.call.lane.backend == backend) < limit
}

// A worker that comes and goes has the library think again, by what it expects now.
fn Audit.settle_doubts(edit self) {
  for scope in @model.doubtful_scopes(@threads.values(), @now) {
    passer_by = @batcher.start_worker(scope)
    @batcher.finish_worker(passer_by)
  }
}

fn Audit.wakes_by(self, time: Time) -> Bool { @wake_at is some(wake_at) and wake_at <= time }

fn Audit.check_call(self, call: Call) {
  expect @is_under_limit(call.lane.backend)
  expect 1 <= call.keys.size <= @settings[Int(call.lane.backend)].max_keys
  expect Set.of(call.keys).size == call.keys.size
  for key in call.keys {
    expect @unanswered.any((_, asked) => asked.lane == call.lane and key == [asked.key])
  }
}

// A lookup that's held back will be sent in time for its backend to reply, and someone could still
// join it. If it serves a call, that someone isn't waiting for an answer.
fn Audit.check_held(self, asked: Asked) {
  expect @wakes_by(asked.time + @settings[Int(asked.lane.backend)].max_wait)
  if asked.deadline is some(deadline) {
    expect @wakes_by(max(deadline - asked.allowance, asked.time + (deadline - asked.time) / 20))
  }

  expect @threads.any((_, thread) => {
    is_waiting = thread.awaits is some(id) and @unanswered.has(id)
    may_run =
      not thread.is_away and not (is_waiting and (asked.serves_call or @in_flight.is_empty()))
    may_run and (asked.lane.scope is :everyone or asked.lane.scope == thread.scope)
  })
}

// Polls only as a host has to, until nothing is left to do.
fn Audit.drain(edit self) {
  loop {
    @poll()
    if @in_flight.is_empty() { @now = @wake_at else break } else { @reply() }
  }
}

fn Audit.run(edit self) {
  for _ in 0..400 {
    @step()
    if @changes_max_keys {
      if @rng.below(20) == 0 { @ask_for_many() }
      while @rng.below(4) == 0 { @set_max_keys() }
    }

    if @rng.below(3) > 0 { @poll() }
  }

  @drain()
  expect @unanswered.is_empty()
  for worker in @threads.keys() { @batcher.finish_worker(worker) }
  expect @batcher.is_idle()
}

test "every rule holds, every lookup is answered, and nothing is left behind" (seed: u64) {
  var audit = Audit(seed)
  audit.run()
}

test "the same goes when backends limit their calls" (seed: u64) {
  var audit = Audit(seed, most_calls: 3)
  audit.run()
}

test "the same goes when backends often fail, and rest" (seed: u64) {
  var audit = Audit(seed, most_calls: 3, longest_rest_ms: 5)
  audit.outage_odds = 1 + audit.rng.below(3)
  audit.run()
}

test "the same goes when MaxKeys keeps changing" (seed: u64) {
  var audit = Audit(seed, most_calls: 2, longest_rest_ms: 2)
  audit.outage_odds = 2 + audit.rng.below(7)
  audit.changes_max_keys = true
  audit.run()
}
