// Gathers scattered lookups into bulk calls.
//
// The library has no threads, clock or connections, and never calls its host. The host reports what
// happens, and gets back the calls to make and the answers to deliver. So it's free to make more
// lookups while it delivers an answer.

// A panic would lose every lookup that's pending.
must only panic explicitly

import ./core/directory { Directory }
import ./core/ledger {
  Call, Ledger, adds_lookup, answers_once, keeps_calls, keeps_history, keeps_lookups,
}
import ./core/reply { Answer, Reply }
import ./core/terms {
  BackendId, BatchId, KeyLimit, Lane, Lookup, LookupId, LookupKey, Scope, Time, WorkerId,
}
import ./timing/agenda { Agenda }
import ./timing/workers { Workers }

// What the library has to know about a backend.
pub data Settings {
  // The most keys that one call may have.
  max_keys: Int,
}

pub data Request {
  backend: BackendId,
  key: LookupKey,
  // Whether the data belongs to the worker's customer.
  is_private: Bool,
  // The lookup times out if it's still unanswered then.
  deadline: Time?,
}

// What the host has to do next.
pub data Work {
  // Each of these counts as sent from now on, and has to end in `finish_call`.
  calls: List<Call>,
  // The lookups that have timed out.
  answers: List<Answer>,
  // When to poll again, if nothing happens before then.
  wake_at: Time?,
}

// A mistake of the host's. The call that reports one changes nothing.
pub type Misuse = invalid_settings | unknown_backend | unknown_worker | unknown_call | no_customer

pub type Batcher {
  ledger: Ledger = Ledger(),
  directory: Directory = Directory(),
  workers: Workers = Workers(),
  deadlines: Agenda<LookupId> = Agenda(),
  unsent: Deque<BatchId> = Deque(),
}
  // A lookup can only come or go in a method that accounts for it.
  claim every pub method except [ask, cancel, poll, finish_call] {
    keeps_lookups(old @ledger, @ledger)
  }
  claim every pub method { keeps_history(old @ledger, @ledger) }

export fn Batcher.new() -> Batcher { Batcher {} }

// Whether the batcher remembers nothing of any worker, lookup or call.
export fn Batcher.is_idle(self) -> Bool {
  @ledger.batches.is_empty()
    and @directory.is_empty()
    and @workers.is_empty()
    and @deadlines.next_time() is none
}

export fn Batcher.add_backend(edit self, settings: Settings) -> BackendId fails Misuse {
  claim if succeeds { @ledger.backends[Int(result)].max_keys == settings.max_keys }

  max_keys = KeyLimit.of(settings.max_keys) else fail :invalid_settings
  @ledger.add_backend(max_keys)
}

// Registers a worker for a customer. One whose scope is :everyone can only ask for public data.
export fn Batcher.start_worker(edit self, scope: Scope) -> WorkerId { @workers.start(scope) }

// Says that a worker will make no more lookups. Those that it has made are still answered.
export fn Batcher.finish_worker(edit self, worker: WorkerId) fails Misuse {
  if @workers.scope_of(worker) is none { fail :unknown_worker }
  @workers.finish(worker)
}

// Makes a lookup, which will get exactly one Answer.
export fn Batcher.ask(edit self, worker: WorkerId, request: Request) -> LookupId fails Misuse {
  spec own_scope = (old @workers).scope_of(worker)

  claim succeeds
    == ((old @ledger).has_backend(request.backend)
      and own_scope is some(scope)
      and not (request.is_private and scope is :everyone))
  claim if fails { identical(self, old self) }
  claim if succeeds { adds_lookup(old @ledger, @ledger, result) }
  claim if succeeds {
    @ledger.pending(result) is some(made)
      and made.key == request.key
      and made.made_after == @ledger.backends[Int(request.backend)].writes
      and made.lane.backend == request.backend
      and if request.is_private {
        made.lane.scope == own_scope
      } else {
        made.lane.scope is :everyone
      }
  }

  lane = @lane_for(worker, request)
  lookup = Lookup { worker, lane, key: request.key, made_after: @ledger.writes(request.backend) }
  home = @batch_to_join(lookup) else @open_batch(lookup.lane)
  @directory.set_holder(lookup.lane, lookup.key, home)
  id = @ledger.join(home, lookup)
  if request.deadline is some(deadline) { @deadlines.set(id, deadline) }
  id
}

fn Batcher.lane_for(self, worker: WorkerId, request: Request) -> Lane fails Misuse {
  if not @ledger.has_backend(request.backend) { fail :unknown_backend }
  scope = @workers.scope_of(worker) else fail :unknown_worker
  if not request.is_private { return Lane { backend: request.backend, scope: :everyone } }
  if scope is :everyone { fail :no_customer }
  Lane { backend: request.backend, scope }
}

// Prefers a batch that already has the key to the one that's gathering new keys.
fn Batcher.batch_to_join(self, lookup: Lookup) -> BatchId? {
  if @directory.holder(lookup.lane, lookup.key) is some(holder) {
    if @ledger.can_join(holder, lookup) { return holder }
  }

  gatherer = try @directory.gatherer(lookup.lane)
  if @ledger.can_join(gatherer, lookup) { gatherer } else { none }
}

fn Batcher.open_batch(edit self, lane: Lane) -> BatchId {
  require @ledger.has_backend(lane.backend)

  id = @ledger.open(lane)
  @directory.start_gathering(lane, id)
  @unsent.push_back(id)
  id
}

// Says that a write to a backend has ended. No later lookup will share a call that's in flight now.
export fn Batcher.note_write(edit self, backend: BackendId) fails Misuse {
  claim succeeds == (old @ledger).has_backend(backend)
  claim if succeeds {
    @ledger.backends[Int(backend)].writes > (old @ledger).backends[Int(backend)].writes
  }

  if not @ledger.has_backend(backend) { fail :unknown_backend }
  @ledger.note_write(backend)
}

// Gives up on a lookup. Returns its answer, or nothing if it has already had one.
export fn Batcher.cancel(edit self, lookup: LookupId) -> List<Answer> {
  claim answers_once(old @ledger, @ledger, result) and @ledger.pending(lookup) is none
  claim every answer in result { answer.lookup == lookup and answer.outcome is :canceled }

  if not @ledger.withdraw(lookup) { return [] }
  @note_answered(lookup)
  [Answer { lookup, outcome: :canceled }]
}

// Returns the work that's due. Call this after reporting anything, and when `wake_at` comes.
export fn Batcher.poll(edit self, now: Time) -> Work {
  claim answers_once(old @ledger, @ledger, result.answers)
  claim every answer in result.answers { answer.outcome is :timed_out }
  claim every call in result.calls {
    @ledger.describes(call) and not (old @ledger).is_in_flight(call.id)
  }

  answers = @time_out(now)
  calls = @send_due()
  Work { calls, answers, wake_at: @deadlines.next_time() }
}

fn Batcher.time_out(edit self, now: Time) -> List<Answer> {
  claim answers_once(old @ledger, @ledger, result) and keeps_history(old @ledger, @ledger)
  claim every id: BatchId { @ledger.is_in_flight(id) == (old @ledger).is_in_flight(id) }
  claim every answer in result { answer.outcome is :timed_out }

  var answers = List<Answer>()
  while @deadlines.pop_due(now) is some(lookup) {
    invariant answers_once(old @ledger, @ledger, answers) and keeps_history(old @ledger, @ledger)
    invariant every id: BatchId { @ledger.is_in_flight(id) == (old @ledger).is_in_flight(id) }
    invariant every answer in answers { answer.outcome is :timed_out }

    if not @ledger.withdraw(lookup) { panic("only a pending lookup has a deadline") }
    @note_answered(lookup)
    answers.push(Answer { lookup, outcome: :timed_out })
  }

  answers
}

fn Batcher.send_due(edit self) -> List<Call> {
  claim keeps_lookups(old @ledger, @ledger) and keeps_calls(old @ledger, @ledger)
  claim every call in result {
    @ledger.describes(call) and not (old @ledger).is_in_flight(call.id)
  }

  var calls = List<Call>()
  while @unsent.pop_front() is some(id) {
    invariant keeps_lookups(old @ledger, @ledger) and keeps_calls(old @ledger, @ledger)
    invariant every sent in calls {
      @ledger.describes(sent) and not (old @ledger).is_in_flight(sent.id)
    }

    lane = @ledger.batch(id).lane
    @directory.stop_gathering(lane, id)
    @directory.release(lane, @ledger.trim(id), id)
    if @ledger.batches.has(id) { calls.push(@ledger.send(id)) }
  }

  calls
}

// Reports how a call ended, and returns the answers to deliver. If a call with several keys was
// rejected, there are none yet, and `poll` has a call for each half of it.
export fn Batcher.finish_call(edit self, call: BatchId, reply: Reply) -> List<Answer> fails Misuse {
  spec is_retried =
    reply is :rejected and (old @ledger).batches.get(call) is some(sent) and sent.keys.size > 1

  claim succeeds == (old @ledger).is_in_flight(call)
  claim if fails { identical(self, old self) }
  claim if succeeds { answers_once(old @ledger, @ledger, result) }
  claim if succeeds {
    every answer in result { (old @ledger).is_answer_from(call, reply, answer) }
  }

  claim if succeeds and not is_retried {
    every id, home in old @ledger.homes { @ledger.homes.has(id) == (home != call) }
  }

  // Nobody is given an error that another key may have caused.
  claim if succeeds and is_retried { result.is_empty() }

  if not @ledger.is_in_flight(call) { fail :unknown_call }
  batch = @ledger.batch(call)
  @directory.release(batch.lane, batch.keys, call)
  if reply is :rejected and batch.keys.size > 1 {
    @retry_in_halves(call)
    return []
  }

  answers = @ledger.settle(call, reply)
  for answer in answers { @note_answered(answer.lookup) }
  answers
}

// The halves take duplicates but no new keys, which the bad key would only delay.
fn Batcher.retry_in_halves(edit self, call: BatchId) {
  claim keeps_lookups(old @ledger, @ledger) and keeps_history(old @ledger, @ledger)

  for id in @ledger.split(call) {
    half = @ledger.batch(id)
    for key in half.keys { @directory.set_holder(half.lane, key, id) }
    @unsent.push_back(id)
  }
}

fn Batcher.note_answered(edit self, lookup: LookupId) { @deadlines.remove(lookup) }
