// Gathers scattered lookups into bulk calls.
//
// The library has no threads, clock or connections, and never calls its host. The host reports what
// happens, and gets back the calls to make and the answers to deliver. So it's free to make more
// lookups while it delivers an answer.

// A panic would lose every lookup that's pending. So each index, sum and `never` is proved, and no
// module calls `panic`.
must only panic explicitly

// A call that never returned would block every goroutine, since the host holds its lock.
must terminate

part jobs/answering, jobs/blocking, jobs/guarantees, jobs/joining, jobs/resting

import ./core/batch { Batch, cut_point }
import ./core/directory { Directory }
import ./core/ledger {
  Call, Ledger, adds_lookup, answers_once, changes_only, ends_call, halves_call, keeps_batches,
  keeps_calls, keeps_flights, keeps_history, keeps_homes, keeps_lookups, narrows_twice,
  only_narrows, reports_calls,
}
import ./core/reply { Answer, Outcome, Reply }
import ./core/terms {
  BackendId, BatchId, KeyLimit, Lane, Lookup, LookupId, LookupKey, Scope, Time, WorkerId,
}
import ./timing/agenda { Agenda }
import ./timing/gate {
  CallLimit, Gate, covers_ended_call, gates_cover, honors_rests, is_in_line, keeps_health,
  keeps_limits, keeps_lines, only_shortens_lines, starts_no_rest,
}
import ./timing/latency { Latency }
import ./timing/line { judges_no_more }
import ./timing/planner {
  Pace, Planner, delays_nothing, keeps_max_waits, keeps_paces, keeps_schedule, only_hastens,
}
import ./timing/workers { Activity, Awaited, Workers, keeps_scopes, keeps_waits }

// What the library has to know about a backend.
pub data Settings {
  // The most keys that one call may have, until `set_max_keys` changes it.
  max_keys: Int,
  // The longest that a lookup may be held back in the hope of more keys.
  max_wait: Duration,
  // How long a call is assumed to take, until one has been timed.
  latency_guess: Duration,
  // The most calls that may be in flight, or zero for no limit. It outranks max_wait and deadlines.
  max_calls: Int = 0,
  // How long to leave the backend alone once it's down, or zero to go on calling it.
  rest: Duration = 0s,
}

pub data Request {
  backend: BackendId,
  key: LookupKey,
  // Whether the data belongs to the worker's customer.
  is_private: Bool,
  // The lookup times out if it's still unanswered then.
  deadline: Time?,
}

// What the host has to do next.
pub data Work {
  // Each of these counts as sent from now on, and has to end in `finish_call`.
  calls: List<Call>,
  // The lookups that have timed out, or that a rest has turned away.
  answers: List<Answer>,
  // When to poll again, if nothing happens before then.
  wake_at: Time?,
}

// A mistake of the host's. The call that reports one changes nothing.
pub type Misuse =
  | invalid_settings
  | unknown_backend
  | unknown_worker
  | unknown_call
  | no_customer
  | not_own_lookup

pub type Batcher {
  ledger: Ledger = Ledger(),
  directory: Directory = Directory(),
  workers: Workers = Workers(),
  deadlines: Agenda<LookupId> = Agenda(),
  planner: Planner = Planner(),
  // A backend's id is the position of its gate.
  gates: List<Gate> = [],
  // The backends whose lines may be able to move, so that a poll needn't look at the others.
  stirred: Set<BackendId> = Set(),
  // The lookups that the next poll will answer with :resting, unless they've had an answer by then.
  turned_away: Set<LookupId> = Set(),
}
  // The deadlines, the planner and the gates agree with the ledger.
  claim every id, _ in @deadlines.times { @ledger.homes.has(id) }
  claim @planner.covers(@ledger)
  claim gates_cover(@gates, @ledger)
  claim tracks_unsent(@planner, @gates, @ledger)
  claim lists_stirred(@gates, @stirred)
  claim spares_the_patient(@gates, @ledger, @deadlines)
  // A backend that rests has no lookup waiting to be sent.
  claim every id, home in @ledger.homes {
    if is_stranded(@gates, @ledger, home) { @turned_away.has(id) }
  }
  claim every pub method { keeps_limits(old @gates, @gates) }
  claim every pub method except [ask, finish_call] { keeps_health(old @gates, @gates) }
  claim every pub method except [ask, poll, finish_call] {
    identical(@turned_away, old @turned_away)
  }
  // A lookup can only come or go in a method that accounts for it.
  claim every pub method except [ask, cancel, poll, finish_call] {
    keeps_lookups(old @ledger, @ledger)
  }
  // Likewise for a call.
  claim every pub method except [poll, finish_call] { keeps_flights(old @ledger, @ledger) }
  claim every pub method except [poll, finish_call] { keeps_homes(old @ledger, @ledger) }
  // What `ask`, `add_backend` and `set_max_keys` promise isn't undone later.
  claim every pub method except [set_max_keys] { keeps_history(old @ledger, @ledger) }
  claim every pub method { keeps_scopes(old @workers, @workers) }
  claim every pub method {
    keeps_deadlines(old self, self) and delays_no_lookup(old self, self)
  }
  claim every pub method { keeps_max_waits(old @planner, @planner) }
  // A worker never waits for an answer that has already come, and only the host or an answer ends a
  // wait.
  claim every id: WorkerId {
    if @workers.awaited_by(id) is some(lookup) { @ledger.homes.has(lookup) }
  }
  claim every pub method except [start_worker, finish_worker, block, unblock] {
    wakes_only_the_answered(old self, self)
  }

export fn Batcher.new() -> Batcher { Batcher {} }

// Whether the batcher remembers nothing of any worker, lookup or call.
export fn Batcher.is_idle(self) -> Bool {
  @ledger.batches.is_empty()
    and @directory.is_empty()
    and @workers.is_empty()
    and @planner.is_empty()
    and @gates.all(gate => gate.is_empty())
    and @turned_away.is_empty()
    and @deadlines.next_time() is none
}

export fn Batcher.add_backend(edit self, settings: Settings) -> BackendId fails Misuse {
  claim if succeeds { not (old @ledger).has_backend(result) }
  claim if succeeds { @ledger.backends[Int(result)].max_keys == settings.max_keys }
  claim if succeeds { @planner.pace_of(result)?.max_wait == settings.max_wait }
  claim if succeeds {
    gate = @gates[Int(result)]
    gate.max_calls == settings.max_calls and gate.rest == settings.rest and gate.health == :well(0)
  }

  claim succeeds
    == (settings.max_keys >= 1
      and settings.max_wait >= 0s
      and settings.latency_guess >= 0s
      and settings.max_calls >= 0
      and settings.rest >= 0s)
  claim if fails { identical(self, old self) }

  max_keys = KeyLimit.of(settings.max_keys) else fail :invalid_settings
  max_calls = CallLimit.of(settings.max_calls) else fail :invalid_settings
  if settings.max_wait < 0s or settings.latency_guess < 0s or settings.rest < 0s {
    fail :invalid_settings
  }

  id = @ledger.add_backend(max_keys)
  pace = Pace { max_wait: settings.max_wait, latency: Latency(settings.latency_guess) }
  @planner.add_backend(id, pace)
  @gates.push(Gate(max_calls, settings.rest))
  id
}

// Changes the most keys that a backend's calls may have from now on. Those in flight run on, and an
// unsent batch that's now too large is split when its turn comes.
export fn Batcher.set_max_keys(edit self, backend: BackendId, max_keys: Int) fails Misuse {
  claim succeeds == ((old @ledger).has_backend(backend) and max_keys >= 1)
  claim if fails or (old @ledger).backends[Int(backend)].max_keys == max_keys {
    identical(self, old self)
  }

  // Only this backend's limit changes, and that isn't a write.
  claim @ledger.backends.size == old @ledger.backends.size
  claim if succeeds {
    every at, was in old @ledger.backends {
      @ledger.backends[at].writes == was.writes
        and @ledger.backends[at].max_keys
          == if at == Int(backend) { max_keys } else { was.max_keys }
    }
  }

  // No lookup, call, line, rest or response time is touched.
  claim identical(self, Batcher { ..old self, ledger: @ledger, planner: @planner })
  claim identical(@ledger.batches, old @ledger.batches) and only_hastens(old @planner, @planner)

  // A batch is held for just as long as it was, unless it's this backend's and is now full.
  claim if succeeds and (old @ledger).backends[Int(backend)].max_keys != max_keys {
    every id, batch in @ledger.batches {
      if batch.lane.backend == backend and batch.is_full(max_keys) {
        @planner.held_until(id) is none
      } else {
        @planner.held_until(id) == (old @planner).held_until(id)
      }
    }
  }

  if not @ledger.has_backend(backend) { fail :unknown_backend }
  limit = KeyLimit.of(max_keys) else fail :invalid_settings
  if limit == @ledger.max_keys(backend) { return }

  @ledger.set_max_keys(backend, limit)
  unsent = @planner.unsent()
  for at, id in unsent {
    invariant only_hastens(old @planner, @planner)
    invariant every other, batch in @ledger.batches {
      if unsent[..at].has(other) and batch.lane.backend == backend and batch.is_full(limit) {
        @planner.held_until(other) is none
      } else {
        @planner.held_until(other) == (old @planner).held_until(other)
      }
    }

    batch = @ledger.batch(id)
    if batch.lane.backend == backend and batch.is_full(limit) { @planner.note_full(id) }
  }
}

// Registers a running worker for a customer. If its scope is :everyone, it can only ask for public
// data. If it makes lookups for a bulk call, say that it serves one, and they'll never be held for
// any call's answers.
export fn Batcher.start_worker(edit self, scope: Scope, serves_call: Bool = false) -> WorkerId {
  claim (old @workers).scope_of(result) is none and @workers.scope_of(result) == scope
  claim leaves_other_workers(old self, self, result)

  @workers.start(scope, serves_call)
}

// Says that a worker will make no more lookups. Those that it has made are still answered.
export fn Batcher.finish_worker(edit self, worker: WorkerId) fails Misuse {
  claim succeeds == ((old @workers).scope_of(worker) is not none)
  claim @workers.scope_of(worker) is none and leaves_other_workers(old self, self, worker)
  claim if fails { identical(self, old self) }

  scope = @scope_of(worker)
  @workers.finish(worker)
  @note_stopped(scope)
}

// Says that a worker is blocked, on a lookup or else on something outside the library. Any worker
// with the same customer may have made the lookup. Its answer unblocks all who wait for it, so if
// there has already been one, this does nothing.
export fn Batcher.block(edit self, worker: WorkerId, on: LookupId?) fails Misuse {
  spec own_scope = (old @workers).scope_of(worker)
  spec is_anothers =
    on is some(id) and (old @ledger).pending(id) is some(made) and made.asker != own_scope

  claim succeeds == (own_scope is not none and not is_anothers)
  claim if succeeds and on is some(id) and @ledger.homes.has(id) {
    @workers.awaited_by(worker) == id
  }

  claim leaves_other_workers(old self, self, worker)
  claim if fails { identical(self, old self) }

  scope = @scope_of(worker)
  var activity = Activity.away
  if on is some(lookup) {
    home = @ledger.homes.get(lookup) else return
    batch = @ledger.batch(home)
    if batch.lookups[lookup].asker != scope { fail :not_own_lookup }
    is_in_line = @gates[Int(batch.lane.backend)].line.has(home)
    activity = :waiting(Awaited { lookup, batch: if is_in_line { none } else { home } })
    @workers.step_past(worker, batch.lookups[lookup].step)
  }

  @workers.set_activity(worker, activity)
  @note_stopped(scope)
}

// Says that a worker is running again.
export fn Batcher.unblock(edit self, worker: WorkerId) fails Misuse {
  claim succeeds == ((old @workers).scope_of(worker) is not none)
  claim leaves_other_workers(old self, self, worker)
  claim if fails { identical(self, old self) }

  if @workers.scope_of(worker) is none { fail :unknown_worker }
  @workers.set_activity(worker, :running)
}

// Makes a lookup, which will get exactly one Answer.
export fn Batcher.ask(edit self, worker: WorkerId, request: Request, now: Time) -> LookupId
    fails Misuse {
  spec own_scope = (old @workers).scope_of(worker)

  claim succeeds
    == ((old @ledger).has_backend(request.backend)
      and own_scope is some(scope)
      and not (request.is_private and scope is :everyone))
  claim if fails { identical(self, old self) }
  claim if succeeds { adds_lookup(old @ledger, @ledger, result) }
  claim if succeeds {
    @ledger.pending(result) is some(made)
      and made.asker == own_scope
      and made.key == request.key
      and made.made_after == @ledger.backends[Int(request.backend)].writes
      and made.lane.backend == request.backend
      and if request.is_private {
        made.lane.scope == own_scope
      } else {
        made.lane.scope is :everyone
      }
  }

  claim if succeeds { @deadlines.times.get(result) == request.deadline }
  claim if succeeds and @held_until(result) is some(time) {
    (old @planner).pace_of(request.backend) is some(pace)
      and pace.allows(time, request.deadline, now)
  }

  claim honors_rests(old @gates, @gates, request.backend, now)
    and starts_no_rest(old @gates, @gates)
  claim turns_away_only_the_stranded(old self, self) and @turned_away.has_all(old @turned_away)
  claim if succeeds {
    was_resting = (old @gates)[Int(request.backend)].health is :resting(until) and now < until
    @gates[Int(request.backend)].is_resting() == was_resting
      and if was_resting { @turned_away.has(result) }
  }

  lane = @lane_for(worker, request)
  asker = @scope_of(worker)
  @note_asking(asker)
  @end_rest_if_due(request.backend, now)
  step = @workers.step_of(worker)
  made_after = @ledger.writes(request.backend)
  lookup = Lookup { asker, lane, key: request.key, made_after, step }
  home = @home_for(lookup, now)
  spec gates = @gates
  prove honors_rests(old @gates, gates, request.backend, now)
  @gates[Int(request.backend)].note_joined(home, request.deadline)
  prove keeps_health(gates, @gates)
  @planner.note_asker(home, step, @workers.serves_call(worker))
  @join(home, lookup, request.deadline, now)
}

// Says that a write to a backend has ended. No later lookup will share a call that's in flight now.
export fn Batcher.note_write(edit self, backend: BackendId) fails Misuse {
  claim succeeds == (old @ledger).has_backend(backend)
  claim if succeeds {
    @ledger.backends[Int(backend)].writes > (old @ledger).backends[Int(backend)].writes
  }

  claim if fails { identical(self, old self) }

  if not @ledger.has_backend(backend) { fail :unknown_backend }
  @ledger.note_write(backend)
}

// Gives up on a lookup. Returns its answer, or nothing if it has already had one.
export fn Batcher.cancel(edit self, lookup: LookupId) -> List<Answer> {
  claim answers_once(old @ledger, @ledger, result) and @ledger.pending(lookup) is none
  claim every answer in result { answer.lookup == lookup and answer.outcome is :canceled }

  if not withdraw(edit @ledger, edit @directory, edit @gates, lookup) { return [] }
  answer = Answer { lookup, outcome: :canceled }
  note_answered(edit @deadlines, edit @workers, [answer])
  prove every id, home in @ledger.homes { (old @ledger).homes.get(id) == home and id != lookup }
  proof still_spares(old self, @gates, @ledger, @deadlines)
  [answer]
}

// Closes an unsent batch to new keys, and leaves out those that nobody wants. If that's all of
// them, the batch goes too.
fn trim(edit ledger: Ledger, edit directory: Directory, id: BatchId) {
  proved require ledger.is_unsent(id)
  claim ledger.batches.has(id) == (old ledger).is_wanted(id)
  claim if ledger.batches.get(id) is some(batch) {
    batch.wants_every_key()
      and ledger.is_unsent(id)
      and ledger.is_wanted(id)
      and batch.lane == (old ledger).batches[id].lane
      and (ledger.fits(id) or not (old ledger).fits(id))
  }

  claim keeps_lookups(old ledger, ledger) and keeps_calls(old ledger, ledger)
  claim keeps_homes(old ledger, ledger) and keeps_flights(old ledger, ledger)
  claim changes_only(old ledger, ledger, id)

  lane = ledger.batch(id).lane
  directory.stop_gathering(lane, id)
  directory.release(lane, ledger.trim(id), id)
}

// Returns the work that's due. Call this after reporting anything, and when `wake_at` comes.
export fn Batcher.poll(edit self, now: Time) -> Work {
  claim answers_once(old @ledger, @ledger, result.answers)
  claim every answer in result.answers {
    answer.outcome
      == if (old self).is_late(answer.lookup, now) { Outcome.timed_out } else { :resting }
  }

  // A lookup is answered exactly when its deadline has come or a rest has turned it away, and the
  // host is woken for each deadline.
  claim every id, _ in old @ledger.homes {
    @ledger.homes.has(id) != ((old self).is_late(id, now) or (old @turned_away).has(id))
  }

  claim @turned_away.is_empty()
  claim every _, deadline in @deadlines.times { result.wake_at is some(time) and time <= deadline }

  claim every call in result.calls {
    @ledger.describes(call) and not (old @ledger).is_in_flight(call.id)
  }

  claim reports_calls(old @ledger, @ledger, result.calls) and only_narrows(old @ledger, @ledger)
  claim every call in result.calls { not (old @gates)[Int(call.lane.backend)].is_resting() }

  // Each lookup that's left is in a call, or its backend has no room, or the host will be woken by
  // the time that it has to leave.
  claim every id, home in @ledger.homes {
    @ledger.is_in_flight(home)
      or @waits_for_room(home)
      or (@held_until(id) is some(limit) and result.wake_at is some(time) and time <= limit)
  }

  claim if result.wake_at is some(time) { time > now }

  answers = @answer_due(now)
  spec answered = @ledger
  calls = @send_all(now)
  prove every id: LookupId { @ledger.homes.has(id) == answered.homes.has(id) }
  prove keeps_history(old @ledger, @ledger)
  proof waits_only_for_room(self)
  prove if @planner.next_review() is some(time) { time > now }
  prove if @deadlines.next_time() is some(time) { time > now }
  Work { calls, answers, wake_at: earlier(@deadlines.next_time(), @planner.next_review()) }
}

// Once a poll has done its work, a batch that's in line is there for want of room.
proof fn waits_only_for_room(batcher: Batcher) {
  require batcher.stirred.is_empty() and batcher.turned_away.is_empty()
  claim every _, home in batcher.ledger.homes {
    batcher.ledger.is_in_flight(home)
      or batcher.planner.will_send(home)
      or batcher.waits_for_room(home)
  }
}

fn earlier(a: Time?, b: Time?) -> Time? {
  if a is some(first) and b is some(second) { min(first, second) } else { a else b }
}

// These calls have been sent, none of them to a backend that's resting, and no lookup has come or
// gone.
spec fn sends(before: Ledger, after: Ledger, gates: [Gate], calls: [Call]) -> Bool {
  keeps_lookups(before, after)
    and keeps_calls(before, after)
    and (every id: LookupId { after.homes.has(id) == before.homes.has(id) })
    and only_narrows(before, after)
    and reports_calls(before, after, calls)
    and every call in calls {
      after.describes(call)
        and not before.is_in_flight(call.id)
        and gates.get(Int(call.lane.backend)) is some(gate)
        and not gate.is_resting()
    }
}

proof fn sends_more(
  first: Ledger,
  second: Ledger,
  third: Ledger,
  gates: [Gate],
  calls: [Call],
  more: [Call],
) {
  require sends(first, second, gates, calls) and sends(second, third, gates, more)
  claim sends(first, third, gates, calls + more)

  narrows_twice(first, second, third)
}

fn Batcher.send_all(edit self, now: Time) -> List<Call> {
  claim sends(old @ledger, @ledger, old @gates, result) and keeps_health(old @gates, @gates)
  claim keeps_scopes(old @workers, @workers) and keeps_waits(old @workers, @workers)
  claim @planner.is_settled(now) and @stirred.is_empty() and delays_no_lookup(old self, self)
  claim delays_nothing(old @planner, @planner) and keeps_max_waits(old @planner, @planner)

  var calls = @send_due(now)
  if not @stirred.is_empty() { calls.append(@send_from_lines(now)) }
  calls
}

// Sends each batch that's due, unless its backend makes batches take turns. Those all get in line
// before any leaves it, so that the oldest goes first. So does one that's too large, to be split
// there.
fn Batcher.send_due(edit self, now: Time) -> List<Call> {
  claim sends(old @ledger, @ledger, old @gates, result) and keeps_health(old @gates, @gates)
  claim keeps_scopes(old @workers, @workers) and keeps_waits(old @workers, @workers)
  claim keeps_homes(old @ledger, @ledger)
  claim @planner.is_settled(now)
    and delays_nothing(old @planner, @planner)
    and keeps_max_waits(old @planner, @planner)

  var calls = List<Call>()
  while @planner.pop_due(@workers, now) is some(id) {
    decreases @planner.count_unsent()
    invariant sends(old @ledger, @ledger, old @gates, calls) and keeps_health(old @gates, @gates)

    // Sending a batch or lining it up wakes no worker.
    invariant keeps_scopes(old @workers, @workers) and keeps_waits(old @workers, @workers)

    // Nothing is split here, so each lookup stays in its batch.
    invariant keeps_homes(old @ledger, @ledger)
    invariant @planner.covers(@ledger) and gates_cover(@gates, @ledger)
    invariant tracks_unsent(@planner, @gates, @ledger) and lists_stirred(@gates, @stirred)
    invariant every at, gate in @gates { judges_no_more((old @gates)[at].line, gate.line) }

    batch = @ledger.batch(id)
    backend = batch.lane.backend
    prove every gate in @gates { not gate.line.has(id) and not gate.calls.has(id) }
    if batch.lookups.is_empty() {
      trim(edit @ledger, edit @directory, id)
      prove gates_cover(@gates, @ledger)
    } else if @gates[Int(backend)].is_wide_open() and @ledger.fits(id) {
      @gates[Int(backend)].note_sent(id)
      calls.push(send(edit @ledger, edit @directory, edit @planner, id, now))
      prove tracks_unsent(@planner, @gates, @ledger)
      prove gates_cover(@gates, @ledger)
    } else {
      @gates[Int(backend)].line_up(id, batch.place)
      @stirred.add(backend)
      move_waiters(edit @workers, batch, none)
      prove tracks_unsent(@planner, @gates, @ledger)
      prove gates_cover(@gates, @ledger)
    }
  }

  calls
}

fn Batcher.send_from_lines(edit self, now: Time) -> List<Call> {
  claim sends(old @ledger, @ledger, old @gates, result) and moves_lines(old self, self)
  claim @stirred.is_empty()

  var calls = List<Call>()
  while not @stirred.is_empty() {
    decreases @stirred.size
    invariant sends(old @ledger, @ledger, old @gates, calls) and moves_lines(old self, self)

    backend = @stirred.key_at(0)
    spec stirred = @stirred

    // A split lengthens the line, but each call leaves fewer lookups to be sent.
    spec var unsent = @ledger.homes.keys()
    spec var before = @ledger
    while @send_from_line(backend, now) is some(call) {
      decreases unsent.size
      invariant every id, home in @ledger.homes { @ledger.is_in_flight(home) or unsent.has(id) }
      invariant sends(old @ledger, @ledger, old @gates, calls) and moves_lines(old self, self)
      invariant identical(@stirred, stirred) and identical(@ledger, before)

      spec sent = @ledger.batches[call.id].lookups.key_at(0)
      prove @ledger.homes.get(sent) == call.id and @ledger.is_in_flight(call.id)
      prove unsent.has(sent)
      prove every id, home in @ledger.homes {
        before.homes.get(id) is some(was)
          and (before.is_unsent(was) or (was == home and @ledger.is_in_flight(home)))
      }

      prove every id, home in @ledger.homes {
        @ledger.is_in_flight(home) or (unsent.has(id) and id != sent)
      }

      spec unsent = unsent.filter(id => id != sent)
      proof sends_more(old @ledger, before, @ledger, old @gates, calls, [call])
      spec before = @ledger
      calls.push(call)
    }

    @stirred.swap_remove(backend)
  }

  calls
}

// What sending from a line leaves alone.
spec fn moves_lines(before: Batcher, after: Batcher) -> Bool {
  keeps_health(before.gates, after.gates)
    and keeps_scopes(before.workers, after.workers)
    and keeps_waits(before.workers, after.workers)
    and keeps_schedule(before.planner, after.planner)
    and delays_no_lookup(before, after)
}

// The batch is in this backend's line, and there's room for a call.
spec fn Batcher.may_leave(self, backend: BackendId, id: BatchId) -> Bool {
  @stirred.has(backend)
    and @gates.get(Int(backend)) is some(gate)
    and gate.has_room()
    and gate.line.has(id)
}

// Batches may have been split, but nothing has been sent.
spec fn only_splits(before: Batcher, after: Batcher) -> Bool {
  sends(before.ledger, after.ledger, before.gates, []) and moves_lines(before, after)
}

// Batches may have been passed over, and nothing else has happened.
spec fn only_judges(before: Batcher, after: Batcher) -> Bool {
  identical(after, Batcher { ..before, gates: after.gates })
    and keeps_lines(before.gates, after.gates)
}

// Sends the next batch in a backend's line, or as much of it as fits, if there's room for a call.
fn Batcher.send_from_line(edit self, backend: BackendId, now: Time) -> Call? {
  proved require @stirred.has(backend)
  claim moves_lines(old self, self) and identical(@stirred, old @stirred)
  claim if result is some(call) {
    sends(old @ledger, @ledger, old @gates, [call])
      and @ledger.is_wanted(call.id)
      and every id, home in old @ledger.homes {
        if @ledger.homes.get(id) == call.id { (old @ledger).is_unsent(home) }
      }
  } else {
    identical(self, old self) and not @gates[Int(backend)].can_move()
  }

  if not @gates[Int(backend)].can_move() { return none }
  next = @next_to_leave(backend, now)
  id = if @ledger.fits(next) { next } else { @cut_to_fit(backend, next, now) }
  @send_whole(backend, id, now)
}

// Returns the first batch in line that isn't too late, or the very first if they all are. One that
// has been passed over isn't judged again, so a long line costs no more for each call.
fn Batcher.next_to_leave(edit self, backend: BackendId, now: Time) -> BatchId {
  proved require @stirred.has(backend) and @gates[Int(backend)].can_move()
  claim only_judges(old self, self) and @may_leave(backend, result)

  // A lookup with no deadline never loses its turn.
  claim every id, home in @ledger.homes {
    places = @gates[Int(backend)].line.places
    if places.get(home) is some(place) and place < places[result] { @deadlines.times.has(id) }
  }

  loop {
    decreases @gates[Int(backend)].line.contenders.size

    first = @gates[Int(backend)].line.first() else never
    if @gates[Int(backend)].line.is_passed_over(first) { return first }
    if not @pass_over_if_too_late(backend, first, now) { return first }
  }
}

// A batch is too late if a call that left now wouldn't be allowed its time by any of its lookups.
// Returns whether it is.
fn Batcher.pass_over_if_too_late(edit self, backend: BackendId, id: BatchId, now: Time) -> Bool {
  proved require @may_leave(backend, id)
  claim only_judges(old self, self)
  claim if result and not (old @gates)[Int(backend)].line.is_passed_over(id) {
    @gates[Int(backend)].line.contenders.size < (old @gates)[Int(backend)].line.contenders.size
  }

  claim if result {
    @gates[Int(backend)].line.is_passed_over(id)
  } else {
    identical(self, old self)
  }

  claim every other: BatchId {
    if (old @gates)[Int(backend)].line.is_passed_over(other) {
      @gates[Int(backend)].line.is_passed_over(other)
    }
  }

  ends_by = now + @planner.allowance(backend)
  last_deadline = match @gates[Int(backend)].line.last_deadlines.get(id) {
    some(known) if known < ends_by => known
    else => @last_deadline(id, now) else return false
  }

  if last_deadline >= ends_by { return false }
  @gates[Int(backend)].pass_over(id, last_deadline)
  true
}

// When all of a batch's lookups will have timed out, or none if one of them never will.
fn Batcher.last_deadline(self, id: BatchId, now: Time) -> Time? {
  proved require @ledger.batches.has(id)
  claim if result is not none {
    every lookup, _ in @ledger.batches[id].lookups { @deadlines.times.has(lookup) }
  }

  var last = now
  for lookup, _ in @ledger.batch(id).lookups { last = max(last, try @deadlines.times.get(lookup)) }
  last
}

fn Batcher.send_whole(edit self, backend: BackendId, id: BatchId, now: Time) -> Call {
  proved require @may_leave(backend, id) and @ledger.fits(id)
  claim moves_lines(old self, self) and identical(@stirred, old @stirred)
  claim sends(old @ledger, @ledger, old @gates, [result]) and @ledger.is_wanted(result.id)

  prove every at, gate in @gates { at == Int(backend) or not gate.line.has(id) }
  @gates[Int(backend)].leave_line(id)
  @gates[Int(backend)].note_sent(id)
  prove every other: BatchId {
    @gates[Int(backend)].line.has(other)
      == (other != id and (old @gates)[Int(backend)].line.has(other))
  }

  move_waiters(edit @workers, @ledger.batch(id), id)
  call = send(edit @ledger, edit @directory, edit @planner, id, now)
  prove every at, gate in @gates {
    every other, _ in gate.line.places { other != id and (old @gates)[at].line.has(other) }
  }

  prove every other: BatchId {
    other == id
      or (@ledger.is_unsent(other) == (old @ledger).is_unsent(other)
        and @ledger.is_wanted(other) == (old @ledger).is_wanted(other)
        and @ledger.backend_of(other) == (old @ledger).backend_of(other))
  }

  call
}

// Splits a batch until the part that should leave next fits in a call, and returns that. The other
// parts stay in line.
fn Batcher.cut_to_fit(edit self, backend: BackendId, whole: BatchId, now: Time) -> BatchId {
  proved require @may_leave(backend, whole)
  claim only_splits(old self, self) and @may_leave(backend, result) and @ledger.fits(result)

  trim(edit @ledger, edit @directory, whole)
  var next = whole
  while not @ledger.fits(next) {
    decreases @ledger.batches[next].keys.size
    invariant only_splits(old self, self) and @may_leave(backend, next)
    invariant @ledger.batches.get(next) is some(batch) and batch.wants_every_key()

    spec before = @ledger
    spec size = @ledger.batches[next].keys.size
    [first, second] = @split_in_line(backend, next)
    proof narrows_twice(old @ledger, before, @ledger)
    prove delays_no_lookup(old self, self)
    next = @part_to_leave(backend, first, second, now)
    prove @ledger.batches[next].keys.size < size
  }

  next
}

// Chooses between the two parts of a batch whose turn it was, as `next_to_leave` would.
fn Batcher.part_to_leave(
  edit self,
  backend: BackendId,
  first: BatchId,
  second: BatchId,
  now: Time,
) -> BatchId {
  proved require @may_leave(backend, first) and @may_leave(backend, second)
  claim only_judges(old self, self) and (result == first or result == second)
  claim result == first or @gates[Int(backend)].line.is_passed_over(first)

  if not @pass_over_if_too_late(backend, first, now) { return first }
  if @pass_over_if_too_late(backend, second, now) { first } else { second }
}

// Gives a batch's place in line to its two parts, and returns them.
fn Batcher.split_in_line(edit self, backend: BackendId, id: BatchId) -> [BatchId; 2] {
  proved require @may_leave(backend, id) and not @ledger.fits(id)
  proved require @ledger.batches[id].wants_every_key()
  claim only_splits(old self, self)
  claim every part_id in result {
    @may_leave(backend, part_id)
      and @ledger.batches.get(part_id) is some(part)
      and part.wants_every_key()
      and part.keys.size < (old @ledger).batches[id].keys.size
  }

  batch = @ledger.batch(id)
  middle = cut_point(batch.keys.size, @ledger.max_keys(backend))
  @directory.release(batch.lane, batch.keys, id)
  prove @ledger.is_unsent(id) and @ledger.backend_of(id) == backend and not @planner.will_send(id)
  parts = @ledger.split(id, middle)
  prove not (old @ledger).batches.has(parts[0]) and not (old @ledger).batches.has(parts[1])
  prove not (old @gates)[Int(backend)].line.has(parts[0])
    and not (old @gates)[Int(backend)].line.has(parts[1])
  prove keeps_flights(old @ledger, @ledger) and keeps_calls(old @ledger, @ledger)
  prove only_narrows(old @ledger, @ledger)
  prove @planner.covers(@ledger)
  places = [@ledger.batch(parts[0]).place, @ledger.batch(parts[1]).place]
  @gates[Int(backend)].replace_in_line(id, parts, places)
  prove gates_cover(@gates, @ledger)
  prove tracks_unsent(@planner, @gates, @ledger)
  for part_id in parts {
    part = @ledger.batch(part_id)
    for key in part.keys { @directory.add_holder(part.lane, key, part_id) }
  }

  parts
}

fn send(
  edit ledger: Ledger,
  edit directory: Directory,
  edit planner: Planner,
  id: BatchId,
  now: Time,
) -> Call {
  proved require ledger.is_unsent(id) and ledger.is_wanted(id) and ledger.fits(id)
  proved require planner.covers(ledger) and not planner.will_send(id)
  claim keeps_lookups(old ledger, ledger) and keeps_calls(old ledger, ledger)
  claim keeps_homes(old ledger, ledger) and changes_only(old ledger, ledger, id)
  claim ledger.describes(result) and result.id == id and ledger.is_in_flight(id)
  claim ledger.backend_of(id) == result.lane.backend
    and (old ledger).backend_of(id) == result.lane.backend
  claim planner.covers(ledger) and keeps_schedule(old planner, planner)

  trim(edit ledger, edit directory, id)
  call = ledger.send(id)
  planner.note_sent(id, call.lane.backend, ledger.batch(id).latest_step(), now)
  call
}

// Reports how a call ended, and returns the answers to deliver. If a call with several keys was
// rejected, there are none yet, and `poll` has a call for each half of it. Any answers that a rest
// gives come from `poll` too.
export fn Batcher.finish_call(edit self, call: BatchId, reply: Reply, now: Time) -> List<Answer>
    fails Misuse {
  spec is_retried =
    reply is :rejected and (old @ledger).batches.get(call) is some(sent) and sent.keys.size > 1

  claim succeeds == (old @ledger).is_in_flight(call)
  claim if fails { identical(self, old self) }
  claim if succeeds { answers_once(old @ledger, @ledger, result) }
  claim if succeeds {
    every answer in result { (old @ledger).is_answer_from(call, reply, answer) }
  }

  claim if succeeds and not is_retried {
    every id, home in old @ledger.homes { @ledger.homes.has(id) == (home != call) }
  }

  // Nobody is given an error that another key may have caused.
  claim if succeeds and is_retried {
    result.is_empty() and halves_call(old @ledger, @ledger, call)
  }

  claim if succeeds and not is_retried { keeps_homes(old @ledger, @ledger) }
  claim if succeeds { ends_call(old @ledger, @ledger, call) }

  // A bad key never starts a rest, and a reply says nothing of any other backend.
  claim reply is :unavailable or starts_no_rest(old @gates, @gates)
  claim if (old @ledger).backend_of(call) is some(called) {
    honors_rests(old @gates, @gates, called, now)
  }

  claim turns_away_only_the_stranded(old self, self) and @turned_away.has_all(old @turned_away)

  if not @ledger.is_in_flight(call) { fail :unknown_call }
  backend = @ledger.batch(call).lane.backend

  // The next poll gives the room away, once any halves are in line too.
  if not @gates[Int(backend)].line.is_empty() { @stirred.add(backend) }
  @end_rest_if_due(backend, now)
  @judge_backend(backend, call, reply, now)

  batch = @ledger.batch(call)
  @directory.release(batch.lane, batch.keys, call)
  if reply is :rejected and batch.keys.size > 1 {
    @retry_in_halves(call, now)
    return []
  }

  spec gates_before = @gates
  spec ledger_before = @ledger
  @planner.note_ended(call, reply is :rows(_), now)
  @gates[Int(backend)].note_ended(call)
  answers = @ledger.settle(call, reply)
  proof covers_ended_call(gates_before, ledger_before, @gates, @ledger, call)
  note_answered(edit @deadlines, edit @workers, answers)
  answers
}

// During a rest, the halves only keep their lookups until the poll that turns them away.
fn Batcher.retry_in_halves(edit self, call: BatchId, now: Time) {
  proved require @ledger.is_in_flight(call) and @ledger.batches[call].keys.size > 1
  proved require @ledger.backend_of(call) is some(called)
    and (@gates[Int(called)].line.is_empty() or @stirred.has(called))
  claim keeps_health(old @gates, @gates) and @turned_away.has_all(old @turned_away)
  claim turns_away_only_the_stranded(old self, self)
  claim keeps_lookups(old @ledger, @ledger) and keeps_history(old @ledger, @ledger)
  claim halves_call(old @ledger, @ledger, call) and ends_call(old @ledger, @ledger, call)
  claim delays_no_lookup(old self, self) and keeps_max_waits(old @planner, @planner)
  claim keeps_scopes(old @workers, @workers) and keeps_waits(old @workers, @workers)

  backend = @ledger.batch(call).lane.backend
  is_resting = @gates[Int(backend)].is_resting()
  if is_resting { @turned_away.extend(@ledger.batch(call).lookups.keys()) }
  @planner.note_ended(call, has_rows: false, now: now)
  @gates[Int(backend)].note_ended(call)
  halves = @ledger.split(call, @ledger.batch(call).keys.size / 2)
  proof covers_ended_call(old @gates, old @ledger, @gates, @ledger, call)
  prove every id, home in old @ledger.homes {
    if home == call {
      @ledger.homes.get(id) is some(half)
        and @ledger.is_unsent(half)
        and @ledger.backend_of(half) == backend
    }
  }

  prove every id: LookupId {
    @turned_away.has(id)
      == ((old @turned_away).has(id) or (is_resting and (old @ledger).homes.get(id) == call))
  }

  // The other lookups are where they were, so a rest strands only this call's.
  prove every id, _ in @ledger.homes {
    @ledger.pending(id) is not none and (old @ledger).homes.has(id)
  }

  prove every id, home in @ledger.homes {
    (old @ledger).homes.get(id) == call
      or ((old @ledger).homes.get(id) == home
        and is_stranded(@gates, @ledger, home) == is_stranded(old @gates, old @ledger, home))
  }

  @planner.make_ready(halves[0])
  @planner.make_ready(halves[1])
  prove delays_nothing(old @planner, @planner)
  prove every id: BatchId {
    if @planner.held_until(id) is not none {
      (old @ledger).is_unsent(id)
        and identical(@ledger.batches.get(id), (old @ledger).batches.get(id))
    }
  }

  for id in halves {
    invariant keeps_scopes(old @workers, @workers) and keeps_waits(old @workers, @workers)

    half = @ledger.batch(id)
    move_waiters(edit @workers, half, id)
    if is_resting { continue }
    for key in half.keys { @directory.add_holder(half.lane, key, id) }
  }
}
