// Gathers scattered lookups into bulk calls.
//
// The library has no threads, clock or connections, and never calls its host. The host reports what
// happens, and gets back the calls to make and the answers to deliver. So it's free to make more
// lookups while it delivers an answer.
//
// This file has the exports, each with what it guarantees:
// - Setting up: `new`, `is_idle`, `add_backend` and `set_max_keys`.
// - Workers: `start_worker`, `finish_worker`, `block` and `unblock`.
// - Lookups: `ask`, `note_write` and `cancel`.
// - Calls: `poll` and `finish_call`.
//
// The work behind them is in jobs/, which has a file for each job.

// A panic would lose every lookup that's pending. So each index, sum and `never` is proved, and no
// module calls `panic`.
must only panic explicitly

// A call that never returned would block every goroutine, since the host holds its lock.
must terminate

part jobs/answering, jobs/blocking, jobs/guarantees, jobs/joining
part jobs/lines, jobs/resting, jobs/sending, jobs/splitting

import ./core/batch { Batch, cut_point }
import ./core/directory { Directory }
import ./core/ledger {
  Call, Ledger, adds_lookup, answers_once, changes_only, ends_call, halves_call, keeps_batches,
  keeps_calls, keeps_flights, keeps_history, keeps_homes, keeps_lookups, moves_lookups,
  narrows_twice, only_narrows, replaces_batch, reports_calls, sizes_parts,
}
import ./core/reply { Answer, Outcome, Reply }
import ./core/terms {
  BackendId, BatchId, KeyLimit, Lane, Lookup, LookupId, LookupKey, Scope, Time, WorkerId,
}
import ./timing/agenda { Agenda }
import ./timing/earlier { step_limit_for }
import ./timing/gate {
  CallLimit, Gate, covers_ended_call, covers_same_lines, frees_room, gates_cover, honors_rests,
  is_in_line, keeps_health, keeps_limits, keeps_lines, only_shortens_lines, starts_no_rest,
}
import ./timing/latency { Latency }
import ./timing/line { judges_no_more }
import ./timing/planner {
  Pace, Planner, delays_nothing, keeps_max_waits, keeps_paces, keeps_schedule, only_hastens,
}
import ./timing/workers { Activity, Awaited, Workers, keeps_scopes, keeps_waits }

// What the library has to know about a backend.
pub data Settings {
  // The most keys that one call may have, until `set_max_keys` changes it.
  max_keys: Int,
  // The longest that a lookup may be held back in the hope of more keys.
  max_wait: Duration,
  // How long a call is assumed to take, until one has been timed.
  latency_guess: Duration,
  // The most calls that may be in flight, or zero for no limit. It outranks max_wait and deadlines.
  max_calls: Int = 0,
  // How long to leave the backend alone once it's down, or zero to go on calling it.
  rest: Duration = 0s,
}

pub data Request {
  backend: BackendId,
  key: LookupKey,
  // Whether the data belongs to the worker's customer.
  is_private: Bool,
  // The lookup times out if it's still unanswered then.
  deadline: Time?,
}

// What the host has to do next.
pub data Work {
  // Each of these counts as sent from now on, and has to end in `finish_call`.
  calls: List<Call>,
  // The lookups that have timed out, or that a rest has turned away.
  answers: List<Answer>,
  // When to poll again, if nothing happens before then.
  wake_at: Time?,
}

// A mistake of the host's. The call that reports one changes nothing.
pub type Misuse =
  | invalid_settings
  | unknown_backend
  | unknown_worker
  | unknown_call
  | no_customer
  | not_own_lookup

pub type Batcher {
  ledger: Ledger = Ledger(),
  directory: Directory = Directory(),
  workers: Workers = Workers(),
  deadlines: Agenda<LookupId> = Agenda(),
  planner: Planner = Planner(),
  // A backend's id is the position of its gate.
  gates: List<Gate> = [],
  // The backends whose lines may be able to move, so that a poll needn't look at the others.
  stirred: Set<BackendId> = Set(),
  // The lookups that the next poll will answer with :resting, unless they've had an answer by then.
  turned_away: Set<LookupId> = Set(),
  // The batches that were made during a rest, only to keep such lookups until then.
  set_aside: Set<BatchId> = Set(),
}
  // The deadlines, the planner and the gates agree with the ledger.
  claim every id, _ in @deadlines.times { @ledger.homes.has(id) }
  claim @planner.covers(@ledger)
  claim gates_cover(@gates, @ledger)
  claim tracks_unsent(@planner, @gates, @set_aside, @ledger)
  claim lists_stirred(@gates, @stirred)
  claim spares_the_patient(@gates, @ledger, @deadlines)
  // A backend that rests has no lookup waiting to be sent.
  claim every id, home in @ledger.homes {
    if is_stranded(@gates, @ledger, home) { @turned_away.has(id) }
  }
  // No lookup is left in a batch that will never be sent.
  claim every id, home in @ledger.homes {
    if @set_aside.has(home) { @turned_away.has(id) }
  }
  claim every pub method { keeps_limits(old @gates, @gates) }
  claim every pub method except [ask, finish_call] { keeps_health(old @gates, @gates) }
  claim every pub method except [ask, poll, finish_call] {
    identical(@turned_away, old @turned_away)
  }
  // A lookup can only come or go in a method that accounts for it.
  claim every pub method except [ask, cancel, poll, finish_call] {
    keeps_lookups(old @ledger, @ledger)
  }
  // Likewise for a call.
  claim every pub method except [poll, finish_call] { keeps_flights(old @ledger, @ledger) }
  claim every pub method except [poll, finish_call] { keeps_homes(old @ledger, @ledger) }
  // What `ask`, `add_backend` and `set_max_keys` promise isn't undone later.
  claim every pub method except [set_max_keys] { keeps_history(old @ledger, @ledger) }
  claim every pub method { keeps_scopes(old @workers, @workers) }
  claim every pub method {
    keeps_deadlines(old self, self) and delays_no_lookup(old self, self)
  }
  claim every pub method { keeps_max_waits(old @planner, @planner) }
  // A worker never waits for an answer that has already come, and only the host or an answer ends a
  // wait.
  claim every id: WorkerId {
    if @workers.awaited_by(id) is some(lookup) { @ledger.homes.has(lookup) }
  }
  claim every pub method except [start_worker, finish_worker, block, unblock] {
    wakes_only_the_answered(old self, self)
  }

fn Batcher.gate(self, backend: BackendId) -> edit Gate {
  require 0 <= Int(backend) < @gates.size

  @gates[Int(backend)]
}

export fn Batcher.new() -> Batcher { Batcher {} }

// Whether the batcher remembers nothing of any worker, lookup or call.
export fn Batcher.is_idle(self) -> Bool {
  @ledger.batches.is_empty()
    and @directory.is_empty()
    and @workers.is_empty()
    and @planner.is_empty()
    and @gates.all(gate => gate.is_empty())
    and @turned_away.is_empty()
    and @deadlines.next_time() is none
}

export fn Batcher.add_backend(edit self, settings: Settings) -> BackendId fails Misuse {
  claim if succeeds { not (old @ledger).has_backend(result) }
  claim if succeeds { @ledger.backends[Int(result)].max_keys == settings.max_keys }
  claim if succeeds { @planner.pace_of(result)?.max_wait == settings.max_wait }
  claim if succeeds {
    gate = @gate(result)
    gate.max_calls == settings.max_calls and gate.rest == settings.rest and gate.health == :well(0)
  }

  claim succeeds
    == (settings.max_keys >= 1
      and settings.max_wait >= 0s
      and settings.latency_guess >= 0s
      and settings.max_calls >= 0
      and settings.rest >= 0s)
  claim if fails { identical(self, old self) }

  max_keys = KeyLimit.of(settings.max_keys) else fail :invalid_settings
  max_calls = CallLimit.of(settings.max_calls) else fail :invalid_settings
  if settings.max_wait < 0s or settings.latency_guess < 0s or settings.rest < 0s {
    fail :invalid_settings
  }

  id = @ledger.add_backend(max_keys)
  pace = Pace { max_wait: settings.max_wait, latency: Latency(settings.latency_guess) }
  @planner.add_backend(id, pace)
  @gates.push(Gate(max_calls, settings.rest))
  id
}

// Changes the most keys that a backend's calls may have from now on. Those in flight run on, and an
// unsent batch that's now too large is split when its turn comes.
export fn Batcher.set_max_keys(edit self, backend: BackendId, max_keys: Int) fails Misuse {
  claim succeeds == ((old @ledger).has_backend(backend) and max_keys >= 1)
  claim if fails or (old @ledger).backends[Int(backend)].max_keys == max_keys {
    identical(self, old self)
  }

  // Only this backend's limit changes, and that isn't a write.
  claim @ledger.backends.size == old @ledger.backends.size
  claim if succeeds {
    every at, was in old @ledger.backends {
      @ledger.backends[at].writes == was.writes
        and @ledger.backends[at].max_keys
          == if at == Int(backend) { max_keys } else { was.max_keys }
    }
  }

  // No lookup, call, line, rest or response time is touched.
  claim identical(self, Batcher { ..old self, ledger: @ledger, planner: @planner })
  claim identical(@ledger.batches, old @ledger.batches) and only_hastens(old @planner, @planner)

  // A batch is held for just as long as it was, unless it's this backend's and is now full.
  claim if succeeds and (old @ledger).backends[Int(backend)].max_keys != max_keys {
    every id, batch in @ledger.batches {
      if batch.lane.backend == backend and batch.is_full(max_keys) {
        @planner.held_until(id) is none
      } else {
        @planner.held_until(id) == (old @planner).held_until(id)
      }
    }
  }

  if not @ledger.has_backend(backend) { fail :unknown_backend }
  limit = KeyLimit.of(max_keys) else fail :invalid_settings
  if limit == @ledger.max_keys(backend) { return }

  @ledger.set_max_keys(backend, limit)
  @hasten_full_batches(backend)
}

// Registers a running worker for a customer. If its scope is :everyone, it can only ask for public
// data. If it makes lookups for a bulk call, say that it serves one, and they'll never be held for
// any call's answers.
export fn Batcher.start_worker(edit self, scope: Scope, serves_call: Bool = false) -> WorkerId {
  claim (old @workers).scope_of(result) is none and @workers.scope_of(result) == scope
  claim leaves_other_workers(old self, self, result)

  @workers.start(scope, serves_call)
}

// Says that a worker will make no more lookups. Those that it has made are still answered.
export fn Batcher.finish_worker(edit self, worker: WorkerId) fails Misuse {
  claim succeeds == ((old @workers).scope_of(worker) is not none)
  claim @workers.scope_of(worker) is none and leaves_other_workers(old self, self, worker)
  claim if fails { identical(self, old self) }

  scope = @scope_of(worker)
  @workers.finish(worker)
  @end_rounds(scope)
}

// Says that a worker is blocked, on a lookup or else on something outside the library. Any worker
// with the same customer may have made the lookup. Its answer unblocks all who wait for it, so if
// there has already been one, this does nothing.
export fn Batcher.block(edit self, worker: WorkerId, on: LookupId?) fails Misuse {
  spec own_scope = (old @workers).scope_of(worker)
  spec is_anothers =
    on is some(id) and (old @ledger).pending(id) is some(made) and made.asker != own_scope

  claim succeeds == (own_scope is not none and not is_anothers)
  claim if succeeds and on is some(id) and @ledger.homes.has(id) {
    @workers.awaited_by(worker) == id
  }

  claim leaves_other_workers(old self, self, worker)
  claim if fails { identical(self, old self) }

  scope = @scope_of(worker)
  var activity = Activity.away
  if on is some(lookup) {
    home = @ledger.homes.get(lookup) else return
    batch = @ledger.batch(home)
    if batch.lookups[lookup].asker != scope { fail :not_own_lookup }
    is_in_line = @gate(batch.lane.backend).line.has(home)
    activity = :waiting(Awaited { lookup, batch: if is_in_line { none } else { home } })
    @workers.step_past(worker, batch.lookups[lookup].step)
  }

  @workers.set_activity(worker, activity)
  @end_rounds(scope)
}

// Says that a worker is running again.
export fn Batcher.unblock(edit self, worker: WorkerId) fails Misuse {
  claim succeeds == ((old @workers).scope_of(worker) is not none)
  claim leaves_other_workers(old self, self, worker)
  claim if fails { identical(self, old self) }

  if @workers.scope_of(worker) is none { fail :unknown_worker }
  @workers.resume(worker)
}

// Makes a lookup, which will get exactly one Answer.
export fn Batcher.ask(edit self, worker: WorkerId, request: Request, now: Time) -> LookupId
    fails Misuse {
  spec own_scope = (old @workers).scope_of(worker)

  claim succeeds
    == ((old @ledger).has_backend(request.backend)
      and own_scope is some(scope)
      and not (request.is_private and scope is :everyone))
  claim if fails { identical(self, old self) }
  claim if succeeds { adds_lookup(old @ledger, @ledger, result) }
  claim if succeeds {
    @ledger.pending(result) is some(made)
      and made.asker == own_scope
      and made.key == request.key
      and made.made_after == @ledger.backends[Int(request.backend)].writes
      and made.lane.backend == request.backend
      and if request.is_private {
        made.lane.scope == own_scope
      } else {
        made.lane.scope is :everyone
      }
  }

  claim if succeeds { @deadlines.times.get(result) == request.deadline }
  claim if succeeds and @held_until(result) is some(time) {
    (old @planner).pace_of(request.backend) is some(pace)
      and pace.allows(time, request.deadline, now)
  }

  claim honors_rests(old @gates, @gates, request.backend, now)
    and starts_no_rest(old @gates, @gates)
  claim turns_away_only_the_stranded(old self, self) and @turned_away.has_all(old @turned_away)
  claim if succeeds {
    was_resting = (old self).gate(request.backend).health is :resting(until) and now < until
    @gate(request.backend).is_resting() == was_resting
      and if was_resting { @turned_away.has(result) }
  }

  lane = @lane_for(worker, request)
  asker = @scope_of(worker)
  @begin_rounds(asker)
  @end_rest_if_due(request.backend, now)
  step = @workers.step_of(worker)
  made_after = @ledger.writes(request.backend)
  lookup = Lookup { asker, lane, key: request.key, made_after, step }
  if @gate(request.backend).is_resting() { return @turn_away_lookup(lookup, request.deadline) }
  @join(lookup, request.deadline, @workers.serves_call(worker), now)
}

// Says that a write to a backend has ended. No later lookup will share a call that's in flight now.
export fn Batcher.note_write(edit self, backend: BackendId) fails Misuse {
  claim succeeds == (old @ledger).has_backend(backend)
  claim if succeeds {
    @ledger.backends[Int(backend)].writes > (old @ledger).backends[Int(backend)].writes
  }

  claim if fails { identical(self, old self) }

  if not @ledger.has_backend(backend) { fail :unknown_backend }
  @ledger.note_write(backend)
}

// Gives up on a lookup. Returns its answer, or nothing if it has already had one.
export fn Batcher.cancel(edit self, lookup: LookupId) -> List<Answer> {
  claim answers_once(old @ledger, @ledger, result) and @ledger.pending(lookup) is none
  claim every answer in result { answer.lookup == lookup and answer.outcome is :canceled }

  @withdraw_all([lookup], :canceled)
}

// Returns the work that's due. Call this after reporting anything, and when `wake_at` comes.
export fn Batcher.poll(edit self, now: Time) -> Work {
  claim answers_once(old @ledger, @ledger, result.answers)
  claim every answer in result.answers {
    answer.outcome
      == if (old self).is_late(answer.lookup, now) { Outcome.timed_out } else { :resting }
  }

  // A lookup is answered exactly when its deadline has come or a rest has turned it away, and the
  // host is woken for each deadline.
  claim every id, _ in old @ledger.homes {
    @ledger.homes.has(id) != ((old self).is_late(id, now) or (old @turned_away).has(id))
  }

  claim @turned_away.is_empty()
  claim every _, deadline in @deadlines.times { result.wake_at is some(time) and time <= deadline }

  claim every call in result.calls {
    @ledger.describes(call) and not (old @ledger).is_in_flight(call.id)
  }

  claim reports_calls(old @ledger, @ledger, result.calls) and only_narrows(old @ledger, @ledger)
  claim every call in result.calls { not (old self).gate(call.lane.backend).is_resting() }

  // Each lookup that's left is in a call, or its backend has no room, or the host will be woken by
  // the time that it has to leave.
  claim every id, home in @ledger.homes {
    @ledger.is_in_flight(home)
      or @waits_for_room(home)
      or (@held_until(id) is some(limit) and result.wake_at is some(time) and time <= limit)
  }

  claim if result.wake_at is some(time) { time > now }

  answers = @answer_due(now)
  spec answered = @ledger
  calls = @send_all(now)
  prove every id: LookupId { @ledger.homes.has(id) == answered.homes.has(id) }
  prove keeps_history(old @ledger, @ledger)
  proof waits_only_for_room(self)
  prove if @planner.next_review() is some(time) { time > now }
  prove if @deadlines.next_time() is some(time) { time > now }
  Work { calls, answers, wake_at: sooner(@deadlines.next_time(), @planner.next_review()) }
}

// Reports how a call ended, and returns the answers to deliver. If a call with several keys was
// rejected, there are none yet, and `poll` has a call for each half of it. Any answers that a rest
// gives come from `poll` too.
export fn Batcher.finish_call(edit self, call: BatchId, reply: Reply, now: Time) -> List<Answer>
    fails Misuse {
  spec is_retried =
    reply is :rejected and (old @ledger).batches.get(call) is some(sent) and sent.keys.size > 1

  claim succeeds == (old @ledger).is_in_flight(call)
  claim if fails { identical(self, old self) }
  claim if succeeds { answers_once(old @ledger, @ledger, result) }
  claim if succeeds {
    every answer in result { (old @ledger).is_answer_from(call, reply, answer) }
  }

  claim if succeeds and not is_retried {
    every id, home in old @ledger.homes { @ledger.homes.has(id) == (home != call) }
  }

  // Nobody is given an error that another key may have caused.
  claim if succeeds and is_retried {
    result.is_empty() and halves_call(old @ledger, @ledger, call)
  }

  claim if succeeds and not is_retried { keeps_homes(old @ledger, @ledger) }
  claim if succeeds { ends_call(old @ledger, @ledger, call) }

  // A bad key never starts a rest, and a reply says nothing of any other backend.
  claim reply is :unavailable or starts_no_rest(old @gates, @gates)
  claim if (old @ledger).backend_of(call) is some(called) {
    honors_rests(old @gates, @gates, called, now)
  }

  claim turns_away_only_the_stranded(old self, self) and @turned_away.has_all(old @turned_away)

  if not @ledger.is_in_flight(call) { fail :unknown_call }
  backend = @ledger.batch(call).lane.backend

  // The next poll gives the room away, once any halves are in line too.
  if not @gate(backend).line.is_empty() { @stirred.add(backend) }
  @end_rest_if_due(backend, now)
  @start_rest_if_down(backend, call, reply, now)

  is_blame_unknown = reply is :rejected and @ledger.batch(call).keys.size > 1
  if not is_blame_unknown { return @settle(call, reply, now) }
  if @gate(backend).is_resting() { @turn_away_call(call, now) } else { @retry_in_halves(call, now) }
  []
}
