// Decides when to send each batch.

import ../core/ledger { Ledger }
import ../core/terms { BackendId, BatchId, Lane, LookupId, Scope, Step, Time }
import ./agenda { Agenda }
import ./earlier { Round, StepLimit, is_from_earlier_round }
import ./latency { Latency }
import ./workers { Workers }

// However tight its deadline, a lookup may be held for one part in this many of its time. Otherwise
// a backend that slowed down would get a call for each key, just when it could least cope with
// that.
const tight_deadline_parts = 20

pub data Pace { max_wait: Duration, latency: Latency }

// Whether a lookup that's made now may be held until this time.
pub spec fn Pace.allows(self, time: Time, deadline: Time?, now: Time) -> Bool {
  time <= now + @max_wait
    and if deadline is some(due) {
      time <= due - @latency.allowance() or time <= now + (due - now) / 20
    }
}

fn Pace.latest_start(self, deadline: Time?, now: Time) -> Time {
  claim @allows(result, deadline, now)

  due = deadline else return now + @max_wait
  in_time = due - @latency.allowance()
  min(now + @max_wait, max(in_time, now + (due - now) / tight_deadline_parts))
}

// The time for which a batch may gather keys.
type Window {
  lane: Lane,
  opened_at: Time,
  closes_at: Time,
  // These say which calls are earlier than the batch. timing/earlier.stet says why it takes both.
  round: Round,
  step_limit: StepLimit = :any_step,
}

// A time that has always come, and that puts the oldest batch first. A deadline that had already
// passed can close a window before it opened.
fn Window.soon(self) -> Time { min(@opened_at, @closes_at) }

type Flight {
  backend: BackendId,
  // The latest step of the lookups that it was sent for.
  step: Step,
  sent_at: Time,
  // The batches that have been held for the lookups that this call's answers may lead to.
  followers: Set<BatchId> = Set(),
}

pub type Planner {
  paces: Map<BackendId, Pace> = Map(),
  // An unsent batch either has a window or is ready.
  windows: Map<BatchId, Window> = Map(),
  ready: Deque<BatchId> = Deque(),
  // These list each batch that has a window, by its scope and by when to think about it again.
  gathering: Map<Scope, Set<BatchId>> = Map(),
  reviews: Agenda<BatchId> = Agenda(),
  flights: Map<BatchId, Flight> = Map(),
  // The round that's going on, for each scope that has one.
  rounds: Map<Scope, Round> = Map(),
}
  // Each batch is thought about again before its window has closed.
  claim every id, window in @windows {
    @reviews.times.get(id) is some(time) and time <= window.closes_at
  }
  claim every id, _ in @reviews.times { @windows.has(id) }
  claim every id, window in @windows {
    @paces.has(window.lane.backend)
      and @gathering.get(window.lane.scope) is some(ids)
      and ids.has(id)
  }
  claim every _, flight in @flights { @paces.has(flight.backend) }
  // No batch comes due twice.
  claim every id: BatchId {
    @ready.count(other => other == id) <= if @windows.has(id) { 0 } else { 1 }
  }

// The latest that a batch will leave, if it's being held for more keys.
pub spec fn Planner.held_until(self, id: BatchId) -> Time? { @windows.get(id)?.closes_at }

// Whether `pop_due` has yet to return this batch.
pub spec fn Planner.will_send(self, id: BatchId) -> Bool { @windows.has(id) or @ready.has(id) }

pub spec fn Planner.count_unsent(self) -> Int { @windows.size + @ready.size }

pub spec fn Planner.has_flight(self, id: BatchId) -> Bool { @flights.has(id) }

pub spec fn Planner.pace_of(self, backend: BackendId) -> Pace? { @paces.get(backend) }

// The planner will send only the ledger's unsent batches, each by its own backend's pace, and knows
// of exactly its calls.
pub spec fn Planner.covers(self, ledger: Ledger) -> Bool {
  (every id: BatchId { not @will_send(id) or ledger.is_unsent(id) })
    and (every id: BatchId { @has_flight(id) == ledger.is_in_flight(id) })
    and (every id, window in @windows { ledger.batches.get(id)?.lane == window.lane })
    and every id: BackendId { @paces.has(id) == ledger.has_backend(id) }
}

// No batch has begun to be held, or is held for longer than it was.
pub spec fn delays_nothing(before: Planner, after: Planner) -> Bool {
  every id, window in after.windows {
    before.windows.get(id) is some(earlier)
      and window.closes_at <= earlier.closes_at
      and window.lane == earlier.lane
  }
}

// The same batches will be sent, at the same pace, and none of them later than it would have been.
pub spec fn only_hastens(before: Planner, after: Planner) -> Bool {
  delays_nothing(before, after) and keeps_paces(before, after) and every id: BatchId {
    after.will_send(id) == before.will_send(id) and after.has_flight(id) == before.has_flight(id)
  }
}

pub spec fn keeps_paces(before: Planner, after: Planner) -> Bool {
  identical(after.paces, before.paces)
}

// Nothing has changed but the calls in flight.
pub spec fn keeps_schedule(before: Planner, after: Planner) -> Bool {
  identical(after, Planner { ..before, flights: after.flights })
}

pub spec fn keeps_max_waits(before: Planner, after: Planner) -> Bool {
  every id, pace in before.paces { after.paces.get(id)?.max_wait == pace.max_wait }
}

pub fn Planner.new() -> Planner { Planner {} }

pub fn Planner.is_empty(self) -> Bool {
  @windows.is_empty()
    and @ready.is_empty()
    and @gathering.is_empty()
    and @next_review() is none
    and @flights.is_empty()
    and @rounds.is_empty()
}

// The batches that `pop_due` has yet to return.
pub fn Planner.unsent(self) -> List<BatchId> {
  claim every id: BatchId { result.has(id) == @will_send(id) }

  @windows.keys() + @ready.map(id => id)
}

pub fn Planner.add_backend(edit self, id: BackendId, pace: Pace) { @paces[id] = pace }

pub fn Planner.open_window(edit self, id: BatchId, lane: Lane, opener: LookupId, now: Time) {
  proved require not @will_send(id) and @pace_of(lane.backend) is not none

  round = @rounds.get(lane.scope) else opener
  closes_at = now + @paces[lane.backend].max_wait
  window = Window { lane, opened_at: now, closes_at, round }
  @reviews.set(id, window.soon())
  @windows[id] = window
  @gathering.get_or_insert(lane.scope, Set()).add(id)
}

// Has the batch leave within max_wait, and in time for its reply to meet any deadline.
pub fn Planner.note_lookup(edit self, id: BatchId, deadline: Time?, now: Time) {
  claim only_hastens(old self, self)
  claim if @windows.get(id) is some(window) {
    @pace_of(window.lane.backend) is some(pace) and pace.allows(window.closes_at, deadline, now)
  }

  backend = @windows.get(id)?.lane.backend else return
  latest = @paces[backend].latest_start(deadline, now)
  if latest < @windows[id].closes_at {
    @windows[id].closes_at = latest
    @reviews.set(id, @windows[id].soon())
  }
}

// Narrows the calls that a batch may be held for, to those that a lookup which joins it may be.
pub fn Planner.limit_steps(edit self, id: BatchId, limit: StepLimit) {
  claim only_hastens(old self, self)

  if limit is :any_step { return }
  edit window = @windows.get(id) else return
  if limit.is_stricter_than(window.step_limit) {
    window.step_limit = limit
    @review_soon(id)
  }
}

// Ends any wait for more keys, so that the next poll sends the batch.
pub fn Planner.make_ready(edit self, id: BatchId) {
  proved require @held_until(id) is not none or not @will_send(id)
  claim @held_until(id) is none and delays_nothing(old self, self) and keeps_paces(old self, self)
  claim every other: BatchId {
    @will_send(other) == (other == id or (old self).will_send(other))
  }

  @ready.push_back(id)
  window = @windows.swap_remove(id) else return
  @reviews.remove(id)
  edit batches = @gathering.get(window.lane.scope) else never
  batches.swap_remove(id)
  if batches.is_empty() { @gathering.swap_remove(window.lane.scope) }
}

pub fn Planner.note_full(edit self, id: BatchId) {
  claim only_hastens(old self, self) and @held_until(id) is none

  if @windows.has(id) { @make_ready(id) }
}

// Says that a lookup is being made while someone who could add to this scope's batches is running.
pub fn Planner.note_busy(edit self, scope: Scope, lookup: LookupId) {
  _ = @rounds.get_or_insert(scope, lookup)
}

// Says that nobody who could add to this scope's batches is running any more.
pub fn Planner.note_quiet(edit self, scope: Scope) {
  claim identical(self, Planner { ..old self, reviews: @reviews, rounds: @rounds })

  @rounds.swap_remove(scope)
  batches = @gathering.get(scope) else return
  for id in batches.keys() { @review_soon(id) }
}

pub fn Planner.note_sent(edit self, id: BatchId, backend: BackendId, step: Step, now: Time) {
  proved require @pace_of(backend) is not none

  @flights[id] = Flight { backend, step, sent_at: now }
}

// Only a call that worked is learned from, since a quick refusal says nothing of how long rows
// take.
pub fn Planner.note_ended(edit self, id: BatchId, has_rows: Bool, now: Time) {
  proved require @has_flight(id)
  claim every other: BatchId {
    @has_flight(other) == ((old self).has_flight(other) and other != id)
  }

  claim identical(@windows, old @windows) and identical(@ready, old @ready)
  claim every backend: BackendId {
    @pace_of(backend)?.max_wait == (old self).pace_of(backend)?.max_wait
  }

  flight = @flights.swap_remove(id) else never
  if has_rows { @paces[flight.backend].latency.learn(now - flight.sent_at) }
  for follower in flight.followers { @review_soon(follower) }
}

// How long a call to this backend is allowed, by the latest estimate.
pub fn Planner.allowance(self, backend: BackendId) -> Duration {
  require @paces.has(backend)

  @paces[backend].latency.allowance()
}

// Whether this is a call that should have been answered by now.
pub fn Planner.is_overdue(self, id: BatchId, now: Time) -> Bool {
  @flights.get(id) is some(flight) and now >= @overdue_at(flight)
}

fn Planner.overdue_at(self, flight: Flight) -> Time {
  require @paces.has(flight.backend)

  flight.sent_at + @allowance(flight.backend)
}

fn Planner.review_soon(edit self, id: BatchId) {
  if @windows.get(id) is some(window) { @reviews.set(id, window.soon()) }
}

pub fn Planner.next_review(self) -> Time? {
  claim every id: BatchId {
    if @held_until(id) is some(limit) { result is some(time) and time <= limit }
  }

  @reviews.next_time()
}

// Nothing is ready, and nothing has to be thought about until later.
pub spec fn Planner.is_settled(self, now: Time) -> Bool {
  @ready.is_empty() and every _, time in @reviews.times { time > now }
}

// Returns the next batch that should be sent now.
pub fn Planner.pop_due(edit self, workers: Workers, now: Time) -> BatchId? {
  claim if result is none { @is_settled(now) } else { @count_unsent() < (old self).count_unsent() }
  claim every id: BatchId {
    if result == id {
      (old self).will_send(id) and not @will_send(id)
    } else {
      @will_send(id) == (old self).will_send(id)
    }
  }

  claim every id: BatchId { @has_flight(id) == (old self).has_flight(id) }
  claim delays_nothing(old self, self) and keeps_paces(old self, self)

  while @reviews.first_due(now) is some(id) {
    decreases @reviews.count_due(now)
    invariant only_hastens(old self, self) and @count_unsent() == (old self).count_unsent()

    @review(id, workers, now)
  }

  @ready.pop_front()
}

// Holds a batch while its window is open and more keys may be coming.
fn Planner.review(edit self, id: BatchId, workers: Workers, now: Time) {
  require @windows.has(id)

  window = @windows[id]
  if now >= window.closes_at {
    @make_ready(id)
  } else if workers.any_running(window.lane.scope) {
    @reviews.set(id, window.closes_at)
  } else if @find_leader(window, workers, now) is some(leader) {
    @flights[leader].followers.add(id)
    @reviews.set(id, min(window.closes_at, @overdue_at(@flights[leader])))
  } else {
    @make_ready(id)
  }
}

// Finds a call to hold the batch for. It has to be earlier by both step and round, and to be
// expected in time.
fn Planner.find_leader(self, window: Window, workers: Workers, now: Time) -> BatchId? {
  workers.find_awaited(
    window.lane.scope,
    call => @flights.get(call) is some(flight)
      and window.step_limit.allows(flight.step)
      and @is_expected_in_time(flight, window, now),
    lookup => is_from_earlier_round(lookup, window.round),
  )
}

// Whether a call left before the window opened, and is likely to wake its workers before it closes.
fn Planner.is_expected_in_time(self, flight: Flight, window: Window, now: Time) -> Bool {
  require @paces.has(flight.backend)

  expected_at = flight.sent_at + @paces[flight.backend].latency.typical
  flight.sent_at < window.opened_at and expected_at < window.closes_at and now < @overdue_at(flight)
}
