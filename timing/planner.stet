// Decides when to send each batch.

import ../core/terms { BackendId, BatchId, Lane, Scope, Time }
import ./agenda { Agenda }
import ./latency { Latency }
import ./workers { Workers }

// However tight its deadline, a lookup may be held for one part in this many of its time. Otherwise
// a backend that slowed down would get a call for each key, just when it could least cope with
// that.
const tight_deadline_parts = 20

pub data Pace { max_wait: Duration, latency: Latency }

// The time for which a batch may gather keys.
type Window { lane: Lane, opened_at: Time, closes_at: Time }

type Flight {
  backend: BackendId,
  sent_at: Time,
  // The batches that have been held for the lookups that this call's answers may lead to.
  followers: Set<BatchId> = Set(),
}

pub type Planner {
  paces: Map<BackendId, Pace> = Map(),
  // An unsent batch either has a window or is ready.
  windows: Map<BatchId, Window> = Map(),
  ready: Deque<BatchId> = Deque(),
  // These list each batch that has a window, by its scope and by when to think about it again.
  gathering: Map<Scope, Set<BatchId>> = Map(),
  reviews: Agenda<BatchId> = Agenda(),
  flights: Map<BatchId, Flight> = Map(),
}

pub fn Planner.new() -> Planner { Planner {} }

pub fn Planner.is_empty(self) -> Bool {
  @windows.is_empty()
    and @ready.is_empty()
    and @gathering.is_empty()
    and @next_review() is none
    and @flights.is_empty()
}

pub fn Planner.add_backend(edit self, id: BackendId, pace: Pace) { @paces[id] = pace }

fn Planner.pace(self, backend: BackendId) -> edit Pace {
  @paces.get(backend) else panic("a backend's id is checked when it comes in")
}

pub fn Planner.open_window(edit self, id: BatchId, lane: Lane, now: Time) {
  @windows[id] = Window { lane, opened_at: now, closes_at: now + @pace(lane.backend).max_wait }
  @gathering.get_or_insert(lane.scope, Set()).add(id)
  @review_soon(id)
}

// Has the batch leave in time for its reply to meet this deadline.
pub fn Planner.note_deadline(edit self, id: BatchId, deadline: Time, now: Time) {
  backend = @windows.get(id)?.lane.backend else return
  in_time = deadline - @pace(backend).latency.allowance()
  latest = max(in_time, now + (deadline - now) / tight_deadline_parts)
  if latest < @windows[id].closes_at {
    @windows[id].closes_at = latest
    @review_soon(id)
  }
}

// Ends any wait for more keys, so that the next poll sends the batch.
pub fn Planner.make_ready(edit self, id: BatchId) {
  @ready.push_back(id)
  window = @windows.swap_remove(id) else return
  @reviews.remove(id)
  edit batches = @gathering.get(window.lane.scope) else panic("a window is listed by its scope")
  batches.swap_remove(id)
  if batches.is_empty() { @gathering.swap_remove(window.lane.scope) }
}

pub fn Planner.note_full(edit self, id: BatchId) {
  if @windows.has(id) { @make_ready(id) }
}

// Says that nobody who could add to this scope's batches is running any more.
pub fn Planner.note_quiet(edit self, scope: Scope) {
  batches = @gathering.get(scope) else return
  for id in batches.keys() { @review_soon(id) }
}

pub fn Planner.note_sent(edit self, id: BatchId, backend: BackendId, now: Time) {
  @flights[id] = Flight { backend, sent_at: now }
}

// Only a call that worked is learned from, since a quick refusal says nothing of how long rows
// take.
pub fn Planner.note_ended(edit self, id: BatchId, has_rows: Bool, now: Time) {
  flight = @flights.swap_remove(id) else panic("each call was noted when it was sent")
  if has_rows { @pace(flight.backend).latency.learn(now - flight.sent_at) }
  for follower in flight.followers { @review_soon(follower) }
}

// Whether this is a call that should have been answered by now.
pub fn Planner.is_overdue(self, id: BatchId, now: Time) -> Bool {
  @flights.get(id) is some(flight) and now >= @overdue_at(flight)
}

fn Planner.overdue_at(self, flight: Flight) -> Time {
  flight.sent_at + @pace(flight.backend).latency.allowance()
}

// The time that a window opened has always come, and using it puts the oldest batch first.
fn Planner.review_soon(edit self, id: BatchId) {
  if @windows.get(id) is some(window) { @reviews.set(id, window.opened_at) }
}

pub fn Planner.next_review(self) -> Time? { @reviews.next_time() }

// Returns the next batch that should be sent now.
pub fn Planner.pop_due(edit self, workers: Workers, now: Time) -> BatchId? {
  while @reviews.pop_due(now) is some(id) { @review(id, workers, now) }
  @ready.pop_front()
}

// Holds a batch while its window is open and more keys may be coming.
fn Planner.review(edit self, id: BatchId, workers: Workers, now: Time) {
  window = @windows.get(id) else panic("only a batch with a window is reviewed")
  scope = window.lane.scope
  if now >= window.closes_at {
    @make_ready(id)
  } else if workers.any_running(scope) {
    @reviews.set(id, window.closes_at)
  } else if workers.find_awaited(scope, call => @is_worth_waiting_for(call, window, now))
      is some(leader) {
    edit flight = @flights.get(leader) else panic("only a call in flight is worth waiting for")
    flight.followers.add(id)
    @reviews.set(id, min(window.closes_at, @overdue_at(@flights[leader])))
  } else {
    @make_ready(id)
  }
}

// Whether a call is likely to wake its workers before the window closes. It has to be from an
// earlier round of lookups, or a page's calls to two backends would go one after the other.
fn Planner.is_worth_waiting_for(self, call: BatchId, window: Window, now: Time) -> Bool {
  flight = @flights.get(call) else return false
  expected_at = flight.sent_at + @pace(flight.backend).latency.typical
  flight.sent_at < window.opened_at and expected_at < window.closes_at and now < @overdue_at(flight)
}
