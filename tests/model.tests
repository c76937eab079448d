// A slow, plain model of which lookups share a call and when it leaves, written from README.md and
// NOTES.md. It has no indexes or agendas, and looks at everything on each poll. It shares no code
// with the library, so that a slip there can't change both.

import /batcher { Settings }
import /core/ledger { Call }
import /core/reply { Reply }
import /core/terms { BackendId, BatchId, Lane, LookupId, LookupKey, Scope, Time }

pub data Thread {
  scope: Scope,
  serves_call: Bool,
  step: Int,
  is_away: Bool = false,
  awaits: LookupId? = none,
}

data Backend {
  settings: Settings,
  typical: Duration,
  deviation: Duration,
  is_timed: Bool = false,
  // The calls that have ended as unavailable since one returned rows.
  failures: Int = 0,
  // This stays set after that time, for as long as the trial lasts.
  rests_until: Time? = none,
}

fn Backend.is_resting(self, now: Time) -> Bool { @rests_until is some(until) and now < until }

fn Backend.allowance(self) -> Duration { @typical + max(@deviation * 4, 1ms) }

fn Backend.learn(edit self, took: Duration) {
  if @is_timed {
    @deviation += ((took - @typical).abs() - @deviation) / 4
    @typical += (took - @typical) / 8
  } else {
    self = Backend { ..self, typical: took, deviation: took / 2, is_timed: true }
  }
}

data Batch {
  lane: Lane,
  // The number of the batch that was opened, and then which part this took at each split.
  place: List<Int>,
  // The first lookup in the round that opened it.
  round: LookupId,
  opened_at: Time,
  leaves_by: Time,
  keys: List<LookupKey> = [],
  lookups: Map<LookupId, LookupKey> = Map(),
  // It takes no new keys, being a part of a split batch, or no longer the newest in its lane.
  is_sealed: Bool = false,
  // A worker that serves a call has made one of its lookups.
  serves_call: Bool = false,
  // The step of each lookup that has joined it. Once it's sent, those that it was sent for.
  steps: List<Int> = [],
  is_in_line: Bool = false,
  // It has been found too late in line, and no lookup has joined it since.
  is_too_late: Bool = false,
  sent_at: Time? = none,
  // A rest has started since it was sent.
  is_old: Bool = false,
  // The next poll should give its lookups the rest's error.
  is_turned_away: Bool = false,
  // A write has been reported since it was sent.
  is_stale: Bool = false,
  // A lookup of each of these keys has found nothing to share, so the batch has lost it for good.
  lost_keys: List<LookupKey> = [],
  // Each call that has been worth waiting for, and the latest that it was thought to be due.
  hopes: Map<BatchId, Time> = Map(),
}

// Batches are numbered in the order that they're opened, as the library's are.
pub type Model {
  backends: List<Backend> = [],
  batches: Map<BatchId, Batch> = Map(),
  opened: Int = 0,
  deadlines: Map<LookupId, Time> = Map(),
  steps: Map<LookupId, Int> = Map(),
  // The steps at which each scope's workers have run, since none was running.
  running_steps: Map<Scope, List<Int>> = Map(),
  // The first lookup in each round that's still going on.
  rounds: Map<Scope, LookupId> = Map(),
}

pub fn Model.new() -> Model { Model {} }

pub fn Model.add_backend(edit self, settings: Settings) {
  guess = settings.latency_guess
  @backends.push(Backend { settings, typical: guess, deviation: guess / 2 })
}

pub fn Model.set_max_keys(edit self, backend: BackendId, max_keys: Int, now: Time) {
  // A batch that has been full isn't held again.
  for id in @unsent() {
    if not @is_gathering(@batches[id]) { @batches[id].leaves_by = now }
  }

  @backends[Int(backend)].settings.max_keys = max_keys
}

fn Model.backend(self, lane: Lane) -> Backend { @backends[Int(lane.backend)] }

pub fn Model.allowance(self, lane: Lane) -> Duration { @backend(lane).allowance() }

fn Model.open(edit self, take batch: Batch) -> ignorable BatchId {
  @batches[BatchId(@opened)] = batch
  @opened += 1
  BatchId(@opened - 1)
}

fn Model.newest(self, passes: fn(Batch) -> Bool) -> BatchId? {
  @batches.filter((_, batch) => passes(batch)).keys().max()
}

// The latest that a lookup made now may leave.
fn Model.leaves_by(self, lane: Lane, deadline: Time?, now: Time) -> Time {
  backend = @backend(lane)
  limit = now + backend.settings.max_wait
  due = deadline else return limit
  min(limit, max(due - backend.allowance(), now + (due - now) / 20))
}

fn Model.is_gathering(self, batch: Batch) -> Bool {
  has_room = batch.keys.size < @backend(batch.lane).settings.max_keys
  batch.sent_at is none and not batch.is_sealed and not batch.is_turned_away and has_room
}

fn Model.can_share(self, batch: Batch, key: LookupKey, now: Time) -> Bool {
  is_overdue = batch.sent_at is some(sent_at) and now >= sent_at + @allowance(batch.lane)
  is_closed = batch.is_stale or is_overdue or batch.is_turned_away
  batch.keys.has(key) and not is_closed and not batch.lost_keys.has(key)
}

pub fn Model.begin_rounds(edit self, asker: Scope, id: LookupId) {
  for scope in [asker, :everyone] { _ = @rounds.get_or_insert(scope, id) }
}

// A round is over once everyone who could add to its batches has stopped.
pub fn Model.end_rounds(edit self, threads: [Thread]) {
  running = threads.filter(thread => not thread.is_away and @home_of(thread.awaits) is none)
  @rounds.retain((scope, _) => running.any(thread => scope is :everyone or scope == thread.scope))
  @running_steps.retain(
    (scope, _) => running.any(thread => scope is :everyone or scope == thread.scope)
  )
  for thread in running {
    for scope in [thread.scope, :everyone] {
      @running_steps.get_or_insert(scope, []).push_unique(thread.step)
    }
  }
}

// The step that a worker catches up to, when it starts or comes back.
pub fn Model.running_step(self, scope: Scope) -> Int { @running_steps.get(scope)?.max() else 0 }

pub fn Model.step_of(self, lookup: LookupId) -> Int { @steps[lookup] }

pub fn Model.ask(
  edit self,
  id: LookupId,
  asker: Thread,
  lane: Lane,
  key: LookupKey,
  deadline: Time?,
  now: Time,
) {
  if deadline is some(due) { @deadlines[id] = due }
  @steps[id] = asker.step
  leaves_by = @leaves_by(lane, deadline, now)
  round = @rounds[lane.scope]
  fresh = Batch { lane, place: [@opened], round, opened_at: now, leaves_by }
  if @backend(lane).is_resting(now) {
    @open(Batch { ..fresh, lookups: Map.of_pairs([(id, key)]), is_turned_away: true })
    return
  }

  shared = @newest(batch => batch.lane == lane and @can_share(batch, key, now))
  if shared is none {
    for _, edit batch in @batches {
      if batch.lane == lane and batch.sent_at is not none { batch.lost_keys.push(key) }
    }
  }

  gathering = @newest(batch => batch.lane == lane and @is_gathering(batch))
  if shared is none and gathering is none {
    for _, edit batch in @batches {
      if batch.lane == lane { batch.is_sealed = true }
    }
  }

  home = shared else gathering else @open(fresh)
  edit batch = @batches[home]
  batch.keys.push_unique(key)
  batch.lookups[id] = key
  batch.is_too_late = false
  if batch.sent_at is none { batch.steps.push(asker.step) }
  if asker.serves_call { batch.serves_call = true }
  batch.leaves_by = min(batch.leaves_by, leaves_by)
}

pub fn Model.note_write(edit self, backend: BackendId) {
  for _, edit batch in @batches {
    if batch.lane.backend == backend and batch.sent_at is not none { batch.is_stale = true }
  }
}

// Forgets a lookup that has timed out or been canceled.
pub fn Model.withdraw(edit self, id: LookupId) {
  for _, edit batch in @batches { batch.lookups.swap_remove(id) }
  @batches.retain((_, batch) => not (batch.is_in_line and batch.lookups.is_empty()))
}

// Returns the lookups that the reply should answer.
pub fn Model.finish_call(edit self, id: BatchId, reply: Reply, now: Time) -> Set<LookupId> {
  batch = @batches.swap_remove(id) else panic("the model has every call")
  if reply is :rows(_) and batch.sent_at is some(sent_at) {
    @backends[Int(batch.lane.backend)].learn(now - sent_at)
  }

  @update_health(batch, reply, now)
  if reply is not :rejected or batch.keys.size == 1 { return Set.of(batch.lookups.keys()) }
  middle = batch.keys.size / 2
  for half, keys in [batch.keys[..middle], batch.keys[middle..]] {
    lookups = batch.lookups.filter((_, key) => keys.has(key))
    @open(Batch {
      lane: batch.lane,
      place: batch.place + [half],
      round: batch.round,
      opened_at: now,
      leaves_by: now,
      keys,
      lookups,
      is_sealed: true,
      is_turned_away: @backend(batch.lane).is_resting(now),
    })
  }

  Set()
}

fn Model.update_health(edit self, call: Batch, reply: Reply, now: Time) {
  edit backend = @backends[Int(call.lane.backend)]
  if reply is :rows(_) { backend.failures = 0 }
  if call.is_old { return }
  if reply is :rows(_) { backend.rests_until = none }
  if reply is not :unavailable { return }

  backend.failures += 1
  if backend.settings.rest > 0s and (backend.failures == 3 or backend.rests_until is not none) {
    backend.rests_until = now + backend.settings.rest
    for _, edit batch in @batches {
      if batch.lane.backend != call.lane.backend { continue }
      if batch.sent_at is none { batch.is_turned_away = true } else { batch.is_old = true }
    }
  }
}

// Forgets the batches that a rest has turned away, and returns their lookups.
pub fn Model.take_turned_away(edit self) -> Set<LookupId> {
  lookups =
    @batches.values().filter(batch => batch.is_turned_away).flat_map(batch => batch.lookups.keys())
  @batches.retain((_, batch) => not batch.is_turned_away)
  Set.of(lookups)
}

fn Model.home_of(self, lookup: LookupId?) -> BatchId? {
  id = try lookup
  @newest(batch => batch.lookups.has(id))
}

// A batch may stay while something could bring it more keys, and has to leave when that ends.
data Hold { is_needed: Bool, until: Time }

// Returns none if the batch has to leave now. Leaving is optional in one case: it was held for a
// call, and another reply has since changed what's expected of that call.
fn Model.hold(edit self, id: BatchId, threads: [Thread], now: Time) -> Hold? {
  batch = copy @batches[id]
  if batch.is_in_line or not @is_gathering(batch) or now >= batch.leaves_by { return none }

  crew = threads.filter(thread => {
    not thread.is_away and (batch.lane.scope is :everyone or batch.lane.scope == thread.scope)
  })

  lookups = crew.filter_map(thread => thread.awaits).filter(lookup => @home_of(lookup) is not none)
  if lookups.size < crew.size { return Hold { is_needed: true, until: batch.leaves_by } }
  if batch.serves_call { return none }

  awaited = lookups
    .filter(lookup => lookup < batch.round)
    .filter_map(lookup => @home_of(lookup))
    .filter(
      call => batch.steps.all(own => own == 0 or @batches[call].steps.all(step => step < own))
    )
  var is_needed = false
  for call in awaited {
    sent_at = @batches[call].sent_at else continue
    backend = @backend(@batches[call].lane)
    overdue_at = sent_at + backend.allowance()
    is_expected = sent_at + backend.typical < batch.leaves_by and now < overdue_at
    if sent_at < batch.opened_at and is_expected {
      is_needed = true
      @batches[id].hopes[call] = max(batch.hopes.get(call) else now, overdue_at)
    }
  }

  last_hope = try awaited.filter_map(call => @batches[id].hopes.get(call)).max()
  if now < last_hope { Hold { is_needed, until: min(last_hope, batch.leaves_by) } } else { none }
}

fn Model.unsent(self) -> List<BatchId> {
  @batches.filter((_, batch) => batch.sent_at is none).keys()
}

pub fn Model.has_room(self, lane: Lane, now: Time) -> Bool {
  backend = @backend(lane)
  calls = @batches.values()
    .filter(batch => batch.lane.backend == lane.backend and batch.sent_at is not none)
  is_under_limit = backend.settings.max_calls == 0 or calls.size < backend.settings.max_calls
  is_trial_free = backend.rests_until is none or calls.all(call => call.is_old)
  is_under_limit and is_trial_free and not backend.is_resting(now)
}

// Whether the batch could stop being held without a call to show for it.
fn Model.may_leave_unseen(self, batch: Batch) -> Bool {
  backend = @backend(batch.lane)
  batch.lookups.is_empty() or backend.settings.max_calls > 0 or backend.rests_until is not none
}

// The scopes that have a batch which may stay or leave, and which might leave unseen.
pub fn Model.doubtful_scopes(edit self, threads: [Thread], now: Time) -> List<Scope> {
  var scopes = List<Scope>()
  for id in @unsent() {
    if @may_leave_unseen(@batches[id]) and @hold(id, threads, now)?.is_needed == false {
      scopes.push(@batches[id].lane.scope)
    }
  }

  scopes
}

// The batch whose turn it is, if the backend has room and a line.
fn Model.next_in_line(edit self, backend: BackendId, now: Time) -> BatchId? {
  line = @batches
    .filter((_, batch) => batch.is_in_line and batch.lane.backend == backend)
    .keys()
    .sorted_by(id => @batches[id].place)
  lane = @batches[try line.first()].lane
  if not @has_room(lane, now) { return none }

  ends_by = now + @allowance(lane)
  for id in line {
    if @batches[id].lookups.all(
      (lookup, _) => @deadlines.get(lookup) is some(due) and due < ends_by
    ) {
      @batches[id].is_too_late = true
    }

    if not @batches[id].is_too_late { return id }
  }

  line[0]
}

// Sends a batch and returns true, or else cuts it in two parts that stay in line.
fn Model.take_turn(edit self, id: BatchId, now: Time) -> Bool {
  batch = copy @batches[id]
  wanted = batch.keys.filter(key => batch.lookups.values().has(key))
  max_keys = @backend(batch.lane).settings.max_keys
  calls_needed = wanted.chunks(max_keys).count()
  if calls_needed == 1 {
    @batches[id].is_in_line = false
    @batches[id].sent_at = now
    @batches[id].steps = batch.lookups.map((lookup, _) => @steps[lookup])
    return true
  }

  @batches.swap_remove(id)
  middle = max_keys * (calls_needed / 2)
  for part, keys in [wanted[..middle], wanted[middle..]] {
    lookups = batch.lookups.filter((_, key) => keys.has(key))
    place = batch.place + [part]
    @open(Batch { ..batch, place, keys, lookups, is_sealed: true, is_too_late: false })
  }

  false
}

// Checks that a poll sent exactly the batches that it should have, and will come back for the rest.
pub fn Model.check_poll(edit self, calls: [Call], wake_at: Time?, threads: [Thread], now: Time) {
  for id in @unsent() {
    is_seen_to_stay = not @may_leave_unseen(@batches[id]) and not calls.any(call => call.id == id)
    if @hold(id, threads, now) is some(hold) and (hold.is_needed or is_seen_to_stay) {
      expect wake_at is some(time) and time <= hold.until
    } else if @batches[id].lookups.is_empty() {
      @batches.swap_remove(id)
    } else {
      @batches[id].is_in_line = true
    }
  }

  // Either backend may go first. Taking them in the library's order gives the parts the same ids.
  backends = List
    .filled_by(@backends.size, at => BackendId(at))
    .sorted_by(backend => calls.find_last_where(call => call.lane.backend == backend) else 0)
  var leaving = List<BatchId>()
  for backend in backends {
    while @next_in_line(backend, now) is some(id) {
      if @take_turn(id, now) { leaving.push(id) }
    }
  }

  expect calls.map(call => call.id).sorted() == leaving.sorted()
  for call in calls {
    edit batch = @batches[call.id]
    expect call.lane == batch.lane and Set.of(call.keys) == Set.of(batch.lookups.values())
    batch.keys = call.keys
  }
}
