// Finds a batch for a new lookup, and adds the lookup to it.

part of batcher

fn Batcher.lane_for(self, worker: WorkerId, request: Request) -> Lane fails Misuse {
  if not @ledger.has_backend(request.backend) { fail :unknown_backend }
  scope = @workers.scope_of(worker) else fail :unknown_worker
  if not request.is_private { return Lane { backend: request.backend, scope: :everyone } }
  if scope is :everyone { fail :no_customer }
  Lane { backend: request.backend, scope }
}

// Adds a lookup to a batch that has its key, or else to one that has room for it.
fn Batcher.join(
  edit self,
  take lookup: Lookup,
  deadline: Time?,
  serves_call: Bool,
  now: Time,
) -> LookupId {
  proved require @ledger.has_backend(lookup.lane.backend)
    and not @gate(lookup.lane.backend).is_resting()
  proved require lookup.made_after == @ledger.writes(lookup.lane.backend)
  claim admits(old self, self, result, old lookup, deadline)
  claim identical(@turned_away, old @turned_away)
  claim if @held_until(result) is some(time) {
    @planner.pace_of(old lookup.lane.backend) is some(pace) and pace.allows(time, deadline, now)
  }

  home = @batch_to_share(lookup, now) else @batch_for_new_key(lookup, now)
  spec found = self
  @note_joining(home, lookup, deadline, serves_call)
  proof disturbs_twice(old self, found, self)
  @add_to(home, lookup, deadline, now)
}

// A new lookup may give a batch its turn in line back, or cut short its wait for a call.
fn Batcher.note_joining(
  edit self,
  home: BatchId,
  lookup: Lookup,
  deadline: Time?,
  serves_call: Bool,
) {
  proved require @ledger.can_join(home, lookup)
  claim disturbs_nothing(old self, self)
  claim if deadline is none {
    every gate in @gates { gate.line.last_deadline(home) is none }
  }

  @gate(lookup.lane.backend).note_joined(home, deadline)
  proof covers_same_lines(old @gates, @gates, @ledger)
  @planner.limit_steps(home, step_limit_for(lookup.step, serves_call))
}

fn Batcher.add_to(
  edit self,
  home: BatchId,
  take lookup: Lookup,
  deadline: Time?,
  now: Time,
) -> LookupId {
  proved require @can_join(home, lookup) and not @gate(lookup.lane.backend).is_resting()
  proved require if deadline is none {
    every gate in @gates { gate.line.last_deadline(home) is none }
  }

  proved require lookup.made_after == @ledger.writes(lookup.lane.backend)
  claim admits(old self, self, result, old lookup, deadline) and @ledger.homes.get(result) == home
  claim keeps_batches(old @ledger, @ledger) and only_hastens(old @planner, @planner)
  claim identical(@gates, old @gates)
  claim if @held_until(result) is some(time) {
    @planner.pace_of(old lookup.lane.backend) is some(pace) and pace.allows(time, deadline, now)
  }

  id = @ledger.join(home, lookup)

  // The batches are as they were, and what follows only hastens them.
  prove @planner.covers(@ledger)
  prove gates_cover(@gates, @ledger)
  if @ledger.is_full(home) { @planner.note_full(home) }
  @planner.note_lookup(home, deadline, now)
  if deadline is some(due) { @deadlines.set(id, due) }
  id
}

// A batch that's set aside will never be sent, even if its backend's rest is over by now.
fn Batcher.can_join(self, id: BatchId, lookup: Lookup) -> Bool {
  @ledger.can_join(id, lookup) and not @set_aside.has(id)
}

// Finds a batch that already has the key. An overdue call may be stuck, and sharing it would then
// fail every later lookup of its keys.
fn Batcher.batch_to_share(self, lookup: Lookup, now: Time) -> BatchId? {
  @directory.find_holder(lookup.lane, lookup.key, holder => {
    @can_join(holder, lookup) and not @planner.is_overdue(holder, now)
  })
}

// Lists the key under the batch that's gathering, or under a new one if that has no room.
fn Batcher.batch_for_new_key(edit self, lookup: Lookup, now: Time) -> BatchId {
  require @ledger.has_backend(lookup.lane.backend)
  claim @can_join(result, lookup) and identical(@gates, old @gates)
  claim keeps_lookups(old @ledger, @ledger) and disturbs_nothing(old self, self)

  home = match @directory.gatherer(lookup.lane) {
    some(gatherer) if @can_join(gatherer, lookup) => gatherer
    else => @open_batch(lookup.lane, now)
  }

  @directory.replace_holders(lookup.lane, lookup.key, home)
  home
}

fn Batcher.open_batch(edit self, lane: Lane, now: Time) -> BatchId {
  require @ledger.has_backend(lane.backend)

  id = @ledger.open(lane)
  @directory.start_gathering(lane, id)
  @planner.open_window(id, lane, LookupId(@ledger.next_lookup), now)
  id
}

// What each step of `ask` leaves alone.
spec fn disturbs_nothing(before: Batcher, after: Batcher) -> Bool {
  after.ledger.backends == before.ledger.backends
    and keeps_flights(before.ledger, after.ledger)
    and keeps_homes(before.ledger, after.ledger)
    and keeps_history(before.ledger, after.ledger)
    and keeps_deadlines(before, after)
    and delays_no_lookup(before, after)
    and keeps_paces(before.planner, after.planner)
    and keeps_health(before.gates, after.gates)
}

// This lookup has come, with this deadline, and the others are as they were.
spec fn admits(
  before: Batcher,
  after: Batcher,
  id: LookupId,
  lookup: Lookup,
  deadline: Time?,
) -> Bool {
  adds_lookup(before.ledger, after.ledger, id)
    and after.ledger.pending(id) == lookup
    and after.deadlines.times.get(id) == deadline
    and disturbs_nothing(before, after)
}

proof fn disturbs_twice(first: Batcher, second: Batcher, third: Batcher) {
  require disturbs_nothing(first, second) and disturbs_nothing(second, third)
  require keeps_lookups(first.ledger, second.ledger)
  claim disturbs_nothing(first, third)

  prove every id, _ in first.ledger.homes {
    first.ledger.pending(id) is not none and second.ledger.homes.has(id)
  }
}
