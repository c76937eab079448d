// Finds a batch for a new lookup, and adds the lookup to it.

part of batcher

fn Batcher.lane_for(self, worker: WorkerId, request: Request) -> Lane fails Misuse {
  if not @ledger.has_backend(request.backend) { fail :unknown_backend }
  scope = @workers.scope_of(worker) else fail :unknown_worker
  if not request.is_private { return Lane { backend: request.backend, scope: :everyone } }
  if scope is :everyone { fail :no_customer }
  Lane { backend: request.backend, scope }
}

fn Batcher.home_for(edit self, lookup: Lookup, now: Time) -> BatchId {
  require @ledger.has_backend(lookup.lane.backend)
  claim @ledger.can_join(result, lookup)
  claim keeps_lookups(old @ledger, @ledger) and disturbs_nothing(old self, self)
  claim identical(@turned_away, old @turned_away)
  claim if @gate(lookup.lane.backend).is_resting() { @ledger.is_unsent(result) }

  if @gate(lookup.lane.backend).is_resting() { return @open_unlisted_batch(lookup.lane) }
  @batch_to_share(lookup, now) else @batch_for_new_key(lookup, now)
}

// Finds a batch that already has the key. An overdue call may be stuck, and sharing it would then
// fail every later lookup of its keys.
fn Batcher.batch_to_share(self, lookup: Lookup, now: Time) -> BatchId? {
  @directory.find_holder(lookup.lane, lookup.key, holder => {
    @ledger.can_join(holder, lookup) and not @planner.is_overdue(holder, now)
  })
}

// Lists the key under the batch that's gathering, or under a new one if that has no room.
fn Batcher.batch_for_new_key(edit self, lookup: Lookup, now: Time) -> BatchId {
  require @ledger.has_backend(lookup.lane.backend)
  claim @ledger.can_join(result, lookup)
  claim keeps_lookups(old @ledger, @ledger) and disturbs_nothing(old self, self)

  home = match @directory.gatherer(lookup.lane) {
    some(gatherer) if @ledger.can_join(gatherer, lookup) => gatherer
    else => @open_batch(lookup.lane, now)
  }

  @directory.replace_holders(lookup.lane, lookup.key, home)
  home
}

fn Batcher.open_batch(edit self, lane: Lane, now: Time) -> BatchId {
  require @ledger.has_backend(lane.backend)

  id = @ledger.open(lane)
  @directory.start_gathering(lane, id)
  @planner.open_window(id, lane, LookupId(@ledger.next_lookup), now)
  id
}

fn Batcher.join(
  edit self,
  home: BatchId,
  take lookup: Lookup,
  deadline: Time?,
  now: Time,
) -> LookupId {
  proved require @ledger.can_join(home, lookup)
  proved require if deadline is none {
    every gate in @gates { gate.line.last_deadline(home) is none }
  }

  proved require lookup.made_after == @ledger.writes(lookup.lane.backend)
  claim adds_lookup(old @ledger, @ledger, result) and @ledger.pending(result) == old lookup
  claim keeps_batches(old @ledger, @ledger) and only_hastens(old @planner, @planner)
  claim disturbs_nothing(old self, self) and @deadlines.times.get(result) == deadline
  claim @ledger.homes.get(result) == home
  claim every id: LookupId {
    @turned_away.has(id)
      == ((old @turned_away).has(id)
        or (id == result and @gate(old lookup.lane.backend).is_resting()))
  }

  claim if @held_until(result) is some(time) {
    @planner.pace_of(old lookup.lane.backend) is some(pace) and pace.allows(time, deadline, now)
  }

  is_resting = @gate(lookup.lane.backend).is_resting()
  id = @ledger.join(home, lookup)

  // The batches are as they were, and what follows only hastens them.
  prove @planner.covers(@ledger)
  if is_resting { @turned_away.add(id) }
  if @ledger.is_full(home) { @planner.note_full(home) }
  @planner.note_lookup(home, deadline, now)
  if deadline is some(due) { @deadlines.set(id, due) }
  id
}

// What each step of `ask` leaves alone.
spec fn disturbs_nothing(before: Batcher, after: Batcher) -> Bool {
  after.ledger.backends == before.ledger.backends
    and keeps_flights(before.ledger, after.ledger)
    and keeps_homes(before.ledger, after.ledger)
    and keeps_history(before.ledger, after.ledger)
    and keeps_deadlines(before, after)
    and delays_no_lookup(before, after)
    and keeps_paces(before.planner, after.planner)
    and identical(after.gates, before.gates)
}
