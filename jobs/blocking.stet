// Keeps track of rounds as workers ask and stop, and of which batch each worker is waiting for.

part of batcher

fn Batcher.scope_of(self, worker: WorkerId) -> Scope fails Misuse {
  @workers.scope_of(worker) else fail :unknown_worker
}

// A worker's lookup begins a round in each of its scopes that has none going on.
fn Batcher.begin_rounds(edit self, own_scope: Scope) {
  lookup = LookupId(@ledger.next_lookup)
  if @workers.any_running(own_scope) { @planner.note_busy(own_scope, lookup) }
  if @workers.any_running(:everyone) { @planner.note_busy(:everyone, lookup) }
}

// When a worker stops, the round ends in each of its scopes that has nobody else running.
fn Batcher.end_rounds(edit self, own_scope: Scope) {
  if not @workers.any_running(own_scope) { @planner.note_quiet(own_scope) }
  if not @workers.any_running(:everyone) { @planner.note_quiet(:everyone) }
}

// Says which batch these lookups' waiters are now waiting for, or none if it's in line.
fn move_waiters(edit workers: Workers, batch: Batch, to: BatchId?) {
  claim keeps_scopes(old workers, workers) and keeps_waits(old workers, workers)

  for lookup, _ in batch.lookups { workers.note_moved(lookup, to) }
}
