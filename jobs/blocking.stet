// Keeps the workers and the planner in step about who is running, and who waits for which batch.

part of batcher

fn Batcher.scope_of(self, worker: WorkerId) -> Scope fails Misuse {
  @workers.scope_of(worker) else fail :unknown_worker
}

fn Batcher.note_asking(edit self, own_scope: Scope) {
  lookup = LookupId(@ledger.next_lookup)
  if @workers.any_running(own_scope) { @planner.note_busy(own_scope, lookup) }
  if @workers.any_running(:everyone) { @planner.note_busy(:everyone, lookup) }
}

fn Batcher.note_stopped(edit self, own_scope: Scope) {
  if not @workers.any_running(own_scope) { @planner.note_quiet(own_scope) }
  if not @workers.any_running(:everyone) { @planner.note_quiet(:everyone) }
}

fn move_waiters(edit workers: Workers, batch: Batch, to: BatchId?) {
  claim keeps_scopes(old workers, workers) and keeps_waits(old workers, workers)

  for lookup, _ in batch.lookups { workers.note_moved(lookup, to) }
}
