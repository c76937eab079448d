// Tracks the host's workers, to tell who might still ask for more keys.

import ../core/terms { BatchId, LookupId, Scope, WorkerId }

// A lookup, and the batch that it's in.
pub data Awaited { lookup: LookupId, batch: BatchId }

// A worker that's away is blocked on something that the library can't see.
pub type Activity = running | waiting(Awaited) | away

type Worker { scope: Scope, activity: Activity }

// The workers who could ask for data in one scope, apart from those who are away.
type Crew { running: Set<WorkerId> = Set(), waiting: Map<BatchId, Map<WorkerId, LookupId>> = Map() }

fn Crew.enter(edit self, worker: WorkerId, activity: Activity) {
  match activity {
    :running => @running.add(worker)
    :waiting(awaited) => @waiting.get_or_insert(awaited.batch, Map())[worker] = awaited.lookup
    :away => {}
  }
}

fn Crew.leave(edit self, worker: WorkerId, activity: Activity) {
  proved require if activity is :waiting(awaited) { @waiting.has(awaited.batch) }

  match activity {
    :running => @running.swap_remove(worker)
    :waiting(awaited) => {
      edit waiters = @waiting.get(awaited.batch) else never
      waiters.swap_remove(worker)
      if waiters.is_empty() { @waiting.swap_remove(awaited.batch) }
    }
    :away => {}
  }
}

pub type Workers {
  workers: Map<WorkerId, Worker> = Map(),
  // A worker is in the crew for :everyone, and in its customer's.
  crews: Map<Scope, Crew> = Map(),
  sleepers: Map<LookupId, WorkerId> = Map(),
  next_id: Size = 0,
}
  claim every id, _ in @workers { Int(id) < @next_id }
  claim every lookup, id in @sleepers {
    @workers.get(id) is some(worker)
      and worker.activity is :waiting(awaited)
      and awaited.lookup == lookup
  }
  claim every id, worker in @workers {
    if worker.activity is :waiting(awaited) {
      is_waiting(@crews, :everyone, awaited.batch, id)
        and is_waiting(@crews, worker.scope, awaited.batch, id)
    }
  }

spec fn is_waiting(crews: Map<Scope, Crew>, scope: Scope, batch: BatchId, id: WorkerId) -> Bool {
  crews.get(scope) is some(crew) and crew.waiting.get(batch) is some(waiters) and waiters.has(id)
}

pub fn Workers.new() -> Workers { Workers {} }

pub fn Workers.is_empty(self) -> Bool {
  @workers.is_empty() and @crews.is_empty() and @sleepers.is_empty()
}

pub fn Workers.scope_of(self, id: WorkerId) -> read Scope? { (try @workers.get(id)).scope }

pub spec fn Workers.activity_of(self, id: WorkerId) -> Activity? { @workers.get(id)?.activity }

pub spec fn Workers.awaited_by(self, id: WorkerId) -> LookupId? {
  if @activity_of(id) is some(:waiting(awaited)) { awaited.lookup } else { none }
}

pub fn Workers.start(edit self, take scope: Scope) -> WorkerId {
  id = WorkerId(@next_id)
  @next_id += 1
  @workers[id] = Worker { scope, activity: :away }
  @set_activity(id, :running)
  id
}

pub fn Workers.finish(edit self, id: WorkerId) {
  proved require @scope_of(id) is not none

  @set_activity(id, :away)
  @workers.swap_remove(id)
}

// Counts the worker that was waiting for this lookup, if there is one, as running.
pub fn Workers.wake(edit self, lookup: LookupId) {
  if @sleepers.get(lookup) is some(id) { @set_activity(id, :running) }
}

// Has the worker that's waiting for this lookup, if there is one, wait for its new batch.
pub fn Workers.note_moved(edit self, lookup: LookupId, batch: BatchId) {
  if @sleepers.get(lookup) is some(id) { @set_activity(id, :waiting(Awaited { lookup, batch })) }
}

pub fn Workers.set_activity(edit self, id: WorkerId, activity: Activity) {
  proved require @scope_of(id) is not none

  edit worker = @workers[id]
  previous = replace(edit worker.activity, activity)
  if previous is :waiting(awaited) { @sleepers.swap_remove(awaited.lookup) }
  if activity is :waiting(awaited) { @sleepers[awaited.lookup] = id }

  update_crew(edit @crews, :everyone, id, previous, activity)
  if worker.scope is not :everyone {
    update_crew(edit @crews, worker.scope, id, previous, activity)
  }
}

fn update_crew(
  edit crews: Map<Scope, Crew>,
  scope: Scope,
  id: WorkerId,
  from: Activity,
  to: Activity,
) {
  proved require if from is :waiting(awaited) { is_waiting(crews, scope, awaited.batch, id) }
  claim if to is :waiting(awaited) { is_waiting(crews, scope, awaited.batch, id) }
  claim every other_scope: Scope, batch: BatchId, other: WorkerId {
    if (other != id or other_scope != scope) and is_waiting(old crews, other_scope, batch, other) {
      is_waiting(crews, other_scope, batch, other)
    }
  }

  edit crew = crews.get_or_insert(scope, Crew {})
  crew.leave(id, from)
  crew.enter(id, to)
  if crew.running.is_empty() and crew.waiting.is_empty() { crews.swap_remove(scope) }
}

// Whether anyone who could ask for data in this scope is running.
pub fn Workers.any_running(self, scope: Scope) -> Bool {
  @crews.get(scope) is some(crew) and not crew.running.is_empty()
}

// Finds a batch that passes the test, among those that this scope's workers are waiting for.
// Only a wait for a lookup that was made before the given one counts.
pub fn Workers.find_awaited(
  self,
  scope: Scope,
  made_before: LookupId,
  passes: fn(BatchId) -> Bool,
) -> BatchId? {
  crew = try @crews.get(scope)
  for batch, waiters in crew.waiting {
    if passes(batch) and waiters.any((_, lookup) => lookup < made_before) { return batch }
  }

  none
}

// No worker has changed its customer, and no id has been used again. Otherwise a goroutine could
// ask for another customer's data.
pub spec fn keeps_scopes(before: Workers, after: Workers) -> Bool {
  after.next_id >= before.next_id and every id: WorkerId {
    if Int(id) < before.next_id and after.scope_of(id) is some(scope) {
      before.scope_of(id) == scope
    }
  }
}
