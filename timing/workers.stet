// Tracks the host's workers, to tell who might still ask for more keys.

import ../core/terms { BatchId, LookupId, Scope, Step, WorkerId }

// A lookup, and the batch that it's in. That's none while the batch is in line, so that a search of
// the awaited batches skips a whole line in one step.
pub data Awaited { lookup: LookupId, batch: BatchId? }

// A worker that's away is blocked on something that the library can't see.
pub type Activity = running | waiting(Awaited) | away

// `step` is that of its next lookup.
type Worker { scope: Scope, activity: Activity, serves_call: Bool, step: Step = 0 }

// The workers who could ask for data in one scope, apart from those who are away.
type Crew {
  running: Set<WorkerId> = Set(),
  // The latest step of any who have run since nobody was running.
  step: Step = 0,
  waiting: Map<BatchId?, Map<WorkerId, LookupId>> = Map(),
}

fn Crew.enter(edit self, worker: WorkerId, activity: Activity) {
  match activity {
    :running => @running.add(worker)
    :waiting(awaited) => @waiting.get_or_insert(awaited.batch, Map())[worker] = awaited.lookup
    :away => {}
  }
}

fn Crew.leave(edit self, worker: WorkerId, activity: Activity) {
  proved require if activity is :waiting(awaited) { @waiting.has(awaited.batch) }

  match activity {
    :running => @running.swap_remove(worker)
    :waiting(awaited) => {
      edit waiters = @waiting.get(awaited.batch) else never
      waiters.swap_remove(worker)
      if waiters.is_empty() { @waiting.swap_remove(awaited.batch) }
    }
    :away => {}
  }
}

pub type Workers {
  workers: Map<WorkerId, Worker> = Map(),
  // A worker is in the crew for :everyone, and in its customer's.
  crews: Map<Scope, Crew> = Map(),
  // Who is waiting for each lookup.
  sleepers: Map<LookupId, Set<WorkerId>> = Map(),
  next_id: Size = 0,
}
  claim every id, _ in @workers { Int(id) < @next_id }
  claim every lookup: LookupId, id: WorkerId {
    is_asleep(@sleepers, lookup, id) == (@awaited_by(id) == lookup)
  }
  claim every id, worker in @workers {
    if worker.activity is :waiting(awaited) {
      is_waiting(@crews, :everyone, awaited.batch, id)
        and is_waiting(@crews, worker.scope, awaited.batch, id)
    }
  }

spec fn is_waiting(crews: Map<Scope, Crew>, scope: Scope, batch: BatchId?, id: WorkerId) -> Bool {
  crews.get(scope) is some(crew) and crew.waiting.get(batch) is some(waiters) and waiters.has(id)
}

spec fn is_asleep(sleepers: Map<LookupId, Set<WorkerId>>, lookup: LookupId, id: WorkerId) -> Bool {
  sleepers.get(lookup) is some(ids) and ids.has(id)
}

pub fn Workers.new() -> Workers { Workers {} }

pub fn Workers.is_empty(self) -> Bool {
  @workers.is_empty() and @crews.is_empty() and @sleepers.is_empty()
}

pub fn Workers.scope_of(self, id: WorkerId) -> read Scope? { (try @workers.get(id)).scope }

pub fn Workers.serves_call(self, id: WorkerId) -> Bool { @workers.get(id)?.serves_call == true }

pub fn Workers.step_of(self, id: WorkerId) -> Step {
  proved require @scope_of(id) is not none

  @workers[id].step
}

// Says that a worker's next lookup has to come after the answer to one of this step.
pub fn Workers.step_past(edit self, id: WorkerId, step: Step) {
  proved require @scope_of(id) is not none

  @workers[id].step = max(@workers[id].step, next_step(step))
}

// A step goes up by one at a time, so like an id it can't run out. Stet takes `+= 1` for such a
// counter, where it would ask for a proof that `step + 1` fits.
fn next_step(step: Step) -> Step {
  var next = step
  next += 1
  next
}

// A part that starts goes on from its parent's step, and a parent that comes back from its parts'.
// The library isn't told who is whose, so it goes by the customer's workers who are running.
fn Workers.catch_up(edit self, id: WorkerId) {
  proved require @scope_of(id) is not none

  edit worker = @workers[id]
  if @crews.get(worker.scope) is some(crew) { worker.step = max(worker.step, crew.step) }
}

pub spec fn Workers.activity_of(self, id: WorkerId) -> Activity? { @workers.get(id)?.activity }

pub spec fn Workers.awaited_by(self, id: WorkerId) -> LookupId? {
  if @activity_of(id) is some(:waiting(awaited)) { awaited.lookup } else { none }
}

pub fn Workers.start(edit self, take scope: Scope, serves_call: Bool = false) -> WorkerId {
  id = WorkerId(@next_id)
  @next_id += 1
  @workers[id] = Worker { scope, activity: :away, serves_call }
  @resume(id)
  id
}

// Has a worker run, whether it's new, was away or has stopped waiting without an answer.
pub fn Workers.resume(edit self, id: WorkerId) {
  proved require @scope_of(id) is not none

  if @workers[id].activity is :away { @catch_up(id) }
  @set_activity(id, :running)
}

pub fn Workers.finish(edit self, id: WorkerId) {
  proved require @scope_of(id) is not none

  @set_activity(id, :away)
  @workers.swap_remove(id)
}

// Counts all who were waiting for this lookup as running.
pub fn Workers.wake(edit self, lookup: LookupId) {
  claim keeps_scopes(old self, self) and changes_waiters(old self, self, lookup, :running)

  @set_waiters_activity(lookup, :running)
}

// Has all who are waiting for this lookup wait for its new batch.
pub fn Workers.note_moved(edit self, lookup: LookupId, batch: BatchId?) {
  claim keeps_scopes(old self, self) and keeps_waits(old self, self)

  @set_waiters_activity(lookup, :waiting(Awaited { lookup, batch }))
}

fn Workers.set_waiters_activity(edit self, lookup: LookupId, activity: Activity) {
  claim keeps_scopes(old self, self) and changes_waiters(old self, self, lookup, activity)

  waiters = copy (@sleepers.get(lookup) else return)
  for id in waiters {
    invariant keeps_scopes(old self, self)
    invariant every other: WorkerId {
      is_done = waiters.has(other) and not _rest.has(other)
      @activity_of(other) == if is_done { some(activity) } else { (old self).activity_of(other) }
    }

    @set_activity(id, activity)
  }
}

pub fn Workers.set_activity(edit self, id: WorkerId, activity: Activity) {
  proved require @scope_of(id) is not none
  claim @activity_of(id) == activity and @next_id == old @next_id
  claim every other: WorkerId {
    @scope_of(other) == (old self).scope_of(other)
      and (other == id or @activity_of(other) == (old self).activity_of(other))
  }

  edit worker = @workers[id]
  previous = replace(edit worker.activity, activity)
  if previous is :waiting(awaited) {
    edit waiters = @sleepers.get(awaited.lookup) else never
    waiters.swap_remove(id)
    if waiters.is_empty() { @sleepers.swap_remove(awaited.lookup) }
  }

  if activity is :waiting(awaited) { @sleepers.get_or_insert(awaited.lookup, Set()).add(id) }

  update_crew(edit @crews, :everyone, id, worker.step, previous, activity)
  if worker.scope is not :everyone {
    update_crew(edit @crews, worker.scope, id, worker.step, previous, activity)
  }
}

fn update_crew(
  edit crews: Map<Scope, Crew>,
  scope: Scope,
  id: WorkerId,
  step: Step,
  from: Activity,
  to: Activity,
) {
  proved require if from is :waiting(awaited) { is_waiting(crews, scope, awaited.batch, id) }
  claim if to is :waiting(awaited) { is_waiting(crews, scope, awaited.batch, id) }
  claim every other_scope: Scope, batch: BatchId?, other: WorkerId {
    if (other != id or other_scope != scope) and is_waiting(old crews, other_scope, batch, other) {
      is_waiting(crews, other_scope, batch, other)
    }
  }

  edit crew = crews.get_or_insert(scope, Crew {})
  crew.leave(id, from)
  crew.enter(id, to)
  if to is :running { crew.step = max(crew.step, step) }
  if crew.running.is_empty() { crew.step = 0 }
  if crew.running.is_empty() and crew.waiting.is_empty() { crews.swap_remove(scope) }
}

// Whether anyone who could ask for data in this scope is running.
pub fn Workers.any_running(self, scope: Scope) -> Bool {
  @crews.get(scope) is some(crew) and not crew.running.is_empty()
}

// Finds a batch that passes its test, in which one of this scope's workers is waiting for a lookup
// that passes the other.
pub fn Workers.find_awaited(
  self,
  scope: Scope,
  batch_passes: fn(BatchId) -> Bool,
  lookup_passes: fn(LookupId) -> Bool,
) -> BatchId? {
  crew = try @crews.get(scope)
  for awaited, waiters in crew.waiting {
    batch = awaited else continue
    if batch_passes(batch) and waiters.any((_, lookup) => lookup_passes(lookup)) { return batch }
  }

  none
}

// All who were waiting for the lookup have this activity now, and the rest are as they were.
pub spec fn changes_waiters(
  before: Workers,
  after: Workers,
  lookup: LookupId,
  to: Activity,
) -> Bool {
  every id: WorkerId {
    after.activity_of(id)
      == if before.awaited_by(id) == lookup { some(to) } else { before.activity_of(id) }
  }
}

// Each worker is doing what it was, though a lookup that it waits for may be in another batch.
pub spec fn keeps_waits(before: Workers, after: Workers) -> Bool {
  every id: WorkerId {
    after.awaited_by(id) == before.awaited_by(id)
      and (before.awaited_by(id) is not none or after.activity_of(id) == before.activity_of(id))
  }
}

// No worker has changed its customer, and no id has been used again. Otherwise a goroutine could
// ask for another customer's data.
pub spec fn keeps_scopes(before: Workers, after: Workers) -> Bool {
  after.next_id >= before.next_id and every id: WorkerId {
    if Int(id) < before.next_id and after.scope_of(id) is some(scope) {
      before.scope_of(id) == scope
    }
  }
}
