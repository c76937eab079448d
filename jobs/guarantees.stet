// Defines the terms that the claims in batcher.stet use. None of this runs.

part of batcher

// Each unsent batch is in just one place: with the planner, in its backend's line, or set aside.
spec fn tracks_unsent(
  planner: Planner,
  gates: [Gate],
  set_aside: Set<BatchId>,
  ledger: Ledger,
) -> Bool {
  every id: BatchId {
    if set_aside.has(id) {
      ledger.is_unsent(id) and not planner.will_send(id) and not is_in_line(gates, ledger, id)
    } else if ledger.is_unsent(id) {
      planner.will_send(id) != is_in_line(gates, ledger, id)
    }
  }
}

// No line that could move is overlooked.
spec fn lists_stirred(gates: [Gate], stirred: Set<BackendId>) -> Bool {
  (every backend in stirred { 0 <= Int(backend) < gates.size })
    and every at, gate in gates { not gate.can_move() or stirred.has(BackendId(at)) }
}

// A line has a last deadline for each batch that it passes over, and none for a batch that has a
// lookup with no deadline.
spec fn spares_the_patient(gates: [Gate], ledger: Ledger, deadlines: Agenda<LookupId>) -> Bool {
  every gate in gates {
    every id, home in ledger.homes {
      if gate.line.last_deadline(home) is not none { deadlines.times.has(id) }
    }
  }
}

// Whether the batch is unsent, and its backend is resting.
spec fn is_stranded(gates: [Gate], ledger: Ledger, id: BatchId) -> Bool {
  ledger.is_unsent(id)
    and ledger.backend_of(id) is some(backend)
    and gates.get(Int(backend)) is some(gate)
    and gate.is_resting()
}

// Nobody is turned away except by their own backend's rest, and never from a call in flight.
spec fn turns_away_only_the_stranded(before: Batcher, after: Batcher) -> Bool {
  every id in after.turned_away {
    before.turned_away.has(id)
      or (after.ledger.homes.get(id) is some(home) and is_stranded(after.gates, after.ledger, home))
  }
}

// Whether the batch is in line behind a call in flight, whose end will lead to another poll.
spec fn Batcher.waits_for_room(self, id: BatchId) -> Bool {
  @ledger.backend_of(id) is some(backend)
    and @gates.get(Int(backend)) is some(gate)
    and gate.line.has(id)
    and not gate.calls.is_empty()
    and ((gate.max_calls > 0 and gate.calls.size == gate.max_calls)
      or (gate.health is :on_trial and gate.calls.size > gate.old_calls.size))
}

// All who waited for a lookup that's now answered are running. The rest are doing what they were.
spec fn wakes_only_the_answered(before: Batcher, after: Batcher) -> Bool {
  every id: WorkerId {
    match before.workers.awaited_by(id) {
      some(lookup) if after.ledger.homes.has(lookup) => after.workers.awaited_by(id) == lookup
      some(_) => after.workers.activity_of(id) is some(:running)
      none => after.workers.activity_of(id) == before.workers.activity_of(id)
    }
  }
}

spec fn leaves_other_workers(before: Batcher, after: Batcher, worker: WorkerId) -> Bool {
  every id: WorkerId {
    id == worker or after.workers.activity_of(id) == before.workers.activity_of(id)
  }
}

// The latest that a lookup will leave, if it's being held for more keys.
spec fn Batcher.held_until(self, lookup: LookupId) -> Time? {
  @planner.held_until(try @ledger.homes.get(lookup))
}

// No lookup that was pending has begun to be held, or is held for longer than it was.
spec fn delays_no_lookup(before: Batcher, after: Batcher) -> Bool {
  every id, _ in before.ledger.homes {
    if after.held_until(id) is some(time) { before.held_until(id) is some(limit) and time <= limit }
  }
}

// Each lookup that's still pending has the deadline that it had, or still has none.
spec fn keeps_deadlines(before: Batcher, after: Batcher) -> Bool {
  every id, _ in before.ledger.homes {
    if after.ledger.homes.has(id) {
      after.deadlines.times.get(id) == before.deadlines.times.get(id)
    }
  }
}

spec fn Batcher.is_late(self, lookup: LookupId, now: Time) -> Bool {
  @deadlines.times.get(lookup) is some(deadline) and deadline <= now
}
