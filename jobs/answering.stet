// Answers lookups: by a reply, or without one when they time out, are canceled or are turned away.

part of batcher

// Ends a call, and answers each of its lookups by the reply.
fn Batcher.settle(edit self, call: BatchId, reply: Reply, now: Time) -> List<Answer> {
  proved require @may_end(call)
  claim answers_once(old @ledger, @ledger, result) and ends_call(old @ledger, @ledger, call)
  claim every answer in result { (old @ledger).is_answer_from(call, reply, answer) }
  claim every id, home in old @ledger.homes { @ledger.homes.has(id) == (home != call) }
  claim keeps_homes(old @ledger, @ledger) and changes_only(old @ledger, @ledger, call)
  claim keeps_history(old @ledger, @ledger) and keeps_health(old @gates, @gates)
  claim keeps_deadlines(old self, self) and delays_no_lookup(old self, self)
  claim keeps_scopes(old @workers, @workers) and wakes_only_the_answered(old self, self)
  claim keeps_max_waits(old @planner, @planner)

  batch = @ledger.batch(call)
  @directory.release(batch.lane, batch.keys, call)
  @gate(batch.lane.backend).note_ended(call)
  @planner.note_ended(call, reply is :rows(_), now)
  answers = @ledger.settle(call, reply)
  proof covers_ended_call(old @gates, old @ledger, @gates, @ledger, call)
  note_answered(edit @deadlines, edit @workers, answers)
  answers
}

// Answers the lookups whose deadline has come, and then any others that a rest has turned away.
fn Batcher.answer_due(edit self, now: Time) -> List<Answer> {
  claim withdraws(old self, self, result) and @turned_away.is_empty() and @set_aside.is_empty()
  claim every _, deadline in @deadlines.times { deadline > now }
  claim every answer in result {
    answer.outcome
      == if (old self).is_late(answer.lookup, now) { Outcome.timed_out } else { :resting }
  }

  claim every id, _ in old @ledger.homes {
    @ledger.homes.has(id) != ((old self).is_late(id, now) or (old @turned_away).has(id))
  }

  var answers = List<Answer>()
  if @deadlines.first_due(now) is not none {
    answers = @withdraw_all(@deadlines.all_due(now), :timed_out)
  }

  prove every id, _ in @ledger.homes {
    (old @ledger).homes.has(id) and not (old self).is_late(id, now)
  }

  if not @turned_away.is_empty() or not @set_aside.is_empty() {
    answers.append(@answer_turned_away())
  }

  answers
}

// Gives this outcome to each of the lookups that's still pending, in place of any reply.
fn Batcher.withdraw_all(edit self, lookups: [LookupId], outcome: Outcome) -> List<Answer> {
  claim withdraws(old self, self, result) and identical(@turned_away, old @turned_away)
  claim every answer in result {
    answer.outcome == outcome
      and lookups.has(answer.lookup)
      and (old @ledger).homes.has(answer.lookup)
  }

  claim every id: LookupId {
    @ledger.homes.has(id) == ((old @ledger).homes.has(id) and not lookups.has(id))
  }

  var answers = List<Answer>()
  for at, lookup in lookups {
    invariant answers_once(old @ledger, @ledger, answers) and keeps_history(old @ledger, @ledger)
    invariant keeps_flights(old @ledger, @ledger) and keeps_homes(old @ledger, @ledger)
    invariant every answer in answers {
      answer.outcome == outcome
        and lookups.has(answer.lookup)
        and (old @ledger).homes.has(answer.lookup)
    }

    invariant every id: LookupId {
      @ledger.homes.has(id) == ((old @ledger).homes.has(id) and not lookups[..at].has(id))
    }

    invariant gates_cover(@gates, @ledger) and only_shortens_lines(old @gates, @gates)
    invariant drops_only_from_lines(old @gates, old @ledger, @gates, @ledger)

    if withdraw(edit @ledger, edit @directory, edit @gates, lookup) {
      answers.push(Answer { lookup, outcome })
    }
  }

  proof stays_stirred(old @gates, @gates, @stirred)
  prove every id, home in @ledger.homes { (old @ledger).homes.get(id) == home }
  prove every id: BatchId {
    if is_stranded(@gates, @ledger, id) { is_stranded(old @gates, old @ledger, id) }
  }

  note_answered(edit @deadlines, edit @workers, answers)
  proof still_spares(old self, @gates, @ledger, @deadlines)
  answers
}

// Takes a lookup out of its batch, and drops that if it's in line and nobody else wants it. Returns
// whether the lookup was pending.
fn withdraw(
  edit ledger: Ledger,
  edit directory: Directory,
  edit gates: [Gate],
  lookup: LookupId,
) -> Bool {
  proved require gates_cover(gates, ledger)
  claim result == ((old ledger).pending(lookup) is not none) and ledger.pending(lookup) is none
  claim every other: LookupId {
    other == lookup or ledger.pending(other) == (old ledger).pending(other)
  }

  claim ledger.next_lookup == old ledger.next_lookup
  claim keeps_history(old ledger, ledger) and keeps_flights(old ledger, ledger)
  claim keeps_homes(old ledger, ledger) and gates_cover(gates, ledger)
  claim only_shortens_lines(old gates, gates)
    and drops_only_from_lines(old gates, old ledger, gates, ledger)

  home = ledger.homes.get(lookup) else return false
  _ = ledger.withdraw(lookup)
  prove every other: BatchId {
    other == home or ledger.is_wanted(other) == (old ledger).is_wanted(other)
  }

  batch = ledger.batch(home)
  edit gate = gates[Int(batch.lane.backend)]
  if batch.lookups.is_empty() and gate.line.has(home) {
    gate.leave_line(home)
    prove every later in gates { not later.line.has(home) and not later.calls.has(home) }
    prove gates_cover(gates, ledger)
    trim(edit ledger, edit directory, home)
  }

  true
}

// A worker counts as running before the host has delivered its answer. So the lookups that one
// answer leads to are held for those that the rest of the reply will.
fn note_answered(edit deadlines: Agenda<LookupId>, edit workers: Workers, answers: [Answer]) {
  claim keeps_scopes(old workers, workers) and wakes_for(answers, old workers, workers)
  claim every id: LookupId {
    if answers.count(answer => answer.lookup == id) > 0 {
      not deadlines.times.has(id)
    } else {
      deadlines.times.get(id) == (old deadlines).times.get(id)
    }
  }

  for at, answer in answers {
    invariant keeps_scopes(old workers, workers) and wakes_for(answers[..at], old workers, workers)
    invariant every id: LookupId {
      if answers[..at].count(done => done.lookup == id) > 0 {
        not deadlines.times.has(id)
      } else {
        deadlines.times.get(id) == (old deadlines).times.get(id)
      }
    }

    deadlines.remove(answer.lookup)
    workers.wake(answer.lookup)
  }
}

// The call is in flight, and the next poll will look at any line that could use its room.
spec fn Batcher.may_end(self, call: BatchId) -> Bool {
  @ledger.is_in_flight(call)
    and @ledger.backend_of(call) is some(backend)
    and @gates.get(Int(backend)) is some(gate)
    and (gate.line.is_empty() or @stirred.has(backend))
}

// These lookups have had their answers without a reply, and the others are as they were.
spec fn withdraws(before: Batcher, after: Batcher, answers: [Answer]) -> Bool {
  answers_once(before.ledger, after.ledger, answers)
    and keeps_history(before.ledger, after.ledger)
    and keeps_flights(before.ledger, after.ledger)
    and keeps_homes(before.ledger, after.ledger)
    and keeps_deadlines(before, after)
    and keeps_health(before.gates, after.gates)
    and keeps_scopes(before.workers, after.workers)
    and wakes_only_the_answered(before, after)
}

// No batch has come, been sent, changed its lane or left its line, though one in line may be gone.
spec fn drops_only_from_lines(
  gates: [Gate],
  ledger: Ledger,
  later_gates: [Gate],
  later: Ledger,
) -> Bool {
  later.backends == ledger.backends and every id: BatchId {
    if later.batches.has(id) {
      later.is_unsent(id) == ledger.is_unsent(id)
        and later.batches.get(id)?.lane == ledger.batches.get(id)?.lane
        and is_in_line(later_gates, later, id) == is_in_line(gates, ledger, id)
    } else {
      not ledger.batches.has(id) or is_in_line(gates, ledger, id)
    }
  }
}

spec fn wakes_for(answers: [Answer], before: Workers, after: Workers) -> Bool {
  every id: WorkerId {
    if before.awaited_by(id) is some(lookup)
        and answers.count(answer => answer.lookup == lookup) > 0 {
      after.activity_of(id) is some(:running)
    } else {
      after.activity_of(id) == before.activity_of(id)
    }
  }
}

proof fn still_spares(before: Batcher, gates: [Gate], ledger: Ledger, deadlines: Agenda<LookupId>) {
  require only_shortens_lines(before.gates, gates)
  require every id, home in ledger.homes {
    before.ledger.homes.get(id) == home
      and deadlines.times.get(id) == before.deadlines.times.get(id)
  }

  claim spares_the_patient(gates, ledger, deadlines)
}

proof fn stays_stirred(before: [Gate], after: [Gate], stirred: Set<BackendId>) {
  require lists_stirred(before, stirred) and only_shortens_lines(before, after)
  claim lists_stirred(after, stirred)
}
