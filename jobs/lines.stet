// Gives a backend's room to the batches in its line, and passes over those that are too late.

part of batcher

fn Batcher.send_from_lines(edit self, now: Time) -> List<Call> {
  claim sends(old @ledger, @ledger, old @gates, result) and moves_lines(old self, self)
  claim @stirred.is_empty()

  var calls = List<Call>()
  while not @stirred.is_empty() {
    decreases @stirred.size
    invariant sends(old @ledger, @ledger, old @gates, calls) and moves_lines(old self, self)

    backend = @stirred.key_at(0)
    spec stirred = @stirred

    // A split lengthens the line, but each call leaves fewer lookups to be sent.
    spec var unsent = @ledger.homes.keys()
    spec var before = @ledger
    while @send_from_line(backend, now) is some(call) {
      decreases unsent.size
      invariant every id, home in @ledger.homes { @ledger.is_in_flight(home) or unsent.has(id) }
      invariant sends(old @ledger, @ledger, old @gates, calls) and moves_lines(old self, self)
      invariant identical(@stirred, stirred) and identical(@ledger, before)

      spec sent = @ledger.batches[call.id].lookups.key_at(0)
      prove @ledger.homes.get(sent) == call.id and @ledger.is_in_flight(call.id)
      prove unsent.has(sent)
      prove every id, home in @ledger.homes {
        before.homes.get(id) is some(was)
          and (before.is_unsent(was) or (was == home and @ledger.is_in_flight(home)))
      }

      prove every id, home in @ledger.homes {
        @ledger.is_in_flight(home) or (unsent.has(id) and id != sent)
      }

      spec unsent = unsent.filter(id => id != sent)
      proof sends_more(old @ledger, before, @ledger, old @gates, calls, [call])
      spec before = @ledger
      calls.push(call)
    }

    @stirred.swap_remove(backend)
  }

  calls
}

// Sends the next batch in a backend's line, if there's room for a call. One that's too large is
// cut, and its parts take their turns like any other batch.
fn Batcher.send_from_line(edit self, backend: BackendId, now: Time) -> Call? {
  proved require @stirred.has(backend)
  claim moves_lines(old self, self) and identical(@stirred, old @stirred)
  claim if result is some(call) {
    sends(old @ledger, @ledger, old @gates, [call])
      and @ledger.is_wanted(call.id)
      and every id, home in old @ledger.homes {
        if @ledger.homes.get(id) == call.id { (old @ledger).is_unsent(home) }
      }
  } else {
    identical(self, old self) and not @gate(backend).can_move()
  }

  if not @gate(backend).can_move() { return none }
  loop {
    decreases @ledger.splits_left()
    invariant only_splits(old self, self) and identical(@stirred, old @stirred)
    invariant @gate(backend).can_move()

    spec before = self
    next = @next_to_leave(backend, now)
    if not @ledger.fits(next) { @trim_in_line(backend, next) }
    prove only_splits(before, self)
    proof splits_more(old self, before, self)

    spec chosen = self
    if @ledger.fits(next) {
      call = @send_whole(backend, next, now)
      proof sends_more(old @ledger, chosen.ledger, @ledger, old @gates, [], [call])
      return call
    }

    @cut_in_line(backend, next)
    proof splits_more(old self, chosen, self)
  }
}

// Returns the first batch in line that isn't too late, or the very first if they all are. One that
// has been passed over isn't judged again, so a long line costs no more for each call.
fn Batcher.next_to_leave(edit self, backend: BackendId, now: Time) -> BatchId {
  proved require @stirred.has(backend) and @gate(backend).can_move()
  claim only_judges(old self, self) and @may_leave(backend, result)

  // A lookup with no deadline never loses its turn.
  claim every id, home in @ledger.homes {
    line = @gate(backend).line
    if line.place_of(home) is some(place)
        and line.place_of(result) is some(chosen)
        and place < chosen {
      @deadlines.times.has(id)
    }
  }

  loop {
    decreases @gate(backend).line.count_contenders()

    first = @gate(backend).line.first() else never
    if @gate(backend).line.is_passed_over(first) { return first }
    if not @pass_over_if_too_late(backend, first, now) { return first }
  }
}

// A batch is too late if a call that left now wouldn't be allowed its time by any of its lookups.
// Returns whether it is.
fn Batcher.pass_over_if_too_late(edit self, backend: BackendId, id: BatchId, now: Time) -> Bool {
  proved require @may_leave(backend, id)
  claim only_judges(old self, self)
  claim if result and not (old self).gate(backend).line.is_passed_over(id) {
    @gate(backend).line.count_contenders() < (old self).gate(backend).line.count_contenders()
  }

  claim if result { @gate(backend).line.is_passed_over(id) } else { identical(self, old self) }

  claim every other: BatchId {
    if (old self).gate(backend).line.is_passed_over(other) {
      @gate(backend).line.is_passed_over(other)
    }
  }

  ends_by = now + @planner.allowance(backend)
  last_deadline = match @gate(backend).line.last_deadline(id) {
    some(known) if known < ends_by => known
    else => @last_deadline(id, now) else return false
  }

  if last_deadline >= ends_by { return false }
  @gate(backend).pass_over(id, last_deadline)
  true
}

// When all of a batch's lookups will have timed out, or none if one of them never will.
fn Batcher.last_deadline(self, id: BatchId, now: Time) -> Time? {
  proved require @ledger.batches.has(id)
  claim if result is not none {
    every lookup, _ in @ledger.batches[id].lookups { @deadlines.times.has(lookup) }
  }

  var last = now
  for lookup, _ in @ledger.batch(id).lookups { last = max(last, try @deadlines.times.get(lookup)) }
  last
}

fn Batcher.send_whole(edit self, backend: BackendId, id: BatchId, now: Time) -> Call {
  proved require @may_leave(backend, id) and @ledger.fits(id)
  claim moves_lines(old self, self) and identical(@stirred, old @stirred)
  claim sends(old @ledger, @ledger, old @gates, [result]) and @ledger.is_wanted(result.id)

  prove every at, gate in @gates { at == Int(backend) or not gate.line.has(id) }
  @gate(backend).leave_line(id)
  @gate(backend).note_sent(id)
  prove every other: BatchId {
    @gate(backend).line.has(other) == (other != id and (old self).gate(backend).line.has(other))
  }

  move_waiters(edit @workers, @ledger.batch(id), id)
  call = send(edit @ledger, edit @directory, edit @planner, id, now)
  prove every at, gate in @gates {
    every other, _ in gate.line.entries { other != id and (old @gates)[at].line.has(other) }
  }

  prove every other: BatchId {
    other == id
      or (@ledger.is_unsent(other) == (old @ledger).is_unsent(other)
        and @ledger.is_wanted(other) == (old @ledger).is_wanted(other)
        and @ledger.backend_of(other) == (old @ledger).backend_of(other))
  }

  call
}

// What sending from a line leaves alone.
spec fn moves_lines(before: Batcher, after: Batcher) -> Bool {
  keeps_health(before.gates, after.gates)
    and keeps_scopes(before.workers, after.workers)
    and keeps_waits(before.workers, after.workers)
    and keeps_schedule(before.planner, after.planner)
    and delays_no_lookup(before, after)
}

// The batch is in this backend's line, and there's room for a call.
spec fn Batcher.may_leave(self, backend: BackendId, id: BatchId) -> Bool {
  @stirred.has(backend)
    and @gates.get(Int(backend)) is some(gate)
    and gate.has_room()
    and gate.line.has(id)
}

// Batches may have been passed over, and nothing else has happened.
spec fn only_judges(before: Batcher, after: Batcher) -> Bool {
  identical(after, Batcher { ..before, gates: after.gates })
    and keeps_lines(before.gates, after.gates)
}
