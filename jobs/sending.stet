// Sends the batches that are due, or puts them in line if they have to wait for their turn.

part of batcher

// Ends the hold of each of a backend's batches that's full, after a change of its limit.
fn Batcher.hasten_full_batches(edit self, backend: BackendId) {
  proved require @ledger.has_backend(backend)
  claim only_hastens(old @planner, @planner)
  claim every id, batch in @ledger.batches {
    if batch.lane.backend == backend and batch.is_full(@ledger.max_keys(backend)) {
      @planner.held_until(id) is none
    } else {
      @planner.held_until(id) == (old @planner).held_until(id)
    }
  }

  max_keys = @ledger.max_keys(backend)
  unsent = @planner.unsent()
  for at, id in unsent {
    invariant only_hastens(old @planner, @planner)
    invariant every other, batch in @ledger.batches {
      if unsent[..at].has(other) and batch.lane.backend == backend and batch.is_full(max_keys) {
        @planner.held_until(other) is none
      } else {
        @planner.held_until(other) == (old @planner).held_until(other)
      }
    }

    batch = @ledger.batch(id)
    if batch.lane.backend == backend and batch.is_full(max_keys) { @planner.note_full(id) }
  }
}

// Sends all that can leave now.
fn Batcher.send_all(edit self, now: Time) -> List<Call> {
  // So no lookup is sent once it has been turned away.
  proved require @turned_away.is_empty()
  claim sends(old @ledger, @ledger, old @gates, result) and keeps_health(old @gates, @gates)
  claim keeps_scopes(old @workers, @workers) and keeps_waits(old @workers, @workers)
  claim @planner.is_settled(now) and @stirred.is_empty() and delays_no_lookup(old self, self)
  claim delays_nothing(old @planner, @planner) and keeps_max_waits(old @planner, @planner)

  var calls = @send_due(now)
  if not @stirred.is_empty() { calls.append(@send_from_lines(now)) }
  calls
}

// Sends each batch that's due, unless its backend makes batches take turns. Those all get in line
// before any leaves it, so that the oldest goes first. So does one that's too large, to be split
// there.
fn Batcher.send_due(edit self, now: Time) -> List<Call> {
  claim sends(old @ledger, @ledger, old @gates, result) and keeps_health(old @gates, @gates)
  claim keeps_scopes(old @workers, @workers) and keeps_waits(old @workers, @workers)
  claim keeps_homes(old @ledger, @ledger)
  claim @planner.is_settled(now)
    and delays_nothing(old @planner, @planner)
    and keeps_max_waits(old @planner, @planner)

  var calls = List<Call>()
  while @planner.pop_due(@workers, now) is some(id) {
    decreases @planner.count_unsent()
    invariant sends(old @ledger, @ledger, old @gates, calls) and keeps_health(old @gates, @gates)

    // Sending a batch or lining it up wakes no worker.
    invariant keeps_scopes(old @workers, @workers) and keeps_waits(old @workers, @workers)

    // Nothing is split here, so each lookup stays in its batch.
    invariant keeps_homes(old @ledger, @ledger)
    invariant @planner.covers(@ledger) and gates_cover(@gates, @ledger)
    invariant tracks_unsent(@planner, @gates, @set_aside, @ledger)
      and lists_stirred(@gates, @stirred)
    invariant every at, gate in @gates { judges_no_more((old @gates)[at].line, gate.line) }

    batch = @ledger.batch(id)
    backend = batch.lane.backend
    prove every gate in @gates { not gate.line.has(id) and not gate.calls.has(id) }
    if batch.lookups.is_empty() {
      trim(edit @ledger, edit @directory, id)
      prove gates_cover(@gates, @ledger)
    } else if @gate(backend).is_wide_open() and @ledger.fits(id) {
      @gate(backend).note_sent(id)
      calls.push(send(edit @ledger, edit @directory, edit @planner, id, now))
      prove tracks_unsent(@planner, @gates, @set_aside, @ledger)
      prove gates_cover(@gates, @ledger)
    } else {
      @gate(backend).line_up(id, batch.place)
      @stirred.add(backend)
      move_waiters(edit @workers, batch, none)
      prove tracks_unsent(@planner, @gates, @set_aside, @ledger)
      prove gates_cover(@gates, @ledger)
    }
  }

  calls
}

fn send(
  edit ledger: Ledger,
  edit directory: Directory,
  edit planner: Planner,
  id: BatchId,
  now: Time,
) -> Call {
  proved require ledger.is_unsent(id) and ledger.is_wanted(id) and ledger.fits(id)
  proved require planner.covers(ledger) and not planner.will_send(id)
  claim keeps_lookups(old ledger, ledger) and keeps_calls(old ledger, ledger)
  claim keeps_homes(old ledger, ledger) and changes_only(old ledger, ledger, id)
  claim ledger.describes(result) and result.id == id and ledger.is_in_flight(id)
  claim ledger.backend_of(id) == result.lane.backend
    and (old ledger).backend_of(id) == result.lane.backend
  claim planner.covers(ledger) and keeps_schedule(old planner, planner)

  trim(edit ledger, edit directory, id)
  call = ledger.send(id)
  planner.note_sent(id, call.lane.backend, ledger.batch(id).latest_step(), now)
  call
}

// Closes an unsent batch to new keys, and leaves out those that nobody wants. If that's all of
// them, the batch goes too.
fn trim(edit ledger: Ledger, edit directory: Directory, id: BatchId) {
  proved require ledger.is_unsent(id)
  claim ledger.batches.has(id) == (old ledger).is_wanted(id)
  claim if ledger.batches.get(id) is some(batch) {
    batch.wants_every_key()
      and ledger.is_unsent(id)
      and ledger.is_wanted(id)
      and batch.lane == (old ledger).batches[id].lane
      and (ledger.fits(id) or not (old ledger).fits(id))
  }

  claim keeps_lookups(old ledger, ledger) and keeps_calls(old ledger, ledger)
  claim keeps_homes(old ledger, ledger) and keeps_flights(old ledger, ledger)
  claim changes_only(old ledger, ledger, id) and ledger.splits_left() <= (old ledger).splits_left()

  lane = ledger.batch(id).lane
  directory.stop_gathering(lane, id)
  directory.release(lane, ledger.trim(id), id)
}

fn sooner(a: Time?, b: Time?) -> Time? {
  if a is some(first) and b is some(second) { min(first, second) } else { a else b }
}

// These calls have been sent, none of them to a backend that's resting, and no lookup has come or
// gone.
spec fn sends(before: Ledger, after: Ledger, gates: [Gate], calls: [Call]) -> Bool {
  keeps_lookups(before, after)
    and keeps_calls(before, after)
    and (every id: LookupId { after.homes.has(id) == before.homes.has(id) })
    and only_narrows(before, after)
    and reports_calls(before, after, calls)
    and every call in calls {
      after.describes(call)
        and not before.is_in_flight(call.id)
        and gates.get(Int(call.lane.backend)) is some(gate)
        and not gate.is_resting()
    }
}

proof fn sends_more(
  first: Ledger,
  second: Ledger,
  third: Ledger,
  gates: [Gate],
  calls: [Call],
  more: [Call],
) {
  require sends(first, second, gates, calls) and sends(second, third, gates, more)
  claim sends(first, third, gates, calls + more)

  narrows_twice(first, second, third)
}

// Once a poll has done its work, a batch that's in line is there for want of room.
proof fn waits_only_for_room(batcher: Batcher) {
  require batcher.stirred.is_empty()
    and batcher.turned_away.is_empty()
    and batcher.set_aside.is_empty()
  claim every _, home in batcher.ledger.homes {
    batcher.ledger.is_in_flight(home)
      or batcher.planner.will_send(home)
      or batcher.waits_for_room(home)
  }
}
