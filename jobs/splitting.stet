// Splits a call that was rejected, to find its bad key, and a batch that's too large for one call.

part of batcher

// Ends a call that was rejected, and has the next poll send each half of it.
fn Batcher.retry_in_halves(edit self, call: BatchId, now: Time) {
  proved require @may_end(call) and @ledger.batches[call].keys.size > 1
  proved require @ledger.backend_of(call) is some(backend) and not @gate(backend).is_resting()
  claim ends_in_halves(old self, self, call)

  halves =
    halve(edit @ledger, edit @directory, edit @planner, edit @gates, edit @workers, call, now)
  proof strands_only_halves(old self, @ledger, @gates, call, halves)
  @planner.make_ready(halves[0])
  @planner.make_ready(halves[1])
  prove delays_nothing(old @planner, @planner)
  prove @planner.held_until(halves[0]) is none and @planner.held_until(halves[1]) is none
  prove delays_no_lookup(old self, self)
}

// Ends a call, and moves its lookups to two unsent batches. The caller has to say where those go.
fn halve(
  edit ledger: Ledger,
  edit directory: Directory,
  edit planner: Planner,
  edit gates: [Gate],
  edit workers: Workers,
  call: BatchId,
  now: Time,
) -> [BatchId; 2] {
  proved require planner.covers(ledger) and gates_cover(gates, ledger)
  proved require ledger.is_in_flight(call) and ledger.batches[call].keys.size > 1
  claim keeps_lookups(old ledger, ledger) and keeps_history(old ledger, ledger)
  claim replaces_batch(old ledger, ledger, call, result)
    and moves_lookups(old ledger, ledger, call, result)
  claim halves_call(old ledger, ledger, call) and ends_call(old ledger, ledger, call)
  claim planner.covers(ledger)
    and delays_nothing(old planner, planner)
    and keeps_max_waits(old planner, planner)
  claim every id: BatchId { planner.will_send(id) == (old planner).will_send(id) }
  claim gates_cover(gates, ledger)
  claim (old ledger).backend_of(call) is some(backend)
    and frees_room(old gates, gates, backend, call)
  claim keeps_scopes(old workers, workers) and keeps_waits(old workers, workers)

  planner.note_ended(call, has_rows: false, now: now)
  gates[Int(ledger.batch(call).lane.backend)].note_ended(call)
  halves = split(edit ledger, edit directory, call, ledger.batch(call).keys.size / 2)
  proof covers_ended_call(old gates, old ledger, gates, ledger, call)
  move_waiters(edit workers, ledger.batch(halves[0]), halves[0])
  move_waiters(edit workers, ledger.batch(halves[1]), halves[1])
  halves
}

// Leaves out the unwanted keys of a batch that's too large, which may spare it from being cut.
fn Batcher.trim_in_line(edit self, backend: BackendId, id: BatchId) {
  proved require @may_leave(backend, id)
  claim only_splits(old self, self) and @ledger.splits_left() <= (old @ledger).splits_left()
  claim @ledger.batches.get(id) is some(batch) and batch.wants_every_key()

  trim(edit @ledger, edit @directory, id)
}

// Cuts a batch that's too large, and gives its place in line to its two parts.
fn Batcher.cut_in_line(edit self, backend: BackendId, id: BatchId) {
  proved require @may_leave(backend, id) and not @ledger.fits(id)
  proved require @ledger.batches[id].wants_every_key()
  claim only_splits(old self, self)
  claim @gate(backend).can_move() and @ledger.splits_left() < (old @ledger).splits_left()

  middle = cut_point(@ledger.batch(id).keys.size, @ledger.max_keys(backend))
  prove @ledger.is_unsent(id) and @ledger.backend_of(id) == backend and not @planner.will_send(id)
  parts = split(edit @ledger, edit @directory, id, middle)
  prove not (old @ledger).batches.has(parts[0]) and not (old @ledger).batches.has(parts[1])
  prove not (old self).gate(backend).line.has(parts[0])
    and not (old self).gate(backend).line.has(parts[1])
  prove keeps_flights(old @ledger, @ledger) and keeps_calls(old @ledger, @ledger)
  prove only_narrows(old @ledger, @ledger)
  prove @planner.covers(@ledger)
  places = [@ledger.batch(parts[0]).place, @ledger.batch(parts[1]).place]
  @gate(backend).replace_in_line(id, parts, places)
  prove gates_cover(@gates, @ledger)
  prove tracks_unsent(@planner, @gates, @set_aside, @ledger)
  prove keeps_health(old @gates, @gates) and not @gate(backend).is_resting()
  prove every lookup, home in @ledger.homes {
    if is_stranded(@gates, @ledger, home) or @set_aside.has(home) {
      home != parts[0] and home != parts[1] and (old @ledger).homes.get(lookup) == home
    }
  }

  prove every other: BatchId {
    if is_stranded(@gates, @ledger, other) { is_stranded(old @gates, old @ledger, other) }
  }
}

// Moves a batch's lookups to two new ones, and lists its keys under those.
fn split(edit ledger: Ledger, edit directory: Directory, id: BatchId, middle: Int) -> [BatchId; 2] {
  proved require ledger.batches.has(id) and 0 < middle < ledger.batches[id].keys.size
  claim keeps_lookups(old ledger, ledger) and keeps_history(old ledger, ledger)
  claim sizes_parts(old ledger, ledger, id, middle, result)
  claim replaces_batch(old ledger, ledger, id, result)
    and moves_lookups(old ledger, ledger, id, result)
  claim ends_call(old ledger, ledger, id) and ledger.splits_left() < (old ledger).splits_left()

  whole = ledger.batch(id)
  directory.release(whole.lane, whole.keys, id)
  parts = ledger.split(id, middle)
  for part_id in parts {
    part = ledger.batch(part_id)
    for key in part.keys { directory.add_holder(part.lane, key, part_id) }
  }

  parts
}

// Batches may have been split, but nothing has been sent.
spec fn only_splits(before: Batcher, after: Batcher) -> Bool {
  sends(before.ledger, after.ledger, before.gates, []) and moves_lines(before, after)
}

// The call has ended and its lookups are in its halves, still pending. The others are as they were.
spec fn ends_in_halves(before: Batcher, after: Batcher, call: BatchId) -> Bool {
  halves_call(before.ledger, after.ledger, call)
    and ends_call(before.ledger, after.ledger, call)
    and keeps_lookups(before.ledger, after.ledger)
    and keeps_history(before.ledger, after.ledger)
    and keeps_health(before.gates, after.gates)
    and delays_no_lookup(before, after)
    and keeps_max_waits(before.planner, after.planner)
    and keeps_scopes(before.workers, after.workers)
    and keeps_waits(before.workers, after.workers)
}

proof fn splits_more(first: Batcher, second: Batcher, third: Batcher) {
  require only_splits(first, second) and only_splits(second, third)
  claim only_splits(first, third)

  sends_more(first.ledger, second.ledger, third.ledger, first.gates, [], [])
}

// After a call is halved, its lookups are in batches that no line has, and the others are as they
// were.
proof fn strands_only_halves(
  before: Batcher,
  ledger: Ledger,
  gates: [Gate],
  call: BatchId,
  halves: [BatchId; 2],
) {
  require before.ledger.is_in_flight(call)
  require before.ledger.backend_of(call) is some(backend)
    and frees_room(before.gates, gates, backend, call)
  require replaces_batch(before.ledger, ledger, call, halves)
    and moves_lookups(before.ledger, ledger, call, halves)
  claim every id, home in ledger.homes {
    if before.ledger.homes.get(id) == call {
      (home == halves[0] or home == halves[1])
        and ledger.is_unsent(home)
        and ledger.backend_of(home) == before.ledger.backend_of(call)
    } else {
      before.ledger.homes.get(id) == home
        and home != halves[0]
        and home != halves[1]
        and is_stranded(gates, ledger, home) == is_stranded(before.gates, before.ledger, home)
    }
  }

  claim every gate in gates {
    not gate.line.has(halves[0]) and not gate.line.has(halves[1])
  }

  claim every id: BatchId {
    is_in_line(gates, ledger, id) == is_in_line(before.gates, before.ledger, id)
  }

  claim spares_the_patient(gates, ledger, before.deadlines)
}
