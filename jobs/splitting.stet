// Splits a call that was rejected, to find its bad key, and a batch that's too large for one call.

part of batcher

// Ends a call that was rejected, and has the next poll send each half of it.
fn Batcher.retry_in_halves(edit self, call: BatchId, now: Time) {
  proved require @may_end(call) and @ledger.batches[call].keys.size > 1
  proved require @ledger.backend_of(call) is some(backend) and not @gate(backend).is_resting()
  claim ends_in_halves(old self, self, call)

  halves =
    halve(edit @ledger, edit @directory, edit @planner, edit @gates, edit @workers, call, now)
  @planner.make_ready(halves[0])
  @planner.make_ready(halves[1])
}

// Ends a call, and moves its lookups to two unsent batches. The caller has to say where those go.
fn halve(
  edit ledger: Ledger,
  edit directory: Directory,
  edit planner: Planner,
  edit gates: [Gate],
  edit workers: Workers,
  call: BatchId,
  now: Time,
) -> [BatchId; 2] {
  proved require planner.covers(ledger) and gates_cover(gates, ledger)
  proved require ledger.is_in_flight(call) and ledger.batches[call].keys.size > 1

  spec gates_before = gates
  spec ledger_before = ledger
  planner.note_ended(call, has_rows: false, now: now)
  gates[Int(ledger.batch(call).lane.backend)].note_ended(call)
  halves = split(edit ledger, edit directory, call, ledger.batch(call).keys.size / 2)
  proof covers_ended_call(gates_before, ledger_before, gates, ledger, call)
  move_waiters(edit workers, ledger.batch(halves[0]), halves[0])
  move_waiters(edit workers, ledger.batch(halves[1]), halves[1])
  halves
}

// Cuts a batch that's too large, and gives its place in line to its two parts.
fn Batcher.cut_in_line(edit self, backend: BackendId, id: BatchId) {
  proved require @may_leave(backend, id) and not @ledger.fits(id)
  proved require @ledger.batches[id].wants_every_key()
  claim only_splits(old self, self)
  claim @gate(backend).can_move() and @ledger.splits_left() < (old @ledger).splits_left()

  middle = cut_point(@ledger.batch(id).keys.size, @ledger.max_keys(backend))
  prove @ledger.is_unsent(id) and @ledger.backend_of(id) == backend and not @planner.will_send(id)
  parts = split(edit @ledger, edit @directory, id, middle)
  prove not (old @ledger).batches.has(parts[0]) and not (old @ledger).batches.has(parts[1])
  prove not (old self).gate(backend).line.has(parts[0])
    and not (old self).gate(backend).line.has(parts[1])
  prove keeps_flights(old @ledger, @ledger) and keeps_calls(old @ledger, @ledger)
  prove only_narrows(old @ledger, @ledger)
  prove @planner.covers(@ledger)
  places = [@ledger.batch(parts[0]).place, @ledger.batch(parts[1]).place]
  @gate(backend).replace_in_line(id, parts, places)
  prove gates_cover(@gates, @ledger)
  prove tracks_unsent(@planner, @gates, @set_aside, @ledger)
}

// Moves a batch's lookups to two new ones, and lists its keys under those.
fn split(edit ledger: Ledger, edit directory: Directory, id: BatchId, middle: Int) -> [BatchId; 2] {
  proved require ledger.batches.has(id) and 0 < middle < ledger.batches[id].keys.size

  whole = ledger.batch(id)
  directory.release(whole.lane, whole.keys, id)
  parts = ledger.split(id, middle)
  for part_id in parts {
    part = ledger.batch(part_id)
    for key in part.keys { directory.add_holder(part.lane, key, part_id) }
  }

  parts
}

// Batches may have been split, but nothing has been sent.
spec fn only_splits(before: Batcher, after: Batcher) -> Bool {
  sends(before.ledger, after.ledger, before.gates, []) and moves_lines(before, after)
}

// The call has ended and its lookups are in its halves, still pending. The others are as they were.
spec fn ends_in_halves(before: Batcher, after: Batcher, call: BatchId) -> Bool {
  halves_call(before.ledger, after.ledger, call)
    and ends_call(before.ledger, after.ledger, call)
    and keeps_lookups(before.ledger, after.ledger)
    and keeps_history(before.ledger, after.ledger)
    and keeps_health(before.gates, after.gates)
    and delays_no_lookup(before, after)
    and keeps_max_waits(before.planner, after.planner)
    and keeps_scopes(before.workers, after.workers)
    and keeps_waits(before.workers, after.workers)
}
