// Splits a call that was rejected, to find its bad key, and a batch that's too large for one call.

part of batcher

// During a rest, the halves only keep their lookups until the poll that turns them away.
fn Batcher.retry_in_halves(edit self, call: BatchId, now: Time) {
  proved require @may_end(call) and @ledger.batches[call].keys.size > 1
  claim keeps_health(old @gates, @gates) and @turned_away.has_all(old @turned_away)
  claim turns_away_only_the_stranded(old self, self)
  claim keeps_lookups(old @ledger, @ledger) and keeps_history(old @ledger, @ledger)
  claim halves_call(old @ledger, @ledger, call) and ends_call(old @ledger, @ledger, call)
  claim delays_no_lookup(old self, self) and keeps_max_waits(old @planner, @planner)
  claim keeps_scopes(old @workers, @workers) and keeps_waits(old @workers, @workers)

  backend = @ledger.batch(call).lane.backend
  is_resting = @gate(backend).is_resting()
  if is_resting { @turned_away.extend(@ledger.batch(call).lookups.keys()) }
  @planner.note_ended(call, has_rows: false, now: now)
  @gate(backend).note_ended(call)
  halves = split(edit @ledger, edit @directory, call, @ledger.batch(call).keys.size / 2)
  proof covers_ended_call(old @gates, old @ledger, @gates, @ledger, call)
  prove every id, home in old @ledger.homes {
    if home == call {
      @ledger.homes.get(id) is some(half)
        and @ledger.is_unsent(half)
        and @ledger.backend_of(half) == backend
    }
  }

  prove every id: LookupId {
    @turned_away.has(id)
      == ((old @turned_away).has(id) or (is_resting and (old @ledger).homes.get(id) == call))
  }

  // The other lookups are where they were, so a rest strands only this call's.
  prove every id, _ in @ledger.homes {
    @ledger.pending(id) is not none and (old @ledger).homes.has(id)
  }

  prove every id, home in @ledger.homes {
    (old @ledger).homes.get(id) == call
      or ((old @ledger).homes.get(id) == home
        and is_stranded(@gates, @ledger, home) == is_stranded(old @gates, old @ledger, home))
  }

  @planner.make_ready(halves[0])
  @planner.make_ready(halves[1])
  prove delays_nothing(old @planner, @planner)
  prove every id: BatchId {
    if @planner.held_until(id) is not none {
      (old @ledger).is_unsent(id)
        and identical(@ledger.batches.get(id), (old @ledger).batches.get(id))
    }
  }

  for id in halves {
    invariant keeps_scopes(old @workers, @workers) and keeps_waits(old @workers, @workers)

    half = @ledger.batch(id)
    move_waiters(edit @workers, half, id)
    if is_resting { @directory.release(half.lane, half.keys, id) }
  }
}

// Cuts a batch that's too large, and gives its place in line to its two parts.
fn Batcher.cut_in_line(edit self, backend: BackendId, id: BatchId) {
  proved require @may_leave(backend, id) and not @ledger.fits(id)
  proved require @ledger.batches[id].wants_every_key()
  claim only_splits(old self, self)
  claim @gate(backend).can_move() and @ledger.splits_left() < (old @ledger).splits_left()

  middle = cut_point(@ledger.batch(id).keys.size, @ledger.max_keys(backend))
  prove @ledger.is_unsent(id) and @ledger.backend_of(id) == backend and not @planner.will_send(id)
  parts = split(edit @ledger, edit @directory, id, middle)
  prove not (old @ledger).batches.has(parts[0]) and not (old @ledger).batches.has(parts[1])
  prove not (old self).gate(backend).line.has(parts[0])
    and not (old self).gate(backend).line.has(parts[1])
  prove keeps_flights(old @ledger, @ledger) and keeps_calls(old @ledger, @ledger)
  prove only_narrows(old @ledger, @ledger)
  prove @planner.covers(@ledger)
  places = [@ledger.batch(parts[0]).place, @ledger.batch(parts[1]).place]
  @gate(backend).replace_in_line(id, parts, places)
  prove gates_cover(@gates, @ledger)
  prove tracks_unsent(@planner, @gates, @ledger)
}

// Moves a batch's lookups to two new ones, and lists its keys under those.
fn split(edit ledger: Ledger, edit directory: Directory, id: BatchId, middle: Int) -> [BatchId; 2] {
  proved require ledger.batches.has(id) and 0 < middle < ledger.batches[id].keys.size

  whole = ledger.batch(id)
  directory.release(whole.lane, whole.keys, id)
  parts = ledger.split(id, middle)
  for part_id in parts {
    part = ledger.batch(part_id)
    for key in part.keys { directory.add_holder(part.lane, key, part_id) }
  }

  parts
}

// Batches may have been split, but nothing has been sent.
spec fn only_splits(before: Batcher, after: Batcher) -> Bool {
  sends(before.ledger, after.ledger, before.gates, []) and moves_lines(before, after)
}
