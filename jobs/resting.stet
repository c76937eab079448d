// Turns lookups away while their backend rests.

part of batcher

// If the reply starts a rest, this turns away every lookup that's unsent. Their batches take no
// others, even if the rest is over before the next poll.
fn Batcher.judge_backend(edit self, backend: BackendId, call: BatchId, reply: Reply, now: Time) {
  proved require @ledger.is_in_flight(call) and @ledger.backend_of(call) == backend
  proved require @gate(backend).line.is_empty() or @stirred.has(backend)
  claim @gate(backend).line.is_empty() or @stirred.has(backend)
  claim honors_rests(old @gates, @gates, backend, now)
  claim reply is :unavailable or starts_no_rest(old @gates, @gates)
  claim turns_away_only_the_stranded(old self, self) and @turned_away.has_all(old @turned_away)

  if not @gate(backend).note_reply(call, reply, now) { return }

  unsent = @planner.unsent() + @gate(backend).line.batches()
  for at, id in unsent {
    invariant every lookup: LookupId {
      @turned_away.has(lookup)
        == ((old @turned_away).has(lookup)
          or (@ledger.homes.get(lookup) is some(home)
            and unsent[..at].has(home)
            and @ledger.backend_of(home) == backend))
    }

    batch = @ledger.batch(id)
    if batch.lane.backend != backend { continue }
    @directory.stop_gathering(batch.lane, id)
    @directory.release(batch.lane, batch.keys, id)
    @turned_away.extend(batch.lookups.keys())
  }

  // Only this backend has begun to rest, and the loop has seen each of its unsent batches.
  prove every id: BatchId {
    if is_stranded(@gates, @ledger, id) and not is_stranded(old @gates, @ledger, id) {
      @ledger.backend_of(id) == backend and unsent.has(id)
    }
  }
}

fn Batcher.end_rest_if_due(edit self, backend: BackendId, now: Time) {
  proved require @ledger.has_backend(backend)

  if @gate(backend).end_rest_if_due(now) { @stirred.add(backend) }
}

// Keeps a lookup until the poll that turns it away. No other can find this batch.
fn Batcher.open_unlisted_batch(edit self, lane: Lane) -> BatchId {
  require @ledger.has_backend(lane.backend)
  claim disturbs_nothing(old self, self)

  id = @ledger.open(lane)
  @planner.make_ready(id)
  id
}
