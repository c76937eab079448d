// Turns lookups away while their backend rests.
//
// Only a poll can give the rest's error. Until then a lookup that's turned away is still pending,
// so it can be canceled, time out or be waited for, and it needs a batch in the ledger. A batch
// that's made during a rest is set aside for that: neither the planner nor a line has it, so it
// can't be sent.

part of batcher

// Updates a backend's health by a call that's about to end. If that starts a rest, this turns away
// every lookup that's unsent. Their batches take no others, even if the rest is over before the
// next poll, and are dropped like any that nobody wants.
fn Batcher.start_rest_if_down(
  edit self,
  backend: BackendId,
  call: BatchId,
  reply: Reply,
  now: Time,
) {
  proved require @may_end(call) and @ledger.backend_of(call) == backend
  claim @may_end(call) and honors_rests(old @gates, @gates, backend, now)
  claim reply is :unavailable or starts_no_rest(old @gates, @gates)
  claim turns_away_only_the_stranded(old self, self) and @turned_away.has_all(old @turned_away)

  if not @gate(backend).note_reply(call, reply, now) { return }

  unsent = @planner.unsent() + @gate(backend).line.batches()
  prove every id: BatchId {
    if @ledger.is_unsent(id) and @ledger.backend_of(id) == backend and not @set_aside.has(id) {
      unsent.has(id)
    }
  }

  for at, id in unsent {
    invariant every lookup: LookupId {
      @turned_away.has(lookup)
        == ((old @turned_away).has(lookup)
          or (@ledger.homes.get(lookup) is some(home)
            and unsent[..at].has(home)
            and @ledger.backend_of(home) == backend))
    }

    batch = @ledger.batch(id)
    if batch.lane.backend != backend { continue }
    @directory.stop_gathering(batch.lane, id)
    @directory.release(batch.lane, batch.keys, id)
    @turned_away.extend(batch.lookups.keys())
  }

  // Only this backend has begun to rest, and the loop has seen each of its unsent batches.
  prove every id: BatchId {
    if is_stranded(@gates, @ledger, id) and not is_stranded(old @gates, @ledger, id) {
      @ledger.backend_of(id) == backend and (unsent.has(id) or @set_aside.has(id))
    }
  }
}

fn Batcher.end_rest_if_due(edit self, backend: BackendId, now: Time) {
  proved require @ledger.has_backend(backend)

  if @gate(backend).end_rest_if_due(now) { @stirred.add(backend) }
}

// Takes a lookup that's made during a rest, in a batch of its own.
fn Batcher.turn_away_lookup(edit self, take lookup: Lookup, deadline: Time?) -> LookupId {
  proved require @ledger.has_backend(lookup.lane.backend)
    and @gate(lookup.lane.backend).is_resting()
  proved require lookup.made_after == @ledger.writes(lookup.lane.backend)
  claim admits(old self, self, result, old lookup, deadline) and @held_until(result) is none
  claim turns_away_only_the_stranded(old self, self) and @turned_away.has_all(old @turned_away)
  claim @turned_away.has(result)

  home = @open_set_aside(lookup.lane)
  spec opened = self
  prove every gate in @gates { not gate.line.has(home) }
  id = @ledger.join(home, lookup)
  @turned_away.add(id)
  if deadline is some(due) { @deadlines.set(id, due) }
  prove every other, other_home in @ledger.homes {
    if other == id { other_home == home } else { opened.ledger.homes.get(other) == other_home }
  }

  prove @planner.covers(@ledger)
  prove gates_cover(@gates, @ledger)
  prove is_stranded(@gates, @ledger, home)
  prove disturbs_nothing(opened, self)
  proof disturbs_twice(old self, opened, self)
  id
}

fn Batcher.open_set_aside(edit self, lane: Lane) -> BatchId {
  proved require @ledger.has_backend(lane.backend)
  claim @set_aside.has(result) and @ledger.batches[result].lane == lane
  claim @ledger.batches[result].keys.is_empty()
    and @ledger.batches[result].own_limit == Int.max_value()
  claim keeps_lookups(old @ledger, @ledger) and disturbs_nothing(old self, self)
  claim identical(@ledger.homes, old @ledger.homes)

  id = @ledger.open(lane)
  @set_aside.add(id)
  id
}

// Ends a call that's rejected during a rest. None of its lookups can be blamed, or retried.
fn Batcher.turn_away_call(edit self, call: BatchId, now: Time) {
  proved require @may_end(call) and @ledger.batches[call].keys.size > 1
  proved require @ledger.backend_of(call) is some(backend) and @gate(backend).is_resting()
  claim ends_in_halves(old self, self, call)
  claim turns_away_only_the_stranded(old self, self) and @turned_away.has_all(old @turned_away)

  @turned_away.extend(@ledger.batch(call).lookups.keys())
  halves =
    halve(edit @ledger, edit @directory, edit @planner, edit @gates, edit @workers, call, now)
  proof strands_only_halves(old self, @ledger, @gates, call, halves)
  @set_aside.add(halves[0])
  @set_aside.add(halves[1])
  prove every id: LookupId {
    @turned_away.has(id) == ((old @turned_away).has(id) or (old @ledger).homes.get(id) == call)
  }

  prove @planner.held_until(halves[0]) is none and @planner.held_until(halves[1]) is none
  prove delays_no_lookup(old self, self)
}

// Gives the rest's error to each lookup that was turned away, and drops the batches that were set
// aside for them.
fn Batcher.answer_turned_away(edit self) -> List<Answer> {
  claim withdraws(old self, self, result) and @turned_away.is_empty() and @set_aside.is_empty()
  claim every answer in result {
    answer.outcome is :resting and (old @ledger).homes.has(answer.lookup)
  }

  claim every id: LookupId {
    @ledger.homes.has(id) == ((old @ledger).homes.has(id) and not (old @turned_away).has(id))
  }

  answers = @withdraw_all(@turned_away.keys(), :resting)
  @turned_away = Set()
  @drop_set_aside()
  answers
}

fn Batcher.drop_set_aside(edit self) {
  proved require @turned_away.is_empty()
  claim @set_aside.is_empty() and identical(@ledger.homes, old @ledger.homes)
  claim keeps_lookups(old @ledger, @ledger) and keeps_calls(old @ledger, @ledger)
  claim keeps_homes(old @ledger, @ledger) and keeps_flights(old @ledger, @ledger)

  batches = replace(edit @set_aside, Set())
  for id in batches {
    invariant keeps_lookups(old @ledger, @ledger) and identical(@ledger.homes, old @ledger.homes)
    invariant @ledger.backends == old @ledger.backends
    invariant every other: BatchId {
      if batches.has(other) and not _rest.has(other) {
        not @ledger.batches.has(other)
      } else {
        identical(@ledger.batches.get(other), (old @ledger).batches.get(other))
      }
    }

    prove identical(@ledger.batches.get(id), (old @ledger).batches.get(id))
    proof is_unwanted(old self, id)
    trim(edit @ledger, edit @directory, id)
  }
}

// Once those that were turned away have had their answers, nobody wants a batch that's set aside.
proof fn is_unwanted(batcher: Batcher, id: BatchId) {
  require batcher.turned_away.is_empty() and batcher.set_aside.has(id)
  claim not batcher.ledger.is_wanted(id)

  if batcher.ledger.is_wanted(id) {
    lookup = batcher.ledger.batches[id].lookups.key_at(0)
    prove batcher.ledger.homes.get(lookup) == id
  }
}
