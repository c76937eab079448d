// Records each unanswered lookup and the batch that it's in. Other modules choose which batch a
// lookup joins and when that's sent, but whatever they choose, the ledger's claims hold.

import ./batch { Batch }
import ./reply { Answer, Reply, answers_to, is_outcome_for }
import ./terms { BackendId, BatchId, KeyLimit, Lane, Lookup, LookupId, LookupKey, WriteCount }

pub data Backend { max_keys: KeyLimit, writes: WriteCount = 0 }

// A bulk call for the host to make.
pub data Call { id: BatchId, lane: Lane, keys: List<LookupKey> }

pub type Ledger {
  pub readonly backends: List<Backend> = [],
  pub readonly batches: Map<BatchId, Batch> = Map(),
  // The batch that each unanswered lookup is in.
  pub readonly homes: Map<LookupId, BatchId> = Map(),
  pub readonly next_lookup: Size = 0,
  next_batch: Size = 0,
}
  claim every id, home in @homes {
    Int(id) < @next_lookup and @batches.get(home) is some(batch) and batch.lookups.has(id)
  }
  claim every home, batch in @batches {
    Int(home) < @next_batch and every id, _ in batch.lookups { @homes.get(id) == home }
  }
  // Each batch goes by its own backend's count of writes.
  claim every _, batch in @batches {
    @backends.get(Int(batch.lane.backend)) is some(backend)
      and every _, lookup in batch.lookups { lookup.made_after <= backend.writes }
  }

pub fn Ledger.new() -> Ledger { Ledger {} }

pub fn Ledger.add_backend(edit self, max_keys: KeyLimit) -> BackendId {
  @backends.push(Backend { max_keys })
  BackendId(@backends.size - 1)
}

pub fn Ledger.has_backend(self, id: BackendId) -> Bool { 0 <= Int(id) < @backends.size }

pub fn Ledger.max_keys(self, backend: BackendId) -> KeyLimit {
  require @has_backend(backend)

  @backends[Int(backend)].max_keys
}

pub fn Ledger.set_max_keys(edit self, backend: BackendId, max_keys: KeyLimit) {
  require @has_backend(backend)

  @backends[Int(backend)].max_keys = max_keys
}

pub fn Ledger.writes(self, backend: BackendId) -> WriteCount {
  require @has_backend(backend)

  @backends[Int(backend)].writes
}

pub fn Ledger.note_write(edit self, backend: BackendId) {
  require @has_backend(backend)

  @backends[Int(backend)].writes += 1
}

pub fn Ledger.batch(self, id: BatchId) -> read Batch {
  require @batches.has(id)

  @batches[id]
}

pub fn Ledger.is_in_flight(self, id: BatchId) -> Bool {
  @batches.get(id) is some(batch) and batch.sent_after is not none
}

pub spec fn Ledger.is_unsent(self, id: BatchId) -> Bool {
  @batches.get(id) is some(batch) and batch.sent_after is none
}

pub spec fn Ledger.backend_of(self, id: BatchId) -> BackendId? { @batches.get(id)?.lane.backend }

pub spec fn Ledger.is_wanted(self, id: BatchId) -> Bool {
  @batches.get(id) is some(batch) and not batch.lookups.is_empty()
}

// How many splits would leave every batch with one key.
pub spec fn Ledger.splits_left(self) -> Int {
  @batches.values().sum(batch => max(batch.keys.size - 1, 0))
}

pub fn Ledger.can_join(self, id: BatchId, lookup: Lookup) -> Bool {
  @batches.get(id) is some(batch) and batch.accepts(lookup, @max_keys(batch.lane.backend))
}

pub fn Ledger.is_full(self, id: BatchId) -> Bool {
  @batches.get(id) is some(batch) and batch.is_full(@max_keys(batch.lane.backend))
}

// Whether one call can take the batch. It may not, once the backend's limit has been lowered.
pub fn Ledger.fits(self, id: BatchId) -> Bool {
  @batches.get(id) is some(batch) and batch.keys.size <= @max_keys(batch.lane.backend)
}

// Starts an empty batch.
pub fn Ledger.open(edit self, lane: Lane) -> BatchId {
  require @has_backend(lane.backend)
  claim keeps_lookups(old self, self)
  claim @batches[result].own_limit == Int.max_value()

  id = take_id(edit @next_batch)
  @batches[id] = Batch(id, lane)
  id
}

fn take_id(edit next: Size) -> BatchId {
  next += 1
  BatchId(next - 1)
}

pub fn Ledger.join(edit self, home: BatchId, take lookup: Lookup) -> LookupId {
  proved require @can_join(home, lookup)
  proved require lookup.made_after == @writes(lookup.lane.backend)
  claim adds_lookup(old self, self, result) and @pending(result) == old lookup
  claim @homes.get(result) == home and keeps_homes(old self, self)
  claim keeps_batches(old self, self) and keeps_history(old self, self)
  claim every other: BatchId { @is_wanted(other) or not (old self).is_wanted(other) }

  id = LookupId(@next_lookup)
  @next_lookup += 1
  @batches[home].add(id, lookup)
  @homes[id] = home
  id
}

// Takes a lookup out of its batch, so that no reply will answer it. Returns whether it was pending.
pub fn Ledger.withdraw(edit self, id: LookupId) -> Bool {
  claim result == ((old self).pending(id) is not none) and @pending(id) is none
  claim every other: LookupId { other == id or @pending(other) == (old self).pending(other) }
  claim keeps_history(old self, self) and keeps_flights(old self, self)
  claim keeps_homes(old self, self) and keeps_batches(old self, self)

  home = @homes.swap_remove(id) else return false
  @batches[home].remove(id)
  true
}

// Removes and returns an unsent batch's unwanted keys. If that leaves none, the batch goes too.
pub fn Ledger.trim(edit self, id: BatchId) -> Set<LookupKey> {
  proved require @is_unsent(id)
  claim if @batches.get(id) is some(trimmed) { trimmed.wants_every_key() }
  claim @batches.has(id) == (old self).is_wanted(id)
  claim if @batches.has(id) and (old self).fits(id) { @fits(id) }
  claim keeps_lookups(old self, self) and keeps_calls(old self, self)
  claim keeps_homes(old self, self) and keeps_flights(old self, self)
  claim changes_only(old self, self, id) and @splits_left() <= (old self).splits_left()

  edit batch = @batches[id]
  unwanted = batch.drop_unwanted_keys()
  if batch.lookups.is_empty() { @batches.swap_remove(id) }
  unwanted
}

pub fn Ledger.send(edit self, id: BatchId) -> Call {
  proved require @is_unsent(id) and @fits(id) and @batches[id].wants_every_key()
  claim keeps_lookups(old self, self) and keeps_calls(old self, self)
  claim @describes(result) and not (old self).is_in_flight(result.id)
  claim keeps_homes(old self, self) and changes_only(old self, self, id) and result.id == id

  edit batch = @batches[id]
  batch.mark_sent(@backends[Int(batch.lane.backend)].writes)
  Call { id, lane: batch.lane, keys: batch.keys.keys() }
}

// Ends a call, and answers all of its lookups.
pub fn Ledger.settle(edit self, id: BatchId, reply: Reply) -> List<Answer> {
  proved require @is_in_flight(id)
  claim answers_once(old self, self, result) and keeps_history(old self, self)
  claim every answer in result { (old self).is_answer_from(id, reply, answer) }
  claim every lookup, home in old @homes { @homes.has(lookup) == (home != id) }
  claim keeps_homes(old self, self) and ends_call(old self, self, id)
  claim changes_only(old self, self, id) and not @batches.has(id)

  batch = @batches.swap_remove(id) else never
  for lookup, _ in batch.lookups { @homes.swap_remove(lookup) }
  answers_to(batch, reply)
}

// Moves a batch's lookups to two new ones. If it's a call, that ends without answering them.
pub fn Ledger.split(edit self, id: BatchId, middle: Int) -> [BatchId; 2] {
  proved require @batches.has(id) and 0 < middle < @batches[id].keys.size
  claim keeps_lookups(old self, self) and keeps_history(old self, self)
  claim sizes_parts(old self, self, id, middle, result)
    and replaces_batch(old self, self, id, result)
  claim moves_lookups(old self, self, id, result)
  claim ends_call(old self, self, id) and @splits_left() < (old self).splits_left()

  batch = @batches.swap_remove(id) else never
  (first, second) = batch.split(middle)
  first_id = take_id(edit @next_batch)
  second_id = take_id(edit @next_batch)

  rehome(edit @homes, first, first_id)
  rehome(edit @homes, second, second_id)
  @batches[first_id] = first
  @batches[second_id] = second
  [first_id, second_id]
}

fn rehome(edit homes: Map<LookupId, BatchId>, batch: Batch, home: BatchId) {
  claim every id: LookupId {
    if batch.lookups.has(id) { homes.get(id) == home } else { homes.get(id) == (old homes).get(id) }
  }

  for id, _ in batch.lookups { homes[id] = home }
}

// The lookup with this id, if it has been made and not yet answered.
pub spec fn Ledger.pending(self, id: LookupId) -> Lookup? {
  batch = try @batches.get(try @homes.get(id))
  batch.lookups.get(id)
}

// No lookup came, went or changed.
pub spec fn keeps_lookups(before: Ledger, after: Ledger) -> Bool {
  after.next_lookup == before.next_lookup
    and every id: LookupId { after.pending(id) == before.pending(id) }
}

// One lookup came, under an id that was never used before.
pub spec fn adds_lookup(before: Ledger, after: Ledger, added: LookupId) -> Bool {
  Int(added) == before.next_lookup
    and after.next_lookup > Int(added)
    and before.pending(added) is none
    and every id: LookupId { id == added or after.pending(id) == before.pending(id) }
}

// Each lookup either stays as it was and has no answer, or is gone and has exactly one.
pub spec fn answers_once(before: Ledger, after: Ledger, answers: [Answer]) -> Bool {
  after.next_lookup == before.next_lookup and every id: LookupId {
    count = answers.count(answer => answer.lookup == id)
    if after.pending(id) == before.pending(id) {
      count == 0
    } else {
      count == 1 and after.pending(id) is none
    }
  }
}

// Nothing has happened to the backends, or to a call that was in flight.
pub spec fn keeps_calls(before: Ledger, after: Ledger) -> Bool {
  after.backends == before.backends and every id, batch in before.batches {
    batch.sent_after is none or identical(after.batches.get(id), some(batch))
  }
}

// Nothing has happened to the backends, or to any other batch.
pub spec fn changes_only(before: Ledger, after: Ledger, id: BatchId) -> Bool {
  after.backends == before.backends and every other: BatchId {
    other == id or identical(after.batches.get(other), before.batches.get(other))
  }
}

// No batch has come, gone, been sent or changed its lane.
pub spec fn keeps_batches(before: Ledger, after: Ledger) -> Bool {
  after.backends == before.backends and keeps_flights(before, after) and every id: BatchId {
    after.is_unsent(id) == before.is_unsent(id)
      and after.batches.get(id)?.lane == before.batches.get(id)?.lane
  }
}

// No call has been sent or has ended.
pub spec fn keeps_flights(before: Ledger, after: Ledger) -> Bool {
  every id: BatchId { after.is_in_flight(id) == before.is_in_flight(id) }
}

// No call has ended, and the list has each one that's been sent, once.
pub spec fn reports_calls(before: Ledger, after: Ledger, calls: [Call]) -> Bool {
  every id: BatchId {
    count = calls.count(call => call.id == id)
    if after.is_in_flight(id) == before.is_in_flight(id) {
      count == 0
    } else {
      count == 1 and after.is_in_flight(id)
    }
  }
}

// This call has ended, and no other has been sent or has ended.
pub spec fn ends_call(before: Ledger, after: Ledger, call: BatchId) -> Bool {
  every id: BatchId {
    after.is_in_flight(id) == (before.is_in_flight(id) and id != call)
  }
}

// Each lookup that's still pending is in the same batch, whose own limit is the same.
pub spec fn keeps_homes(before: Ledger, after: Ledger) -> Bool {
  every id, home in before.homes {
    if after.homes.has(id) { stays(before, after, id, home) }
  }
}

spec fn stays(before: Ledger, after: Ledger, id: LookupId, home: BatchId) -> Bool {
  after.homes.get(id) == home
    and after.batches.get(home)?.own_limit == before.batches.get(home)?.own_limit
}

// Any pending lookup that has moved was unsent, and is in a smaller part of its batch,
// so it's no further from the end of its retries.
pub spec fn only_narrows(before: Ledger, after: Ledger) -> Bool {
  every id, home in before.homes {
    not after.homes.has(id)
      or stays(before, after, id, home)
      or (before.is_unsent(home)
        and after.homes.get(id) is some(new_home)
        and after.batches.get(new_home) is some(part)
        and part.own_limit < before.batches[home].own_limit)
  }
}

pub proof fn narrows_twice(first: Ledger, second: Ledger, third: Ledger) {
  require only_narrows(first, second) and only_narrows(second, third)
  require every id: LookupId { second.homes.has(id) == first.homes.has(id) }
  require keeps_calls(first, second)
  claim only_narrows(first, third)
}

// Each of the call's lookups is now in a batch that can have at most half as many keys, so its
// retries come to an end. The other lookups stay where they were.
pub spec fn halves_call(before: Ledger, after: Ledger, call: BatchId) -> Bool {
  every id, home in before.homes {
    if home == call {
      after.homes.get(id) is some(new_home)
        and after.batches.get(new_home) is some(half)
        and before.batches.get(call) is some(whole)
        and half.own_limit <= whole.keys.size.ceil_div(2)
    } else {
      stays(before, after, id, home)
    }
  }
}

// The two parts share a batch's keys at this position, and are as wanted as it was.
pub spec fn sizes_parts(
  before: Ledger,
  after: Ledger,
  id: BatchId,
  middle: Int,
  parts: [BatchId; 2],
) -> Bool {
  before.batches.get(id) is some(whole)
    and after.batches.get(parts[0]) is some(first)
    and after.batches.get(parts[1]) is some(second)
    and first.own_limit == middle
    and second.own_limit == whole.keys.size - middle
    and if whole.wants_every_key() {
      after.is_wanted(parts[0])
        and after.is_wanted(parts[1])
        and first.wants_every_key()
        and second.wants_every_key()
    }
}

// Two new unsent batches have come in place of this one, and the others are as they were.
pub spec fn replaces_batch(
  before: Ledger,
  after: Ledger,
  id: BatchId,
  parts: [BatchId; 2],
) -> Bool {
  parts[0] != parts[1] and after.backends == before.backends and every other: BatchId {
    if other == parts[0] or other == parts[1] {
      after.is_unsent(other)
        and not before.batches.has(other)
        and after.backend_of(other) == before.backend_of(id)
    } else if other == id {
      not after.batches.has(other)
    } else {
      identical(after.batches.get(other), before.batches.get(other))
    }
  }
}

// Each of a batch's lookups is now in one of its parts, and the others stay where they were.
pub spec fn moves_lookups(before: Ledger, after: Ledger, id: BatchId, parts: [BatchId; 2]) -> Bool {
  (every lookup: LookupId { after.homes.has(lookup) == before.homes.has(lookup) })
    and every lookup, home in before.homes {
      if home == id {
        after.homes.get(lookup) == parts[0] or after.homes.get(lookup) == parts[1]
      } else {
        stays(before, after, lookup, home)
      }
    }
}

// No limit has changed and no write is forgotten. A call that's still in flight is as it was sent.
pub spec fn keeps_history(before: Ledger, after: Ledger) -> Bool {
  (every at, backend in before.backends {
    after.backends.get(at) is some(later)
      and later.max_keys == backend.max_keys
      and later.writes >= backend.writes
  })
    and every id, batch in before.batches {
      if batch.sent_after is not none and after.batches.get(id) is some(later) {
        later.sent_after == batch.sent_after
          and later.lane == batch.lane
          and identical(later.keys, batch.keys)
      }
    }
}

// The answer is for a lookup in this call, and is what the reply says of that lookup's key.
pub spec fn Ledger.is_answer_from(self, call: BatchId, reply: Reply, answer: Answer) -> Bool {
  @homes.get(answer.lookup) == call
    and @pending(answer.lookup) is some(lookup)
    and is_outcome_for(lookup.key, answer.outcome, reply)
}

// The call has just been sent and fits its backend. Its lookups are all in its lane, and it has
// exactly their keys.
pub spec fn Ledger.describes(self, call: Call) -> Bool {
  @batches.get(call.id) is some(batch)
    and @backends.get(Int(call.lane.backend)) is some(backend)
    and batch.sent_after == backend.writes
    and call.keys.size <= backend.max_keys
    and call.keys == batch.keys.keys()
    and batch.wants_every_key()
    and every _, lookup in batch.lookups { lookup.lane == call.lane and call.keys.has(lookup.key) }
}
