// The lookups that share one bulk call.

import ./terms { BatchId, KeyLimit, Lane, Lookup, LookupId, LookupKey, Place, Step, WriteCount }

pub type Batch {
  pub readonly lane: Lane,
  // Only a part of a split batch has a limit of its own. The backend's may change, so it isn't kept
  // here.
  pub readonly own_limit: KeyLimit = Int.max_value(),
  pub readonly place: Place,
  // A key stays when its lookups leave, so a batch that was sent knows what the backend was asked.
  pub readonly keys: Set<LookupKey> = Set(),
  pub readonly lookups: Map<LookupId, Lookup> = Map(),
  // A lookup has left since its keys were last looked through. If none has, they're all wanted.
  may_have_unwanted_keys: Bool = false,
  // This is none until the batch is sent.
  pub readonly sent_after: WriteCount? = none,
}
  claim @keys.size <= @own_limit
  claim @place.1 + @own_limit <= Int.max_value()
  claim every _, lookup in @lookups { lookup.lane == @lane and @keys.has(lookup.key) }
  claim @may_have_unwanted_keys or every key in @keys {
    any _, lookup in @lookups { lookup.key == key }
  }
  // No lookup was made after a write that the call was sent before.
  claim if @sent_after is some(writes) {
    every _, lookup in @lookups { lookup.made_after <= writes }
  }

pub fn Batch.new(id: BatchId, take lane: Lane) -> Batch { Batch { lane, place: (id, 0) } }

pub fn Batch.is_full(self, max_keys: KeyLimit) -> Bool { @keys.size >= min(max_keys, @own_limit) }

// A duplicate takes no room. It can share a call in flight, unless there's been a write since.
pub fn Batch.accepts(self, lookup: Lookup, max_keys: KeyLimit) -> Bool {
  if lookup.lane != @lane { return false }
  match @sent_after {
    some(writes) => @keys.has(lookup.key) and lookup.made_after <= writes
    none => @keys.has(lookup.key) or not @is_full(max_keys)
  }
}

pub fn Batch.add(edit self, id: LookupId, take lookup: Lookup) {
  proved require @accepts(lookup, @own_limit) and not @lookups.has(id)

  @keys.add(lookup.key)
  @lookups[id] = lookup
}

pub fn Batch.remove(edit self, id: LookupId) {
  @lookups.swap_remove(id)
  @may_have_unwanted_keys = true
}

pub fn Batch.latest_step(self) -> Step {
  var latest: Step = 0
  for _, lookup in @lookups { latest = max(latest, lookup.step) }
  latest
}

pub spec fn Batch.wants_every_key(self) -> Bool {
  every key in @keys {
    any _, lookup in @lookups { lookup.key == key }
  }
}

// Removes and returns the keys that no lookup wants any more.
pub fn Batch.drop_unwanted_keys(edit self) -> Set<LookupKey> {
  claim @wants_every_key() and @keys.size <= old @keys.size

  if not @may_have_unwanted_keys { return Set() }
  if @lookups.is_empty() { return replace(edit @keys, Set()) }
  var unwanted = copy @keys
  for _, lookup in @lookups { unwanted.swap_remove(lookup.key) }
  @keys.remove_all(unwanted)
  @may_have_unwanted_keys = false
  unwanted
}

pub fn Batch.mark_sent(edit self, writes: WriteCount) {
  proved require every _, lookup in @lookups { lookup.made_after <= writes }

  @sent_after = writes
}

// Divides the keys between two unsent batches, at this position. Each lookup goes with its key. The
// parts are full, so they take duplicates but no new keys, which a bad key would only delay.
pub fn Batch.split(self, middle: Int) -> (Batch, Batch) {
  require 0 < middle < @keys.size
  claim result.0.own_limit == middle and result.1.own_limit == @keys.size - middle
  claim result.0.own_limit < @own_limit and result.1.own_limit < @own_limit
  claim if @wants_every_key() {
    not result.0.lookups.is_empty() and not result.1.lookups.is_empty()
  }

  claim if @wants_every_key() { result.0.wants_every_key() }
  claim if @wants_every_key() { result.1.wants_every_key() }
  claim result.0.lane == @lane and result.1.lane == @lane
  claim every id: LookupId {
    if result.0.lookups.has(id) {
      result.0.lookups.get(id) == @lookups.get(id) and not result.1.lookups.has(id)
    } else {
      result.1.lookups.get(id) == @lookups.get(id)
    }
  }

  keys = @keys.keys()
  prove every key in @keys { keys[..middle].has(key) != keys[middle..].has(key) }
  prove @keys.has(keys[0]) and @keys.has(keys[middle])
  prove every key in keys[..middle] { @keys.has(key) }
  prove every key in keys[middle..] { @keys.has(key) }
  (opened, ahead) = @place
  (@narrowed_to(keys[..middle], @place), @narrowed_to(keys[middle..], (opened, ahead + middle)))
}

// Where to split keys that are too many for one call. The first part fills whole calls, so the
// split costs no extra one. It's about half, so that a huge batch isn't copied once for each call.
pub fn cut_point(keys: Size, max_keys: KeyLimit) -> Int {
  require keys > max_keys
  claim 0 < result < keys and result % max_keys == 0

  keys.ceil_div(max_keys) / 2 * max_keys
}

fn Batch.narrowed_to(self, kept: [LookupKey], place: Place) -> Batch {
  require not kept.is_empty()
  proved require place.1 + kept.size <= Int.max_value() and every key in kept { @keys.has(key) }
  claim if @wants_every_key() { result.wants_every_key() }
  claim every id: LookupId {
    if @lookups.get(id) is some(lookup) and kept.has(lookup.key) {
      result.lookups.get(id) == lookup
    } else {
      not result.lookups.has(id)
    }
  }

  keys = Set.of(kept)
  lookups = @lookups.filter((_, lookup) => keys.has(lookup.key))
  Batch {
    lane: @lane,
    own_limit: kept.size,
    place,
    keys,
    lookups,
    may_have_unwanted_keys: @may_have_unwanted_keys,
  }
}
