// The lookups that share one bulk call.

import ./terms { KeyLimit, Lane, Lookup, LookupId, LookupKey }

pub type Batch {
  pub readonly lane: Lane,
  pub readonly max_keys: KeyLimit,
  // A key stays when its lookups leave, so a batch that was sent knows what the backend was asked.
  pub readonly keys: Set<LookupKey> = Set(),
  pub readonly lookups: Map<LookupId, Lookup> = Map(),
  pub readonly is_sent: Bool = false,
}
  claim @keys.size <= @max_keys
  claim every _, lookup in @lookups { lookup.lane == @lane and @keys.has(lookup.key) }

pub fn Batch.new(take lane: Lane, max_keys: KeyLimit) -> Batch { Batch { lane, max_keys } }

pub fn Batch.is_full(self) -> Bool { @keys.size >= @max_keys }

// A duplicate takes no room, and can share a call that's already on its way.
pub fn Batch.accepts(self, lookup: Lookup) -> Bool {
  if lookup.lane != @lane { return false }
  @keys.has(lookup.key) or not (@is_sent or @is_full())
}

pub fn Batch.add(edit self, id: LookupId, take lookup: Lookup) {
  proved require @accepts(lookup)

  @keys.add(lookup.key)
  @lookups[id] = lookup
}

pub fn Batch.remove(edit self, id: LookupId) -> Lookup? { @lookups.swap_remove(id) }

pub fn Batch.mark_sent(edit self) { @is_sent = true }
