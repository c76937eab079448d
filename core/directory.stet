// Finds the batches that a new lookup might join. It only suggests them, and the ledger decides.

import ./terms { BatchId, Lane, LookupKey }

pub type Directory {
  // The latest batch to take each key.
  holders: Map<Lane, Map<LookupKey, BatchId>> = Map(),
  // The unsent batch that each lane's new keys go to.
  gatherers: Map<Lane, BatchId> = Map(),
}

pub fn Directory.new() -> Directory { Directory {} }

pub fn Directory.is_empty(self) -> Bool { @holders.is_empty() and @gatherers.is_empty() }

pub fn Directory.holder(self, lane: Lane, key: [u8]) -> BatchId? {
  (try @holders.get(lane)).get(key)
}

pub fn Directory.set_holder(edit self, lane: Lane, key: [u8], batch: BatchId) {
  @holders.get_or_insert(lane, Map())[key] = batch
}

// Forgets that the batch holds these keys. One that a later batch has taken stays listed under
// that.
pub fn Directory.release(edit self, lane: Lane, keys: Set<LookupKey>, batch: BatchId) {
  edit holders = @holders.get(lane) else return
  for key in keys {
    if holders.get(key) == batch { holders.swap_remove(key) }
  }

  if holders.is_empty() { @holders.swap_remove(lane) }
}

pub fn Directory.gatherer(self, lane: Lane) -> BatchId? { @gatherers.get(lane) }

pub fn Directory.start_gathering(edit self, lane: Lane, batch: BatchId) { @gatherers[lane] = batch }

pub fn Directory.stop_gathering(edit self, lane: Lane, batch: BatchId) {
  if @gatherers.get(lane) == batch { @gatherers.swap_remove(lane) }
}
