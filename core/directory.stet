// Finds the batches that a new lookup might join. It only suggests them, and the ledger decides.

import ./terms { BatchId, Lane, LookupKey }

pub type Directory {
  // The batches that have each key, oldest first. There are several only if a call was split after
  // a later batch had taken the key.
  holders: Map<Lane, Map<LookupKey, List<BatchId>>> = Map(),
  // The unsent batch that each lane's new keys go to.
  gatherers: Map<Lane, BatchId> = Map(),
}

pub fn Directory.new() -> Directory { Directory {} }

pub fn Directory.is_empty(self) -> Bool { @holders.is_empty() and @gatherers.is_empty() }

// Finds the latest batch to take the key, among those that pass the test.
pub fn Directory.find_holder(self, lane: Lane, key: [u8], passes: fn(BatchId) -> Bool) -> BatchId? {
  holders = try @holders.get(lane)?.get(key)
  holders[try holders.find_last_where(passes)]
}

// Lists the batch in place of any others. A lookup has just been unable to share them, and keeping
// them would have each later one try every call that's stuck.
pub fn Directory.replace_holders(edit self, lane: Lane, key: [u8], batch: BatchId) {
  @holders.get_or_insert(lane, Map())[key] = [batch]
}

pub fn Directory.add_holder(edit self, lane: Lane, key: [u8], batch: BatchId) {
  @holders.get_or_insert(lane, Map()).get_or_insert(key, []).push(batch)
}

// Forgets that the batch holds these keys. Any other batch that holds one stays listed.
pub fn Directory.release(edit self, lane: Lane, keys: Set<LookupKey>, batch: BatchId) {
  edit by_key = @holders.get(lane) else return
  for key in keys {
    edit holders = by_key.get(key) else continue
    holders.retain(holder => holder != batch)
    if holders.is_empty() { by_key.swap_remove(key) }
  }

  if by_key.is_empty() { @holders.swap_remove(lane) }
}

pub fn Directory.gatherer(self, lane: Lane) -> BatchId? { @gatherers.get(lane) }

pub fn Directory.start_gathering(edit self, lane: Lane, batch: BatchId) { @gatherers[lane] = batch }

pub fn Directory.stop_gathering(edit self, lane: Lane, batch: BatchId) {
  if @gatherers.get(lane) == batch { @gatherers.swap_remove(lane) }
}
