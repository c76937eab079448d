// The names and plain values that the whole library shares.

pub type BackendId = distinct Int

// A worker is a thread of control in the host that makes lookups, such as a goroutine.
pub type WorkerId = distinct Int
pub type LookupId = distinct Int

// A batch is sent at most once, so its id also names the call that carries it.
pub type BatchId = distinct Int

// Where a batch stands when several are waiting to be sent, lowest first. It has the batch that was
// opened for the keys, and how many of that batch's keys went to parts ahead of this one.
pub type Place = (BatchId, Int)

// Keys and customers are compared byte for byte. They aren't Text, as a Go string needn't be UTF-8.
pub type LookupKey = List<u8>
pub type Customer = List<u8>

// Who may see a piece of data.
pub type Scope = everyone | customer(Customer)

// Lookups can share a call only if they're in the same lane.
pub data Lane { backend: BackendId, scope: Scope }

// How many writes had been reported for a backend when something happened.
pub type WriteCount = Size

// How many answers had to come, one after another, before a lookup could be made.
pub type Step = Size

// `asker` is the scope of the worker that made it, who may have finished since.
pub data Lookup { asker: Scope, lane: Lane, key: LookupKey, made_after: WriteCount, step: Step = 0 }

pub type KeyLimit = Int where it >= 1

// A reading of the host's monotonic clock, counted from any start that it likes.
pub type Time = Duration
