// Decides whether a backend can take another call, and keeps the batches that have to wait.

import ../core/terms { BatchId, Place }
import ./line { Line }

// Zero means that there's no limit.
pub type CallLimit = Int where it >= 0

pub type Gate {
  pub readonly max_calls: CallLimit,
  // The backend's calls that are in flight.
  pub readonly calls: Set<BatchId> = Set(),
  pub readonly line: Line = Line(),
}
  claim @max_calls == 0 or @calls.size <= @max_calls

pub fn Gate.new(max_calls: CallLimit) -> Gate { Gate { max_calls } }

pub fn Gate.is_empty(self) -> Bool { @calls.is_empty() and @line.is_empty() }

pub fn Gate.has_room(self) -> Bool { @max_calls == 0 or @calls.size < @max_calls }

// Whether there's room for any number of calls, so that a batch needn't take its turn.
pub fn Gate.is_wide_open(self) -> Bool { @max_calls == 0 }

pub fn Gate.line_up(edit self, id: BatchId, place: Place) {
  proved require not @line.has(id)

  @line.add(id, place)
}

pub fn Gate.leave_line(edit self, id: BatchId) { @line.remove(id) }

// Takes the first batch out of the line, if there's room for it.
pub fn Gate.pop_next(edit self) -> BatchId? {
  if not @has_room() { return none }
  id = try @line.first()
  @line.remove(id)
  id
}

pub fn Gate.note_sent(edit self, id: BatchId) {
  proved require @has_room()

  @calls.add(id)
}

pub fn Gate.note_ended(edit self, id: BatchId) { @calls.swap_remove(id) }
