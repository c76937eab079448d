// Decides whether a backend can take another call, and keeps the batches that have to wait.

import ../core/reply { Reply }
import ../core/terms { BatchId, Place, Time }
import ./line { Line }

// Zero means that there's no limit.
pub type CallLimit = Int where it >= 0

const failures_before_rest = 3

pub type Health =
  // How many calls have ended as unavailable since one returned rows.
  | well(Size)
  // When the rest is over.
  | resting(Time)
  | on_trial

pub type Gate {
  pub readonly max_calls: CallLimit,
  // Zero means that the backend never rests.
  pub readonly rest: Duration,
  pub readonly health: Health = :well(0),
  // The backend's calls that are in flight.
  pub readonly calls: Set<BatchId> = Set(),
  // Those of them that were sent before a rest.
  pub readonly old_calls: Set<BatchId> = Set(),
  pub readonly line: Line = Line(),
}
  claim @max_calls == 0 or @calls.size <= @max_calls

pub fn Gate.new(max_calls: CallLimit, rest: Duration) -> Gate { Gate { max_calls, rest } }

pub fn Gate.is_empty(self) -> Bool {
  @calls.is_empty() and @old_calls.is_empty() and @line.is_empty()
}

pub fn Gate.is_resting(self) -> Bool { @health is :resting(_) }

pub fn Gate.has_room(self) -> Bool {
  if @max_calls > 0 and @calls.size >= @max_calls { return false }
  match @health {
    :well(_) => true
    :resting(_) => false
    :on_trial => @calls.size <= @old_calls.size
  }
}

// Whether there's room for any number of calls, so that a batch needn't take its turn.
pub fn Gate.is_wide_open(self) -> Bool {
  @max_calls == 0 and @health is :well(_) and @line.is_empty()
}

pub fn Gate.line_up(edit self, id: BatchId, place: Place) {
  proved require not @line.has(id)

  @line.add(id, place)
}

pub fn Gate.leave_line(edit self, id: BatchId) { @line.remove(id) }

// Takes the first batch out of the line, if there's room for it.
pub fn Gate.pop_next(edit self) -> BatchId? {
  if not @has_room() { return none }
  id = try @line.first()
  @line.remove(id)
  id
}

pub fn Gate.note_sent(edit self, id: BatchId) {
  proved require @has_room()

  @calls.add(id)
}

pub fn Gate.note_ended(edit self, id: BatchId) {
  @calls.swap_remove(id)
  @old_calls.swap_remove(id)
}

// Starts the trial if a rest is over, and returns whether it did. Nothing waits for a rest to end,
// so this needs no timer.
pub fn Gate.end_rest_if_due(edit self, now: Time) -> Bool {
  is_due = @health is :resting(until) and now >= until
  if is_due { @health = :on_trial }
  is_due
}

// Judges the backend by a call that's about to end, and returns whether that starts a rest.
pub fn Gate.note_reply(edit self, id: BatchId, reply: Reply, now: Time) -> Bool {
  is_new = not @old_calls.has(id)
  if reply is :rows(_) and (is_new or @health is :well(_)) { @health = :well(0) }
  if reply is not :unavailable or not is_new or @rest == 0s { return false }

  if @health is :well(failures) and failures + 1 < failures_before_rest {
    @health = :well(failures + 1)
    return false
  }

  @health = :resting(now + @rest)
  @old_calls = @calls
  true
}
