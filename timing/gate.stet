// Decides whether a backend can take another call, and keeps the batches that have to wait.

import ../core/ledger { Ledger, ends_call }
import ../core/reply { Reply }
import ../core/terms { BackendId, BatchId, Place, Time }
import ./line { Line, judges_no_more, keeps_places }

// Zero means that there's no limit.
pub type CallLimit = Int where it >= 0

const failures_before_rest = 3

pub type Health =
  // How many calls have ended as unavailable since one returned rows.
  | well(Size)
  // When the rest is over.
  | resting(Time)
  | on_trial

pub type Gate {
  pub readonly max_calls: CallLimit,
  // Zero means that the backend never rests.
  pub readonly rest: Duration,
  pub readonly health: Health = :well(0),
  // The backend's calls that are in flight.
  pub readonly calls: Set<BatchId> = Set(),
  // Those of them that were sent before a rest.
  pub readonly old_calls: Set<BatchId> = Set(),
  pub readonly line: Line = Line(),
}
  claim @max_calls == 0 or @calls.size <= @max_calls
  claim @rest != 0s or @health is :well(_)
  claim every id in @old_calls { @calls.has(id) }
  // A backend has no new call in flight during a rest, and at most one on trial.
  claim if @health is :resting(_) {
    @calls.size == @old_calls.size and every id in @calls { @old_calls.has(id) }
  }
  claim if @health is :on_trial { @calls.size <= @old_calls.size + 1 }

pub fn Gate.new(max_calls: CallLimit, rest: Duration) -> Gate { Gate { max_calls, rest } }

pub fn Gate.is_empty(self) -> Bool {
  @calls.is_empty() and @old_calls.is_empty() and @line.is_empty()
}

pub fn Gate.is_resting(self) -> Bool { @health is :resting(_) }

pub fn Gate.has_room(self) -> Bool {
  if @max_calls > 0 and @calls.size >= @max_calls { return false }
  match @health {
    :well(_) => true
    :resting(_) => false
    :on_trial => @calls.size <= @old_calls.size
  }
}

pub fn Gate.can_move(self) -> Bool { @has_room() and not @line.is_empty() }

// Whether there's room for any number of calls, so that a batch needn't take its turn.
pub fn Gate.is_wide_open(self) -> Bool {
  @max_calls == 0 and @health is :well(_) and @line.is_empty()
}

pub fn Gate.line_up(edit self, id: BatchId, place: Place) {
  proved require not @line.has(id)
  claim identical(self, Gate { ..old self, line: @line }) and judges_no_more(old @line, @line)
  claim every other: BatchId { @line.has(other) == (other == id or (old @line).has(other)) }

  @line.add(id, place)
}

pub fn Gate.leave_line(edit self, id: BatchId) { @line.remove(id) }

// Puts the two parts of a batch in line instead of it.
pub fn Gate.replace_in_line(edit self, id: BatchId, parts: [BatchId; 2], places: [Place; 2]) {
  proved require parts[0] != parts[1] and not @line.has(parts[0]) and not @line.has(parts[1])
  claim identical(self, Gate { ..old self, line: @line })
  claim judges_no_more(old @line, @line)
  claim every other: BatchId {
    @line.has(other)
      == (other == parts[0] or other == parts[1] or (other != id and (old @line).has(other)))
  }

  @line.remove(id)
  @line.add(parts[0], places[0])
  @line.add(parts[1], places[1])
}

pub fn Gate.pass_over(edit self, id: BatchId, last_deadline: Time) {
  proved require @line.has(id)

  @line.pass_over(id, last_deadline)
}

pub fn Gate.note_joined(edit self, id: BatchId, deadline: Time?) { @line.note_joined(id, deadline) }

pub fn Gate.note_sent(edit self, id: BatchId) {
  proved require @has_room()

  @calls.add(id)
}

pub fn Gate.note_ended(edit self, id: BatchId) {
  @calls.swap_remove(id)
  @old_calls.swap_remove(id)
}

// Starts the trial if a rest is over, and returns whether it did. Nothing waits for a rest to end,
// so this needs no timer.
pub fn Gate.end_rest_if_due(edit self, now: Time) -> Bool {
  is_due = @health is :resting(until) and now >= until
  if is_due { @health = :on_trial }
  is_due
}

// Updates the backend's health by a call that's about to end, and returns whether that starts a
// rest.
pub fn Gate.note_reply(edit self, id: BatchId, reply: Reply, now: Time) -> Bool {
  proved require @calls.has(id)
  claim identical(self, Gate { ..old self, health: @health, old_calls: @old_calls })
  claim result == (@is_resting() and not (old self).is_resting())
  claim if result { reply is :unavailable and @health == :resting(now + @rest) }
  claim if (old self).is_resting() { @health == old @health }

  is_new = not @old_calls.has(id)
  if reply is :rows(_) and (is_new or @health is :well(_)) { @health = :well(0) }
  if reply is not :unavailable or not is_new or @rest == 0s { return false }

  if @health is :well(failures) and failures + 1 < failures_before_rest {
    @health = :well(failures + 1)
    return false
  }

  @health = :resting(now + @rest)
  @old_calls = @calls
  true
}

// There's a gate for each backend, which knows of exactly its calls. Its line has only that
// backend's unsent batches, and somebody wants each of them.
pub spec fn gates_cover(gates: [Gate], ledger: Ledger) -> Bool {
  gates.size == ledger.backends.size and every at, gate in gates {
    (every id: BatchId {
      gate.calls.has(id) == (ledger.is_in_flight(id) and ledger.backend_of(id) == BackendId(at))
    })
      and every id, _ in gate.line.entries {
        ledger.is_unsent(id) and ledger.backend_of(id) == BackendId(at) and ledger.is_wanted(id)
      }
  }
}

pub spec fn is_in_line(gates: [Gate], ledger: Ledger, id: BatchId) -> Bool {
  ledger.backend_of(id) is some(backend)
    and gates.get(Int(backend)) is some(gate)
    and gate.line.has(id)
}

pub spec fn keeps_limits(before: [Gate], after: [Gate]) -> Bool {
  every at, gate in before {
    after.get(at) is some(later) and later.max_calls == gate.max_calls and later.rest == gate.rest
  }
}

pub spec fn keeps_health(before: [Gate], after: [Gate]) -> Bool {
  keeps_limits(before, after) and every at, gate in before { after[at].health == gate.health }
}

// Nothing has happened, except that batches may have left a line.
pub spec fn only_shortens_lines(before: [Gate], after: [Gate]) -> Bool {
  after.size == before.size and every at, gate in before {
    later = after[at]
    identical(later, Gate { ..gate, line: later.line })
      and judges_no_more(gate.line, later.line)
      and every id, _ in later.line.entries { gate.line.has(id) }
  }
}

// Nothing has happened, except that batches may have been passed over.
pub spec fn keeps_lines(before: [Gate], after: [Gate]) -> Bool {
  after.size == before.size and every at, gate in before {
    later = after[at]
    identical(later, Gate { ..gate, line: later.line }) and keeps_places(gate.line, later.line)
  }
}

// No other backend's health has changed, and this one's rest hasn't ended early or been lengthened.
// Any new rest is a whole one.
pub spec fn honors_rests(before: [Gate], after: [Gate], backend: BackendId, now: Time) -> Bool {
  keeps_limits(before, after) and every at, gate in before {
    if at != Int(backend) or (gate.health is :resting(until) and now < until) {
      after[at].health == gate.health
    } else if after[at].is_resting() {
      after[at].health == gate.health or after[at].health == :resting(now + gate.rest)
    }
  }
}

pub spec fn starts_no_rest(before: [Gate], after: [Gate]) -> Bool {
  keeps_limits(before, after) and every at, gate in before {
    if after[at].is_resting() { after[at].health == gate.health }
  }
}

// Only this call has left its gate, and nothing else has happened to any.
pub spec fn frees_room(before: [Gate], after: [Gate], backend: BackendId, call: BatchId) -> Bool {
  after.size == before.size and keeps_health(before, after) and every at, gate in before {
    if at == Int(backend) {
      identical(after[at].line, gate.line) and every id: BatchId {
        after[at].calls.has(id) == (gate.calls.has(id) and id != call)
      }
    } else {
      identical(after[at], gate)
    }
  }
}

pub proof fn covers_ended_call(
  gates: [Gate],
  ledger: Ledger,
  later_gates: [Gate],
  later: Ledger,
  call: BatchId,
) {
  require gates_cover(gates, ledger) and ledger.is_in_flight(call)
  require ledger.backend_of(call) is some(backend) and frees_room(gates, later_gates, backend, call)
  require later.backends == ledger.backends and ends_call(ledger, later, call)
  require every id, batch in ledger.batches {
    id == call or identical(later.batches.get(id), some(batch))
  }

  claim gates_cover(later_gates, later)
}

pub proof fn covers_same_lines(gates: [Gate], later_gates: [Gate], ledger: Ledger) {
  require gates_cover(gates, ledger) and keeps_lines(gates, later_gates)
  claim gates_cover(later_gates, ledger)
  claim every id: BatchId {
    is_in_line(later_gates, ledger, id) == is_in_line(gates, ledger, id)
  }
}
