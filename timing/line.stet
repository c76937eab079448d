// The batches that are waiting for room at one backend, with the first at hand.

import sorted { SortedMap }
import ../core/terms { BatchId, Place, Time }

pub type Line {
  pub readonly places: Map<BatchId, Place> = Map(),
  // Those that haven't been passed over. They all go before any that has.
  pub readonly contenders: Set<BatchId> = Set(),
  // For each batch that has been found too late, a time that none of its deadlines is after, unless
  // a lookup with none has joined. It saves going through a hot key's lookups each time that one
  // joins.
  pub readonly last_deadlines: Map<BatchId, Time> = Map(),
  // Each key starts with whether its batch has been passed over.
  order: SortedMap<(Bool, Place, BatchId), ()> = SortedMap(),
}
  claim @order.is_valid()
  claim every id: BatchId {
    @places.has(id) == (@contenders.has(id) or @last_deadlines.has(id))
  }
  claim every id, place in @places { @order.has((not @contenders.has(id), place, id)) }
  claim every entry in @order.entries() {
    @places.get(entry.key.2) == entry.key.1 and @contenders.has(entry.key.2) != entry.key.0
  }

// No batch has newly been found too late.
pub spec fn judges_no_more(before: Line, after: Line) -> Bool {
  every id, _ in after.last_deadlines { before.last_deadlines.has(id) }
}

pub fn Line.new() -> Line {
  claim result.places.is_empty() and result.last_deadlines.is_empty()

  Line {}
}

pub fn Line.has(self, id: BatchId) -> Bool { @places.has(id) }

pub fn Line.is_passed_over(self, id: BatchId) -> Bool { @has(id) and not @contenders.has(id) }

pub fn Line.is_empty(self) -> Bool { @places.is_empty() }

pub fn Line.add(edit self, id: BatchId, place: Place) {
  proved require not @has(id)
  claim @places.get(id) == place and judges_no_more(old self, self)
  claim every other: BatchId {
    other == id or @places.get(other) == (old @places).get(other)
  }

  @places[id] = place
  @contenders.add(id)
  _ = @order.put((false, place, id), ())
}

pub fn Line.remove(edit self, id: BatchId) {
  claim not @has(id) and if (old self).has(id) { @places.size < old @places.size }
  claim judges_no_more(old self, self)
  claim every other: BatchId {
    other == id or @places.get(other) == (old @places).get(other)
  }

  place = @places.swap_remove(id) else return
  @last_deadlines.swap_remove(id)
  was_contender = @contenders.swap_remove(id)
  _ = @order.remove((not was_contender, place, id))
}

// Has a batch wait behind all contenders. It keeps its place.
pub fn Line.pass_over(edit self, id: BatchId, last_deadline: Time) {
  proved require @has(id)
  claim identical(@places, old @places)
  claim every other: BatchId {
    @is_passed_over(other) == (other == id or (old self).is_passed_over(other))
      and @last_deadlines.has(other) == (other == id or (old @last_deadlines).has(other))
  }

  claim (old self).is_passed_over(id) or @contenders.size < old @contenders.size

  @last_deadlines[id] = last_deadline
  if not @contenders.swap_remove(id) { return }
  _ = @order.remove((false, @places[id], id))
  _ = @order.put((true, @places[id], id), ())
}

// Says that a lookup is joining a batch, which makes that a contender again if it was passed over.
pub fn Line.note_joined(edit self, id: BatchId, deadline: Time?) {
  claim identical(@places, old @places) and judges_no_more(old self, self)
  claim if deadline is none { not @last_deadlines.has(id) }

  last = @last_deadlines.get(id) else return
  match deadline {
    some(due) => @last_deadlines[id] = max(last, due)
    none => @last_deadlines.swap_remove(id)
  }

  if not @contenders.add(id) { return }
  _ = @order.remove((true, @places[id], id))
  _ = @order.put((false, @places[id], id), ())
}

pub fn Line.first(self) -> BatchId? {
  claim if result is some(id) {
    @places.get(id) is some(lowest) and every other, place in @places {
      (@is_passed_over(id), lowest) <= (@is_passed_over(other), place)
    }
  } else {
    @is_empty()
  }

  (try @order.first()).key.2
}

test "the batch with the lowest place is first, whenever it joined" {
  var line = Line()
  line.add(2, (2, 0))
  line.add(4, (0, 1))
  line.add(1, (1, 0))
  line.add(3, (0, 0))
  line.remove(1)
  for id in [3, 4, 2] {
    expect line.first() == BatchId(id)
    line.remove(BatchId(id))
  }

  expect line.first() is none and line.is_empty()
}

test "batches that were passed over come after the rest, and keep their places" {
  var line = Line()
  for id in 0..4 { line.add(BatchId(id), (BatchId(id), 0)) }
  for id in [2, 1, 0] { line.pass_over(BatchId(id), 1ms) }
  line.note_joined(1, each(some(2ms), none))
  for id in [1, 3, 0, 2] {
    expect line.first() == BatchId(id)
    line.remove(BatchId(id))
  }

  expect line.first() is none and line.contenders.is_empty() and line.last_deadlines.is_empty()
}
