// The batches that are waiting for room at one backend, with the first at hand.

import sorted { SortedMap }
import ../core/terms { BatchId, Place }

pub type Line {
  pub readonly places: Map<BatchId, Place> = Map(),
  // Those that haven't been passed over. They all go before any that has.
  pub readonly contenders: Set<BatchId> = Set(),
  // Each key starts with whether its batch has been passed over.
  order: SortedMap<(Bool, Place, BatchId), ()> = SortedMap(),
}
  claim @order.is_valid()
  claim every id in @contenders { @places.has(id) }
  claim every id, place in @places { @order.has((not @contenders.has(id), place, id)) }
  claim every entry in @order.entries() {
    @places.get(entry.key.2) == entry.key.1 and @contenders.has(entry.key.2) != entry.key.0
  }

pub fn Line.new() -> Line {
  claim result.places.is_empty()

  Line {}
}

pub fn Line.has(self, id: BatchId) -> Bool { @places.has(id) }

pub fn Line.is_passed_over(self, id: BatchId) -> Bool { @has(id) and not @contenders.has(id) }

pub fn Line.is_empty(self) -> Bool { @places.is_empty() }

pub fn Line.add(edit self, id: BatchId, place: Place) {
  proved require not @has(id)
  claim @places.get(id) == place
  claim every other: BatchId { @is_passed_over(other) == (old self).is_passed_over(other) }
  claim every other: BatchId {
    other == id or @places.get(other) == (old @places).get(other)
  }

  @places[id] = place
  @contenders.add(id)
  _ = @order.put((false, place, id), ())
}

pub fn Line.remove(edit self, id: BatchId) {
  claim not @has(id) and if (old self).has(id) { @places.size < old @places.size }
  claim every other: BatchId {
    if @is_passed_over(other) { (old self).is_passed_over(other) }
  }

  claim every other: BatchId {
    other == id or @places.get(other) == (old @places).get(other)
  }

  place = @places.swap_remove(id) else return
  was_contender = @contenders.swap_remove(id)
  _ = @order.remove((not was_contender, place, id))
}

// The batch keeps its place either way.
pub fn Line.set_passed_over(edit self, id: BatchId, is_passed_over: Bool) {
  proved require @has(id)
  claim identical(@places, old @places)
  claim every other: BatchId {
    @is_passed_over(other)
      == if other == id { is_passed_over } else { (old self).is_passed_over(other) }
  }

  claim if is_passed_over and not (old self).is_passed_over(id) {
    @contenders.size < old @contenders.size
  }

  place = @places[id]
  _ = @order.remove((not @contenders.has(id), place, id))
  _ = @order.put((is_passed_over, place, id), ())
  if is_passed_over { @contenders.swap_remove(id) } else { @contenders.add(id) }
}

pub fn Line.first(self) -> BatchId? {
  claim if result is some(id) {
    @places.get(id) is some(lowest) and every other, place in @places {
      (@is_passed_over(id), lowest) <= (@is_passed_over(other), place)
    }
  } else {
    @is_empty()
  }

  (try @order.first()).key.2
}

test "the batch with the lowest place is first, whenever it joined" {
  var line = Line()
  line.add(2, (2, 0))
  line.add(4, (0, 1))
  line.add(1, (1, 0))
  line.add(3, (0, 0))
  line.remove(1)
  for id in [3, 4, 2] {
    expect line.first() == BatchId(id)
    line.remove(BatchId(id))
  }

  expect line.first() is none and line.is_empty()
}

test "batches that were passed over come after the rest, and keep their places" {
  var line = Line()
  for id in 0..4 { line.add(BatchId(id), (BatchId(id), 0)) }
  for id in [2, 1, 0] { line.set_passed_over(BatchId(id), true) }
  line.set_passed_over(1, false)
  for id in [1, 3, 0, 2] {
    expect line.first() == BatchId(id)
    line.remove(BatchId(id))
  }

  expect line.first() is none and line.contenders.is_empty()
}
