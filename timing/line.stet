// The batches that are waiting for room at one backend, with the first at hand.

import sorted { SortedMap }
import ../core/terms { BatchId, Place }

pub type Line {
  pub readonly places: Map<BatchId, Place> = Map(),
  order: SortedMap<(Place, BatchId), ()> = SortedMap(),
}
  claim @order.is_valid()
  claim every id, place in @places { @order.has((place, id)) }
  claim every entry in @order.entries() { @places.get(entry.key.1) == entry.key.0 }

pub fn Line.new() -> Line {
  claim result.places.is_empty()

  Line {}
}

pub fn Line.has(self, id: BatchId) -> Bool { @places.has(id) }

pub fn Line.is_empty(self) -> Bool { @places.is_empty() }

pub fn Line.add(edit self, id: BatchId, place: Place) {
  proved require not @has(id)
  claim @places.get(id) == place
  claim every other: BatchId {
    other == id or @places.get(other) == (old @places).get(other)
  }

  @places[id] = place
  _ = @order.put((place, id), ())
}

pub fn Line.remove(edit self, id: BatchId) {
  claim not @has(id) and if (old self).has(id) { @places.size < old @places.size }
  claim every other: BatchId {
    other == id or @places.get(other) == (old @places).get(other)
  }

  if @places.swap_remove(id) is some(place) { _ = @order.remove((place, id)) }
}

pub fn Line.first(self) -> BatchId? {
  claim if result is some(id) {
    @places.get(id) is some(lowest) and every _, place in @places { lowest <= place }
  } else {
    @is_empty()
  }

  (try @order.first()).key.1
}

test "the batch with the lowest place is first, whenever it joined" {
  var line = Line()
  line.add(2, (2, 0))
  line.add(4, (0, 1))
  line.add(1, (1, 0))
  line.add(3, (0, 0))
  line.remove(1)
  for id in [3, 4, 2] {
    expect line.first() == BatchId(id)
    line.remove(BatchId(id))
  }

  expect line.first() is none and line.is_empty()
}
