// The batches that are waiting for room at one backend, with the first at hand.

import sorted { SortedMap }
import ../core/terms { BatchId, Place, Time }

// What's known of whether a batch is too late for all of its lookups. A Time here is one that none
// of its deadlines is after, which saves going through a hot key's lookups each time that one
// joins.
type Lateness =
  // It hasn't been found too late, or a lookup with no deadline has joined it since.
  | unknown
  // It has been found too late, and so waits behind every batch that isn't passed over.
  | passed_over(Time)
  // It was passed over, but lookups with deadlines have joined it since. It has its turn back, and
  // will be judged again when that comes.
  | in_doubt(Time)

pub type Entry { place: Place, lateness: Lateness = :unknown }

fn Entry.is_passed_over(self) -> Bool { @lateness is :passed_over(_) }

// The batch with the lowest rank leaves first.
type Rank = (Bool, Place, BatchId)

fn Entry.rank(self, id: BatchId) -> Rank { (@is_passed_over(), @place, id) }

pub type Line {
  pub readonly entries: Map<BatchId, Entry> = Map(),
  // This is only an index of the entries.
  order: SortedMap<Rank, ()> = SortedMap(),
}
  claim @order.is_valid()
  claim every id, entry in @entries { @order.has(entry.rank(id)) }
  claim every ranked in @order.entries() {
    @entries.get(ranked.key.2) is some(entry) and entry.rank(ranked.key.2) == ranked.key
  }

pub fn Line.new() -> Line {
  claim result.is_empty()

  Line {}
}

pub fn Line.is_empty(self) -> Bool { @entries.is_empty() }

pub fn Line.has(self, id: BatchId) -> Bool { @entries.has(id) }

pub fn Line.batches(self) -> List<BatchId> {
  claim every id: BatchId { result.has(id) == @has(id) }

  @entries.keys()
}

pub fn Line.is_passed_over(self, id: BatchId) -> Bool {
  @entries.get(id) is some(entry) and entry.is_passed_over()
}

// A time that none of the batch's deadlines is after, if the line knows of one.
pub fn Line.last_deadline(self, id: BatchId) -> Time? {
  match (try @entries.get(id)).lateness {
    :unknown => none
    :passed_over(time) | :in_doubt(time) => time
  }
}

pub fn Line.first(self) -> BatchId? {
  claim if result is some(id) {
    @place_of(id) is some(lowest) and every other: BatchId {
      if @place_of(other) is some(place) {
        (@is_passed_over(id), lowest) <= (@is_passed_over(other), place)
      }
    }
  } else {
    @is_empty()
  }

  (try @order.first()).key.2
}

pub fn Line.add(edit self, id: BatchId, place: Place) {
  proved require not @has(id)
  claim @place_of(id) == place and @last_deadline(id) is none
  claim keeps_other_batches(old self, self, id)

  entry = Entry { place }
  @entries[id] = entry
  _ = @order.put(entry.rank(id), ())
}

pub fn Line.remove(edit self, id: BatchId) {
  claim not @has(id) and keeps_other_batches(old self, self, id)
  claim if (old self).has(id) { @entries.size < old @entries.size }

  entry = @entries.swap_remove(id) else return
  _ = @order.remove(entry.rank(id))
}

// Has a batch wait behind all that aren't passed over. It keeps its place.
pub fn Line.pass_over(edit self, id: BatchId, last_deadline: Time) {
  proved require @has(id)
  claim @is_passed_over(id) and @place_of(id) == (old self).place_of(id)
  claim keeps_other_batches(old self, self, id)
  claim (old self).is_passed_over(id) or @count_contenders() < (old self).count_contenders()

  @set_lateness(id, :passed_over(last_deadline))
}

// Says that a lookup is joining a batch, which gives that its turn back if it was passed over.
pub fn Line.note_joined(edit self, id: BatchId, deadline: Time?) {
  claim keeps_places(old self, self) and judges_no_more(old self, self)
  claim if deadline is none { @last_deadline(id) is none }

  last = @last_deadline(id) else return
  @set_lateness(id, if deadline is some(due) { :in_doubt(max(last, due)) } else { :unknown })
}

fn Line.set_lateness(edit self, id: BatchId, lateness: Lateness) {
  proved require @has(id)
  claim @entries.get(id) == Entry { place: (old @entries)[id].place, lateness }
  claim keeps_other_batches(old self, self, id)
  claim if lateness is :passed_over(_) and not (old self).is_passed_over(id) {
    @count_contenders() < (old self).count_contenders()
  }

  was = @entries[id]
  entry = Entry { ..was, lateness }
  @entries[id] = entry
  if entry.rank(id) == was.rank(id) { return }
  _ = @order.remove(was.rank(id))
  _ = @order.put(entry.rank(id), ())
}

pub spec fn Line.place_of(self, id: BatchId) -> Place? { @entries.get(id)?.place }

// How many batches aren't passed over.
pub spec fn Line.count_contenders(self) -> Int {
  @entries.values().count(entry => entry.lateness is not :passed_over(_))
}

spec fn keeps_other_batches(before: Line, after: Line, id: BatchId) -> Bool {
  every other: BatchId {
    other == id or after.entries.get(other) == before.entries.get(other)
  }
}

// The same batches are in line, in the same places.
pub spec fn keeps_places(before: Line, after: Line) -> Bool {
  after.is_empty() == before.is_empty() and every id: BatchId {
    after.has(id) == before.has(id) and after.place_of(id) == before.place_of(id)
  }
}

// No batch has newly been found too late.
pub spec fn judges_no_more(before: Line, after: Line) -> Bool {
  every id: BatchId {
    after.last_deadline(id) is none or before.last_deadline(id) is not none
  }
}

test "the batch with the lowest place is first, whenever it joined" {
  var line = Line()
  line.add(2, (2, 0))
  line.add(4, (0, 1))
  line.add(1, (1, 0))
  line.add(3, (0, 0))
  line.remove(1)
  for id in [3, 4, 2] {
    expect line.first() == BatchId(id)
    line.remove(BatchId(id))
  }

  expect line.first() is none and line.is_empty()
}

test "batches that were passed over come after the rest, and keep their places" {
  var line = Line()
  for id in 0..4 { line.add(BatchId(id), (BatchId(id), 0)) }
  for id in [2, 1, 0] { line.pass_over(BatchId(id), 1ms) }
  line.note_joined(1, each(some(2ms), none))
  for id in [1, 3, 0, 2] {
    expect line.first() == BatchId(id)
    line.remove(BatchId(id))
  }

  expect line.first() is none and line.entries.is_empty()
}
