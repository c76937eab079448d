// A time for each of some ids, with the earliest at hand.

import sorted { SortedMap }
import ../core/terms { Time }

pub type Agenda<Id: Key + Ordered + Plain> {
  pub readonly times: Map<Id, Time>,
  order: SortedMap<(Time, Id), ()>,
}
  claim @order.is_valid()
  claim every id, time in @times { @order.has((time, id)) }
  claim every entry in @order.entries() { @times.get(entry.key.1) == entry.key.0 }

pub spec fn Agenda.count_due(self, now: Time) -> Int { @times.values().count(time => time <= now) }

pub spec fn Agenda.is_due(self, id: Id, now: Time) -> Bool {
  @times.get(id) is some(time) and time <= now
}

pub fn Agenda.new() -> Agenda<Id> {
  claim result.times.is_empty()

  Agenda { times: Map(), order: SortedMap() }
}

// Replaces any time that the id had.
pub fn Agenda.set(edit self, id: Id, time: Time) {
  claim @times.get(id) == time
  claim every other: Id { other == id or @times.get(other) == (old @times).get(other) }
  claim every now: Time {
    if (old self).is_due(id, now) and time > now { @count_due(now) < (old self).count_due(now) }
  }

  if @times.put(id, time) is some(previous) { _ = @order.remove((previous, id)) }
  _ = @order.put((time, id), ())
}

pub fn Agenda.remove(edit self, id: Id) {
  claim not @times.has(id)
  claim every other: Id { other == id or @times.get(other) == (old @times).get(other) }
  claim every now: Time {
    if (old self).is_due(id, now) { @count_due(now) < (old self).count_due(now) }
  }

  if @times.swap_remove(id) is some(time) { _ = @order.remove((time, id)) }
}

pub fn Agenda.next_time(self) -> Time? {
  claim every _, time in @times { result is some(next) and next <= time }
  claim if result is some(next) {
    any _, time in @times { time == next }
  }

  (try @order.first()).key.0
}

// Returns the earliest id whose time has come. The lower id wins a tie.
pub fn Agenda.first_due(self, now: Time) -> Id? {
  claim if result is some(id) {
    @is_due(id, now)
  } else {
    every _, time in @times { time > now }
  }

  (time, id) = (try @order.first()).key
  if time <= now { id } else { none }
}

// Returns each id whose time has come, in the same order.
pub fn Agenda.all_due(self, now: Time) -> List<Id> {
  claim every id: Id { result.has(id) == @is_due(id, now) }

  var due = List<Id>()
  for entry in @order.iter() {
    invariant every id in due { @is_due(id, now) }
    invariant every id, time in @times {
      due.has(id) or any later in _rest.entries() { later.key == (time, id) }
    }

    (time, id) = entry.key
    if time > now { break }
    due.push(id)
  }

  due
}

test "ids come due in order, at the last time that each was given" {
  var agenda = Agenda<Int>()
  for id, time in [1ms, 3ms, 3ms, 2ms] { agenda.set(id, time) }
  agenda.set(0, 4ms)
  agenda.remove(3)
  expect agenda.first_due(2ms) is none and agenda.all_due(2ms).is_empty()
  expect agenda.first_due(3ms) == 1 and agenda.all_due(3ms) == [1, 2]
  for id in [1, 2] { agenda.remove(id) }
  expect agenda.first_due(3ms) is none
  expect agenda.next_time() == 4ms
}
