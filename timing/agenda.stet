// A time for each of some ids, with the earliest at hand.

import sorted { SortedMap }
import ../core/terms { Time }

pub type Agenda<Id: Key + Ordered + Plain> {
  pub readonly times: Map<Id, Time>,
  order: SortedMap<(Time, Id), ()>,
}
  claim @order.is_valid()
  claim every id, time in @times { @order.has((time, id)) }
  claim every entry in @order.entries() { @times.get(entry.key.1) == entry.key.0 }

pub spec fn Agenda.count_due(self, now: Time) -> Int { @times.values().count(time => time <= now) }

pub spec fn Agenda.is_due(self, id: Id, now: Time) -> Bool {
  @times.get(id) is some(time) and time <= now
}

pub fn Agenda.new() -> Agenda<Id> {
  claim result.times.is_empty()

  Agenda { times: Map(), order: SortedMap() }
}

// Replaces any time that the id had.
pub fn Agenda.set(edit self, id: Id, time: Time) {
  claim @times.get(id) == time
  claim every other: Id { other == id or @times.get(other) == (old @times).get(other) }
  claim every now: Time {
    if (old self).is_due(id, now) and time > now { @count_due(now) < (old self).count_due(now) }
  }

  if @times.put(id, time) is some(previous) { _ = @order.remove((previous, id)) }
  _ = @order.put((time, id), ())
}

pub fn Agenda.remove(edit self, id: Id) {
  claim not @times.has(id)
  claim every other: Id { other == id or @times.get(other) == (old @times).get(other) }
  claim every now: Time {
    if (old self).is_due(id, now) { @count_due(now) < (old self).count_due(now) }
  }

  if @times.swap_remove(id) is some(time) { _ = @order.remove((time, id)) }
}

pub fn Agenda.next_time(self) -> Time? {
  claim every _, time in @times { result is some(next) and next <= time }
  claim if result is some(next) {
    any _, time in @times { time == next }
  }

  (try @order.first()).key.0
}

// Returns the earliest id whose time has come. The lower id wins a tie.
pub fn Agenda.first_due(self, now: Time) -> Id? {
  claim if result is some(id) {
    @is_due(id, now)
  } else {
    every _, time in @times { time > now }
  }

  (time, id) = (try @order.first()).key
  if time <= now { id } else { none }
}

pub fn Agenda.pop_due(edit self, now: Time) -> Id? {
  id = try @first_due(now)
  @remove(id)
  id
}

test "ids come due in order, at the last time that each was given" {
  var agenda = Agenda<Int>()
  for id, time in [1ms, 3ms, 3ms, 2ms] { agenda.set(id, time) }
  agenda.set(0, 4ms)
  agenda.remove(3)
  expect agenda.pop_due(2ms) is none
  expect agenda.pop_due(3ms) == 1 and agenda.pop_due(3ms) == 2 and agenda.pop_due(3ms) is none
  expect agenda.next_time() == 4ms
}
