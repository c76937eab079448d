// A time for each of some ids, with the earliest at hand.

import sorted { SortedSet }
import ../core/terms { Time }

pub type Agenda<Id: Key + Ordered + Plain> { times: Map<Id, Time>, order: SortedSet<(Time, Id)> }

pub fn Agenda.new() -> Agenda<Id> { Agenda { times: Map(), order: SortedSet() } }

// Replaces any time that the id had.
pub fn Agenda.set(edit self, id: Id, time: Time) {
  @remove(id)
  @times[id] = time
  _ = @order.add((time, id))
}

pub fn Agenda.remove(edit self, id: Id) {
  if @times.swap_remove(id) is some(time) { _ = @order.remove((time, id)) }
}

pub fn Agenda.next_time(self) -> Time? { (try @order.first()).0 }

// Removes and returns the earliest id whose time has come. The lower id wins a tie.
pub fn Agenda.pop_due(edit self, now: Time) -> Id? {
  (time, id) = try @order.first()
  if time > now { return none }
  @remove(id)
  id
}

test "ids come due in order, at the last time that each was given" {
  var agenda = Agenda<Int>()
  for id, time in [1ms, 3ms, 3ms, 2ms] { agenda.set(id, time) }
  agenda.set(0, 4ms)
  agenda.remove(3)
  expect agenda.pop_due(2ms) is none
  expect agenda.pop_due(3ms) == 1 and agenda.pop_due(3ms) == 2 and agenda.pop_due(3ms) is none
  expect agenda.next_time() == 4ms
}
