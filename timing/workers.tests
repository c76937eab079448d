import ../core/samples { customer }

test "a worker could add to public batches and its own customer's" {
  var workers = Workers()
  _ = workers.start(customer("ann"))
  expect workers.any_running(:everyone) and workers.any_running(customer("ann"))
  expect not workers.any_running(customer("bo"))
}

test "only the answer that a worker is waiting for wakes it" {
  var workers = Workers()
  ann = workers.start(customer("ann"))
  workers.set_activity(ann, :waiting(Awaited { lookup: 1, batch: 7 }))
  workers.wake(2)
  expect not workers.any_running(:everyone)
  expect workers.find_awaited(customer("ann"), _ => true, lookup => lookup < 2) == 7
  expect workers.find_awaited(customer("ann"), _ => true, lookup => lookup < 1) is none

  workers.wake(1)
  expect workers.any_running(:everyone)
  expect workers.find_awaited(customer("ann"), _ => true, lookup => lookup < 2) is none
}

test "a worker that finishes leaves nothing behind, whatever it was doing" {
  var workers = Workers()
  id = workers.start(each(Scope.everyone, customer("ann")))
  workers.set_activity(id, each(Activity.running, :away, :waiting(Awaited { lookup: 1, batch: 7 })))
  workers.finish(id)
  workers.wake(1)
  expect workers.is_empty()
}
