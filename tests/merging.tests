import ./host { Host, stock }
import /core/terms { BackendId }

test "different customers' public lookups share a call, with each key once" {
  var host = Host()
  host.ask(host.start("ann"), "a b a")
  host.ask(host.start("bo"), "b c")
  expect host.poll() == "a b c"
  expect host.succeed(0) == "a=row b=row a=row b=row c=row"
}

test "a call is cut at the size limit, and duplicates take no room" {
  var host = Host(max_keys: 2)
  host.ask(host.start("ann"), "a b c a d e c")
  expect host.poll() == "a b | c d | e"
}

test "sending a full batch leaves the next one gathering" {
  var host = Host(max_keys: 2, max_wait: 5ms)
  ann = host.start("ann")
  host.ask(ann, "a b c")
  expect host.poll() == "a b"
  host.ask(ann, "d")
  expect host.poll() == "c d"
}

test "one key is never merged across customers or backends" {
  var host = Host()
  ann = host.start("ann")
  host.ask(ann, "a")
  host.ask(ann, "a", stock)
  host.ask(ann, "a", is_private: true)
  host.ask(host.start("bo"), "a", is_private: true)
  host.ask(host.start("ann"), "a b", is_private: true)
  expect host.poll() == "a | a | ann: a b | bo: a"
}

test "a lookup shares a call in flight, but an answer isn't cached" {
  var host = Host()
  ann = host.start("ann")
  host.ask(ann, "a")
  expect host.poll() == "a"
  host.ask(ann, "a b")
  expect host.poll() == "b"
  expect host.succeed(0) == "a=row a=row"
  host.ask(ann, "a")
  expect host.poll() == "a"
}

test "a second reply to a call is refused" {
  var host = Host()
  host.ask(host.start("ann"), "a")
  expect host.poll() == "a"
  expect host.finish(0, :rows([])) == "a=missing"
  expect host.succeed(0) fails :unknown_call
}

test "a lookup outlives its worker" {
  var host = Host()
  ann = host.start("ann")
  host.ask(ann, "a")
  host.batcher.finish_worker(ann)
  expect host.ask(ann, "b") fails :unknown_worker
  expect host.batcher.finish_worker(ann) fails :unknown_worker
  expect host.poll() == "a"
  expect host.succeed(0) == "a=row"
  expect host.batcher.is_idle()
}

test "a lookup that can't be routed is refused" {
  var host = Host()
  guest = host.batcher.start_worker(:everyone)
  expect host.ask(guest, "a", is_private: true) fails :no_customer
  expect host.ask(guest, "a", BackendId(each(-1, 2))) fails :unknown_backend
  expect host.poll() == ""
}

expect Host(max_keys: 0) fails :invalid_settings
