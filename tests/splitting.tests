import ./host { Host, prices }
import /core/samples { bytes_of }

test "a rejected call is halved until the bad key is alone" {
  var host = Host()
  host.ask(host.start("ann"), "a b bad c bad")
  expect host.poll() == "a b bad c"
  expect host.finish(0, :rejected) == ""
  expect host.poll() == "a b | bad c"
  expect host.succeed(1) == "a=row b=row"
  expect host.finish(2, :rejected) == ""
  expect host.poll() == "bad | c"
  expect host.finish(3, :rejected) == "bad=rejected bad=rejected"
  expect host.succeed(4) == "c=row"
}

test "one bad key in 64 costs twelve more calls, wherever it is" {
  bad = "{each(0..64)}"
  var host = Host(max_keys: 64), answers = List<Text>()
  ann = host.start("ann")
  for key in 0..64 { host.ask(ann, "{key}") }

  _ = host.poll()
  while host.calls.get(answers.size) is some(call) {
    is_bad = call.keys.has(bytes_of(bad))
    answers.push(host.finish(answers.size, if is_bad { :rejected } else { :rows(call.keys) }))
    _ = host.poll()
  }

  expect host.calls.size == 13
  expect answers.has("{bad}=rejected") and answers.join(" ").count("=row") == 63
}

test "an outage isn't made worse by splitting" {
  var host = Host()
  host.ask(host.start("ann"), "a b")
  expect host.poll() == "a b"
  expect host.finish(0, :unavailable) == "a=unavailable b=unavailable"
  expect host.poll() == ""
}

test "halves stay private, and take duplicates after a write but no new keys" {
  var host = Host()
  ann = host.start("ann")
  host.ask(ann, "a b", is_private: true)
  expect host.poll() == "ann: a b"
  expect host.finish(0, :rejected) == ""

  host.batcher.note_write(prices)
  host.ask(ann, "a c", is_private: true)
  expect host.poll() == "ann: a | ann: b | ann: c"
  expect host.succeed(1) == "a=row a=row"
}

test "a key that's in both a half and a later call can share whichever is left" {
  var host = Host()
  ann = host.start("ann")
  host.ask(ann, "a b")
  expect host.poll() == "a b"
  host.batcher.note_write(prices)
  host.ask(ann, "a")
  expect host.poll() == "a"
  expect host.finish(0, :rejected) == "" and host.poll() == "a | b"

  (ended, left) = each((1, 2), (2, 1))
  expect host.succeed(ended) == "a=row"
  host.ask(ann, "a")
  expect host.poll() == ""
  expect host.succeed(left) == "a=row a=row"
}

test "a half that's sent first doesn't hide a key from the batch that's gathering" {
  var host = Host(max_wait: 5ms)
  ann = host.start("ann")
  host.ask(ann, "a b")
  expect host.poll_at(5ms) == "a b"
  host.batcher.note_write(prices)
  host.ask(ann, "a")
  expect host.finish(0, :rejected) == "" and host.poll() == "a | b"

  host.batcher.note_write(prices)
  expect host.poll_at(10ms) == "a"
  host.ask(ann, "a")
  expect host.poll_at(15ms) == ""
}
