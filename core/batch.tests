import ./samples { customer, lane_of, lookup_of, spelled }

fn batch_of(keys: Str, max_keys: KeyLimit) -> Batch {
  var batch = Batch(0, lane_of(:everyone), max_keys)
  for id, key in keys.words().list() {
    if not batch.accepts(lookup_of(key)) { panic("the keys don't fit") }
    batch.add(LookupId(id), lookup_of(key))
  }

  batch
}

test "duplicates share a key, even in a full batch" {
  batch = batch_of("a b a", 2)
  expect spelled(batch.keys.keys()) == "a b" and batch.lookups.size == 3
  expect batch.accepts(lookup_of("b"))
  expect not batch.accepts(lookup_of("c"))
}

test "a batch that was sent takes only the keys that it has" {
  var batch = batch_of("a", 2)
  batch.mark_sent(0)
  expect batch.accepts(lookup_of("a"))
  expect not batch.accepts(lookup_of("b"))
}

test "a customer's batch takes nobody else's lookups" {
  batch = Batch(0, lane_of(customer("ann")), 2)
  expect batch.accepts(lookup_of("a", customer("ann")))
  expect not batch.accepts(lookup_of("a", customer("bo")))
  expect not batch.accepts(lookup_of("a"))
}

test "halves keep their call's place, first half first, however often they're split" {
  (first, second) = batch_of("a b c d e", 5).halves()
  (a, b) = first.halves()
  (c, rest) = second.halves()
  (d, e) = rest.halves()
  expect a.place < b.place < second.place
  expect c.place < d.place < e.place < Batch(1, lane_of(:everyone), 5).place
}
