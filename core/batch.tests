import ./samples { customer, lane_of, lookup_of, spelled }

fn batch_of(keys: Str, max_keys: KeyLimit) -> Batch {
  var batch = Batch(0, lane_of(:everyone))
  for id, key in keys.words().list() {
    if not batch.accepts(lookup_of(key), max_keys) { panic("the keys don't fit") }
    batch.add(LookupId(id), lookup_of(key))
  }

  batch
}

test "duplicates share a key, even in a full batch" {
  batch = batch_of("a b a", 2)
  expect spelled(batch.keys.keys()) == "a b" and batch.lookups.size == 3
  expect batch.accepts(lookup_of("b"), 2)
  expect not batch.accepts(lookup_of("c"), 2)
}

test "a batch goes by the limit that it's given, but a half stays full" {
  batch = batch_of("a b", 2)
  expect batch.accepts(lookup_of("c"), 3) and batch.accepts(lookup_of("b"), 1)
  expect not batch.split(1).0.accepts(lookup_of("c"), 3)
}

test "a batch that was sent takes only the keys that it has" {
  var batch = batch_of("a", 2)
  batch.mark_sent(0)
  expect batch.accepts(lookup_of("a"), 2)
  expect not batch.accepts(lookup_of("b"), 2)
}

test "a customer's batch takes nobody else's lookups" {
  batch = Batch(0, lane_of(customer("ann")))
  expect batch.accepts(lookup_of("a", customer("ann")), 2)
  expect not batch.accepts(lookup_of("a", customer("bo")), 2)
  expect not batch.accepts(lookup_of("a"), 2)
}

test "halves keep their call's place, first half first, however often they're split" {
  (first, second) = batch_of("a b c d e", 5).split(2)
  (a, b) = first.split(1)
  (c, rest) = second.split(1)
  (d, e) = rest.split(1)
  expect a.place < b.place < second.place
  expect c.place < d.place < e.place < Batch(1, lane_of(:everyone)).place
}
