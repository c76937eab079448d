import ./samples { bytes_of, lane_of, lookup_of, spelled }

fn Ledger.gather(edit self, keys: Str) -> BatchId {
  id = @open(lane_of(:everyone))
  for key in keys.words() {
    lookup = Lookup { ..lookup_of(key), made_after: @writes(0) }
    if not @can_join(id, lookup) { panic("the keys don't fit") }
    _ = @join(id, lookup)
  }

  id
}

fn one_backend() -> Ledger {
  var ledger = Ledger()
  _ = ledger.add_backend(10)
  ledger
}

test "rows are matched by key, whatever their order, and stray ones are ignored" {
  var ledger = one_backend()
  call = ledger.send(ledger.gather("a b a c"))
  expect spelled(call.keys) == "a b c"

  answers = ledger.settle(call.id, :rows(["b", "stray", "a"].map(key => bytes_of(key))))
  expect answers.map(answer => answer.outcome) == [:row(2), :row(0), :row(2), :missing]
  expect ledger.homes.is_empty() and ledger.batches.is_empty()
}

test "a key's last row is the one that counts" {
  var ledger = one_backend()
  call = ledger.send(ledger.gather("a b"))
  answers = ledger.settle(call.id, :rows(["a", "b", "a", "a", "b"].map(key => bytes_of(key))))
  expect answers.map(answer => answer.outcome) == [:row(3), :row(4)]
}

test "an outage fails the lookups of that call alone" {
  var ledger = one_backend()
  other = ledger.gather("a")
  call = ledger.send(ledger.gather("b"))
  expect ledger.settle(call.id, :unavailable) == [Answer { lookup: 1, outcome: :unavailable }]
  expect ledger.homes.values() == [other]
}

test "an unsent batch can be split unevenly, and each lookup goes with its key" {
  var ledger = one_backend()
  parts = ledger.split(ledger.gather("a b c d a"), 3)
  expect ledger.homes.values() == [parts[0], parts[0], parts[0], parts[1], parts[0]]
  expect spelled(ledger.send(parts[0]).keys) == "a b c"
  expect spelled(ledger.send(parts[1]).keys) == "d"
}
