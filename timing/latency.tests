fn after(samples: [Duration], repeats: Int) -> Latency {
  var latency = Latency(1h)
  for _ in 0..repeats {
    for sample in samples { latency.learn(sample) }
  }

  latency
}

test "the first reply replaces the guess" {
  expect Latency(1h).allowance() == 3h
  expect after([10ms], 1).typical == 10ms and after([10ms], 1).allowance() == 30ms
}

test "a steady backend is allowed only the least margin" {
  expect after([10ms], 50).allowance() == 11ms
}

test "an erratic backend is allowed time for its slow replies" {
  latency = after([5ms, 5ms, 5ms, 40ms], 50)
  expect latency.typical < 20ms and latency.allowance() > 40ms
}

test "the estimate follows a backend that slows down" {
  var latency = after([10ms], 50)
  latency.learn(30ms)
  expect latency.allowance() > 30ms
  for _ in 0..50 { latency.learn(30ms) }
  expect 29ms < latency.typical <= 30ms
}
