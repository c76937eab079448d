// Builds random pages on a clock that moves between one lookup and the next, as a real one does.

import random
import /core/terms { BackendId, LookupId, WorkerId }
import ./host { Host }

// Has the parts of a page take turns to ask for keys, and each block on one of its lookups when it
// has no more to ask. The host polls after every event.
fn Host.ask_until_all_block(edit self, parts: [WorkerId], edit rng: random.Rng) {
  var running = Map.of(parts, part => (part, List<LookupId>()))
  while not running.is_empty() {
    @now += rng.below(50) * 1us
    part = running.key_at(rng.below(running.size))
    if rng.below(6) == 0 {
      @batcher.block(part, rng.choice(running[part]))
      running.swap_remove(part)
    } else {
      key = "{rng.below(20)}"
      running[part].push(@ask(part, key, BackendId(rng.below(2)), is_private: rng.below(3) == 0))
    }

    _ = @poll()
  }
}

test "lookups that depend on no answer are all answered in one round trip" (seed: u64) {
  var rng = random.new(seed), ended = 0
  var host = Host(max_keys: 1 + rng.below(5), max_wait: [0s, 100us, 15ms, 1s][rng.below(4)])
  parts = List.filled_by(1 + rng.below(4), _ => host.start(["ann", "bo"][rng.below(2)]))

  for _ in 0..3 {
    asked_before = host.keys.size
    for part in parts { host.batcher.unblock(part) }
    host.ask_until_all_block(parts, edit rng)

    host.now += 10ms
    var answers = 0
    for position in ended..host.calls.size { answers += host.succeed(position).count("=row") }
    ended = host.calls.size
    expect answers == host.keys.size - asked_before
  }
}
