// A stand-in for the Go service, which spells keys, calls and answers as text.

import /batcher { Batcher, Request, Settings }
import /core/ledger { Call }
import /core/reply { Answer, Reply }
import /core/samples { bytes_of, customer, spelled }
import /core/terms { BackendId, LookupId, Time, WorkerId }

pub const prices: BackendId = 0
pub const stock: BackendId = 1

pub data Host {
  batcher: Batcher = Batcher(),
  now: Time = 0s,
  keys: Map<LookupId, Text> = Map(),
  // Every call so far, in the order that they were sent.
  calls: List<Call> = [],
  // These are from the last poll.
  timeouts: Text = "",
  turned_away: Text = "",
  wake_at: Time? = none,
}

pub fn Host.new(
  max_keys: Int = 10,
  max_wait: Duration = 0s,
  stock_guess: Duration = 10ms,
  max_calls: Int = 0,
  rest: Duration = 0s,
) -> Host {
  var host = Host {}
  for latency_guess in [10ms, stock_guess] {
    _ = host.batcher.add_backend(Settings { max_keys, max_wait, latency_guess, max_calls, rest })
  }

  host
}

// A host whose backends take one call at a time. Its prices are busy with a call for x, and have
// these keys in line behind that.
pub fn busy_host(max_keys: Int = 2, max_wait: Duration = 0s, in_line: Str = "") -> Host {
  var host = Host(max_keys, max_wait, max_calls: 1)
  for (keys, calls) in [("x", "x"), (in_line, "")] {
    worker = host.start("first")
    host.ask(worker, keys)
    host.batcher.finish_worker(worker)
    if host.poll() != calls { panic("the backend has room for just one call") }
  }

  host
}

pub fn Host.start(edit self, name: Str, serves_call: Bool = false) -> WorkerId {
  @batcher.start_worker(customer(name), serves_call)
}

// Asks for each word as a key, and returns the last lookup.
pub fn Host.ask(
  edit self,
  worker: WorkerId,
  keys: Str,
  backend: BackendId = prices,
  is_private: Bool = false,
  deadline: Time? = none,
) -> ignorable LookupId {
  for key in keys.words() {
    id = @batcher.ask(worker, Request { backend, key: bytes_of(key), is_private, deadline }, @now)
    @keys[id] = key
  }

  @keys.key_at(@keys.size - 1)
}

// Returns the new calls, as in "a b | ann: c".
pub fn Host.poll(edit self) -> Text {
  work = @batcher.poll(@now)
  @timeouts = @spelled_answers(work.answers.filter(answer => answer.outcome is not :resting))
  @turned_away = @spelled_answers(work.answers.filter(answer => answer.outcome is :resting))
  @wake_at = work.wake_at
  @calls.extend(work.calls)
  work.calls.map(spelled_call).join(" | ")
}

pub fn Host.poll_at(edit self, time: Time) -> Text {
  @now = time
  @poll()
}

fn spelled_call(call: Call) -> Text {
  match call.lane.scope {
    :everyone => spelled(call.keys)
    :customer(name) => "{name.utf8_lossy()}: {spelled(call.keys)}"
  }
}

// Ends the call at this position, and returns the answers, as in "a=row b=missing".
pub fn Host.finish(edit self, position: Int, reply: Reply) -> Text {
  answers = @batcher.finish_call(@calls[position].id, reply, @now)
  @spelled_answers(answers)
}

// Ends a call with a row for each of its keys.
pub fn Host.succeed(edit self, position: Int) -> Text {
  @finish(position, :rows(@calls[position].keys))
}

pub fn Host.cancel(edit self, lookup: LookupId) -> Text {
  answers = @batcher.cancel(lookup)
  @spelled_answers(answers)
}

fn Host.spelled_answers(self, answers: [Answer]) -> Text {
  answers
    .map(answer => {
      outcome = if answer.outcome is :row(_) { "row" } else { "{answer.outcome}" }
      "{@keys[answer.lookup]}={outcome}"
    })
    .join(" ")
}
