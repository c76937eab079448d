# Backend lookup batcher

One page of a site can ask for hundreds of prices and stock counts, from unrelated bits of code. This
library gathers a Go service's scattered lookups into bulk calls. It merges duplicates, holds a batch
while more keys may come, and splits a failed call until the bad key is alone. The decisions are made
in Stet, and the service keeps its goroutines, its connections and the values themselves.

## Build it

You need Stet, Go 1.25 or later, and a C compiler.

```sh
stet release --lib c batcher.stet -o go/engine/lib
cd go
go run ./cmd/productpage   # a page whose 382 lookups take about 19 calls, 12 of them for a bad key
go test ./...
```

To use it from your own module, run `go mod edit -require batcher@v0.0.0 -replace batcher=PATH/go`.
If you vendor your modules, run `go mod vendor` after each build of the library.

## Make lookups

You give each backend a *Fetch*, which is your function that makes one bulk call. Each goroutine that
makes lookups has a *worker*, so that the library can tell when nobody is left to ask for more keys.

```go
package main

import (
	"context"
	"fmt"
	"log"
	"time"

	"batcher/lookup"
)

// Your bulk call, which should have a timeout of its own. Any error splits the batch, so if the
// backend is down, say so with fmt.Errorf("%w: %w", lookup.ErrUnavailable, err).
func fetchPrices(ctx context.Context, customer string, skus []string) ([]lookup.Row[int], error) {
	fmt.Println("call:", skus) // call: [tea jam]
	return []lookup.Row[int]{{Key: "jam", Value: 320}, {Key: "tea", Value: 450}}, nil
}

func main() {
	// Once for the service:
	batcher, err := lookup.New()
	if err != nil {
		log.Fatal(err)
	}
	defer batcher.Close()
	prices, err := lookup.NewBackend(batcher, lookup.Settings{
		MaxKeys: 100, MaxWait: 5 * time.Millisecond, LatencyGuess: 20 * time.Millisecond,
		MaxCalls: 32, Rest: 500 * time.Millisecond, // See "Choose the settings".
	}, fetchPrices)
	if err != nil {
		log.Fatal(err)
	}

	// For each request:
	ctx, cancel := context.WithTimeout(context.Background(), time.Second)
	defer cancel()
	worker := batcher.Start(ctx, "ann")
	defer worker.Done()

	tea, jam := prices.Ask(worker, "tea"), prices.Ask(worker, "jam")
	fmt.Println(tea.Wait()) // 450 <nil>
	fmt.Println(jam.Wait()) // 320 <nil>
}
```

| To | Call |
|-|-|
| Ask for the customer's own data | `prices.AskPrivate(worker, key)` |
| Build parts of a page side by side | `worker.Parallel(parts...)` |
| Wait for a lookup that another part of the page made | `pending.WaitAs(worker)` |
| Do something slow without holding batches back | `worker.Away(func() { … })` |
| Have later lookups see a write | `prices.NoteWrite()`, once the write has ended |
| Change the size of a backend's calls | `prices.SetMaxKeys(n)` |

A service with its own event loop can use go/engine instead. That has no goroutines or timers: you
report each event, and `Poll` says what to send and when to poll again.

## Choose the settings

Each backend has its own settings. `MaxKeys` has to be at least 1, and no setting may be negative.

- **`MaxKeys`** is the most keys in one call. Set it to what the backend accepts. You can change it at
  any time, from any goroutine, and each call that's sent from then on goes by the new value.
- **`MaxWait`** is the longest that a lookup is held for more keys. Keep it well under a call's time.
- **`LatencyGuess`** is how long a call is assumed to take, until one has been timed.
- **`MaxCalls`** is the most calls in flight, or zero for no limit. Set it to two or three times the
  most that you see at once on a good day, and no higher than your connection pool. If it's too low,
  the line of waiting batches never clears.
- **`Rest`** is how long to leave the backend alone once it's down, or zero to go on calling it. Set it
  to several times a call's time, and no longer than you can bear to go on failing after the backend
  has recovered.

## What's proved, and what's tested

These are proved of the Stet library, for any sequence of calls. The *host* is the code that reports
events to it and polls it, which is go/lookup or your own event loop.

- No lookup is answered twice, or dropped without an answer. Its row is the last one for its own key.
  It's told "missing" only if the reply has none, and "rejected" only if a call with just its key was.
- Each split halves the most keys that a lookup's call can have, so its retries come to an end.
- A lookup made after a reported write never shares a call to that backend sent before the write.
- A call's lookups are all public or all one customer's, and it has only their keys. A worker keeps
  its customer.
- No call has more keys than its backend's `MaxKeys` at the poll that sends it. A change of `MaxKeys`
  sets that backend's value, and ends the hold of its batches that are now full. It touches no other
  hold, and no lookup, call, line or rest.
- After a poll, each pending lookup is in a call, in line, or held for more keys. The host is given
  each call once.
- The host is told when to poll to end a hold. That time is within `MaxWait` of the lookup. It also
  leaves time for the call before any deadline, by the backend's estimate when the lookup was made, or
  else is within a twentieth of the lookup's time.
- A poll times out exactly the lookups whose deadline has come, and the host is told to poll by then.
- An answer marks all the workers who were blocked on it as running, and nobody else.
- A backend never has more calls in flight than `MaxCalls`. After a poll, a batch is in line only if
  its own backend has that many, or has a trial call in flight.
- A batch that has a lookup with no deadline never counts as too late.
- Only a call that's reported as unavailable can start a rest, and only for its own backend. During a
  rest the backend is sent no call, and new lookups are turned away for exactly `Rest`. The rest's error
  goes only to lookups that were waiting to be sent or retried.
- Only a host's mistake is refused, and that changes nothing.
- Every call into the library ends. No index, sum or search of its records can fail, apart from
  counters that run out after 2^56. The insides of Stet's own collections are taken on trust.

So each lookup gets exactly one answer, on two conditions that are only tested. A batch in line has to
get its turn. And the host has to poll when it should and report the end of each call, which go/lookup
does as long as each Fetch returns.

These are only tested too, by examples and by an audit that compares random histories with a plain
model:
- A lookup shares a batch or a call whenever it may, and a batch that's too large takes the fewest
  calls.
- A batch is held while waiting could help, and leaves as soon as it's full or waiting can't. A lookup
  that serves a call is never held for any call's answers.
- The right batches count as too late, and the oldest of the others leaves a line first.
- The third unavailable call starts a rest, and a trial follows it. A call from before the rest neither
  starts another nor ends the trial, and is split as usual if it's rejected afterward.
- Response times are learned, and decide when a call is overdue.
- Nothing is left in memory afterward.

All of the Go code is only tested. Its tests include random pages that panic and cancel, and customers
who race under Go's race detector while they write, close, change `MaxKeys` and meet outages. That a
worker belongs to the backend's Batcher is checked on every lookup and `WaitAs`, which panic if it
doesn't.

## The finer rules

These are the rules that you may meet once lookups work. NOTES.md has the remaining details.

### Parts, panics and canceling

`Wait` counts the worker that made the lookup as blocked, since it can't tell who is calling it. A part
that waits for its parent's lookup, or another part's, needs `WaitAs`. Otherwise it still counts as
running, and can hold that very lookup back for all of `MaxWait`.

If a part panics, `Parallel` lets the others finish, and then panics in its caller with a
`*lookup.PartPanic`. That has the `Value` and `Stack` of the first part to panic, even through nested
Parallels, and printing it shows both.

When a worker's context ends, each of its unanswered lookups gets the context's error, whether or not
anyone waits for it, and even after `Done`. The worker can ask for nothing more, and holds no batch
back. A call in flight runs on.

### When a batch is sent

If its backend has room, a batch leaves at the first of these:
- It's full, or it's half of a failed call.
- It has been open for `MaxWait`.
- A deadline leaves only the time that a call is *allowed*. That's the backend's typical time plus four
  deviations, or plus 1 ms if that's more. If time is tight from the start, the lookup is held for up
  to a twentieth of it.
- Every worker who could add to it is blocked, and no answer to an earlier lookup is expected to wake
  one in time.

A lookup has to be earlier in two ways. It's from an earlier *round*, which ends whenever those workers
are all blocked. After a page's first step, it's also from an earlier *step*. A lookup is one step past
those that its worker has blocked on, and parts share their steps with their parent. So a page's prices
wait for its slower stock reply, but not for the call that has the rest of its prices.

### Lookups inside a bulk call

A Fetch can look things up in another backend. Start its worker with the context that it was given, or
one derived from that:

```go
func fetchOffers(ctx context.Context, customer string, skus []string) ([]lookup.Row[int], error) {
	ctx, cancel := context.WithTimeout(ctx, time.Second)
	defer cancel()
	worker := batcher.Start(ctx, customer)
	defer worker.Done()

	var asked []*lookup.Pending[int]
	for _, sku := range skus {
		asked = append(asked, prices.Ask(worker, sku))
	}
	rows := make([]lookup.Row[int], len(skus))
	for i, sku := range skus {
		price, err := asked[i].Wait()
		rows[i] = lookup.Row[int]{Key: sku, Value: price * 9 / 10, Err: err}
	}
	return rows, nil
}
```

That worker *serves* the call, and so do its parts. Their lookups may be held while workers are
running, but never for any call's answers. In go/engine, start each with `StartServingWorker`.

### Lines and rests

A call counts toward `MaxCalls` until it ends, even if nobody wants it any more. A batch that finds no
room waits in line, where it takes new keys until it's full. The batch that was opened first leaves
first, and the halves of a failed call keep its place.

A batch in line is *too late* if each of its unanswered lookups has less time left than a call is
allowed. It's passed over for the first batch that isn't, so in an overload only the excess fails. It
keeps its place and still takes keys. If every batch is too late, the first leaves.

A rest starts when three calls have ended with `ErrUnavailable`, and none has returned rows in between.
Each lookup that isn't in a call then gets `ErrResting`, which wraps `ErrUnavailable`, and so does each
new one until `Rest` has passed. After that the backend is on trial, with one new call at a time. One
that returns rows ends the trial, and one that's unavailable starts another rest.

## Limits

**Waiting**
- Holding can use up the time that a page's later steps need. A lookup that's held as long as its
  deadline allows can fail on a small delay.
- A backend has one estimate for all sizes of call. So a call that's much slower than recent ones can
  miss a deadline by having been held.
- Steps are only counted, as nobody knows what a worker will ask for next. A step can wait for an
  earlier reply that brings it no keys, even another page's, and a first step can wait for any earlier
  round. Parts that reach a backend after different numbers of steps may take a call each.
- If a Fetch starts a worker with an unrelated context, such as `context.Background()`, its lookups can
  be held for up to `MaxWait`, for the very call that's waiting for them.
- `WaitAs` can outlast the waiter's own deadline, since it goes by the context of the worker that asked.
- A lookup can time out just before its context ends, so `ctx.Err()` may still be nil.

**A backend that struggles**
- `MaxCalls` and a trial outrank `MaxWait` and deadlines, so a lookup can time out without being sent.
  Passing batches over can't help when every deadline is shorter than a call is allowed.
- Calls go side by side only while there's room. One very large page can fill the line for everyone,
  and the search for one page's bad key can delay the others.
- During a rest, a lookup fails even if its key is good and the backend has recovered. One customer's
  unavailable calls can rest a backend for everyone, and so can a backend that sheds only some of its
  calls.
- An outage that isn't marked as unavailable looks like bad keys. Each call is split down to single
  keys and no rest starts, so only `MaxCalls` restrains it.
- A Fetch that never returns keeps its room for good, and on trial that stops the whole backend. So
  give each a timeout, and don't have it wait for a lookup from its own backend.
- After one very slow reply, a stuck call is shared for about as long. Lookups of its keys can time out
  meanwhile, though the backend is well.

**Keys and memory**
- `Ask` panics on a key that `unsafe.String` made from inside a struct that has a pointer. Pass a copy
  from `strings.Clone` instead.
- `SetMaxKeys` doesn't wait for calls, so a Fetch may start just after it with the old number of keys.
- With no real limit on keys, a hang fills memory, since a batch in line keeps the keys of lookups that
  have given up.
- If the library runs out of memory, each pending and later lookup gets `engine.ErrStopped`, and the
  process carries on.

**Cost**
- A lookup takes about 2 µs from Go, mostly under the Batcher's one lock (`go test -bench . ./lookup`),
  or about 7 µs with two million pending. Watching a worker's context costs about as much again.
- A long line doesn't slow a lookup, but stuck calls do. With 20,000 of them, deciding whether to hold a
  batch takes up to 200 µs.
- A batch that's too large is cut under the lock, which took 10 µs a key for two million single keys.

## Where things are

| Path | What it has |
|-|-|
| batcher.stet | The exports, and what each guarantees |
| jobs/ | The work behind the exports, with a file for each job, such as joining, sending or resting |
| core/ | Batches, and the ledger that keeps each lookup until it's answered |
| timing/ | Workers, response times, the decision to send, and each backend's line and health |
| tests/ | Examples, random pages, the audit and its model |
| go/engine, go/lookup | The cgo binding, and the API for goroutines |
| go/cmd/productpage | The demo |
| test/hosts.sh | A script that builds the library, and runs the Go tests and the demo |
| test/vendor.sh | A script that runs the example above in a module that vendors the library |
