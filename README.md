# Backend lookup batcher

A library that gathers a Go service's scattered lookups into bulk calls. It merges duplicates, holds
a batch while more keys may come, and splits a failed call until the bad key is alone. The decisions
are made in Stet. The service keeps its goroutines, its connections and the values themselves.

## Build it

You need Stet, Go 1.25 or later, and a C compiler.

```sh
stet release --lib c batcher.stet -o go/engine/lib
cd go
go run ./cmd/productpage   # a page whose 382 lookups take about 19 calls, 12 of them for a bad key
go test ./...
```

To use it from your own module, run `go mod edit -require batcher@v0.0.0 -replace batcher=PATH/go`.
If you vendor your modules, run `go mod vendor` after each build of the library.

## Use it

```go
package main

import (
	"context"
	"fmt"
	"log"
	"time"

	"batcher/lookup"
)

// Your bulk call, which should have a timeout of its own. Any error splits the batch, so if the
// backend is down, say so with fmt.Errorf("%w: %w", lookup.ErrUnavailable, err).
func fetchPrices(ctx context.Context, customer string, skus []string) ([]lookup.Row[int], error) {
	fmt.Println("call:", skus) // call: [tea jam]
	return []lookup.Row[int]{{Key: "jam", Value: 320}, {Key: "tea", Value: 450}}, nil
}

func main() {
	// Once for the service:
	batcher, err := lookup.New()
	if err != nil {
		log.Fatal(err)
	}
	defer batcher.Close()
	prices, err := lookup.NewBackend(batcher, lookup.Settings{
		MaxKeys: 100, MaxWait: 5 * time.Millisecond, LatencyGuess: 20 * time.Millisecond,
		MaxCalls: 32, Rest: 500 * time.Millisecond, // See "When a backend struggles".
	}, fetchPrices)
	if err != nil {
		log.Fatal(err)
	}

	// For each request:
	ctx, cancel := context.WithTimeout(context.Background(), time.Second)
	defer cancel()
	worker := batcher.Start(ctx, "ann")
	defer worker.Done()

	tea, jam := prices.Ask(worker, "tea"), prices.Ask(worker, "jam")
	fmt.Println(tea.Wait()) // 450 <nil>
	fmt.Println(jam.Wait()) // 320 <nil>
}
```

| To | Call |
|-|-|
| Ask for the customer's own data | `prices.AskPrivate(worker, key)` |
| Build parts of a page side by side | `worker.Parallel(parts...)` |
| Wait for a lookup that another part of the page made | `pending.WaitAs(worker)` |
| Do something slow without holding batches back | `worker.Away(func() { … })` |
| Have later lookups see a write | `prices.NoteWrite()`, once the write has ended |
| Change the size of a backend's calls | `prices.SetMaxKeys(n)` |

`Wait` can't tell who is calling it, so it counts the worker that made the lookup as blocked. A part
that waits for its parent's lookup, or another part's, needs `WaitAs`. Otherwise it still counts as
running, and can hold that very lookup back for all of `MaxWait`.

```go
product := prices.Ask(worker, "tea")
worker.Parallel(func(part *lookup.Worker) {
	fmt.Println(product.WaitAs(part))           // The parent made this lookup.
	fmt.Println(prices.Ask(part, "jam").Wait()) // The part made this one.
})
```

When a worker's context ends, by canceling or by its deadline, each of its unanswered lookups gets the
context's error, whether or not anyone waits for it, and even after `Done`. The worker can ask for
nothing more, and holds no batch back. A call in flight runs on.

If a part panics, `Parallel` lets the others finish, and then panics in its caller with a
`*lookup.PartPanic`. That has the `Value` and `Stack` of the first part to panic, even through nested
Parallels, and printing it shows both.

A service with its own event loop can use go/engine instead. That has no goroutines or timers: you
report each event, and `Poll` says what to send and when to poll again.

## When a batch is sent

If its backend has room, a batch leaves at the first of these:
- It's full, or it's half of a failed call.
- It has been open for `MaxWait`.
- A deadline leaves only enough time for the call, going by the backend's recent response times. If
  time is tight from the start, the lookup is held for up to a twentieth of it.
- Every worker who could add to it is blocked, and no answer to an earlier round of lookups is
  expected to wake one in time. A round ends whenever they're all blocked.

**After a page's first step, its keys wait only for the answers to an earlier step.** A lookup is one
*step* past those that its worker has blocked on, and parts share their steps with their parent. So a
page's prices wait for its slower stock reply, but not for the call that has the rest of its prices.

The limit is that steps are only counted, as nobody knows what a worker will ask for next. A step can
wait for an earlier step's reply that brings it no keys, even another page's. Parts that reach the same
backend after different numbers of steps may take a call each. And a lookup in a first step can be
held for any earlier round.

A backend has one estimate for all sizes of call. So a call that's much slower than recent ones, such
as a large one after many small ones, can miss a deadline by having been held, for `MaxWait` at most.

## Lookups inside a bulk call

A Fetch can look things up in another backend. Start its worker with the context that it was given, or
one derived from that:

```go
func fetchOffers(ctx context.Context, customer string, skus []string) ([]lookup.Row[int], error) {
	ctx, cancel := context.WithTimeout(ctx, time.Second)
	defer cancel()
	worker := batcher.Start(ctx, customer)
	defer worker.Done()

	var asked []*lookup.Pending[int]
	for _, sku := range skus {
		asked = append(asked, prices.Ask(worker, sku))
	}
	rows := make([]lookup.Row[int], len(skus))
	for i, sku := range skus {
		price, err := asked[i].Wait()
		rows[i] = lookup.Row[int]{Key: sku, Value: price * 9 / 10, Err: err}
	}
	return rows, nil
}
```

That worker *serves* the call, and so do its parts. Their lookups may be held while workers are
running, but never for any call's answers. In go/engine, start each such worker, parts included, with
`StartServingWorker(customer)` in place of `StartWorker(customer)`.

The library can't know this of a worker with an unrelated context, such as `context.Background()`. Its
lookups can be held, for up to `MaxWait`, for the answers to the very call that's waiting for them.

## Changing MaxKeys

A backend's `MaxKeys` can go up or down at any time, from any goroutine. Setting the value that it
already has changes nothing, so you can apply your configuration as often as you like.

```go
if err := prices.SetMaxKeys(config.PriceBatchSize); err != nil {
	log.Print(err) // A value below 1 is refused, and the old one stays.
}
```

In go/engine, call `SetMaxKeys(backend, n)` and then `Poll`. That refuses an unknown backend too.

- Every call that's sent from then on goes by the new value, whether it's public or private.
- After a raise, a batch that's being held goes on filling, and keeps its time to leave.
- After a lowering, a batch that has that many keys or more is full. One that's too large leaves as
  several calls, which keep its place in line. So does half of a failed call.
- Calls in flight run on, and are shared as before. `SetMaxKeys` doesn't wait for them, so the Fetch
  of one that was sent just before may start just after, with the old number of keys.
- The backend keeps its other settings, its response times, its count of unavailable calls, and any
  rest or trial.

## When a backend struggles

Two settings keep a backend from being flooded, in go/lookup and go/engine alike. For each, zero means
off, and a negative value is refused. Neither ever applies to another backend's calls.

**`MaxCalls` is the most calls in flight.** A call counts until it ends, even if nobody wants it any
more. A batch that finds no room waits in line, where it takes new keys until it's full, and is
dropped if all of its lookups give up. The batch that was opened first leaves first, and the halves of
a failed call keep its place.

Set it to two or three times the most calls that you see at once on a good day, and no higher than
your connection pool, where calls would only queue again. A backend serves at most `MaxCalls` calls
in each response time, so with too low a limit the line never clears.

A batch in line is *too late* if each of its unanswered lookups has a deadline, with less time left
than a call is allowed: the backend's typical time plus four deviations, or plus 1 ms if that's more.
It's passed over for the first batch that isn't, so in an overload only the excess fails. It keeps its
place and still takes keys, and its lookups time out at their deadlines. If every batch is too late,
the first leaves. So this can't help when every deadline is shorter than a call is allowed.

**`Rest` is how long to leave the backend alone once it's down.** That's when three calls have ended
with `ErrUnavailable`, and none has returned rows in between. Each lookup that isn't in a call then
fails at once, and so does each new one until `Rest` has passed. After that the backend is on trial,
with one new call at a time. One that returns rows ends the trial, and one that's unavailable starts
another rest.

Set it to several times the backend's response time, and no longer than you can bear to go on failing
after it has recovered. A backend that stays down gets about one call in each rest.

```go
switch _, err := prices.Ask(worker, "tea").Wait(); {
case errors.Is(err, lookup.ErrResting): // The backend is being left alone.
case errors.Is(err, lookup.ErrUnavailable): // A call failed. ErrResting would match this too.
}
```

In go/engine, a rest's answers come from `Poll`, and have the outcome `Resting`.

The settings change these promises:
- The limit and a trial outrank `MaxWait` and deadlines. A lookup can wait in line for longer than
  `MaxWait`, and can time out without ever being sent.
- A page's calls, and the halves of a failed one, go side by side only while there's room. So the
  search for one page's bad key can delay the others.
- During a rest a lookup fails though its key is good, and even if the backend has recovered. A failed
  call isn't split then, and if it had several keys, its lookups get `ErrResting`.
- A Fetch that never returns keeps its room for good, and on trial that stops the whole backend. So
  give each a timeout, and don't have it wait for a lookup from its own backend.

**An outage that isn't marked as unavailable looks like bad keys, so only `MaxCalls` restrains it.**
Each call is split down to single keys, and no rest starts.

## What's proved, and what's tested

These are proved of the Stet library, for any sequence of calls. The *host* is the code that reports
events to it and polls it: go/lookup, or your own event loop.

**Answers**
- No lookup is answered twice, or dropped without an answer. A reply answers every lookup that's
  still in its call, unless the call is split.
- Each split halves the most keys that a lookup's call can have, even if `MaxKeys` is raised. So its
  retries come to an end.
- A lookup's row is the last one for its own key, and it's told "missing" only if the reply has none.
  It's told "rejected" only if a call with just its key was.
- A lookup made after a reported write never shares a call to that backend sent before the write.
- A call's lookups are all public or all one customer's, and it has only their keys. A worker keeps
  its customer, and its id is never given to another.

**Waiting**
- After a poll, each pending lookup is in a call, in line, or held for more keys. The host is given
  each call once.
- The host is told when to poll, and that poll ends a hold for good. That time is within `MaxWait` of
  the lookup. It also leaves time for the call before any deadline, by the backend's estimate when the
  lookup was made, or else is within a twentieth of the lookup's time.
- A poll times out exactly the lookups whose deadline has come, and the host is told to poll by each
  deadline. One with no deadline never times out.
- A worker can block on any pending lookup that was made for its customer. An answer marks all who
  were blocked on it as running, at once, and nobody else.

**Limits and rests**
- No call has more keys than its backend's `MaxKeys` at the poll that sends it.
- A change of `MaxKeys` sets that one backend's value, and ends the hold of its batches that are now
  full. It touches no other hold, and no lookup, call, line, rest, response time or count of writes.
  Setting the same value changes nothing.
- A backend never has more calls in flight than `MaxCalls`. After a poll, a batch is in line only if
  its own backend has that many, or has a trial call in flight. Some lookup wants each batch in line.
- A batch that has a lookup with no deadline never counts as too late, even if it did before that
  lookup joined it. The order in which batches leave a line is only tested.
- Only a call that's reported as unavailable can start a rest, and only for its own backend. So a bad
  key can't, unless your Fetch reports it that way.
- During a rest the backend is sent no call. New lookups are turned away for exactly `Rest`.
- The rest's error goes only to lookups that were waiting to be sent or retried when their own backend
  rested. Each gets it from the next poll, unless it's canceled or times out.

**Safety**
- Only a host's mistake is refused, and that changes nothing. No two backends are given the same id.
- Every call into the library ends. No index, sum or search of its records can fail, apart from
  counters that run out after 2^56. The insides of Stet's own collections are taken on trust.

So each lookup gets exactly one answer, on two conditions that are only tested. A batch in line has to
get its turn. And the host has to poll when it should and report the end of each call, which go/lookup
does as long as each Fetch returns.

These are only tested, by examples and by an audit that compares random histories with a plain model
(tests/):
- That a lookup shares a batch or a call whenever it may.
- That a batch is held while waiting could help, going by who's running, and leaves as soon as it's
  full or waiting can't. So the calls that a page needs at once go side by side, in each of its steps.
- That a lookup which serves a call is never held for any call's answers.
- Which batches with deadlines are too late, and that the oldest of the others leaves a line first, so
  that none waits for ever.
- Which batches count as full, that one fills up to a raised `MaxKeys`, and that one that's too large
  takes the fewest calls.
- That it's the third unavailable call that starts a rest, and that a call which is rejected after the
  rest is split as usual.
- Trials: that one follows each rest, that it has one new call at a time, and which calls end it.
- That a call from before a rest neither starts another nor ends the trial.
- How response times are estimated, and when a call is overdue.
- That nothing is left in memory afterward.

All of the Go code is only tested. That includes what a part's panic and the end of a context do, on
random pages, and customers who race through two backends while they write, cancel, close and change
`MaxKeys`, or while one backend keeps going down, under Go's race detector.

If the library runs out of memory, each pending and later lookup gets `engine.ErrStopped`, and the
process carries on. That a worker belongs to the backend's Batcher is checked on every lookup and
`WaitAs`, which panic if it doesn't.

## Cost

A lookup takes about 2 µs from Go, mostly under the Batcher's one lock (`go test -bench . ./lookup`),
or about 7 µs with two million pending. Watching a worker's context costs about as much as one more
lookup. When every worker is blocked, deciding whether to wait looks at each call that they're
waiting for, which takes up to 200 µs with 20,000 calls stuck. It skips the batches in line, so a
long line doesn't slow it. Judging whether a batch is too late looks at its lookups. After that, it
looks again only if another joins and the latest deadline so far would leave enough time.

A change of `MaxKeys` looks at each batch that's being held, and none in line. A batch that's too large
is split under the lock when its turn comes, which took 10 µs a key for two million cut to single keys.

## Where things are

| Path | What it has |
|-|-|
| batcher.stet | The exports, and what each guarantees |
| core/ | Batches, and the ledger that keeps each lookup until it's answered |
| timing/ | Workers, response times, the decision to send, and each backend's line and rest |
| tests/ | Examples, random pages, the audit and its model |
| go/engine, go/lookup | The cgo binding, and the API for goroutines |
| go/cmd/productpage | The demo |
| test/hosts.sh | Builds the library, and runs the Go tests and the demo |
| test/vendor.sh | Runs the example above in a module that vendors the library |
