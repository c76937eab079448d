# Backend lookup batcher

A library that gathers a Go service's scattered lookups into bulk calls. It merges duplicates, holds
a batch while more keys may come, and splits a failed call until the bad key is alone. The decisions
are made in Stet. The service keeps its goroutines, its connections and the values themselves.

## Build it

You need Stet, Go 1.25 or later, and a C compiler.

```sh
stet release --lib c batcher.stet -o go/engine/lib
cd go
go run ./cmd/productpage   # a page whose 382 lookups take about 19 calls, 12 of them for a bad key
go test ./...
```

To use it from your own module, run `go mod edit -require batcher@v0.0.0 -replace batcher=PATH/go`.

## Use it

```go
package main

import (
	"context"
	"fmt"
	"log"
	"time"

	"batcher/lookup"
)

// Your bulk call, which should have a timeout of its own. Any error splits the batch, so if the
// backend is down, say so with fmt.Errorf("%w: %w", lookup.ErrUnavailable, err).
func fetchPrices(ctx context.Context, customer string, skus []string) ([]lookup.Row[int], error) {
	fmt.Println("call:", skus) // call: [tea jam]
	return []lookup.Row[int]{{Key: "jam", Value: 320}, {Key: "tea", Value: 450}}, nil
}

func main() {
	// Once for the service:
	batcher, err := lookup.New()
	if err != nil {
		log.Fatal(err)
	}
	defer batcher.Close()
	prices, err := lookup.NewBackend(batcher, lookup.Settings{
		MaxKeys: 100, MaxWait: 5 * time.Millisecond, LatencyGuess: 20 * time.Millisecond,
	}, fetchPrices)
	if err != nil {
		log.Fatal(err)
	}

	// For each request:
	ctx, cancel := context.WithTimeout(context.Background(), time.Second)
	defer cancel()
	worker := batcher.Start(ctx, "ann")
	defer worker.Done()

	tea, jam := prices.Ask(worker, "tea"), prices.Ask(worker, "jam")
	fmt.Println(tea.Wait()) // 450 <nil>
	fmt.Println(jam.Wait()) // 320 <nil>
}
```

| To | Call |
|-|-|
| Ask for the customer's own data | `prices.AskPrivate(worker, key)` |
| Build parts of a page side by side | `worker.Parallel(parts...)` |
| Do something slow without holding batches back | `worker.Away(func() { … })` |
| Have later lookups see a write | `prices.NoteWrite()`, once the write has ended |

A service with its own event loop can use go/engine instead. That has no goroutines or timers: you
report each event, and `Poll` says what to send and when to poll again.

## When a batch is sent

A batch leaves at the first of these:
- It's full, or it's half of a failed call.
- It has been open for `MaxWait`.
- A deadline leaves only enough time for the call, going by the backend's recent response times. If
  time is tight from the start, the lookup is held for up to a twentieth of it.
- Every worker who could add to it is blocked, and no earlier call is expected to wake one in time.

## What's proved, and what's tested

These are proved of the Stet library, for any sequence of calls that return:
- No lookup is answered twice, or dropped without an answer. A reply answers every lookup that's
  still in its call, unless the call is split.
- A lookup's row is one for its own key, and it's told "missing" only if the reply has none. It's
  told "rejected" only if a call with just its key was.
- A lookup made after a reported write never shares a call to that backend sent before the write.
- No call has more keys than its backend allows.
- A call's lookups are all public or all one customer's, and it has only their keys.
- No index or sum can fail, apart from counters that run out after 2^56.

These are only tested, by examples and by an audit of random histories (tests/):
- That duplicates are merged, and that every batch does get sent.
- When a batch is sent, when a lookup times out, and how response times are learned.
- That nothing is left in memory afterward.

All of the Go code is only tested. That includes customers who race, under Go's race detector.

The library checks at run time that its records agree with each other. If they don't, or it runs out
of memory, each pending and later lookup gets `engine.ErrStopped`, and the process carries on.

## Cost

A lookup takes about 2 µs from Go, mostly under the Batcher's one lock (`go test -bench . ./lookup`),
or about 6 µs with two million pending. When every worker is blocked, deciding whether to wait looks
at each call that they're waiting for, which took 50 µs with 20,000 calls stuck.

## Where things are

| Path | What it has |
|-|-|
| batcher.stet | The exports, and what each guarantees |
| core/ | Batches, and the ledger that keeps each lookup until it's answered |
| timing/ | Workers, response times, and the decision to send |
| go/engine, go/lookup | The cgo binding, and the API for goroutines |
| go/cmd/productpage | The demo |
| test/hosts.sh | Builds the library, and runs the Go tests and the demo |
