package lookup

import (
	"context"
	"errors"
	"fmt"
	"slices"
	"sync"
	"testing"
	"time"
)

// This file has the helpers that any test may need. shop_test.go and views_test.go have those for
// simulated time, and crowd_test.go those for customers who race on the real clock.

const (
	ms      = time.Millisecond
	latency = 10 * ms
	maxWait = 2 * ms
)

var (
	errBadKey   = errors.New("bad key")
	errRecalled = errors.New("recalled")
	errDown     = fmt.Errorf("%w: status 503", ErrUnavailable)
)

func must[T any](value T, err error) T {
	if err != nil {
		panic(err)
	}
	return value
}

// recovered runs a handler as a server would, and returns what it panicked with.
func recovered(handler func()) (reason any) {
	defer func() { reason = recover() }()
	handler()
	return nil
}

func brokenWidget(*Worker) { panic("boom") }

// A reading says what the backend was asked, and how many writes it had seen by then.
type reading struct {
	customer, key string
	version       int64
}

func readingsOf(customer string, keys []string, version int64) []Row[reading] {
	var rows []Row[reading]
	for _, key := range slices.Backward(keys) {
		rows = append(rows, Row[reading]{Key: key, Value: reading{customer, key, version}})
	}
	return rows
}

// expectIdle waits for the calls whose lookups gave up, and checks that nothing is left behind.
func expectIdle(t *testing.T, b *Batcher) {
	for start := time.Now(); time.Since(start) < 30*time.Second; time.Sleep(time.Millisecond) {
		b.mu.Lock()
		idle := must(b.engine.IsIdle()) && len(b.pending) == 0 && len(b.watched) == 0
		b.mu.Unlock()
		if idle {
			return
		}
	}
	t.Error("the batcher never became idle")
}

// A meter counts a backend's calls.
type meter struct {
	mu                    sync.Mutex
	total, inFlight, peak int
}

// during counts a call that takes some time, unless ctx ends first.
func (m *meter) during(ctx context.Context, took time.Duration) error {
	m.mu.Lock()
	m.total++
	m.inFlight++
	m.peak = max(m.peak, m.inFlight)
	m.mu.Unlock()
	defer func() {
		m.mu.Lock()
		m.inFlight--
		m.mu.Unlock()
	}()

	select {
	case <-time.After(took):
		return nil
	case <-ctx.Done():
		return ctx.Err()
	}
}
