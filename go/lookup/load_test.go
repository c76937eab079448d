package lookup

import (
	"context"
	"slices"
	"strconv"
	"sync/atomic"
	"testing"
	"time"
)

// No call returns until all of the lookups have been made, so they're all pending at once.
func TestALargeBacklog(t *testing.T) {
	const lookups = 100_000
	for _, shape := range []struct {
		name                     string
		customers, keys, maxKeys int
	}{
		{"one key", 1, 1, 100},
		{"one call", 1, lookups, lookups},
		{"many calls", 1, lookups, 100},
		{"many customers", 5_000, lookups, 100},
	} {
		t.Run(shape.name, func(t *testing.T) {
			b := must(New())
			defer b.Close()
			allAsked := make(chan struct{})
			backend := must(NewBackend(b, Settings{MaxKeys: shape.maxKeys, MaxWait: time.Minute},
				func(_ context.Context, customer string, keys []string) ([]Row[reading], error) {
					<-allAsked
					return readingsOf(customer, keys, 0), nil
				}))
			ctx, cancel := context.WithTimeout(t.Context(), time.Hour)
			defer cancel()

			workers := make([]*Worker, shape.customers)
			for i := range workers {
				workers[i] = b.Start(ctx, strconv.Itoa(i))
			}
			asked := make([]*Pending[reading], lookups)
			for i := range asked {
				asked[i] = backend.AskPrivate(workers[i%shape.customers], strconv.Itoa(i%shape.keys))
			}
			for _, w := range workers {
				w.Done()
			}
			close(allAsked)

			for i, p := range asked {
				want := reading{customer: strconv.Itoa(i % shape.customers), key: strconv.Itoa(i % shape.keys)}
				if got := must(p.Wait()); got != want {
					t.Fatalf("got %+v, want %+v", got, want)
				}
			}
			expectIdle(t, b)
		})
	}
}

// The backend answers nothing until every lookup has been canceled.
func TestCancelingALargeBacklog(t *testing.T) {
	const lookups = 100_000
	for _, shape := range []struct {
		name         string
		pages, parts int
	}{
		{"one page", 1, 0},
		{"many pages", 5_000, 0},
		{"many waiters", 1, 5_000},
	} {
		t.Run(shape.name, func(t *testing.T) {
			b := must(New())
			defer b.Close()
			allCanceled := make(chan struct{})
			backend := must(NewBackend(b, Settings{MaxKeys: 1_000, MaxWait: time.Minute},
				func(context.Context, string, []string) ([]Row[reading], error) {
					<-allCanceled
					return nil, errBadKey
				}))
			ctx, cancel := context.WithCancel(t.Context())
			defer cancel()

			workers := make([]*Worker, shape.pages)
			for i := range workers {
				own, release := context.WithCancel(ctx)
				defer release()
				workers[i] = b.Start(own, "ann")
			}
			asked := make([]*Pending[reading], lookups)
			for i := range asked {
				asked[i] = backend.Ask(workers[i%shape.pages], strconv.Itoa(i))
			}
			var started atomic.Int64
			workers[0].Parallel(slices.Repeat([]func(*Worker){func(part *Worker) {
				if started.Add(1) == int64(shape.parts) {
					cancel()
				}
				if _, err := asked[0].WaitAs(part); err != context.Canceled {
					t.Errorf("a part got %v", err)
				}
			}}, shape.parts)...)
			cancel()

			for _, p := range asked {
				if _, err := p.Wait(); err != context.Canceled {
					t.Fatalf("got %v", err)
				}
			}
			close(allCanceled)
			expectIdle(t, b)
		})
	}
}

// A page asks for 300 keys, half of them twice, from a backend that takes no time.
func BenchmarkPage(bench *testing.B) {
	b := must(New())
	defer b.Close()
	backend := must(NewBackend(b, Settings{MaxKeys: 100, MaxWait: maxWait},
		func(_ context.Context, customer string, keys []string) ([]Row[reading], error) {
			return readingsOf(customer, keys, 0), nil
		}))
	ctx, cancel := context.WithTimeout(bench.Context(), time.Hour)
	defer cancel()

	asked := make([]*Pending[reading], 450)
	for bench.Loop() {
		w := b.Start(ctx, "ann")
		for i := range asked {
			asked[i] = backend.Ask(w, strconv.Itoa(i*2/3))
		}
		for _, p := range asked {
			must(p.Wait())
		}
		w.Done()
	}
	bench.ReportMetric(float64(bench.Elapsed())/float64(bench.N*len(asked)), "ns/lookup")
}
