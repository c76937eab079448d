package lookup

import (
	"context"
	"fmt"
	"strconv"
	"testing"
	"time"
)

// addTimed adds a backend whose calls take a time that depends on their keys. Each is noted by its
// backend's name and its size.
func (s *shop) addTimed(name string, maxKeys int, took func(keys []string) time.Duration) *Backend[string] {
	settings := Settings{MaxKeys: maxKeys, MaxWait: 50 * ms, LatencyGuess: latency}
	return must(NewBackend(s.Batcher, settings,
		func(_ context.Context, _ string, keys []string) (rows []Row[string], _ error) {
			s.callsMu.Lock()
			s.calls = append(s.calls, fmt.Sprint(time.Since(s.opened), " ", name, " ", len(keys)))
			s.callsMu.Unlock()
			time.Sleep(took(keys))
			for _, key := range keys {
				rows = append(rows, Row[string]{Key: key, Value: key})
			}
			return rows, nil
		}))
}

func steadily([]string) time.Duration { return latency }

// slowAt is for a backend whose calls of one size are slower than the rest.
func slowAt(size int, took time.Duration) func([]string) time.Duration {
	return func(keys []string) time.Duration {
		if len(keys) == size {
			return took
		}
		return latency
	}
}

// runParts runs a page whose parts each have a key of their own.
func (s *shop) runParts(ctx context.Context, count int, part func(w *Worker, key string)) {
	parts := make([]func(*Worker), count)
	for i := range parts {
		parts[i] = func(w *Worker) { part(w, strconv.Itoa(i)) }
	}
	w := s.Start(ctx, "ann")
	defer w.Done()
	w.Parallel(parts...)
}

// inTurn is a part that waits for its key from each backend in turn.
func (s *shop) inTurn(backends ...*Backend[string]) func(*Worker, string) {
	return func(w *Worker, key string) {
		for _, backend := range backends {
			s.expect(backend.Ask(w, key), key, nil)
		}
	}
}

func TestAStepsCallsDoNotWaitForEachOther(t *testing.T) {
	for _, slow := range []time.Duration{latency + ms/10, 12 * ms} {
		inPatientShop(t, func(s *shop) {
			stock, prices := s.addTimed("stock", 100, slowAt(50, slow)), s.addTimed("prices", 100, steadily)
			s.runParts(s.Context(), 150, s.inTurn(stock, prices))
			s.expectTime(slow + latency)
			s.expectCallsInAnyOrder("0s stock 100", "0s stock 50", "10ms prices 100", fmt.Sprint(slow, " prices 50"))
		})
	}
}

func TestPagesOfThreeStepsMeetTheirDeadline(t *testing.T) {
	inPatientShop(t, func(s *shop) {
		stock := s.addTimed("stock", 100, slowAt(50, latency+ms/10))
		part := s.inTurn(stock, s.addTimed("prices", 100, steadily), s.addTimed("offers", 100, steadily))
		for page := range 20 {
			at := time.Duration(page) * 100 * ms
			time.Sleep(time.Until(s.opened.Add(at)))
			s.runParts(s.until(at+35*ms), 150, part)
			s.expectTime(at + 30*ms + ms/10)
		}
	})
}

func TestAStepWaitsForThePreviousStepsSlowerReply(t *testing.T) {
	inPatientShop(t, func(s *shop) {
		stock := s.addTimed("stock", 40, slowAt(20, latency+ms/10))
		s.runParts(s.Context(), 60, s.inTurn(stock, s.addTimed("prices", 100, steadily)))
		s.expectCallsInAnyOrder("0s stock 40", "0s stock 20", "10.1ms prices 60")
	})
}
