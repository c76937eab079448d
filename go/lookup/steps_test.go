package lookup

import (
	"context"
	"fmt"
	"math/rand/v2"
	"strconv"
	"testing"
	"time"
)

// addTimed adds a backend whose calls take a time that depends on their keys. Each is noted by its
// backend's name and its size.
func (s *shop) addTimed(name string, maxKeys int, took func(keys []string) time.Duration) *Backend[string] {
	settings := settingsOf(maxKeys, 50*ms, noLimit)
	return must(NewBackend(s.Batcher, settings,
		func(_ context.Context, _ string, keys []string) (rows []Row[string], _ error) {
			s.callsMu.Lock()
			s.calls = append(s.calls, fmt.Sprint(time.Since(s.opened), " ", name, " ", len(keys)))
			s.callsMu.Unlock()
			time.Sleep(took(keys))
			for _, key := range keys {
				rows = append(rows, Row[string]{Key: key, Value: key})
			}
			return rows, nil
		}))
}

func steadily([]string) time.Duration { return latency }

// slowAt is for a backend whose calls of one size are slower than the rest.
func slowAt(size int, took time.Duration) func([]string) time.Duration {
	return func(keys []string) time.Duration {
		if len(keys) == size {
			return took
		}
		return latency
	}
}

// runParts runs a page whose parts each have a key of their own.
func (s *shop) runParts(ctx context.Context, count int, part func(w *Worker, key string)) {
	parts := make([]func(*Worker), count)
	for i := range parts {
		parts[i] = func(w *Worker) { part(w, strconv.Itoa(i)) }
	}
	w := s.Start(ctx, "ann")
	defer w.Done()
	w.Parallel(parts...)
}

// inTurn is a part that waits for its key from each backend in turn.
func (s *shop) inTurn(backends ...*Backend[string]) func(*Worker, string) {
	return func(w *Worker, key string) {
		for _, backend := range backends {
			s.expect(backend.Ask(w, key), key, nil)
		}
	}
}

func TestAStepsCallsDoNotWaitForEachOther(t *testing.T) {
	for _, slow := range []time.Duration{latency + ms/10, 12 * ms} {
		inPatientShop(t, func(s *shop) {
			stock, prices := s.addTimed("stock", 100, slowAt(50, slow)), s.addTimed("prices", 100, steadily)
			s.runParts(s.Context(), 150, s.inTurn(stock, prices))
			s.expectTime(slow + latency)
			s.expectCallsInAnyOrder("0s stock 100", "0s stock 50", "10ms prices 100", fmt.Sprint(slow, " prices 50"))
		})
	}
}

func TestPagesOfThreeStepsMeetTheirDeadline(t *testing.T) {
	inPatientShop(t, func(s *shop) {
		stock := s.addTimed("stock", 100, slowAt(50, latency+ms/10))
		part := s.inTurn(stock, s.addTimed("prices", 100, steadily), s.addTimed("offers", 100, steadily))
		for page := range 20 {
			at := time.Duration(page) * 100 * ms
			time.Sleep(time.Until(s.opened.Add(at)))
			s.runParts(s.until(at+35*ms), 150, part)
			s.expectTime(at + 30*ms + ms/10)
		}
	})
}

func TestAStepWaitsForThePreviousStepsSlowerReply(t *testing.T) {
	inPatientShop(t, func(s *shop) {
		stock := s.addTimed("stock", 40, slowAt(20, latency+ms/10))
		s.runParts(s.Context(), 60, s.inTurn(stock, s.addTimed("prices", 100, steadily)))
		s.expectCallsInAnyOrder("0s stock 40", "0s stock 20", "10.1ms prices 60")
	})
}

// A page's parts all take the same steps, and each call takes a slightly different time. A step may
// use several backends, or an earlier step's, and a part may take it in a part of its own.
func TestEachStepTakesOneRoundTripAndTheFewestCalls(t *testing.T) {
	const spread = 200 * time.Microsecond
	for seed := range uint64(200) {
		inPatientShop(t, func(s *shop) {
			rng := rand.New(rand.NewPCG(seed, 0))
			jittery := func(keys []string) time.Duration {
				rng := rand.New(rand.NewPCG(seed, uint64(must(strconv.Atoi(keys[0])))))
				return latency + time.Duration(rng.Int64N(spread.Microseconds()))*time.Microsecond
			}
			parts, fewestCalls := 1+rng.IntN(20), 0
			var backends []*Backend[string]
			var callsNeeded []int
			for range 3 {
				maxKeys := 1 + rng.IntN(12)
				backends = append(backends, s.addTimed("any", maxKeys, jittery))
				callsNeeded = append(callsNeeded, (parts+maxKeys-1)/maxKeys)
			}

			steps := make([]func(*Worker, string), 1+rng.IntN(4))
			goesAway := rng.IntN(4) == 0
			for i := range steps {
				used, isPrivate, isNested := rng.Perm(3)[:1+rng.IntN(2)], rng.IntN(2) == 0, rng.IntN(3) == 0
				for _, at := range used {
					fewestCalls += callsNeeded[at]
				}
				step := func(w *Worker, key string) {
					var asked []*Pending[string]
					for _, at := range used {
						ask := backends[at].Ask
						if isPrivate {
							ask = backends[at].AskPrivate
						}
						asked = append(asked, ask(w, key))
					}
					for _, p := range asked {
						s.expect(p, key, nil)
					}
				}
				steps[i] = step
				if isNested {
					steps[i] = func(w *Worker, key string) { w.Parallel(func(part *Worker) { step(part, key) }) }
				}
			}

			s.runParts(s.Context(), parts, func(w *Worker, key string) {
				for _, step := range steps {
					if goesAway {
						w.Away(func() { time.Sleep(spread) })
					}
					step(w, key)
				}
			})
			if took := time.Since(s.opened); took > time.Duration(len(steps))*(latency+2*spread) {
				t.Errorf("%d steps took %v", len(steps), took)
			}
			// No batch is held for a part that's away.
			if !goesAway && len(s.calls) != fewestCalls {
				t.Errorf("got calls %q, want %d", s.calls, fewestCalls)
			}
		})
		if t.Failed() {
			t.Fatalf("with seed %d", seed)
		}
	}
}
