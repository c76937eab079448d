package lookup

import (
	"context"
	"math/rand/v2"
	"strconv"
	"sync"
	"testing"
	"time"
)

// addRelay adds a backend whose bulk call works for a while, and then looks its key up in another.
func (s *shop) addRelay(settings Settings, work time.Duration, next *Backend[string]) *Backend[string] {
	return must(NewBackend(s.Batcher, settings,
		func(ctx context.Context, _ string, keys []string) ([]Row[string], error) {
			ctx, cancel := context.WithTimeout(ctx, time.Second)
			defer cancel()
			time.Sleep(work)
			w := s.Start(ctx, "")
			defer w.Done()
			value, err := next.Ask(w, keys[0]).Wait()
			return []Row[string]{{Key: keys[0], Value: value, Err: err}}, nil
		}))
}

// expectTeaAfter runs twenty pages, one at a time.
func (s *shop) expectTeaAfter(took time.Duration, backend *Backend[string]) {
	var views []pageView
	for page := range 20 {
		at := time.Duration(page) * 100 * ms
		views = append(views, pageView{at: at, backend: backend, keys: "tea", want: values(at + took)})
	}
	s.run(views...)
}

func TestABulkCallsOwnLookupIsNotHeldForIt(t *testing.T) {
	for _, work := range []time.Duration{ms / 10, 8 * ms} {
		inPatientShop(t, func(s *shop) { s.expectTeaAfter(work+latency, s.addRelay(patient, work, s.prices)) })
	}
}

func TestNorIsOneThatIsTwoCallsDeep(t *testing.T) {
	inPatientShop(t, func(s *shop) {
		s.expectTeaAfter(26*ms, s.addRelay(patient, 8*ms, s.addRelay(patient, 8*ms, s.prices)))
	})
}

func TestABulkCallsOwnLookupWaitsItsTurnInLine(t *testing.T) {
	inShopWith(t, settingsOf(2, ms, 1), func(s *shop) {
		s.run(
			pageView{keys: "x", want: values(10 * ms)},
			pageView{at: ms, customer: "bo", keys: "b", want: values(20 * ms)},
			pageView{at: 3 * ms, backend: s.addRelay(settingsOf(2, ms, 1), 0, s.prices), keys: "tea", want: values(30 * ms)},
		)
		s.expectCalls("0s [x]", "10ms [b]", "20ms [tea]")
	})
}

// askPromptly takes some steps, itself or in parts, and expects none to take longer than a call.
func (s *shop) askPromptly(w *Worker, rng *rand.Rand) {
	for range 1 + rng.IntN(2) {
		if rng.IntN(4) == 0 {
			seeds := [2]uint64{rng.Uint64(), rng.Uint64()}
			w.Parallel(
				func(part *Worker) { s.askPromptly(part, rand.New(rand.NewPCG(seeds[0], 0))) },
				func(part *Worker) { s.askPromptly(part, rand.New(rand.NewPCG(seeds[1], 0))) },
			)
			continue
		}
		ask, began := s.prices.Ask, time.Now()
		if rng.IntN(3) == 0 {
			ask = s.prices.AskPrivate
		}
		must(ask(w, strconv.Itoa(rng.IntN(20))).Wait())
		if took := time.Since(began); took > latency {
			s.Errorf("a bulk call's lookup took %v", took)
		}
	}
}

// No worker here runs for any time, so a lookup can only be slow by being held for a call's answers.
// Pages overlap, so a bulk call's lookup may join a batch that's already being held.
func TestNoLookupThatServesACallWaitsForAnother(t *testing.T) {
	for seed := range uint64(100) {
		inPatientShop(t, func(s *shop) {
			fetch := func(ctx context.Context, _ string, keys []string) ([]Row[string], error) {
				rng := rand.New(rand.NewPCG(seed, uint64(must(strconv.Atoi(keys[0])))))
				timed, cancel := context.WithTimeout(ctx, time.Minute)
				defer cancel()
				time.Sleep(time.Duration(rng.IntN(9000)) * time.Microsecond)
				w := s.Start([]context.Context{ctx, timed, context.WithoutCancel(timed)}[rng.IntN(3)], "ann")
				defer w.Done()
				s.askPromptly(w, rng)
				return nil, nil
			}
			other := must(New())
			defer other.Close()
			settings := settingsOf(3, 50*ms, noLimit)
			backends := []*Backend[string]{
				s.prices, must(NewBackend(s.Batcher, settings, fetch)), must(NewBackend(other, settings, fetch)),
			}

			rng := rand.New(rand.NewPCG(seed, 0))
			var pages sync.WaitGroup
			for page := range 10 {
				backend := backends[rng.IntN(len(backends))]
				pages.Go(func() {
					w := backend.batcher.Start(s.Context(), "ann")
					defer w.Done()
					_, _ = backend.Ask(w, strconv.Itoa(page)).Wait()
				})
				time.Sleep(time.Duration(rng.IntN(15)) * ms)
			}
			pages.Wait()
			expectIdle(s.T, s.Batcher)
		})
		if t.Failed() {
			t.Fatalf("with seed %d", seed)
		}
	}
}
