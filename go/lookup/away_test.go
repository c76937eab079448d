package lookup

import (
	"math/rand/v2"
	"strconv"
	"testing"
	"time"
)

func TestAnAwayInsideAnotherLeavesTheWorkerAway(t *testing.T) {
	inShop(t, func(s *shop, ann *Worker) {
		s.prices.Ask(ann, "a")
		ann.Away(func() {
			ann.Away(func() { time.Sleep(time.Second) })
			s.expect(s.prices.Ask(s.Start(s.Context(), "bo"), "b"), "/b", nil)
		})
		s.expectCalls("0s [a]", "1s [b]")
	})
}

func TestAPartThatWaitsForItsParentsLookupLeavesTheParentAway(t *testing.T) {
	inShop(t, func(s *shop, ann *Worker) {
		shared := s.prices.Ask(ann, "a")
		ann.Parallel(func(w *Worker) {
			s.expect(shared, "/a", nil)
			s.expect(s.prices.Ask(w, "b"), "/b", nil)
			s.expect(s.prices.Ask(w, "c"), "/c", nil)
		})
		s.expectCalls("2ms [a]", "12ms [b]", "22ms [c]")
	})
}

// Each page nests Away, Parallel and Wait at random, and runs in one goroutine at a time.
func TestAPageHoldsBatchesBackExactlyWhileItCouldAsk(t *testing.T) {
	for seed := range uint64(300) {
		inShop(t, func(s *shop, ann *Worker) {
			rng := rand.New(rand.NewPCG(seed, 0))
			var latest *Pending[string]
			var run func(w *Worker, isAway bool, depth int)
			run = func(w *Worker, isAway bool, depth int) {
				for range rng.IntN(depth + 1) {
					if !isAway {
						latest = s.prices.AskPrivate(w, strconv.Itoa(rng.Int()))
					}
					switch rng.IntN(4) {
					case 0:
						w.Away(func() { run(w, true, depth-1) })
					case 1:
						w.Parallel(func(part *Worker) { run(part, false, depth-1) })
					case 2:
						w.Parallel()
					case 3:
						must(latest.Wait())
					}
				}

				want := latency + maxWait
				if isAway {
					want = latency
				}
				if took := s.timeToAnswer(); took != want {
					s.Errorf("seed %d: a lookup took %v, want %v", seed, took, want)
				}
			}
			run(ann, false, 4)
		})
	}
}
