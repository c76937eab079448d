package lookup

import (
	"context"
	"fmt"
	"math/rand/v2"
	"strings"
	"testing"
	"time"
)

func (s *shop) expectAs(w *Worker, p *Pending[string], want string, wantErr error) {
	s.Helper()
	if got, err := p.WaitAs(w); got != want || err != wantErr {
		s.Errorf("got %q, %v; want %q, %v", got, err, want, wantErr)
	}
}

func TestPartsThatWaitForTheirParentsLookupDontHoldItBack(t *testing.T) {
	inPatientShop(t, func(s *shop) {
		ann := s.Start(s.Context(), "ann")
		tea := s.prices.Ask(ann, "tea")
		then := func(key string) func(*Worker) {
			return func(w *Worker) {
				s.expectAs(w, tea, "/tea", nil)
				s.expectAs(w, s.prices.Ask(w, key), "/"+key, nil)
			}
		}
		ann.Parallel(then("jam"), then("ham"))
		s.expectTime(20 * time.Millisecond)
		s.expectCalls("0s [tea]", "10ms [ham jam]")
	})
}

func TestCancelingEndsEachPartsWaitForASharedLookup(t *testing.T) {
	inPatientShop(t, func(s *shop) {
		ann, cancel := s.startFickle("ann")
		time.AfterFunc(5*time.Millisecond, cancel)
		tea := s.prices.Ask(ann, "tea")
		then := func(key string) func(*Worker) {
			return func(w *Worker) {
				s.expectAs(w, tea, "", context.Canceled)
				s.expectAs(w, s.prices.Ask(w, key), "", context.Canceled)
				s.expectTime(5 * time.Millisecond)
			}
		}
		ann.Parallel(then("jam"), then("ham"))
		time.Sleep(time.Second)
		s.expectCalls("0s [tea]")
	})
}

func TestAPartThatWaitsWhileAwayStaysAway(t *testing.T) {
	inPatientShop(t, func(s *shop) {
		ann := s.Start(s.Context(), "ann")
		tea := s.prices.Ask(ann, "tea")
		ann.Parallel(func(w *Worker) {
			w.Away(func() {
				s.expectAs(w, tea, "/tea", nil)
				s.timeToAnswer()
			})
		})
		s.expectCalls("0s [tea]", "10ms [probe]")
	})
}

func TestWaitingForAnotherCustomersLookupBlocksNobody(t *testing.T) {
	inPatientShop(t, func(s *shop) {
		ann, bo := s.Start(s.Context(), "ann"), s.Start(s.Context(), "bo")
		tea := s.prices.Ask(ann, "tea")
		ann.Done()
		s.expectAs(bo, tea, "/tea", nil)
		s.expectCalls("50ms [tea]")
	})
}

func TestAWaiterFromAnotherBatcherIsRefused(t *testing.T) {
	inShop(t, func(s *shop, ann *Worker) {
		other := must(New())
		defer other.Close()
		reason := recovered(func() { s.prices.Ask(ann, "a").WaitAs(other.Start(s.Context(), "ann")) })
		if !strings.Contains(fmt.Sprint(reason), "different Batchers") {
			s.Errorf("got the panic %v", reason)
		}
	})
}

// A slot passes a lookup from the part that makes it to any that want it.
type slot struct {
	key     string
	isAsked chan struct{}
	pending *Pending[string]
}

// In each step, every part asks for a key, and then waits for a lookup that any part has just made.
// It may do that from inside a Parallel of its own.
func TestAPageTakesOneCallAStepWhicheverLookupsItsPartsWaitFor(t *testing.T) {
	for seed := range uint64(200) {
		inPatientShop(t, func(s *shop) {
			rng := rand.New(rand.NewPCG(seed, 0))
			slots := make([][]slot, 1+rng.IntN(4))
			parts := make([]func(*Worker), 1+rng.IntN(5))
			calls := []string{"0s [tea]"}
			for step := range slots {
				var keys []string
				for i := range parts {
					keys = append(keys, fmt.Sprint(step, "-", i))
					slots[step] = append(slots[step], slot{key: keys[i], isAsked: make(chan struct{})})
				}
				calls = append(calls, fmt.Sprint(time.Duration(step+1)*latency, keys))
			}

			ann := s.Start(s.Context(), "ann")
			tea := s.prices.Ask(ann, "tea")
			for i := range parts {
				rng := rand.New(rand.NewPCG(seed, uint64(i)+1))
				parts[i] = func(w *Worker) {
					s.expectAs(w, tea, "/tea", nil)
					for _, step := range slots {
						own, wanted := &step[i], &step[rng.IntN(len(step))]
						own.pending = s.prices.Ask(w, own.key)
						close(own.isAsked)
						<-wanted.isAsked
						wait := func(w *Worker) { s.expectAs(w, wanted.pending, "/"+wanted.key, nil) }
						if rng.IntN(3) == 0 {
							w.Parallel(wait, wait)
						} else {
							wait(w)
						}
					}
				}
			}
			ann.Parallel(parts...)
			if s.expectCalls(calls...); s.Failed() {
				s.Fatalf("with seed %d", seed)
			}
		})
	}
}
