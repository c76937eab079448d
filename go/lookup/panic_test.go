package lookup

import (
	"bytes"
	"context"
	"errors"
	"fmt"
	"math/rand/v2"
	"net/url"
	"runtime"
	"strings"
	"testing"
	"time"
)

// expectPanic checks that a recovered panic gives this value, and a stack with this function in it.
func (s *shop) expectPanic(reason, value any, function string) {
	s.Helper()
	if p, ok := reason.(*PartPanic); !ok || p.Value != value || !bytes.Contains(p.Stack, []byte(function)) {
		s.Errorf("recovered %v, want %v from %s", reason, value, function)
	}
	if log := fmt.Sprint(reason); !strings.Contains(log, fmt.Sprint(value)) || !strings.Contains(log, function) {
		s.Errorf("a log would show %s, want %v from %s", log, value, function)
	}
}

func breaksFirst(*Worker) {
	time.Sleep(time.Millisecond)
	panic("one")
}

func breaksSecond(*Worker) {
	time.Sleep(2 * time.Millisecond)
	panic("two")
}

func TestAPartsPanicReachesTheHandlerOnceTheOthersFinish(t *testing.T) {
	inPatientShop(t, func(s *shop) {
		reason := recovered(func() {
			ann := s.Start(s.Context(), "ann")
			defer ann.Done()
			ann.Parallel(brokenWidget, func(w *Worker) {
				s.expect(s.prices.Ask(w, "jam"), "/jam", nil)
				s.expectTime(latency)
			})
		})
		s.expectPanic(reason, "boom", "brokenWidget")
		s.expectTime(latency)
		if took := s.timeToAnswer(); took != latency {
			s.Errorf("another customer's lookup took %v", took)
		}
	})
}

func TestTheFirstPanicPassesThroughNestedParallels(t *testing.T) {
	inPatientShop(t, func(s *shop) {
		reason := recovered(func() {
			s.Start(s.Context(), "ann").Parallel(func(w *Worker) { w.Parallel(breaksSecond, breaksFirst) })
		})
		s.expectPanic(reason, "one", "breaksFirst")
		s.expectTime(2 * time.Millisecond)
	})
}

func TestAnErrorThatAPartPanicsWithCanBeMatched(t *testing.T) {
	inShop(t, func(s *shop, ann *Worker) {
		reason := recovered(func() { ann.Parallel(func(*Worker) { panic(errRecalled) }) })
		if err, _ := reason.(error); !errors.Is(err, errRecalled) {
			s.Errorf("recovered %v", reason)
		}
	})
}

// A nil pointer in an error isn't a nil error, and this one panics when it's unwrapped.
func TestAFetchsErrorThatPanicsFailsOnlyItsLookup(t *testing.T) {
	inShop(t, func(s *shop, ann *Worker) {
		sloppy := must(NewBackend(s.Batcher, Settings{MaxKeys: 1},
			func(context.Context, string, []string) ([]Row[string], error) {
				return nil, (*url.Error)(nil)
			}))
		if _, err := sloppy.Ask(ann, "a").Wait(); !strings.Contains(fmt.Sprint(err), "Fetch panicked") {
			s.Errorf("got %v", err)
		}
		s.expect(s.prices.Ask(ann, "b"), "/b", nil)
	})
}

// A widget sleeps, runs its parts if it has any, and then ends in its own way.
type widget struct {
	delay                   time.Duration
	parts                   []*widget
	recovers, panics, exits bool
}

// Each delay is a different power of two, so no two widgets can panic at the same time.
func drawWidget(rng *rand.Rand, delays *[]int, depth int) *widget {
	w := &widget{delay: time.Microsecond << (*delays)[0], recovers: rng.IntN(4) == 0}
	*delays = (*delays)[1:]
	for range rng.IntN(depth + 1) {
		w.parts = append(w.parts, drawWidget(rng, delays, depth-1))
	}
	w.panics, w.exits = rng.IntN(3) == 0, rng.IntN(4) == 0
	return w
}

// outcome says how long some parts should take, and whose panic should then reach their caller.
func outcome(parts []*widget) (took time.Duration, first *widget) {
	var firstAt time.Duration
	for _, part := range parts {
		end, culprit := outcome(part.parts)
		end += part.delay
		if part.recovers {
			culprit = nil
		}
		if culprit == nil && part.panics {
			culprit = part
		}
		if culprit != nil && (first == nil || end < firstAt) {
			first, firstAt = culprit, end
		}
		took = max(took, end)
	}
	return took, first
}

func (w *widget) String() string { return fmt.Sprintf("widget<%v>", w.delay) }

func (w *widget) blowUp() { panic(w) }

// build runs widgets side by side, and each leaves a lookup behind.
func (s *shop) build(worker *Worker, widgets []*widget, asked chan<- *Pending[string]) {
	var parts []func(*Worker)
	for _, w := range widgets {
		parts = append(parts, func(part *Worker) {
			asked <- s.prices.Ask(part, "a")
			time.Sleep(w.delay)
			if w.recovers {
				recovered(func() { s.build(part, w.parts, asked) })
			} else {
				s.build(part, w.parts, asked)
			}
			if w.panics {
				part.Away(w.blowUp)
			} else if w.exits {
				runtime.Goexit()
			}
		})
	}
	worker.Parallel(parts...)
}

func TestHoweverItsPartsEndAPageGetsTheFirstPanicAndCarriesOn(t *testing.T) {
	for seed := range uint64(300) {
		inShop(t, func(s *shop, ann *Worker) {
			rng := rand.New(rand.NewPCG(seed, 0))
			delays := rng.Perm(32)
			widgets := []*widget{drawWidget(rng, &delays, 3), drawWidget(rng, &delays, 3)}
			asked := make(chan *Pending[string], 32)
			reason := recovered(func() { s.build(ann, widgets, asked) })

			took, culprit := outcome(widgets)
			s.expectTime(took)
			if culprit != nil {
				s.expectPanic(reason, culprit, "blowUp")
			} else if reason != nil {
				s.Errorf("recovered %v", reason)
			}

			close(asked)
			for p := range asked {
				s.expect(p, "/a", nil)
			}
			if took := s.timeToAnswer(); took != latency+maxWait {
				s.Errorf("Ann should be running again, but a lookup took %v", took)
			}
			ann.Done()
			expectIdle(s.T, s.Batcher)
			if s.Failed() {
				s.Fatalf("with seed %d", seed)
			}
		})
	}
}
