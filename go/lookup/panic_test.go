package lookup

import (
	"context"
	"fmt"
	"net/url"
	"strings"
	"testing"
	"time"
)

// recovered runs a handler as a server would, and returns what it panicked with.
func recovered(handler func()) (reason any) {
	defer func() { reason = recover() }()
	handler()
	return nil
}

// expectPanic checks that a recovered panic gives this value, and a stack with this function in it.
func (s *shop) expectPanic(reason any, value, function string) {
	s.Helper()
	if text := fmt.Sprint(reason); !strings.Contains(text, value) || !strings.Contains(text, function) {
		s.Errorf("recovered %v, want %q from %s", reason, value, function)
	}
}

func brokenWidget(*Worker) { panic("boom") }

func breaksFirst(*Worker) {
	time.Sleep(time.Millisecond)
	panic("one")
}

func breaksSecond(*Worker) {
	time.Sleep(2 * time.Millisecond)
	panic("two")
}

func TestAPartsPanicReachesTheHandlerOnceTheOthersFinish(t *testing.T) {
	inPatientShop(t, func(s *shop) {
		reason := recovered(func() {
			ann := s.Start(s.Context(), "ann")
			defer ann.Done()
			ann.Parallel(brokenWidget, func(w *Worker) {
				s.expect(s.prices.Ask(w, "jam"), "/jam", nil)
				s.expectTime(latency)
			})
		})
		s.expectPanic(reason, "boom", "brokenWidget")
		s.expectTime(latency)
		if took := s.timeToAnswer(); took != latency {
			s.Errorf("another customer's lookup took %v", took)
		}
	})
}

func TestTheFirstPanicPassesThroughNestedParallels(t *testing.T) {
	inPatientShop(t, func(s *shop) {
		reason := recovered(func() {
			s.Start(s.Context(), "ann").Parallel(func(w *Worker) { w.Parallel(breaksSecond, breaksFirst) })
		})
		s.expectPanic(reason, "one", "breaksFirst")
		s.expectTime(2 * time.Millisecond)
	})
}

// A nil pointer in an error isn't a nil error, and this one panics when it's unwrapped.
func TestAFetchsErrorThatPanicsFailsOnlyItsLookup(t *testing.T) {
	inShop(t, func(s *shop, ann *Worker) {
		sloppy := must(NewBackend(s.Batcher, Settings{MaxKeys: 1},
			func(context.Context, string, []string) ([]Row[string], error) {
				return nil, (*url.Error)(nil)
			}))
		if _, err := sloppy.Ask(ann, "a").Wait(); !strings.Contains(fmt.Sprint(err), "Fetch panicked") {
			s.Errorf("got %v", err)
		}
		s.expect(s.prices.Ask(ann, "b"), "/b", nil)
	})
}
