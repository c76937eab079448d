package lookup

import (
	"testing"
	"time"
)

func TestAnAwayInsideAnotherLeavesTheWorkerAway(t *testing.T) {
	inShop(t, func(s *shop, ann *Worker) {
		s.prices.Ask(ann, "a")
		ann.Away(func() {
			ann.Away(func() { time.Sleep(time.Second) })
			s.expect(s.prices.Ask(s.Start(s.Context(), "bo"), "b"), "/b", nil)
		})
		s.expectCalls("0s [a]", "1s [b]")
	})
}

func TestAPartThatWaitsForItsParentsLookupLeavesTheParentAway(t *testing.T) {
	inShop(t, func(s *shop, ann *Worker) {
		shared := s.prices.Ask(ann, "a")
		ann.Parallel(func(w *Worker) {
			s.expect(shared, "/a", nil)
			s.expect(s.prices.Ask(w, "b"), "/b", nil)
			s.expect(s.prices.Ask(w, "c"), "/c", nil)
		})
		s.expectCalls("2ms [a]", "12ms [b]", "22ms [c]")
	})
}
