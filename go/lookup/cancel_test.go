package lookup

import (
	"context"
	"fmt"
	"runtime"
	"testing"
	"time"
	"weak"
)

// askForBadKeys asks for 99 keys, any of which has its call rejected.
func (s *shop) askForBadKeys(w *Worker) (asked []*Pending[string], keys []string) {
	for i := range 99 {
		keys = append(keys, fmt.Sprintf("bad%02d", i))
		asked = append(asked, s.prices.Ask(w, keys[i]))
	}
	return asked, keys
}

// expectCanceled first leaves time for any calls, since waiting for a lookup mustn't be what ends it.
func (s *shop) expectCanceled(asked []*Pending[string], calls ...string) {
	s.Helper()
	time.Sleep(time.Second)
	if s.expectCalls(calls...); s.Failed() {
		return
	}
	for _, p := range asked {
		s.expect(p, "", context.Canceled)
	}
}

func TestACanceledPageMakesNoCall(t *testing.T) {
	inPatientShop(t, func(s *shop) {
		ann, cancel := s.startFickle("ann")
		asked, _ := s.askForBadKeys(ann)
		cancel()
		s.expect(asked[0], "", context.Canceled)
		ann.Done()
		s.expectCanceled(asked)
	})
}

func TestACanceledPagesCallIsNotRetried(t *testing.T) {
	inPatientShop(t, func(s *shop) {
		ann, cancel := s.startFickle("ann")
		asked, keys := s.askForBadKeys(ann)
		time.AfterFunc(5*time.Millisecond, cancel)
		s.expect(asked[0], "", context.Canceled)
		s.expectTime(5 * time.Millisecond)
		s.expectCanceled(asked, fmt.Sprint("0s ", keys))
	})
}

func TestCancelingEndsLookupsAfterDone(t *testing.T) {
	inPatientShop(t, func(s *shop) {
		ann, cancel := s.startFickle("ann")
		asked, keys := s.askForBadKeys(ann)
		ann.Done()
		time.AfterFunc(5*time.Millisecond, cancel)
		s.expectCanceled(asked, fmt.Sprint("0s ", keys))
	})
}

func TestACanceledPageNeitherHoldsNorJoinsAnothersCall(t *testing.T) {
	inPatientShop(t, func(s *shop) {
		ann, cancel := s.startFickle("ann")
		asked := []*Pending[string]{s.prices.Ask(ann, "tea"), s.prices.Ask(ann, "jam")}
		jam := s.prices.Ask(s.Start(s.Context(), "bo"), "jam")
		cancel()
		time.Sleep(time.Millisecond)
		s.expect(jam, "/jam", nil)
		s.expectTime(11 * time.Millisecond)
		s.expectCanceled(asked, "1ms [jam]")
	})
}

func TestAWorkerPastItsDeadlineHoldsNothingBack(t *testing.T) {
	inPatientShop(t, func(s *shop) {
		ctx, release := context.WithTimeout(s.Context(), 3*time.Millisecond)
		defer release()
		ann := s.Start(ctx, "ann")
		s.expect(s.prices.Ask(s.Start(s.Context(), "bo"), "jam"), "/jam", nil)
		s.expect(s.prices.Ask(ann, "tea"), "", context.DeadlineExceeded)
		s.expectCalls("3ms [jam]")
	})
}

func TestAnAnswerThatCameBeforeCancelingStands(t *testing.T) {
	inPatientShop(t, func(s *shop) {
		ann, cancel := s.startFickle("ann")
		tea := s.prices.Ask(ann, "tea")
		s.expect(s.prices.Ask(ann, "jam"), "/jam", nil)
		time.Sleep(10 * time.Millisecond)
		cancel()
		s.expect(tea, "/tea", nil)
	})
}

func TestAReplyThatComesJustAfterCancelingIsTooLate(t *testing.T) {
	inPatientShop(t, func(s *shop) {
		ann, cancel := s.startFickle("ann")
		backend := must(NewBackend(s.Batcher, Settings{MaxKeys: 1},
			func(context.Context, string, []string) ([]Row[string], error) {
				cancel()
				return []Row[string]{{Key: "tea", Value: "/tea"}}, nil
			}))
		s.expect(backend.Ask(ann, "tea"), "", context.Canceled)
	})
}

func TestAFinishedPageIsForgottenThoughItsContextLivesOn(t *testing.T) {
	inPatientShop(t, func(s *shop) {
		// Each page's context has a value of its own, and the pages overlap.
		var sessions []weak.Pointer[[64]byte]
		var previous *Worker
		for i := range 6 {
			session := new([64]byte)
			sessions = append(sessions, weak.Make(session))
			w := s.Start(context.WithValue(s.Context(), s, session), "ann")
			if previous != nil {
				previous.Done()
			}
			w.Parallel(func(part *Worker) { s.prices.Ask(part, fmt.Sprint(i)) })
			previous = w
		}
		last := s.Start(s.Context(), "bo")
		previous.Done()
		previous = nil
		time.Sleep(time.Second)

		runtime.GC()
		for i, session := range sessions {
			if session.Value() != nil {
				s.Errorf("page %d is still in memory", i)
			}
		}
		last.Done()
		expectIdle(s.T, s.Batcher)
	})
}
