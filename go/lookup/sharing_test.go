package lookup

import (
	"context"
	"testing"
	"time"
)

// waitAs is the best that a part can do, as Wait can't be told who is waiting.
func waitAs(p *Pending[string], _ *Worker) (string, error) { return p.Wait() }

func (s *shop) expectAs(w *Worker, p *Pending[string], want string, wantErr error) {
	s.Helper()
	if got, err := waitAs(p, w); got != want || err != wantErr {
		s.Errorf("got %q, %v; want %q, %v", got, err, want, wantErr)
	}
}

func TestPartsThatWaitForTheirParentsLookupDontHoldItBack(t *testing.T) {
	inPatientShop(t, func(s *shop) {
		ann := s.Start(s.Context(), "ann")
		tea := s.prices.Ask(ann, "tea")
		then := func(key string) func(*Worker) {
			return func(w *Worker) {
				s.expectAs(w, tea, "/tea", nil)
				s.expectAs(w, s.prices.Ask(w, key), "/"+key, nil)
			}
		}
		ann.Parallel(then("jam"), then("ham"))
		s.expectTime(20 * time.Millisecond)
		s.expectCalls("0s [tea]", "10ms [ham jam]")
	})
}

func TestCancelingEndsEachPartsWaitForASharedLookup(t *testing.T) {
	inPatientShop(t, func(s *shop) {
		ann, cancel := s.startFickle("ann")
		time.AfterFunc(5*time.Millisecond, cancel)
		tea := s.prices.Ask(ann, "tea")
		then := func(key string) func(*Worker) {
			return func(w *Worker) {
				s.expectAs(w, tea, "", context.Canceled)
				s.expectAs(w, s.prices.Ask(w, key), "", context.Canceled)
				s.expectTime(5 * time.Millisecond)
			}
		}
		ann.Parallel(then("jam"), then("ham"))
		time.Sleep(time.Second)
		s.expectCalls("0s [tea]")
	})
}
