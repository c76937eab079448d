package lookup

import (
	"context"
	"testing"
	"time"
)

// addRelay adds a backend whose bulk call works for a while, and then looks its key up in another.
func (s *shop) addRelay(work time.Duration, next *Backend[string]) *Backend[string] {
	settings := Settings{MaxKeys: 100, MaxWait: 50 * ms, LatencyGuess: latency}
	return must(NewBackend(s.Batcher, settings,
		func(ctx context.Context, _ string, keys []string) ([]Row[string], error) {
			ctx, cancel := context.WithTimeout(ctx, time.Second)
			defer cancel()
			time.Sleep(work)
			w := s.Start(ctx, "")
			defer w.Done()
			value, err := next.Ask(w, keys[0]).Wait()
			return []Row[string]{{Key: keys[0], Value: value, Err: err}}, nil
		}))
}

// expectTeaAfter runs twenty pages, one at a time.
func (s *shop) expectTeaAfter(took time.Duration, backend *Backend[string]) {
	var views []pageView
	for page := range 20 {
		at := time.Duration(page) * 100 * ms
		views = append(views, pageView{at: at, backend: backend, keys: "tea", want: values(at + took)})
	}
	s.run(views...)
}

func TestABulkCallsOwnLookupIsNotHeldForIt(t *testing.T) {
	for _, work := range []time.Duration{ms / 10, 8 * ms} {
		inPatientShop(t, func(s *shop) { s.expectTeaAfter(work+latency, s.addRelay(work, s.prices)) })
	}
}

func TestNorIsOneThatIsTwoCallsDeep(t *testing.T) {
	inPatientShop(t, func(s *shop) { s.expectTeaAfter(26*ms, s.addRelay(8*ms, s.addRelay(8*ms, s.prices))) })
}
