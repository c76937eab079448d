package lookup

import (
	"context"
	"errors"
	"slices"
	"strings"
	"time"
)

// A pageView is a page that asks for some keys, waits for them in order, and finishes.
type pageView struct {
	at       time.Duration
	keys     string
	want     []ending
	ctx      context.Context  // The default never ends.
	backend  *Backend[string] // The default is prices.
	customer string           // If there's one, the keys are private.
}

// An ending is when a page got a lookup's answer, and its error if it has one.
type ending struct {
	at  time.Duration
	err error
}

func values(times ...time.Duration) (endings []ending) {
	for _, at := range times {
		endings = append(endings, ending{at: at})
	}
	return endings
}

func failures(count int, at time.Duration, err error) []ending {
	return slices.Repeat([]ending{{at, err}}, count)
}

func timeout(at time.Duration) []ending { return failures(1, at, context.DeadlineExceeded) }

// run makes each view at its time, and then leaves time for any stray calls.
func (s *shop) run(views ...pageView) {
	finished := make(chan struct{})
	for _, v := range views {
		time.AfterFunc(v.at, func() {
			defer func() { finished <- struct{}{} }()
			s.serve(v)
		})
	}
	for range views {
		<-finished
	}
	time.Sleep(time.Second)
	expectIdle(s.T, s.Batcher)
}

func (s *shop) serve(v pageView) {
	if v.ctx == nil {
		v.ctx = s.Context()
	}
	if v.backend == nil {
		v.backend = s.prices
	}
	ask := v.backend.Ask
	if v.customer != "" {
		ask = v.backend.AskPrivate
	}

	w := s.Start(v.ctx, v.customer)
	defer w.Done()
	keys := strings.Fields(v.keys)
	asked := make([]*Pending[string], len(keys))
	for i, key := range keys {
		asked[i] = ask(w, key)
	}
	for i, key := range keys {
		value, err := asked[i].Wait()
		at, want := time.Since(s.opened), v.want[i]
		if at != want.at || !errors.Is(err, want.err) || (err == nil && value != v.customer+"/"+key) {
			s.Errorf("%s got %q, %v at %v; want the error %v at %v", key, value, err, at, want.err, want.at)
		}
	}
}
