package lookup

import (
	"context"
	"errors"
	"slices"
	"strings"
	"testing"
	"time"
)

const ms = time.Millisecond

// small is a backend that takes two keys in a call.
func small(maxCalls int) Settings {
	return Settings{MaxKeys: 2, MaxWait: ms, LatencyGuess: latency, MaxCalls: maxCalls}
}

// An ending is when a page got a lookup's answer, and its error if it has one.
type ending struct {
	at  time.Duration
	err error
}

// A pageView is a page that asks for some keys, waits for them in order, and finishes.
type pageView struct {
	at       time.Duration
	keys     string
	want     []ending
	ctx      context.Context  // The default never ends.
	backend  *Backend[string] // The default is prices.
	customer string           // If there's one, the keys are private.
}

func values(times ...time.Duration) (endings []ending) {
	for _, at := range times {
		endings = append(endings, ending{at: at})
	}
	return endings
}

func failures(count int, at time.Duration, err error) []ending {
	return slices.Repeat([]ending{{at, err}}, count)
}

// run makes each view at its time, and then leaves time for any stray calls.
func (s *shop) run(views ...pageView) {
	finished := make(chan struct{})
	for _, v := range views {
		time.AfterFunc(v.at, func() {
			defer func() { finished <- struct{}{} }()
			s.serve(v)
		})
	}
	for range views {
		<-finished
	}
	time.Sleep(time.Second)
	expectIdle(s.T, s.Batcher)
}

func (s *shop) serve(v pageView) {
	if v.ctx == nil {
		v.ctx = s.Context()
	}
	if v.backend == nil {
		v.backend = s.prices
	}
	ask := v.backend.Ask
	if v.customer != "" {
		ask = v.backend.AskPrivate
	}

	w := s.Start(v.ctx, v.customer)
	defer w.Done()
	keys := strings.Fields(v.keys)
	asked := make([]*Pending[string], len(keys))
	for i, key := range keys {
		asked[i] = ask(w, key)
	}
	for i, key := range keys {
		value, err := asked[i].Wait()
		at, want := time.Since(s.opened), v.want[i]
		if at != want.at || !errors.Is(err, want.err) || (err == nil && value != v.customer+"/"+key) {
			s.Errorf("%s got %q, %v at %v; want the error %v at %v", key, value, err, at, want.err, want.at)
		}
	}
}

// expectCallsInAnyOrder is for calls that leave together, whose goroutines may run in any order.
func (s *shop) expectCallsInAnyOrder(want ...string) {
	s.Helper()
	slices.Sort(s.calls)
	slices.Sort(want)
	s.expectCalls(want...)
}

func TestCallsLeaveAsThereIsRoom(t *testing.T) {
	inShopWith(t, small(2), func(s *shop) {
		s.run(pageView{keys: "a b c d e f g", want: values(10*ms, 10*ms, 10*ms, 10*ms, 20*ms, 20*ms, 20*ms)})
		s.expectCallsInAnyOrder("0s [a b]", "0s [c d]", "10ms [e f]", "10ms [g]")
	})
}

func TestABatchInLineTakesKeysAndIsSharedAfterAWrite(t *testing.T) {
	inShopWith(t, small(1), func(s *shop) {
		time.AfterFunc(4*ms, s.prices.NoteWrite)
		s.run(
			pageView{keys: "a", want: values(10 * ms)},
			pageView{at: 2 * ms, keys: "b", want: values(20 * ms)},
			pageView{at: 6 * ms, keys: "b a c", want: values(20*ms, 20*ms, 30*ms)},
		)
		s.expectCalls("0s [a]", "10ms [a b]", "20ms [c]")
	})
}

func TestHalvesKeepTheirCallsPlace(t *testing.T) {
	inShopWith(t, small(1), func(s *shop) {
		s.run(
			pageView{keys: "bad a", want: []ending{{20 * ms, errBadKey}, {30 * ms, nil}}},
			pageView{at: 2 * ms, keys: "b", want: values(40 * ms)},
		)
		s.expectCalls("0s [a bad]", "10ms [bad]", "20ms [a]", "30ms [b]")
	})
}

func TestAnUnwantedCallCountsAndAnUnwantedBatchIsDropped(t *testing.T) {
	inShopWith(t, small(1), func(s *shop) {
		fickle, cancel := context.WithCancel(s.Context())
		time.AfterFunc(ms, cancel)
		hurried, release := context.WithTimeout(s.Context(), 8*ms)
		defer release()
		s.run(
			pageView{ctx: fickle, keys: "a", want: failures(1, ms, context.Canceled)},
			pageView{at: 2 * ms, ctx: hurried, keys: "b c", want: failures(2, 8*ms, context.DeadlineExceeded)},
			pageView{at: 3 * ms, keys: "d", want: values(20 * ms)},
		)
		s.expectCalls("0s [a]", "10ms [d]")
	})
}

func TestEachBackendHasOneLineForAllCustomers(t *testing.T) {
	inShopWith(t, small(1), func(s *shop) {
		stock := must(NewBackend(s.Batcher, small(1), s.fetch))
		s.run(
			pageView{customer: "ann", keys: "a", want: values(10 * ms)},
			pageView{at: 2 * ms, customer: "bo", keys: "a", want: values(20 * ms)},
			pageView{at: 3 * ms, keys: "b", want: values(30 * ms)},
			pageView{at: 4 * ms, backend: stock, keys: "x", want: values(14 * ms)},
		)
		s.expectCalls("0s [a]", "4ms [x]", "10ms [a]", "20ms [b]")
	})
}

func TestCloseAnswersALineAndSendsNoneOfIt(t *testing.T) {
	inShopWith(t, small(1), func(s *shop) {
		time.AfterFunc(5*ms, s.Close)
		s.serve(pageView{keys: "a b c d e", want: failures(5, 5*ms, ErrClosed)})
		time.Sleep(time.Second)
		s.expectCalls("0s [a b]")
	})
}
