package lookup

import (
	"context"
	"errors"
	"fmt"
	"math/rand/v2"
	"slices"
	"strconv"
	"sync"
	"sync/atomic"
	"testing"
	"testing/synctest"
	"time"
)

// A meter counts a backend's calls.
type meter struct {
	mu                    sync.Mutex
	total, inFlight, peak int
}

// during counts a call that takes some time.
func (m *meter) during(took time.Duration) {
	m.mu.Lock()
	m.total++
	m.inFlight++
	m.peak = max(m.peak, m.inFlight)
	m.mu.Unlock()
	time.Sleep(took)
	m.mu.Lock()
	m.inFlight--
	m.mu.Unlock()
}

// flood serves 300 pages a second for three seconds, and has every call in the second one fail. It
// returns the calls that were made in that second.
func flood(t *testing.T, maxCalls int, rest time.Duration, outage error) *meter {
	var usual, failing meter
	synctest.Test(t, func(t *testing.T) {
		b := must(New())
		defer b.Close()
		opened := time.Now()
		settings := Settings{MaxKeys: 100, MaxWait: maxWait, LatencyGuess: latency, MaxCalls: maxCalls, Rest: rest}
		prices := must(NewBackend(b, settings,
			func(_ context.Context, customer string, keys []string) ([]Row[reading], error) {
				if time.Since(opened)/time.Second == 1 {
					failing.during(latency)
					return nil, outage
				}
				usual.during(latency)
				return readingsOf(customer, keys, 0), nil
			}))

		var pages sync.WaitGroup
		for page := range 900 {
			isWell := page < 290 || page > 750
			pages.Go(func() {
				ctx, cancel := context.WithTimeout(t.Context(), 250*ms)
				defer cancel()
				w := b.Start(ctx, "")
				defer w.Done()
				var asked []*Pending[reading]
				for i := range 20 {
					asked = append(asked, prices.Ask(w, strconv.Itoa(page*20+i)))
				}
				for _, p := range asked {
					if _, err := p.Wait(); err != nil && isWell {
						t.Errorf("page %d got %v", page, err)
					}
				}
			})
			time.Sleep(time.Second / 300)
		}
		pages.Wait()
		expectIdle(t, b)
	})
	t.Logf("MaxCalls %d and Rest %v: %d calls, %d at once", maxCalls, rest, failing.total, failing.peak)
	return &failing
}

func TestALimitRestrainsAnOutageThatLooksLikeBadKeys(t *testing.T) {
	if calls := flood(t, 0, 100*ms, errBadKey); calls.total < 10_000 {
		t.Error("a rest alone shouldn't restrain it")
	}
	if calls := flood(t, 8, 0, errBadKey); calls.peak != 8 || calls.total > 800 {
		t.Error("the limit should")
	}
}

func TestARestSparesABackendThatSaysItIsDown(t *testing.T) {
	// Three calls fail while up to three more are in flight, and then there's one trial after each rest.
	if calls := flood(t, 0, 100*ms, errDown); calls.total > 6+9 {
		t.Error("the backend should be left alone")
	}
}

// One backend keeps going down. The other never does, so it should give every value but the bad key's.
func TestLimitsAndRestsHoldWhileCustomersRace(t *testing.T) {
	c := &crowd{T: t, Batcher: must(New())}
	defer c.Close()
	var meters [2]meter
	var backends [2]*Backend[reading]
	for i := range backends {
		settings := Settings{MaxKeys: 3, MaxWait: ms, LatencyGuess: ms, MaxCalls: 2 + i, Rest: 2 * ms}
		var calls atomic.Int64
		backends[i] = must(NewBackend(c.Batcher, settings,
			func(_ context.Context, customer string, keys []string) ([]Row[reading], error) {
				isDown := i == 0 && calls.Add(1)%30 < 6
				meters[i].during(rand.N(ms))
				switch {
				case isDown:
					return nil, errDown
				case slices.Contains(keys, "0"):
					return nil, errBadKey
				}
				return readingsOf(fmt.Sprint(i, customer), keys, 0), nil
			}))
	}

	var turnedAway atomic.Int64
	part := func(w *Worker) {
		i, key := rand.N(2), strconv.Itoa(rand.N(12))
		owner, ask := "", backends[i].Ask
		if rand.N(2) == 0 {
			owner, ask = w.customer, backends[i].AskPrivate
		}
		switch got, err := ask(w, key).Wait(); {
		case err == nil && got == reading{customer: fmt.Sprint(i, owner), key: key}:
		case err == errBadKey && key == "0":
		case err == errDown && i == 0:
		case err == ErrResting && i == 0:
			turnedAway.Add(1)
		case errors.Is(err, context.Canceled) && w.ctx.Err() != nil:
		default:
			t.Errorf("%q asked backend %d for %s, and got %+v, %v", owner, i, key, got, err)
		}
	}
	c.race(func(customer string) {
		for page := range 30 {
			ctx, cancel := context.WithCancel(t.Context())
			if page%3 == 0 {
				time.AfterFunc(rand.N(4*ms), cancel)
			}
			w := c.Start(ctx, customer)
			w.Parallel(part, part, part, part)
			w.Done()
			cancel()
		}
	})
	expectIdle(t, c.Batcher)
	if meters[0].peak > 2 || meters[1].peak > 3 || turnedAway.Load() == 0 {
		t.Errorf("%d and %d calls at once, and %d lookups turned away", meters[0].peak, meters[1].peak, turnedAway.Load())
	}
}

// No call returns until all of the lookups have been made, so nearly all of them are in line.
func TestALargeLine(t *testing.T) {
	const lookups = 100_000
	for _, outage := range []error{nil, errDown} {
		b := must(New())
		defer b.Close()
		allAsked := make(chan struct{})
		backend := must(NewBackend(b, Settings{MaxKeys: 10, MaxWait: time.Minute, MaxCalls: 1, Rest: time.Hour},
			func(_ context.Context, customer string, keys []string) ([]Row[reading], error) {
				<-allAsked
				return readingsOf(customer, keys, 0), outage
			}))
		w := b.Start(t.Context(), "ann")
		asked := make([]*Pending[reading], lookups)
		for i := range asked {
			asked[i] = backend.Ask(w, strconv.Itoa(i))
		}
		w.Done()
		close(allAsked)

		for i, p := range asked {
			want := outage
			if outage != nil && i >= 30 {
				want = ErrResting
			}
			if got, err := p.Wait(); err != want || (err == nil && got.key != strconv.Itoa(i)) {
				t.Fatalf("lookup %d got %+v, %v", i, got, err)
			}
		}
		expectIdle(t, b)
	}
}
