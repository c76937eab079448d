package lookup

import (
	"context"
	"strconv"
	"sync"
	"testing"
	"testing/synctest"
	"time"
)

// flood serves 300 pages a second for three seconds, and has every call in the second one fail. It
// returns the calls that were made in that second.
func flood(t *testing.T, maxCalls int, rest time.Duration, outage error) *meter {
	var usual, failing meter
	synctest.Test(t, func(t *testing.T) {
		b := must(New())
		defer b.Close()
		opened := time.Now()
		settings := Settings{MaxKeys: 100, MaxWait: maxWait, LatencyGuess: latency, MaxCalls: maxCalls, Rest: rest}
		prices := must(NewBackend(b, settings,
			func(ctx context.Context, customer string, keys []string) ([]Row[reading], error) {
				if time.Since(opened)/time.Second == 1 {
					_ = failing.during(ctx, latency)
					return nil, outage
				}
				return readingsOf(customer, keys, 0), usual.during(ctx, latency)
			}))

		var pages sync.WaitGroup
		for page := range 900 {
			isWell := page < 290 || page > 750
			pages.Go(func() {
				ctx, cancel := context.WithTimeout(t.Context(), 250*ms)
				defer cancel()
				w := b.Start(ctx, "")
				defer w.Done()
				var asked []*Pending[reading]
				for i := range 20 {
					asked = append(asked, prices.Ask(w, strconv.Itoa(page*20+i)))
				}
				for _, p := range asked {
					if _, err := p.Wait(); err != nil && isWell {
						t.Errorf("page %d got %v", page, err)
					}
				}
			})
			time.Sleep(time.Second / 300)
		}
		pages.Wait()
		expectIdle(t, b)
	})
	t.Logf("MaxCalls %d and Rest %v: %d calls, %d at once", maxCalls, rest, failing.total, failing.peak)
	return &failing
}

func TestALimitRestrainsAnOutageThatLooksLikeBadKeys(t *testing.T) {
	if calls := flood(t, 0, 100*ms, errBadKey); calls.total < 10_000 {
		t.Error("a rest alone shouldn't restrain it")
	}
	if calls := flood(t, 8, 0, errBadKey); calls.peak != 8 || calls.total > 800 {
		t.Error("the limit should")
	}
}

func TestARestSparesABackendThatSaysItIsDown(t *testing.T) {
	// Three calls fail while up to three more are in flight, and then there's one trial after each rest.
	if calls := flood(t, 0, 100*ms, errDown); calls.total > 6+9 {
		t.Error("the backend should be left alone")
	}
}

// No call returns until all of the lookups have been made, so nearly all of them are in line.
func TestALargeLine(t *testing.T) {
	const lookups = 100_000
	for _, outage := range []error{nil, errDown} {
		b := must(New())
		defer b.Close()
		allAsked := make(chan struct{})
		backend := must(NewBackend(b, Settings{MaxKeys: 10, MaxWait: time.Minute, MaxCalls: 1, Rest: time.Hour},
			func(_ context.Context, customer string, keys []string) ([]Row[reading], error) {
				<-allAsked
				return readingsOf(customer, keys, 0), outage
			}))
		w := b.Start(t.Context(), "ann")
		asked := make([]*Pending[reading], lookups)
		for i := range asked {
			asked[i] = backend.Ask(w, strconv.Itoa(i))
		}
		w.Done()
		close(allAsked)

		for i, p := range asked {
			want := outage
			if outage != nil && i >= 30 {
				want = ErrResting
			}
			if got, err := p.Wait(); err != want || (err == nil && got.key != strconv.Itoa(i)) {
				t.Fatalf("lookup %d got %+v, %v", i, got, err)
			}
		}
		expectIdle(t, b)
	}
}
