package lookup

import (
	"context"
	"errors"
	"fmt"
	"runtime"
	"slices"
	"strings"
	"sync"
	"testing"
	"testing/synctest"
	"time"
)

// A shop has one backend, whose values are "customer/key". Some keys make it misbehave.
type shop struct {
	*testing.T
	*Batcher
	prices *Backend[string]
	opened time.Time

	callsMu sync.Mutex
	calls   []string
}

// noLimit is the MaxCalls of a backend that takes any number.
const noLimit = 0

// settingsOf is for a backend whose calls are expected to take as long as a shop's do.
func settingsOf(maxKeys int, maxWait time.Duration, maxCalls int) Settings {
	return Settings{MaxKeys: maxKeys, MaxWait: maxWait, LatencyGuess: latency, MaxCalls: maxCalls}
}

// inShop runs a test in simulated time, with a worker for Ann.
func inShop(t *testing.T, test func(*shop, *Worker)) {
	settings := settingsOf(8, maxWait, noLimit)
	inShopWith(t, settings, func(s *shop) { test(s, s.Start(s.Context(), "ann")) })
}

// patient is a backend that holds a batch for longer than a call takes.
var patient = settingsOf(100, 50*ms, noLimit)

// inPatientShop has no worker yet.
func inPatientShop(t *testing.T, test func(*shop)) { inShopWith(t, patient, test) }

func inShopWith(t *testing.T, settings Settings, test func(*shop)) {
	synctest.Test(t, func(t *testing.T) {
		s := &shop{T: t, Batcher: must(New()), opened: time.Now()}
		defer s.Close()
		s.prices = must(NewBackend(s.Batcher, settings, s.fetch))
		test(s)
	})
}

func (s *shop) fetch(ctx context.Context, customer string, keys []string) ([]Row[string], error) {
	slices.Sort(keys)
	s.callsMu.Lock()
	s.calls = append(s.calls, fmt.Sprint(time.Since(s.opened), keys))
	s.callsMu.Unlock()
	select {
	case <-time.After(latency):
	case <-ctx.Done():
		return nil, ctx.Err()
	}

	var rows []Row[string]
	for _, key := range keys {
		if strings.HasPrefix(key, "bad") {
			return nil, errBadKey
		}
		switch key {
		case "down":
			return nil, fmt.Errorf("%w: status 503", ErrUnavailable)
		case "panic":
			panic("no such aisle")
		case "exit":
			runtime.Goexit()
		case "recalled":
			rows = append(rows, Row[string]{Key: key, Err: errRecalled})
		case "absent":
		default:
			rows = append(rows, Row[string]{Key: key, Value: customer + "/" + key})
		}
	}
	return rows, nil
}

// addShaky replaces prices with a backend that rests for 100 ms. A call takes its usual time, and
// then fails with any error that trouble returns.
func (s *shop) addShaky(settings Settings, trouble func(keys []string) error) {
	settings.Rest = 100 * ms
	s.prices = must(NewBackend(s.Batcher, settings,
		func(ctx context.Context, customer string, keys []string) ([]Row[string], error) {
			rows, err := s.fetch(ctx, customer, keys)
			if err == nil {
				err = trouble(keys)
			}
			return rows, err
		}))
}

func (s *shop) resize(maxKeys int, wantErr error) {
	s.Helper()
	if err := s.prices.SetMaxKeys(maxKeys); err != wantErr {
		s.Errorf("a change to %d got %v, want %v", maxKeys, err, wantErr)
	}
}

func (s *shop) resizeAt(at time.Duration, maxKeys int) {
	time.AfterFunc(at, func() { s.resize(maxKeys, nil) })
}

// until gives a context whose deadline is this long after the shop opened.
func (s *shop) until(deadline time.Duration) context.Context {
	ctx, cancel := context.WithDeadline(s.Context(), s.opened.Add(deadline))
	s.Cleanup(cancel)
	return ctx
}

// startFickle starts a worker that can be canceled.
func (s *shop) startFickle(customer string) (*Worker, context.CancelFunc) {
	ctx, cancel := context.WithCancel(s.Context())
	return s.Start(ctx, customer), cancel
}

// timeToAnswer has another customer make one lookup.
func (s *shop) timeToAnswer() time.Duration {
	bo, began := s.Start(s.Context(), "bo"), time.Now()
	defer bo.Done()
	s.expect(s.prices.Ask(bo, "probe"), "/probe", nil)
	return time.Since(began)
}

func (s *shop) expect(p *Pending[string], want string, wantErr error) {
	s.Helper()
	if got, err := p.Wait(); got != want || !errors.Is(err, wantErr) {
		s.Errorf("got %q, %v; want %q, %v", got, err, want, wantErr)
	}
}

func (s *shop) expectCalls(want ...string) {
	s.Helper()
	synctest.Wait()
	if !slices.Equal(s.calls, want) {
		s.Errorf("got calls %q, want %q", s.calls, want)
	}
}

// expectCallsInAnyOrder is for calls that leave together, whose goroutines may run in any order.
func (s *shop) expectCallsInAnyOrder(want ...string) {
	s.Helper()
	slices.Sort(s.calls)
	slices.Sort(want)
	s.expectCalls(want...)
}

func (s *shop) expectTime(want time.Duration) {
	s.Helper()
	if got := time.Since(s.opened); got != want {
		s.Errorf("the time is %v, want %v", got, want)
	}
}
