package lookup

import (
	"context"
	"errors"
	"slices"
	"sync/atomic"
	"testing"
	"time"
)

func TestARestsErrorIsUnavailableButNotACalls(t *testing.T) {
	if !errors.Is(ErrResting, ErrUnavailable) || errors.Is(errDown, ErrResting) {
		t.Error("ErrResting should be one kind of ErrUnavailable")
	}
}

func TestABackendThatStaysDownRestsAgain(t *testing.T) {
	inPatientShop(t, func(s *shop) {
		s.addShaky(settingsOf(2, ms, 1), func([]string) error { return errDown })
		s.run(
			pageView{keys: "a b c d e f g h i j", want: slices.Concat(
				failures(2, 10*ms, errDown), failures(2, 20*ms, errDown), failures(2, 30*ms, errDown),
				failures(4, 30*ms, ErrResting))},
			pageView{at: 129 * ms, keys: "k", want: failures(1, 129*ms, ErrResting)},
			pageView{at: 130 * ms, keys: "l", want: failures(1, 140*ms, errDown)},
			pageView{at: 239 * ms, keys: "m", want: failures(1, 239*ms, ErrResting)},
		)
		s.expectCalls("0s [a b]", "10ms [c d]", "20ms [e f]", "130ms [l]")
	})
}

func TestABackendThatRecoversPassesItsTrial(t *testing.T) {
	inPatientShop(t, func(s *shop) {
		s.addShaky(settingsOf(2, ms, noLimit), func(keys []string) error {
			switch {
			case time.Since(s.opened) > 110*ms:
				return nil
			case slices.Contains(keys, "h"):
				time.Sleep(10 * ms)
				return errBadKey
			}
			return errDown
		})
		s.run(
			pageView{keys: "a b c d e f g h", want: append(failures(6, 10*ms, errDown), failures(2, 20*ms, ErrResting)...)},
			pageView{at: 110 * ms, keys: "a b c d e f", want: values(120*ms, 120*ms, 130*ms, 130*ms, 130*ms, 130*ms)},
		)
		s.expectCallsInAnyOrder("0s [a b]", "0s [c d]", "0s [e f]", "0s [g h]", "110ms [a b]", "120ms [c d]", "120ms [e f]")
	})
}

func TestBadKeysStartNoRest(t *testing.T) {
	inPatientShop(t, func(s *shop) {
		s.addShaky(settingsOf(2, ms, 1), func([]string) error { return nil })
		views := []pageView{{at: 80 * ms, keys: "a", want: values(90 * ms)}}
		for at := 0 * ms; at < 80*ms; at += 20 * ms {
			views = append(views, pageView{at: at, keys: "bad", want: failures(1, at+10*ms, errBadKey)})
		}
		s.run(views...)
		s.expectCalls("0s [bad]", "20ms [bad]", "40ms [bad]", "60ms [bad]", "80ms [a]")
	})
}

func TestARestTurnsAwayBatchesThatWereCutOrPassedOver(t *testing.T) {
	inPatientShop(t, func(s *shop) {
		s.addShaky(settingsOf(3, ms, 1), func([]string) error {
			if time.Since(s.opened) >= 110*ms {
				return nil
			}
			return errDown
		})
		s.resizeAt(3*ms, 1)
		s.run(
			pageView{keys: "x", want: failures(1, 10*ms, errDown)},
			pageView{at: ms, ctx: s.until(35 * ms), customer: "bo", keys: "p", want: failures(1, 30*ms, ErrResting)},
			pageView{at: 2 * ms, keys: "a b c", want: []ending{{20 * ms, errDown}, {30 * ms, errDown}, {30 * ms, ErrResting}}},
			pageView{at: 130 * ms, keys: "c", want: values(140 * ms)},
		)
		s.expectCalls("0s [x]", "10ms [a]", "20ms [b]", "130ms [c]")
	})
}

func TestARestReachesABackendThatReliesOnItOnlyThroughItsOwnError(t *testing.T) {
	for returnsError, wantCalls := range map[bool]int64{false: 4, true: 3} {
		inPatientShop(t, func(s *shop) {
			settings := settingsOf(2, ms, 1)
			settings.Rest = 100 * ms
			s.addShaky(settings, func([]string) error { return errDown })
			var calls atomic.Int64
			offers := must(NewBackend(s.Batcher, settings,
				func(ctx context.Context, _ string, keys []string) ([]Row[string], error) {
					calls.Add(1)
					w := s.Start(ctx, "")
					defer w.Done()
					value, err := s.prices.Ask(w, keys[0]).Wait()
					if returnsError {
						return nil, err
					}
					return []Row[string]{{Key: keys[0], Value: value, Err: err}}, nil
				}))
			s.run(
				pageView{backend: offers, keys: "a", want: failures(1, 10*ms, errDown)},
				pageView{at: 20 * ms, backend: offers, keys: "b", want: failures(1, 30*ms, errDown)},
				pageView{at: 40 * ms, backend: offers, keys: "c", want: failures(1, 50*ms, errDown)},
				pageView{at: 60 * ms, backend: offers, keys: "d", want: failures(1, 60*ms, ErrResting)},
			)
			s.expectCalls("0s [a]", "20ms [b]", "40ms [c]")
			if calls.Load() != wantCalls {
				s.Errorf("offers had %d calls, want %d", calls.Load(), wantCalls)
			}
		})
	}
}
