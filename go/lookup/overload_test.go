package lookup

import (
	"context"
	"strconv"
	"sync"
	"sync/atomic"
	"testing"
	"time"
)

// overload has pages come evenly for 20 s, each with 100 ms for one private key. It returns how many
// of those that start in the second ten seconds get their value.
func overload(t *testing.T, settings Settings, pagesPerSecond int) int {
	var answered atomic.Int64
	inShopWith(t, settings, func(s *shop) {
		var pages sync.WaitGroup
		for page := range 20 * pagesPerSecond {
			at := time.Duration(page) * time.Second / time.Duration(pagesPerSecond)
			time.Sleep(time.Until(s.opened.Add(at)))
			pages.Go(func() {
				ctx, cancel := context.WithTimeout(s.Context(), 100*ms)
				defer cancel()
				w := s.Start(ctx, strconv.Itoa(page))
				defer w.Done()
				if _, err := s.prices.AskPrivate(w, "tea").Wait(); err == nil && at >= 10*time.Second {
					answered.Add(1)
				}
			})
		}
		pages.Wait()
		expectIdle(s.T, s.Batcher)
	})
	return int(answered.Load())
}

func TestOnlyTheExcessOfAnOverloadFails(t *testing.T) {
	settings := settingsOf(100, 50*ms, 4)
	for pagesPerSecond, want := range map[int]int{384: 3840, 416: 3900, 800: 3900} {
		if got := overload(t, settings, pagesPerSecond); got < want {
			t.Errorf("at %d pages a second, %d got a value; want at least %d", pagesPerSecond, got, want)
		}
	}
}

// inSteadyShop takes one call at a time, and has answered enough of them to allow each 11 ms.
func inSteadyShop(t *testing.T, test func(*shop)) {
	inShopWith(t, settingsOf(100, ms, 1), func(s *shop) {
		w := s.Start(s.Context(), "")
		for range 50 {
			must(s.prices.Ask(w, "tea").Wait())
		}
		w.Done()
		s.opened, s.calls = time.Now(), nil
		test(s)
	})
}

func TestABatchThatIsTooLateIsPassedOver(t *testing.T) {
	inSteadyShop(t, func(s *shop) {
		s.run(
			pageView{customer: "ann", keys: "a", want: values(10 * ms)},
			pageView{at: ms, ctx: s.until(15 * ms), customer: "bo", keys: "b", want: timeout(15 * ms)},
			pageView{at: 2 * ms, ctx: s.until(100 * ms), customer: "cy", keys: "c", want: values(20 * ms)},
			pageView{at: 3 * ms, customer: "di", keys: "d", want: values(30 * ms)},
		)
		s.expectCalls("0s [a]", "10ms [c]", "20ms [d]")
	})
}

func TestABatchWithJustEnoughTimeKeepsItsTurn(t *testing.T) {
	inSteadyShop(t, func(s *shop) {
		s.run(
			pageView{customer: "ann", keys: "a", want: values(10 * ms)},
			pageView{at: ms, ctx: s.until(21 * ms), customer: "bo", keys: "b", want: values(20 * ms)},
			pageView{at: 2 * ms, ctx: s.until(100 * ms), customer: "cy", keys: "c", want: values(30 * ms)},
			pageView{at: 3 * ms, customer: "di", keys: "d", want: values(40 * ms)},
		)
		s.expectCalls("0s [a]", "10ms [b]", "20ms [c]", "30ms [d]")
	})
}

func TestABatchThatIsTooLateLeavesIfNoOtherCan(t *testing.T) {
	inSteadyShop(t, func(s *shop) {
		s.run(
			pageView{customer: "ann", keys: "a", want: values(10 * ms)},
			pageView{at: ms, ctx: s.until(15 * ms), customer: "bo", keys: "b", want: timeout(15 * ms)},
		)
		s.expectCalls("0s [a]", "10ms [b]")
	})
}

func TestABatchThatWasPassedOverKeepsItsPlaceAndTakesKeys(t *testing.T) {
	inSteadyShop(t, func(s *shop) {
		s.run(
			pageView{customer: "ann", keys: "a", want: values(10 * ms)},
			pageView{at: ms, ctx: s.until(15 * ms), keys: "b", want: timeout(15 * ms)},
			pageView{at: 2 * ms, ctx: s.until(100 * ms), customer: "cy", keys: "c", want: values(20 * ms)},
			pageView{at: 3 * ms, customer: "di", keys: "d", want: values(40 * ms)},
			pageView{at: 12 * ms, keys: "e", want: values(30 * ms)},
		)
		s.expectCalls("0s [a]", "10ms [c]", "20ms [e]", "30ms [d]")
	})
}

func TestABatchIsTooLateOnceItsPatientLookupIsCanceled(t *testing.T) {
	inShopWith(t, settingsOf(2, ms, 1), func(s *shop) {
		fickle, cancel := context.WithCancel(s.Context())
		time.AfterFunc(5*ms, cancel)
		s.run(
			pageView{keys: "x", want: values(10 * ms)},
			pageView{at: ms, ctx: s.until(25 * ms), keys: "b", want: timeout(25 * ms)},
			pageView{at: 2 * ms, ctx: fickle, keys: "d", want: failures(1, 5*ms, context.Canceled)},
			pageView{at: 3 * ms, customer: "cy", keys: "c", want: values(20 * ms)},
		)
		s.expectCalls("0s [x]", "10ms [c]", "20ms [b]")
	})
}
