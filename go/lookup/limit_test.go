package lookup

import (
	"context"
	"testing"
	"time"
)

func TestCallsLeaveAsThereIsRoom(t *testing.T) {
	inShopWith(t, settingsOf(2, ms, 2), func(s *shop) {
		s.run(pageView{keys: "a b c d e f g", want: values(10*ms, 10*ms, 10*ms, 10*ms, 20*ms, 20*ms, 20*ms)})
		s.expectCallsInAnyOrder("0s [a b]", "0s [c d]", "10ms [e f]", "10ms [g]")
	})
}

func TestABatchInLineTakesKeysAndIsSharedAfterAWrite(t *testing.T) {
	inShopWith(t, settingsOf(2, ms, 1), func(s *shop) {
		time.AfterFunc(4*ms, s.prices.NoteWrite)
		s.run(
			pageView{keys: "a", want: values(10 * ms)},
			pageView{at: 2 * ms, keys: "b", want: values(20 * ms)},
			pageView{at: 6 * ms, keys: "b a c", want: values(20*ms, 20*ms, 30*ms)},
		)
		s.expectCalls("0s [a]", "10ms [a b]", "20ms [c]")
	})
}

func TestHalvesKeepTheirCallsPlace(t *testing.T) {
	inShopWith(t, settingsOf(2, ms, 1), func(s *shop) {
		s.run(
			pageView{keys: "bad a", want: []ending{{20 * ms, errBadKey}, {30 * ms, nil}}},
			pageView{at: 2 * ms, keys: "b", want: values(40 * ms)},
		)
		s.expectCalls("0s [a bad]", "10ms [bad]", "20ms [a]", "30ms [b]")
	})
}

func TestAnUnwantedCallCountsAndAnUnwantedBatchIsDropped(t *testing.T) {
	inShopWith(t, settingsOf(2, ms, 1), func(s *shop) {
		fickle, cancel := context.WithCancel(s.Context())
		time.AfterFunc(ms, cancel)
		hurried, release := context.WithTimeout(s.Context(), 8*ms)
		defer release()
		s.run(
			pageView{ctx: fickle, keys: "a", want: failures(1, ms, context.Canceled)},
			pageView{at: 2 * ms, ctx: hurried, keys: "b c", want: failures(2, 8*ms, context.DeadlineExceeded)},
			pageView{at: 3 * ms, keys: "d", want: values(20 * ms)},
		)
		s.expectCalls("0s [a]", "10ms [d]")
	})
}

func TestEachBackendHasOneLineForAllCustomers(t *testing.T) {
	inShopWith(t, settingsOf(2, ms, 1), func(s *shop) {
		stock := must(NewBackend(s.Batcher, settingsOf(2, ms, 1), s.fetch))
		s.run(
			pageView{customer: "ann", keys: "a", want: values(10 * ms)},
			pageView{at: 2 * ms, customer: "bo", keys: "a", want: values(20 * ms)},
			pageView{at: 3 * ms, keys: "b", want: values(30 * ms)},
			pageView{at: 4 * ms, backend: stock, keys: "x", want: values(14 * ms)},
		)
		s.expectCalls("0s [a]", "4ms [x]", "10ms [a]", "20ms [b]")
	})
}

func TestCloseAnswersALineAndSendsNoneOfIt(t *testing.T) {
	inShopWith(t, settingsOf(2, ms, 1), func(s *shop) {
		time.AfterFunc(5*ms, s.Close)
		s.serve(pageView{keys: "a b c d e", want: failures(5, 5*ms, ErrClosed)})
		time.Sleep(time.Second)
		s.expectCalls("0s [a b]")
	})
}
