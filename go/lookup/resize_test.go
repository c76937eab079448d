package lookup

import (
	"slices"
	"testing"
	"time"

	"batcher/engine"
)

func TestLaterPagesGoByARaisedMaxKeys(t *testing.T) {
	inShopWith(t, settingsOf(2, 5*ms, noLimit), func(s *shop) {
		s.resizeAt(20*ms, 4)
		s.run(
			pageView{keys: "a b c d", want: values(10*ms, 10*ms, 10*ms, 10*ms)},
			pageView{at: 30 * ms, keys: "a b c d e", want: values(40*ms, 40*ms, 40*ms, 40*ms, 40*ms)},
		)
		s.expectCallsInAnyOrder("0s [a b]", "0s [c d]", "30ms [a b c d]", "30ms [e]")
	})
}

func TestPrivateLookupsGoByALoweredMaxKeys(t *testing.T) {
	inShopWith(t, settingsOf(4, 5*ms, noLimit), func(s *shop) {
		s.resize(2, nil)
		s.run(pageView{customer: "ann", keys: "a b c d e", want: values(10*ms, 10*ms, 10*ms, 10*ms, 10*ms)})
		s.expectCallsInAnyOrder("0s [a b]", "0s [c d]", "0s [e]")
	})
}

func TestAHeldBatchFillsUpToARaisedMaxKeys(t *testing.T) {
	for asksForC, want := range map[bool]string{true: "3ms [a b c]", false: "5ms [a b]"} {
		inShopWith(t, settingsOf(2, 5*ms, noLimit), func(s *shop) {
			s.resizeAt(ms, 3)
			ann := s.Start(s.Context(), "ann")
			s.prices.Ask(ann, "a")
			time.Sleep(2 * ms)
			s.prices.Ask(ann, "b")
			time.Sleep(ms)
			if asksForC {
				s.prices.Ask(ann, "c")
			}
			time.Sleep(5 * ms)
			ann.Done()
			s.run()
			s.expectCalls(want)
		})
	}
}

func TestACallInFlightIsSharedAfterAChange(t *testing.T) {
	inShopWith(t, settingsOf(4, 5*ms, noLimit), func(s *shop) {
		s.resizeAt(2*ms, 2)
		s.run(
			pageView{keys: "a b", want: values(10*ms, 10*ms)},
			pageView{at: 3 * ms, keys: "b c d e", want: values(10*ms, 13*ms, 13*ms, 13*ms)},
		)
		s.expectCallsInAnyOrder("0s [a b]", "3ms [c d]", "3ms [e]")
	})
}

func TestARefusedChangeChangesNothing(t *testing.T) {
	inShopWith(t, settingsOf(2, 5*ms, noLimit), func(s *shop) {
		s.resize(0, engine.ErrInvalidSettings)
		s.resize(-1, engine.ErrInvalidSettings)
		s.resize(2, nil)
		s.run(pageView{keys: "a b c", want: values(10*ms, 10*ms, 10*ms)})
		s.expectCallsInAnyOrder("0s [a b]", "0s [c]")
		s.Close()
		s.resize(3, ErrClosed)
	})
}

func TestAChangeIsForOneBackend(t *testing.T) {
	inShopWith(t, settingsOf(2, 5*ms, noLimit), func(s *shop) {
		warehouse := &shop{T: s.T, opened: s.opened}
		stock := must(NewBackend(s.Batcher, settingsOf(2, 5*ms, noLimit), warehouse.fetch))
		s.resize(3, nil)
		w := s.Start(s.Context(), "")
		keys := []string{"a", "b", "c"}
		var asked []*Pending[string]
		for _, key := range keys {
			asked = append(asked, s.prices.Ask(w, key), stock.Ask(w, key))
		}
		for i, p := range asked {
			s.expect(p, "/"+keys[i/2], nil)
		}
		w.Done()
		s.expectCalls("0s [a b c]")
		warehouse.expectCallsInAnyOrder("0s [a b]", "0s [c]")
	})
}

func TestAChangeKeepsARestAndItsTrial(t *testing.T) {
	inPatientShop(t, func(s *shop) {
		s.addShaky(settingsOf(2, 5*ms, noLimit), func([]string) error {
			if time.Since(s.opened) > 110*ms {
				return nil
			}
			return errDown
		})
		s.resizeAt(50*ms, 3)
		s.run(
			pageView{keys: "a b c d e f", want: failures(6, 10*ms, errDown)},
			pageView{at: 109 * ms, keys: "a", want: failures(1, 109*ms, ErrResting)},
			pageView{at: 110 * ms, keys: "a b c d e f", want: values(120*ms, 120*ms, 120*ms, 130*ms, 130*ms, 130*ms)},
		)
		s.expectCallsInAnyOrder("0s [a b]", "0s [c d]", "0s [e f]", "110ms [a b c]", "120ms [d e f]")
	})
}

func TestAChangeSendsTheBatchThatItOverfills(t *testing.T) {
	inShopWith(t, settingsOf(4, 5*ms, noLimit), func(s *shop) {
		ann := s.Start(s.Context(), "ann")
		for _, key := range []string{"a", "b", "c"} {
			s.prices.Ask(ann, key)
		}
		s.resizeAt(ms, 2)
		time.AfterFunc(8*ms, ann.Done)
		s.run()
		s.expectCallsInAnyOrder("1ms [a b]", "1ms [c]")
	})
}

func TestABadKeyIsFoundInThePartOfABatchThatWasCut(t *testing.T) {
	inShopWith(t, settingsOf(5, ms, 1), func(s *shop) {
		s.resizeAt(3*ms, 2)
		s.run(
			pageView{keys: "x", want: values(10 * ms)},
			pageView{at: ms, keys: "a bad c d e", want: slices.Concat(
				values(30*ms), failures(1, 40*ms, errBadKey), values(50*ms, 50*ms, 60*ms))},
			pageView{at: 2 * ms, keys: "f", want: values(70 * ms)},
		)
		s.expectCalls("0s [x]", "10ms [a bad]", "20ms [a]", "30ms [bad]", "40ms [c d]", "50ms [e]", "60ms [f]")
	})
}

func TestAfterAWriteOnlyTheUnsentPartOfABatchIsShared(t *testing.T) {
	inShopWith(t, settingsOf(4, ms, 1), func(s *shop) {
		s.resizeAt(2*ms, 2)
		time.AfterFunc(12*ms, s.prices.NoteWrite)
		s.run(
			pageView{keys: "x", want: values(10 * ms)},
			pageView{at: ms, keys: "a b c d", want: values(20*ms, 20*ms, 30*ms, 30*ms)},
			pageView{at: 13 * ms, keys: "a c", want: values(40*ms, 40*ms)},
		)
		s.expectCalls("0s [x]", "10ms [a b]", "20ms [c d]", "30ms [a]")
	})
}
