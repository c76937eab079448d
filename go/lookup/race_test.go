package lookup

import (
	"context"
	"math/rand/v2"
	"sync/atomic"
	"testing"
)

func TestTheRulesHoldWhileCustomersRace(t *testing.T) {
	c := newCrowd(t)
	c.browsers, c.keys = 32, 20
	prices := c.addAisle("prices", Settings{MaxKeys: 7, MaxWait: ms, LatencyGuess: ms}, 2*ms)
	c.race(func(customer string) {
		for page := range 30 {
			ctx, cancel := t.Context(), func() {}
			if page%3 == 0 {
				ctx, cancel = context.WithTimeout(ctx, rand.N(8*ms))
			}
			c.build(ctx, customer, 4, func(w *Worker) {
				for range 4 {
					c.ask(w, customer, prices)(w)
				}
			})
			cancel()
		}
	})
	expectIdle(t, c.Batcher)
	t.Logf("%d lookups got values, around %d writes", c.values.Load(), prices.version.Load())
}

func TestCustomersCancelWhileOthersRace(t *testing.T) {
	c := usualCrowd(t)
	c.race(func(customer string) {
		for page := range 30 {
			ctx, cancel := c.pageContext(page%2 == 0)
			c.browse(ctx, customer)
			cancel()
		}
	})
	expectIdle(t, c.Batcher)
	if c.values.Load() == 0 || c.canceled.Load() == 0 {
		t.Errorf("%d lookups got values, and %d were canceled", c.values.Load(), c.canceled.Load())
	}
}

// The crowd checks every answer, so a page that's left alone has to get all of its values.
func TestPagesPanicCancelAndShareWhileOthersRace(t *testing.T) {
	c := usualCrowd(t)
	c.race(func(customer string) {
		for page := range 30 {
			ctx, cancel := c.pageContext(page%3 == 0)
			w := c.Start(ctx, customer)
			checkShared := c.ask(w, customer, c.aisles[0])
			var checkOrphan func(*Worker)
			reason := recovered(func() {
				defer w.Done()
				w.Parallel(checkShared, checkShared, func(part *Worker) {
					checkOrphan = c.ask(part, customer, c.aisles[1])
					if page%2 == 0 {
						brokenWidget(part)
					}
				})
			})
			if (reason != nil) != (page%2 == 0) {
				t.Errorf("page %d recovered %v", page, reason)
			}
			checkOrphan(w)
			cancel()
		}
	})
	expectIdle(t, c.Batcher)
}

// Each change is within its aisle's first limit, so one that reached the other aisle would show.
func TestMaxKeysChangesWhileCustomersRace(t *testing.T) {
	c := usualCrowd(t)
	c.race(func(customer string) {
		for range 30 {
			for i, highest := range []int{7, 3} {
				if err := c.aisles[i].SetMaxKeys(1 + rand.N(highest)); err != nil {
					t.Error(err)
				}
			}
			c.browse(t.Context(), customer)
		}
	})
	expectIdle(t, c.Batcher)
}

// One backend keeps going down. The other never does, so it should give every value but the bad key's.
func TestLimitsAndRestsHoldWhileCustomersRace(t *testing.T) {
	c := newCrowd(t)
	shaky := c.addAisle("shaky", Settings{MaxKeys: 3, MaxWait: ms, LatencyGuess: ms, MaxCalls: 2, Rest: 2 * ms}, ms)
	sound := c.addAisle("sound", Settings{MaxKeys: 3, MaxWait: ms, LatencyGuess: ms, MaxCalls: 3, Rest: 2 * ms}, ms)
	var calls atomic.Int64
	shaky.isDown = func() bool { return calls.Add(1)%30 < 6 }

	c.race(func(customer string) {
		for page := range 30 {
			ctx, cancel := c.pageContext(page%3 == 0)
			c.build(ctx, customer, 4, func(w *Worker) { c.ask(w, customer, c.aisles[rand.N(2)])(w) })
			cancel()
		}
	})
	expectIdle(t, c.Batcher)
	if shaky.calls.peak > 2 || sound.calls.peak > 3 || c.turnedAway.Load() == 0 {
		t.Errorf("%d and %d calls at once, and %d lookups turned away", shaky.calls.peak, sound.calls.peak, c.turnedAway.Load())
	}
}

func TestCloseWhileCustomersRace(t *testing.T) {
	for attempt := range 20 {
		c := usualCrowd(t)
		c.race(func(customer string) {
			for !c.closed.Load() && !t.Failed() {
				c.browse(t.Context(), customer)
				// Several browsers may get here at once, and the rest are in the middle of a page.
				if c.values.Load() > int64(attempt*20) {
					c.closing.Store(true)
					c.Close()
					c.closed.Store(true)
				}
			}
			c.browse(t.Context(), customer)
		})
		if c.refused.Load() == 0 {
			t.Error("no lookup was refused")
		}
	}
}
