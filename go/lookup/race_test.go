package lookup

import (
	"context"
	"fmt"
	"math/rand/v2"
	"slices"
	"strconv"
	"sync"
	"sync/atomic"
	"testing"
	"time"
)

// An aisle is a backend whose values name it, so that one from the wrong backend shows.
type aisle struct {
	*Backend[reading]
	name string
	// These count the writes that have ended, and the latest that NoteWrite has returned for.
	writeMu        sync.Mutex
	version, noted atomic.Int64
}

// A crowd is customers who race through two backends, and check every answer that they get.
type crowd struct {
	*testing.T
	*Batcher
	aisles []*aisle
	// These are set just before Close is called, and just after it returns.
	closing, closed           atomic.Bool
	values, canceled, refused atomic.Int64
}

func newCrowd(t *testing.T) *crowd {
	c := &crowd{T: t, Batcher: must(New())}
	t.Cleanup(c.Close)
	c.addAisle("prices", 7, time.Millisecond)
	c.addAisle("stock", 3, 3*time.Millisecond)
	return c
}

func (c *crowd) addAisle(name string, maxKeys int, slowest time.Duration) {
	a := &aisle{name: name}
	settings := Settings{MaxKeys: maxKeys, MaxWait: time.Millisecond, LatencyGuess: slowest / 2}
	a.Backend = must(NewBackend(c.Batcher, settings,
		func(ctx context.Context, customer string, keys []string) ([]Row[reading], error) {
			if len(keys) > maxKeys {
				c.Errorf("a call to %s has %d keys", name, len(keys))
			}
			rows := readingsOf(name+"/"+customer, keys, a.version.Load())
			select {
			case <-time.After(rand.N(slowest)):
			case <-ctx.Done():
				return nil, ctx.Err()
			}
			if slices.Contains(keys, "0") {
				return nil, errBadKey
			}
			return rows, nil
		}))
	c.aisles = append(c.aisles, a)
}

func (a *aisle) write() {
	a.writeMu.Lock()
	defer a.writeMu.Unlock()
	version := a.version.Add(1)
	a.NoteWrite()
	a.noted.Store(version)
}

// ask makes a random lookup, and returns a function that has a worker wait for it and check it.
func (c *crowd) ask(w *Worker, customer string, a *aisle) func(*Worker) {
	if rand.N(10) == 0 {
		a.write()
	}
	key, owner, ask := strconv.Itoa(rand.N(12)), "", a.Ask
	if rand.N(2) == 0 {
		owner, ask = customer, a.AskPrivate
	}
	written, isTooLate := a.noted.Load(), c.closed.Load() || w.ctx.Err() != nil
	p := ask(w, key)

	return func(waiter *Worker) {
		got, err := p.WaitAs(waiter)
		isOwn := got.key == key && got.customer == a.name+"/"+owner
		switch {
		case err == nil && isOwn && got.version >= written && !isTooLate:
			c.values.Add(1)
		case err == errBadKey && key == "0" && !isTooLate:
		case err == context.Canceled && w.ctx.Err() != nil:
			c.canceled.Add(1)
		case err == ErrClosed && c.closing.Load():
			c.refused.Add(1)
		default:
			c.Errorf("%q asked %s for %s after write %d, and got %+v, %v", owner, a.name, key, written, got, err)
		}
		if again, errAgain := p.Wait(); again != got || errAgain != err {
			c.Errorf("the answer %+v, %v became %+v, %v", got, err, again, errAgain)
		}
	}
}

// browse builds one page. Each part asks both backends at once, twice over.
func (c *crowd) browse(ctx context.Context, customer string) {
	part := func(w *Worker) {
		for range 2 {
			checkPrice, checkStock := c.ask(w, customer, c.aisles[0]), c.ask(w, customer, c.aisles[1])
			checkStock(w)
			checkPrice(w)
		}
	}
	w := c.Start(ctx, customer)
	defer w.Done()
	w.Parallel(part, part, part)
}

// race runs 16 browsers for four customers, and fails if any is left waiting.
func (c *crowd) race(browser func(customer string)) {
	var group sync.WaitGroup
	for i := range 16 {
		group.Go(func() { browser(fmt.Sprint("customer", i%4)) })
	}
	done := make(chan struct{})
	go func() {
		group.Wait()
		close(done)
	}()
	select {
	case <-done:
	case <-time.After(time.Minute):
		c.Fatal("a lookup was never answered")
	}
}

func TestCustomersCancelWhileOthersRace(t *testing.T) {
	c := newCrowd(t)
	c.race(func(customer string) {
		for page := range 30 {
			ctx, cancel := context.WithCancel(t.Context())
			if page%2 == 0 {
				time.AfterFunc(rand.N(4*time.Millisecond), cancel)
			}
			c.browse(ctx, customer)
			cancel()
		}
	})
	expectIdle(t, c.Batcher)
	if c.values.Load() == 0 || c.canceled.Load() == 0 {
		t.Errorf("%d lookups got values, and %d were canceled", c.values.Load(), c.canceled.Load())
	}
}

// Every answer is checked as above, so a page that's left alone has to get all of its values.
func TestPagesPanicCancelAndShareWhileOthersRace(t *testing.T) {
	c := newCrowd(t)
	c.race(func(customer string) {
		for page := range 30 {
			ctx, cancel := context.WithCancel(t.Context())
			if page%3 == 0 {
				time.AfterFunc(rand.N(4*time.Millisecond), cancel)
			}
			w := c.Start(ctx, customer)
			checkShared := c.ask(w, customer, c.aisles[0])
			var checkOrphan func(*Worker)
			reason := recovered(func() {
				defer w.Done()
				w.Parallel(checkShared, checkShared, func(part *Worker) {
					checkOrphan = c.ask(part, customer, c.aisles[1])
					if page%2 == 0 {
						brokenWidget(part)
					}
				})
			})
			if (reason != nil) != (page%2 == 0) {
				t.Errorf("page %d recovered %v", page, reason)
			}
			checkOrphan(w)
			cancel()
		}
	})
	expectIdle(t, c.Batcher)
}

// Each change is within its aisle's first limit, so one that reached the other aisle would show.
func TestMaxKeysChangesWhileCustomersRace(t *testing.T) {
	c := newCrowd(t)
	c.race(func(customer string) {
		for range 30 {
			for i, highest := range []int{7, 3} {
				if err := c.aisles[i].SetMaxKeys(1 + rand.N(highest)); err != nil {
					t.Error(err)
				}
			}
			c.browse(t.Context(), customer)
		}
	})
	expectIdle(t, c.Batcher)
}

func TestCloseWhileCustomersRace(t *testing.T) {
	for attempt := range 20 {
		c := newCrowd(t)
		c.race(func(customer string) {
			for !c.closed.Load() && !t.Failed() {
				c.browse(t.Context(), customer)
				// Several browsers may get here at once, and the rest are in the middle of a page.
				if c.values.Load() > int64(attempt*20) {
					c.closing.Store(true)
					c.Close()
					c.closed.Store(true)
				}
			}
			c.browse(t.Context(), customer)
		})
		if c.refused.Load() == 0 {
			t.Error("no lookup was refused")
		}
	}
}
