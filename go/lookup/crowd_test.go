package lookup

import (
	"context"
	"fmt"
	"math/rand/v2"
	"slices"
	"strconv"
	"sync"
	"sync/atomic"
	"testing"
	"time"
)

// A crowd is customers who race through some backends, and check every answer that they get.
type crowd struct {
	*testing.T
	*Batcher
	browsers, keys int
	aisles         []*aisle
	// These are set just before Close is called, and just after it returns.
	closing, closed                       atomic.Bool
	values, canceled, refused, turnedAway atomic.Int64
}

// An aisle is a backend whose values name it, so that one from the wrong backend shows. It rejects
// the key 0.
type aisle struct {
	*Backend[reading]
	name  string
	calls meter
	// If this is set, it says whether each call is unavailable.
	isDown func() bool
	// These count the writes that have ended, and the latest that NoteWrite has returned for.
	writeMu        sync.Mutex
	version, noted atomic.Int64
}

// newCrowd has no aisles yet.
func newCrowd(t *testing.T) *crowd {
	c := &crowd{T: t, Batcher: must(New()), browsers: 16, keys: 12}
	t.Cleanup(c.Close)
	return c
}

// usualCrowd has two aisles, which never go down or limit their calls.
func usualCrowd(t *testing.T) *crowd {
	c := newCrowd(t)
	c.addAisle("prices", Settings{MaxKeys: 7, MaxWait: ms, LatencyGuess: ms / 2}, ms)
	c.addAisle("stock", Settings{MaxKeys: 3, MaxWait: ms, LatencyGuess: 3 * ms / 2}, 3*ms)
	return c
}

func (c *crowd) addAisle(name string, settings Settings, slowest time.Duration) *aisle {
	a := &aisle{name: name}
	a.Backend = must(NewBackend(c.Batcher, settings,
		func(ctx context.Context, customer string, keys []string) ([]Row[reading], error) {
			if len(keys) > settings.MaxKeys {
				c.Errorf("a call to %s has %d keys", name, len(keys))
			}
			rows := readingsOf(name+"/"+customer, keys, a.version.Load())
			isDown := a.isDown != nil && a.isDown()
			switch err := a.calls.during(ctx, rand.N(slowest)); {
			case err != nil:
				return nil, err
			case isDown:
				return nil, errDown
			case slices.Contains(keys, "0"):
				return nil, errBadKey
			}
			return rows, nil
		}))
	c.aisles = append(c.aisles, a)
	return a
}

func (a *aisle) write() {
	a.writeMu.Lock()
	defer a.writeMu.Unlock()
	version := a.version.Add(1)
	a.NoteWrite()
	a.noted.Store(version)
}

// ask makes a random lookup, and returns a function that has a worker wait for it and check it.
func (c *crowd) ask(w *Worker, customer string, a *aisle) func(*Worker) {
	if rand.N(10) == 0 {
		a.write()
	}
	key, owner, ask := strconv.Itoa(rand.N(c.keys)), "", a.Ask
	if rand.N(2) == 0 {
		owner, ask = customer, a.AskPrivate
	}
	_, mayTimeOut := w.ctx.Deadline()
	written, hasEnded := a.noted.Load(), c.closed.Load() || w.ctx.Err() != nil
	p := ask(w, key)

	return func(waiter *Worker) {
		got, err := p.WaitAs(waiter)
		isOwn := got.key == key && got.customer == a.name+"/"+owner
		switch {
		case err == nil && isOwn && got.version >= written && !hasEnded:
			c.values.Add(1)
		case err == errBadKey && key == "0" && !hasEnded:
		case err == errDown && a.isDown != nil && !hasEnded:
		case err == ErrResting && a.isDown != nil && !hasEnded:
			c.turnedAway.Add(1)
		case err == context.DeadlineExceeded && mayTimeOut:
		case err == context.Canceled && w.ctx.Err() == context.Canceled:
			c.canceled.Add(1)
		case err == ErrClosed && c.closing.Load():
			c.refused.Add(1)
		default:
			c.Errorf("%q asked %s for %s after write %d, and got %+v, %v", owner, a.name, key, written, got, err)
		}
		if again, errAgain := p.Wait(); again != got || errAgain != err {
			c.Errorf("the answer %+v, %v became %+v, %v", got, err, again, errAgain)
		}
	}
}

// build builds one page, from several parts that do the same.
func (c *crowd) build(ctx context.Context, customer string, parts int, part func(*Worker)) {
	w := c.Start(ctx, customer)
	defer w.Done()
	w.Parallel(slices.Repeat([]func(*Worker){part}, parts)...)
}

// browse builds a page whose parts each ask two aisles at once, twice over.
func (c *crowd) browse(ctx context.Context, customer string) {
	c.build(ctx, customer, 3, func(w *Worker) {
		for range 2 {
			checkPrice, checkStock := c.ask(w, customer, c.aisles[0]), c.ask(w, customer, c.aisles[1])
			checkStock(w)
			checkPrice(w)
		}
	})
}

// pageContext gives a page a context of its own. A fickle page's is canceled within 4 ms.
func (c *crowd) pageContext(isFickle bool) (context.Context, context.CancelFunc) {
	ctx, cancel := context.WithCancel(c.Context())
	if isFickle {
		time.AfterFunc(rand.N(4*ms), cancel)
	}
	return ctx, cancel
}

// race shares the browsers among four customers, runs them all, and fails if any is left waiting.
func (c *crowd) race(browser func(customer string)) {
	var group sync.WaitGroup
	for i := range c.browsers {
		group.Go(func() { browser(fmt.Sprint("customer", i%4)) })
	}
	done := make(chan struct{})
	go func() {
		group.Wait()
		close(done)
	}()
	select {
	case <-done:
	case <-time.After(time.Minute):
		c.Fatal("a lookup was never answered")
	}
}
