// Package lookup lets goroutines ask for one key at a time, and makes bulk calls for them. The Stet
// library makes every decision. This package adds a lock, a timer and a goroutine for each call,
// and watches each worker's context.
package lookup

import (
	"context"
	"errors"
	"fmt"
	"sync"
	"time"

	"batcher/engine"
)

var (
	// ErrMissing means that the backend's reply had no row for the key.
	ErrMissing = errors.New("batcher: no such key")
	// ErrUnavailable is for a Fetch to wrap when no key is to blame, so that the call isn't split.
	// Only such an error can start a rest.
	ErrUnavailable = errors.New("batcher: backend unavailable")
	// ErrResting is given in place of a call while a backend rests. It wraps ErrUnavailable.
	ErrResting = fmt.Errorf("%w: resting after repeated failures", ErrUnavailable)
	// ErrClosed is given to each lookup that's pending at Close, or is made afterward.
	ErrClosed = engine.ErrClosed
)

// Batcher is shared by a whole service, and is safe for concurrent use.
type Batcher struct {
	ctx  context.Context // Each Fetch gets this.
	stop context.CancelFunc

	mu      sync.Mutex
	engine  *engine.Engine
	senders map[engine.BackendID]func(engine.Call)
	pending map[engine.LookupID]receiver
	watched watchList
	timer   *time.Timer
	wakeAt  time.Time
}

// inCall is the key that marks a Fetch's context, and so any that's derived from it. All Batchers
// share it, since their calls may serve each other's.
type inCall struct{}

// A receiver is a Pending of any type. The rows are a []Row of that type, or nil.
type receiver interface {
	receive(answer engine.Answer, rows any, callErr error)
	fail(err error)
	asker() *Worker
}

// New makes a Batcher with no backends. Close it to free its memory.
func New() (*Batcher, error) {
	e, err := engine.New(time.Now())
	if err != nil {
		return nil, err
	}
	b := &Batcher{
		engine:  e,
		senders: map[engine.BackendID]func(engine.Call){},
		pending: map[engine.LookupID]receiver{},
		watched: watchList{},
	}
	b.ctx, b.stop = context.WithCancel(context.WithValue(context.Background(), inCall{}, true))
	return b, nil
}

// Close fails each pending lookup with ErrClosed, and cancels the context of each Fetch.
func (b *Batcher) Close() {
	b.mu.Lock()
	defer b.mu.Unlock()
	b.engine.Close()
	b.abandon(ErrClosed)
}

// report tells the engine of an event, and then does whatever has become due.
func (b *Batcher) report(event func(now time.Time)) {
	b.mu.Lock()
	defer b.mu.Unlock()
	now := time.Now()
	event(now)

	// Poll fails only if the engine is lost, so events can leave that case to be handled here.
	work, err := b.engine.Poll(now)
	if err != nil {
		b.abandon(err)
		return
	}
	b.deliver(work.Answers, nil, nil)
	for _, call := range work.Calls {
		go b.senders[call.Backend](call)
	}
	b.setTimer(work.WakeAt)
}

// deliver runs none of the service's code, so a lookup that an answer leads to can't reenter it.
func (b *Batcher) deliver(answers []engine.Answer, rows any, callErr error) {
	for _, answer := range answers {
		pending := b.pending[answer.Lookup]
		pending.receive(answer, rows, callErr)
		delete(b.pending, answer.Lookup)
		delete(pending.asker().unanswered, answer.Lookup)
		b.watched.removeIfSettled(pending.asker())
	}
}

func (b *Batcher) abandon(err error) {
	for _, pending := range b.pending {
		pending.fail(err)
	}
	clear(b.pending)
	for _, workers := range b.watched {
		for w := range workers {
			b.watched.remove(w)
		}
	}
	b.setTimer(time.Time{})
	b.stop()
}

func (b *Batcher) setTimer(wakeAt time.Time) {
	if wakeAt.Equal(b.wakeAt) {
		return
	}
	b.wakeAt = wakeAt
	if b.timer != nil {
		b.timer.Stop()
	}
	if !wakeAt.IsZero() {
		b.timer = time.AfterFunc(time.Until(wakeAt), func() { b.report(func(time.Time) {}) })
	}
}
