package lookup

import (
	"context"
	"errors"
	"fmt"
	"runtime/debug"
	"time"

	"batcher/engine"
)

// Settings is what the library has to know about a backend.
type Settings = engine.Settings

// Row is a backend's value or error for one key. Merged lookups share Value, so don't change
// anything that it points to.
type Row[V any] struct {
	Key   string
	Value V
	Err   error
}

// Fetch makes one bulk call, and may return its rows in any order. The customer is empty for public
// data. A call serves many requests, so ctx has none of their deadlines: give it a timeout. To look
// something up in another backend, start the worker with ctx, or a context derived from it.
//
// After an error or a panic, each half of the keys is tried again, unless the error wraps
// ErrUnavailable.
type Fetch[V any] func(ctx context.Context, customer string, keys []string) ([]Row[V], error)

// Backend looks up values of one type. It's safe for concurrent use.
type Backend[V any] struct {
	batcher *Batcher
	id      engine.BackendID
	fetch   Fetch[V]
}

// NewBackend adds a backend to a Batcher.
func NewBackend[V any](b *Batcher, settings Settings, fetch Fetch[V]) (*Backend[V], error) {
	b.mu.Lock()
	defer b.mu.Unlock()
	id, err := b.engine.AddBackend(settings)
	if err != nil {
		return nil, err
	}
	backend := &Backend[V]{batcher: b, id: id, fetch: fetch}
	b.senders[id] = backend.send
	return backend, nil
}

// Ask starts a lookup of public data, and doesn't wait for it.
func (backend *Backend[V]) Ask(w *Worker, key string) *Pending[V] {
	return backend.ask(w, engine.Request{Backend: backend.id, Key: key})
}

// AskPrivate starts a lookup of data that belongs to the worker's customer.
func (backend *Backend[V]) AskPrivate(w *Worker, key string) *Pending[V] {
	return backend.ask(w, engine.Request{Backend: backend.id, Key: key, Private: true})
}

func (backend *Backend[V]) ask(w *Worker, request engine.Request) *Pending[V] {
	b := backend.batcher
	if w.batcher != b {
		// Its id would name some other worker here, who may have another customer.
		panic("batcher: the worker and the backend belong to different Batchers")
	}
	p := &Pending[V]{worker: w, done: make(chan struct{})}
	if deadline, ok := w.ctx.Deadline(); ok {
		request.Deadline = deadline
	}
	w.report(func(now time.Time) {
		err := w.ctx.Err()
		if err == nil {
			p.id, err = b.engine.Ask(w.id, request, now)
		}
		if err != nil {
			p.fail(err)
			return
		}
		b.pending[p.id] = p
		w.unanswered[p.id] = struct{}{}
	})
	return p
}

// NoteWrite keeps later lookups from sharing any call to this backend that's in flight now. Call it
// when a write has ended, even in an error, and before telling anyone that it's done.
func (backend *Backend[V]) NoteWrite() {
	b := backend.batcher
	b.report(func(time.Time) { _ = b.engine.NoteWrite(backend.id) })
}

// SetMaxKeys changes the most keys that the backend's calls may have from now on. It doesn't wait for
// the calls in flight, which include any whose Fetch is just about to start. A value below 1 gets
// engine.ErrInvalidSettings, and changes nothing.
func (backend *Backend[V]) SetMaxKeys(maxKeys int) (err error) {
	b := backend.batcher
	b.report(func(time.Time) { err = b.engine.SetMaxKeys(backend.id, maxKeys) })
	return err
}

// send makes a call, and reports how it ended even if the Fetch never returns normally.
func (backend *Backend[V]) send(call engine.Call) {
	var rows []Row[V]
	var isUnavailable bool
	err := errors.New("batcher: Fetch ended its goroutine")
	defer func() {
		if reason := recover(); reason != nil {
			err = fmt.Errorf("batcher: Fetch panicked: %v\n%s", reason, debug.Stack())
		}
		backend.finish(call.ID, rows, err, isUnavailable)
	}()
	rows, err = backend.fetch(backend.batcher.ctx, call.Customer, call.Keys)
	isUnavailable = errors.Is(err, ErrUnavailable) // This runs the error's methods, which may panic too.
}

func (backend *Backend[V]) finish(call engine.CallID, rows []Row[V], callErr error, isUnavailable bool) {
	keys := make([]string, len(rows))
	for i, row := range rows {
		keys[i] = row.Key
	}

	b := backend.batcher
	b.report(func(now time.Time) {
		var answers []engine.Answer
		switch {
		case callErr == nil:
			answers, _ = b.engine.CallSucceeded(call, keys, now)
		case isUnavailable:
			answers, _ = b.engine.CallUnavailable(call, now)
		default:
			answers, _ = b.engine.CallRejected(call, now)
		}
		b.deliver(answers, rows, callErr)
	})
}
