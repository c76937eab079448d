package lookup

import (
	"context"
	"sync"
	"sync/atomic"
	"time"

	"batcher/engine"
)

// Worker stands for one goroutine that makes lookups. While it's running, batches that it could
// add to are held back for it.
//
// Its methods drop the engine's errors. Those mean that the worker is done or the engine is lost,
// and the next lookup reports that.
type Worker struct {
	batcher      *Batcher
	id           engine.WorkerID
	ctx          context.Context
	ended        <-chan struct{} // This is ctx.Done().
	stopWatching func() bool
	customer     string

	// The Batcher's lock guards these.
	absences   int // How many calls of Away and Parallel it's inside.
	unanswered map[engine.LookupID]struct{}
	isFinished bool
}

// Start registers a worker. When ctx ends, each of its unanswered lookups gets ctx's error, even
// after Done, and it holds no batch back any more. The customer is empty for a guest.
//
// If ctx is a Fetch's, or is derived from one, the worker serves that call, and its lookups are never
// held for any call's answers.
func (b *Batcher) Start(ctx context.Context, customer string) *Worker {
	w := &Worker{batcher: b, ctx: ctx, ended: ctx.Done(), customer: customer}
	w.unanswered = map[engine.LookupID]struct{}{}
	w.stopWatching = context.AfterFunc(ctx, func() { w.report(func(time.Time) {}) })
	start := b.engine.StartWorker
	if ctx.Value(inCall{}) != nil {
		start = b.engine.StartServingWorker
	}
	b.report(func(time.Time) {
		w.id, _ = start(customer)
		b.watched.add(w)
		b.endIfDue(w.ended)
	})
	return w
}

// report tells the engine of something that the worker did. It looks at the context first, since
// AfterFunc may not have run yet, and the event mustn't send keys that the worker has given up on.
func (w *Worker) report(event func(now time.Time)) {
	w.batcher.report(func(now time.Time) {
		w.batcher.endIfDue(w.ended)
		event(now)
	})
}

// Done says that the worker will make no more lookups.
func (w *Worker) Done() {
	w.report(func(time.Time) { w.finish() })
}

func (w *Worker) finish() {
	_ = w.batcher.engine.FinishWorker(w.id)
	w.isFinished = true
	w.batcher.watched.removeIfSettled(w)
}

// Away runs something slow that makes no lookups, and holds no batch back meanwhile.
func (w *Worker) Away(slow func()) {
	w.report(w.leave)
	defer w.report(w.comeBack)
	slow()
}

func (w *Worker) leave(time.Time) {
	w.absences++
	_ = w.batcher.engine.Block(w.id)
}

func (w *Worker) comeBack(time.Time) {
	if w.absences--; w.absences == 0 {
		_ = w.batcher.engine.Unblock(w.id)
	}
}

// Parallel runs each part in a goroutine with a worker of its own, and waits for them all. If any
// panicked, it then panics with a *PartPanic for the first that did.
func (w *Worker) Parallel(parts ...func(*Worker)) {
	if len(parts) == 0 {
		return
	}
	b := w.batcher

	// All are registered before any runs, or the first to block would seem to be the only one.
	children := make([]*Worker, len(parts))
	for i := range children {
		children[i] = b.Start(w.ctx, w.customer)
	}

	// Likewise the last part hands straight back to w, so there's no moment when nobody is running,
	// and w goes on from the step that its parts have reached.
	unfinished := len(parts)
	finish := func(child *Worker) {
		child.report(func(now time.Time) {
			if unfinished--; unfinished == 0 {
				w.comeBack(now)
			}
			child.finish()
		})
	}

	w.report(w.leave)
	var group sync.WaitGroup
	var firstPanic atomic.Pointer[PartPanic]
	for i, child := range children {
		group.Go(func() {
			defer finish(child)
			defer func() {
				if reason := recover(); reason != nil {
					firstPanic.CompareAndSwap(nil, partPanicOf(reason))
				}
			}()
			parts[i](child)
		})
	}
	group.Wait()
	if p := firstPanic.Load(); p != nil {
		panic(p)
	}
}
