package lookup

import (
	"context"
	"sync"
	"sync/atomic"
	"time"

	"batcher/engine"
)

// Worker stands for one goroutine that makes lookups. While it's running, batches that it could
// add to are held back for it.
//
// Its methods drop the engine's errors. Those mean that the worker is done or the engine is lost,
// and the next lookup reports that.
type Worker struct {
	batcher  *Batcher
	id       engine.WorkerID
	ctx      context.Context
	customer string
	absences int // How many calls of Away and Parallel it's inside. The Batcher's lock guards this.
}

// Start registers a worker. Its lookups time out at ctx's deadline, and canceling ctx ends each one
// that's waited for. The customer is empty for a guest.
func (b *Batcher) Start(ctx context.Context, customer string) *Worker {
	w := &Worker{batcher: b, ctx: ctx, customer: customer}
	b.report(func(time.Time) { w.id, _ = b.engine.StartWorker(customer) })
	return w
}

// Done says that the worker will make no more lookups.
func (w *Worker) Done() {
	w.batcher.report(func(time.Time) { _ = w.batcher.engine.FinishWorker(w.id) })
}

// Away runs something slow that makes no lookups, and holds no batch back meanwhile.
func (w *Worker) Away(slow func()) {
	w.batcher.report(w.leave)
	defer w.batcher.report(w.comeBack)
	slow()
}

func (w *Worker) leave(time.Time) {
	w.absences++
	_ = w.batcher.engine.Block(w.id)
}

func (w *Worker) comeBack(time.Time) {
	if w.absences--; w.absences == 0 {
		_ = w.batcher.engine.Unblock(w.id)
	}
}

// Parallel runs each part in a goroutine with a worker of its own, and waits for them all. If any
// panicked, it then panics with a *PartPanic for the first that did.
func (w *Worker) Parallel(parts ...func(*Worker)) {
	if len(parts) == 0 {
		return
	}
	b := w.batcher

	// All are registered before any runs, or the first to block would seem to be the only one.
	children := make([]*Worker, len(parts))
	for i := range children {
		children[i] = b.Start(w.ctx, w.customer)
	}

	// Likewise the last part hands straight back to w, so there's no moment when nobody is running.
	unfinished := len(parts)
	finish := func(child *Worker) {
		b.report(func(now time.Time) {
			_ = b.engine.FinishWorker(child.id)
			if unfinished--; unfinished == 0 {
				w.comeBack(now)
			}
		})
	}

	b.report(w.leave)
	var group sync.WaitGroup
	var firstPanic atomic.Pointer[PartPanic]
	for i, child := range children {
		group.Go(func() {
			defer finish(child)
			defer func() {
				if reason := recover(); reason != nil {
					firstPanic.CompareAndSwap(nil, partPanicOf(reason))
				}
			}()
			parts[i](child)
		})
	}
	group.Wait()
	if p := firstPanic.Load(); p != nil {
		panic(p)
	}
}
