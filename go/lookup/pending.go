package lookup

import (
	"context"
	"time"

	"batcher/engine"
)

// Pending is a lookup that has been made.
type Pending[V any] struct {
	worker *Worker
	id     engine.LookupID
	done   chan struct{} // This is closed once value and err are set.
	value  V
	err    error
}

// Wait blocks the worker that made the lookup, until it's answered or the worker's context ends. Any
// other worker should use WaitAs.
func (p *Pending[V]) Wait() (V, error) { return p.WaitAs(p.worker) }

// WaitAs gives what Wait gives, and counts w as the worker that's blocked. Any part of w's page may
// have made the lookup.
func (p *Pending[V]) WaitAs(w *Worker) (V, error) {
	if w.batcher != p.worker.batcher {
		panic("batcher: the worker and the lookup belong to different Batchers")
	}
	select {
	case <-p.done:
		return p.value, p.err
	default:
	}

	w.report(func(time.Time) {
		// The answer would count a worker as running, so one that's away has to stay that way.
		if w.absences == 0 {
			_ = w.batcher.engine.BlockOn(w.id, p.id)
		}
	})
	<-p.done
	return p.value, p.err
}

func (p *Pending[V]) receive(answer engine.Answer, rows any, callErr error) {
	// A reply can come after a cancel, and still get the lock before the news of it does.
	if p.worker.ctx.Err() == context.Canceled {
		answer.Outcome = engine.Canceled
	}
	switch answer.Outcome {
	case engine.Found:
		row := rows.([]Row[V])[answer.Row]
		p.value, p.err = row.Value, row.Err
	case engine.Missing:
		p.err = ErrMissing
	case engine.Rejected, engine.Unavailable:
		p.err = callErr
	case engine.Resting:
		p.err = ErrResting
	case engine.TimedOut:
		p.err = context.DeadlineExceeded
	case engine.Canceled:
		p.err = p.worker.ctx.Err()
	}
	close(p.done)
}

func (p *Pending[V]) asker() *Worker { return p.worker }

func (p *Pending[V]) fail(err error) {
	p.err = err
	close(p.done)
}
