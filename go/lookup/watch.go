package lookup

import (
	"time"

	"batcher/engine"
)

// A watch has the unfinished workers and unanswered lookups of one context, and lasts only while
// there are any. It ends them all in one step, or finishing one worker could send another's keys.
//
// It knows its context only by the Done channel. Pages may share that for as long as the service
// runs, and context.AfterFunc would keep the first page's values all that time.
type watch struct {
	ended   <-chan struct{}
	dropped chan struct{}
	workers map[engine.WorkerID]struct{}
	lookups map[engine.LookupID]struct{}
}

func (b *Batcher) watchFor(ended <-chan struct{}) *watch {
	if w := b.watches[ended]; w != nil {
		return w
	}
	w := &watch{
		ended:   ended,
		dropped: make(chan struct{}),
		workers: map[engine.WorkerID]struct{}{},
		lookups: map[engine.LookupID]struct{}{},
	}
	b.watches[ended] = w
	if ended != nil {
		go func() {
			select {
			case <-ended:
				b.report(func(time.Time) { b.endIfDue(w) })
			case <-w.dropped:
			}
		}()
	}
	return w
}

// endIfDue cancels the watch's lookups and finishes its workers, if its context has ended.
func (b *Batcher) endIfDue(w *watch) {
	select {
	case <-w.ended:
	default:
		return
	}
	for id := range w.lookups {
		answers, _ := b.engine.Cancel(id)
		b.deliver(answers, nil, nil)
	}
	for id := range w.workers {
		b.finishWorker(w, id)
	}
}

func (b *Batcher) finishWorker(w *watch, id engine.WorkerID) {
	_ = b.engine.FinishWorker(id)
	delete(w.workers, id)
	b.dropIfEmpty(w)
}

func (b *Batcher) dropIfEmpty(w *watch) {
	if len(w.workers) == 0 && len(w.lookups) == 0 {
		b.drop(w)
	}
}

func (b *Batcher) drop(w *watch) {
	if b.watches[w.ended] == w {
		delete(b.watches, w.ended)
		close(w.dropped)
	}
}
