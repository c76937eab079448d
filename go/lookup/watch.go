package lookup

// A worker is watched from Start until it's finished and all of its lookups are answered. Workers
// are listed by their context's Done channel, so that those who share one end in the same step.
// Otherwise finishing one of them could send another's keys.
//
// Everything here needs the Batcher's lock.
type watchList map[<-chan struct{}]map[*Worker]struct{}

func (list watchList) add(w *Worker) {
	if list[w.ended] == nil {
		list[w.ended] = map[*Worker]struct{}{}
	}
	list[w.ended][w] = struct{}{}
}

func (list watchList) remove(w *Worker) {
	w.stopWatching()
	if delete(list[w.ended], w); len(list[w.ended]) == 0 {
		delete(list, w.ended)
	}
}

func (list watchList) removeIfSettled(w *Worker) {
	if w.isFinished && len(w.unanswered) == 0 {
		list.remove(w)
	}
}

// endIfDue finishes a context's workers and cancels their lookups, if it has ended.
func (b *Batcher) endIfDue(ended <-chan struct{}) {
	select {
	case <-ended:
	default:
		return
	}
	for w := range b.watched[ended] {
		for id := range w.unanswered {
			answers, _ := b.engine.Cancel(id)
			b.deliver(answers, nil, nil)
		}
		w.finish()
	}
}
