package lookup

import (
	"context"
	"math/rand/v2"
	"slices"
	"strconv"
	"sync"
	"testing"
	"testing/synctest"
	"time"
)

// A call's time is no multiple of this, so it's always clear whether an answer came before a cancel.
const stepTime = 1013 * time.Microsecond

// A visit is a context that one or more workers use. It ends by canceling or by its deadline.
type visit struct {
	context.Context
	cancel context.CancelFunc
	endsAt time.Time
}

type visitor struct {
	worker  *Worker
	visit   *visit
	isDone  bool
	awaited *Pending[string]
}

type askedKey struct {
	*Pending[string]
	key         string
	visit       *visit
	at, endedAt time.Time
}

type sentKey struct {
	key string
	at  time.Time
}

// A history is random pages, with what they asked for and what the backend was sent.
type history struct {
	*shop
	rng      *rand.Rand
	visitors []*visitor
	asked    []*askedKey
	sentMu   sync.Mutex
	sent     []sentKey
}

func isAnswered(p *Pending[string]) bool {
	select {
	case <-p.done:
		return true
	default:
		return false
	}
}

func (h *history) fetch(ctx context.Context, customer string, keys []string) ([]Row[string], error) {
	h.sentMu.Lock()
	for _, key := range keys {
		h.sent = append(h.sent, sentKey{key, time.Now()})
	}
	h.sentMu.Unlock()
	return h.shop.fetch(ctx, customer, keys)
}

func (h *history) arrive() {
	n := len(h.visitors)
	v := &visit{endsAt: time.Now().Add(time.Hour)}
	switch {
	case n > 0 && h.rng.IntN(3) == 0:
		v = h.visitors[n-1].visit
	case h.rng.IntN(3) == 0:
		// No two visits end together, or at a step.
		left := time.Duration(h.rng.IntN(30))*stepTime + time.Duration(n+1)*time.Microsecond
		v.endsAt = time.Now().Add(left)
		v.Context, v.cancel = context.WithDeadline(h.Context(), v.endsAt)
	default:
		v.Context, v.cancel = context.WithCancel(h.Context())
	}
	worker := h.Start(context.WithValue(v, v, nil), strconv.Itoa(h.rng.IntN(2)))
	h.visitors = append(h.visitors, &visitor{worker: worker, visit: v})
}

func (h *history) ask(v *visitor) *Pending[string] {
	key := []string{"a", "b", "c", "d", "e", "bad1", "bad2"}[h.rng.IntN(7)]
	asked := &askedKey{Pending: h.prices.Ask(v.worker, key), key: key, visit: v.visit, at: time.Now()}
	h.asked = append(h.asked, asked)

	// Waiting would tell the library, so this only looks on.
	go func() {
		<-asked.done
		asked.endedAt = time.Now()
	}()
	return asked.Pending
}

// step has one of the latest workers act. It may do so straight after its context is canceled,
// before any other goroutine has heard of that.
func (h *history) step() {
	recent := h.visitors[max(0, len(h.visitors)-3):]
	v := recent[h.rng.IntN(len(recent))]
	if h.rng.IntN(4) == 0 && v.visit.Err() == nil {
		v.visit.cancel()
		v.visit.endsAt = time.Now()
	}
	if v.isDone || v.awaited != nil && !isAnswered(v.awaited) {
		return
	}
	switch h.rng.IntN(6) {
	case 0:
		v.worker.Done()
		v.isDone = true
	case 1:
		v.worker.Away(func() {})
	case 2:
		v.worker.Parallel(func(*Worker) {})
	case 3:
		v.awaited = h.ask(v)
		go v.awaited.Wait()
	default:
		h.ask(v)
		h.ask(v)
	}
}

// checkHolds checks that once nobody can ask for more, each unanswered key is in a call.
func (h *history) checkHolds() {
	if slices.ContainsFunc(h.visitors, func(v *visitor) bool { return !v.isDone && v.visit.Err() == nil }) {
		return
	}
	h.sentMu.Lock()
	defer h.sentMu.Unlock()
	for _, asked := range h.asked {
		isInFlight := func(sent sentKey) bool { return sent.key == asked.key && time.Since(sent.at) < latency }
		if !isAnswered(asked.Pending) && !slices.ContainsFunc(h.sent, isInFlight) {
			h.Errorf("%s is held, though nobody can ask for more", asked.key)
		}
	}
}

func (h *history) checkAnswers() {
	for _, asked := range h.asked {
		switch end := asked.visit.endsAt; {
		case asked.endedAt.After(end) && asked.endedAt.After(asked.at):
			h.Errorf("%s outlived its context by %v", asked.key, asked.endedAt.Sub(end))
		case !asked.endedAt.Before(end):
			h.expect(asked.Pending, "", asked.visit.Err())
		case len(asked.key) > 1:
			h.expect(asked.Pending, "", errBadKey)
		default:
			h.expect(asked.Pending, "/"+asked.key, nil)
		}
	}
}

func (h *history) checkCalls() {
	for _, sent := range h.sent {
		if !slices.ContainsFunc(h.asked, func(asked *askedKey) bool {
			isPending := !asked.at.After(sent.at) && !asked.endedAt.Before(sent.at)
			return asked.key == sent.key && isPending && asked.visit.endsAt.After(sent.at)
		}) {
			h.Errorf("%s was sent at %v, when nobody wanted it", sent.key, sent.at.Sub(h.opened))
		}
	}
}

func TestAPageWhoseContextHasEndedCostsNobodyAnything(t *testing.T) {
	for seed := range uint64(300) {
		inShopWith(t, Settings{MaxKeys: 1}, func(s *shop) {
			h := &history{shop: s, rng: rand.New(rand.NewPCG(seed, 0))}
			settings := settingsOf(2+h.rng.IntN(6), 50*ms, noLimit)
			s.prices = must(NewBackend(s.Batcher, settings, h.fetch))
			for step := range 60 {
				if step%8 == 0 {
					h.arrive()
				}
				h.step()
				synctest.Wait()
				h.checkHolds()
				time.Sleep(stepTime)
				synctest.Wait()
			}

			time.Sleep(time.Second)
			synctest.Wait()
			h.checkAnswers()
			h.checkCalls()
			for _, v := range h.visitors {
				if v.visit.Err() == nil {
					v.worker.Done()
				}
			}
			expectIdle(s.T, s.Batcher)
			if s.Failed() {
				s.Fatalf("with seed %d", seed)
			}
		})
	}
}
