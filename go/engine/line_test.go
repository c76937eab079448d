package engine

import (
	"math"
	"strconv"
	"testing"
	"time"
)

// A jam is a backend whose one call never ends.
type jam struct {
	*Engine
	backend BackendID
	pages   int
}

func newJam(t *testing.T) *jam {
	j := &jam{Engine: must(New(start))}
	t.Cleanup(j.Close)
	j.backend = must(j.AddBackend(Settings{MaxKeys: 2, MaxWait: time.Second, MaxCalls: 1}))
	j.addPage(t, start, time.Time{}, "a")
	return j
}

// addPage has a new worker ask for keys of its own, and block on the last.
func (j *jam) addPage(t *testing.T, now, deadline time.Time, keys ...string) WorkerID {
	j.pages++
	worker := must(j.StartWorker(""))
	var last LookupID
	for _, key := range keys {
		request := Request{Backend: j.backend, Key: key + strconv.Itoa(j.pages), Deadline: deadline}
		last = must(j.Ask(worker, request, now))
	}
	expect(t, j.BlockOn(worker, last), nil)
	expect(t, len(must(j.Poll(now)).Calls) == 1, j.pages == 1)
	return worker
}

// bestTime times 50 runs of something. It gives the best of several tries, since the machine may be busy.
func bestTime(run func()) time.Duration {
	best := time.Duration(math.MaxInt64)
	for range 20 {
		began := time.Now()
		for range 50 {
			run()
		}
		best = min(best, time.Since(began))
	}
	return best
}

func TestALongLineDoesNotSlowALookup(t *testing.T) {
	j := newJam(t)
	addPage := func() { j.addPage(t, start, time.Time{}, "a") }
	short := bestTime(addPage)
	for range 100_000 {
		j.addPage(t, start, time.Time{}, "a", "b")
	}
	if long := bestTime(addPage); long > 5*short {
		t.Errorf("pages took %v with a short line, and %v with a long one", short, long)
	}
}

// timeTurns makes lookups of some keys that are too late. It then times lookups that each take a turn
// ahead of those, while more that are too late join the first batch.
func timeTurns(t *testing.T, tooLate, keys int) time.Duration {
	e, _ := newEngine(t)
	backend := must(e.AddBackend(Settings{MaxKeys: 1, LatencyGuess: time.Second, MaxCalls: 1}))
	worker := must(e.StartWorker(""))
	askTooLate := func(key int) {
		request := Request{Backend: backend, Key: strconv.Itoa(key), Deadline: start.Add(time.Second)}
		must(e.Ask(worker, request, start))
	}
	for i := range tooLate {
		askTooLate(i % keys)
	}

	return bestTime(func() {
		askTooLate(0)
		must(e.Ask(worker, Request{Backend: backend, Key: "patient"}, start))
		call := must(e.Poll(start)).Calls[0]
		expect(t, call.Keys, []string{"patient"})
		must(e.CallUnavailable(call.ID, start))
	})
}

func TestBatchesThatWerePassedOverDoNotSlowALookup(t *testing.T) {
	few := timeTurns(t, 10, 10)
	for _, keys := range []int{100_000, 1} {
		if many := timeTurns(t, 100_000, keys); many > 5*few {
			t.Errorf("turns took %v past a few lookups, and %v past many of %d keys", few, many, keys)
		}
	}
}

func TestAnHoursHangDoesNotFillMemory(t *testing.T) {
	j := newJam(t)
	var sizes []uint64
	for second := range 3600 {
		now := start.Add(time.Duration(second) * time.Second)
		var workers []WorkerID
		for range 5 {
			workers = append(workers, j.addPage(t, now, now.Add(time.Second), "a", "b", "c"))
		}
		for _, worker := range workers {
			expect(t, j.FinishWorker(worker), nil)
		}
		sizes = append(sizes, uint64(j.heap.size))
	}
	if sizes[3599] > 2*sizes[59] {
		t.Errorf("the heap had %d bytes after a minute, and %d after an hour", sizes[59], sizes[3599])
	}
}

// Taking one call at a time off the front would copy this batch 100,000 times.
func TestAHugeBatchIsCutToSingleKeys(t *testing.T) {
	const lookups = 100_000
	for _, maxCalls := range []int{0, 8} {
		e, _ := newEngine(t)
		backend := must(e.AddBackend(Settings{MaxKeys: math.MaxInt, MaxWait: time.Hour, MaxCalls: maxCalls}))
		worker := must(e.StartWorker(""))
		for i := range lookups {
			must(e.Ask(worker, Request{Backend: backend, Key: strconv.Itoa(i)}, start))
		}
		expect(t, e.SetMaxKeys(backend, 1), nil)

		var calls []Call
		for i := range lookups {
			calls = append(calls, must(e.Poll(start)).Calls...)
			expect(t, calls[i].Keys, []string{strconv.Itoa(i)})
			expect(t, must(e.CallSucceeded(calls[i].ID, calls[i].Keys, start)), []Answer{{LookupID(i), Found, 0}})
		}
		expect(t, e.FinishWorker(worker), nil)
		expect(t, must(e.IsIdle()), true)
	}
}
