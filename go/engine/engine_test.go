package engine

import (
	"errors"
	"math"
	"strings"
	"testing"
	"time"
)

func TestAnyBytesMakeTheRoundTrip(t *testing.T) {
	e, prices := newEngine(t)
	worker := must(e.StartWorker("\xffann"))
	keys := []string{"", "a\x00b", "\xfe"}
	for _, key := range keys {
		must(e.Ask(worker, Request{Backend: prices, Key: key, Private: true}, start))
	}
	expect(t, must(e.Poll(start)).WakeAt, start.Add(time.Millisecond))
	expect(t, e.FinishWorker(worker), nil)

	calls := must(e.Poll(start)).Calls
	expect(t, calls, []Call{{Backend: prices, Customer: "\xffann", Keys: keys}})
	answers := must(e.CallSucceeded(calls[0].ID, []string{"\xfe", ""}, start))
	expect(t, answers, []Answer{{0, Found, 1}, {1, Missing, 0}, {2, Found, 0}})
	expect(t, must(e.IsIdle()), true)
}

func TestDeadlinesCenturiesAway(t *testing.T) {
	e, prices := newEngine(t)
	worker := must(e.StartWorker(""))
	ask := func(years int) LookupID {
		return must(e.Ask(worker, Request{Backend: prices, Deadline: start.AddDate(years, 0, 0)}, start))
	}
	past, future := ask(-900), ask(900)
	expect(t, must(e.Poll(start)).Answers, []Answer{{Lookup: past, Outcome: TimedOut}})
	expect(t, must(e.Cancel(past)), []Answer{})
	expect(t, must(e.Cancel(future)), []Answer{{Lookup: future, Outcome: Canceled}})
}

func TestTheLongestMaxWaitWakesInTheFuture(t *testing.T) {
	e, _ := newEngine(t)
	patient := must(e.AddBackend(Settings{MaxKeys: 10, MaxWait: math.MaxInt64}))
	now := start.Add(time.Hour)
	must(e.Ask(must(e.StartWorker("")), Request{Backend: patient}, now))
	if wakeAt := must(e.Poll(now)).WakeAt; wakeAt.Before(now.AddDate(200, 0, 0)) {
		t.Fatalf("got %v", wakeAt)
	}
}

func TestTheShortestAndLongestRestsTurnLookupsAway(t *testing.T) {
	for rest, last := range map[time.Duration]time.Time{1: start, math.MaxInt64: start.AddDate(200, 0, 0)} {
		e, _ := newEngine(t)
		shaky := must(e.AddBackend(Settings{MaxKeys: 1, Rest: rest}))
		worker := must(e.StartWorker(""))
		for range 3 {
			lookup := must(e.Ask(worker, Request{Backend: shaky}, start))
			answers := must(e.CallUnavailable(must(e.Poll(start)).Calls[0].ID, start))
			expect(t, answers, []Answer{{Lookup: lookup, Outcome: Unavailable}})
		}
		lookup := must(e.Ask(worker, Request{Backend: shaky}, last))
		expect(t, must(e.Poll(last)), Work{Calls: []Call{}, Answers: []Answer{{Lookup: lookup, Outcome: Resting}}})
	}
}

func TestTheNextPollGoesByANewMaxKeys(t *testing.T) {
	e, prices := newEngine(t)
	worker := must(e.StartWorker(""))
	for _, key := range []string{"a", "b", "c"} {
		must(e.Ask(worker, Request{Backend: prices, Key: key}, start))
	}
	expect(t, must(e.Poll(start)).Calls, []Call{})
	expect(t, e.SetMaxKeys(prices, 2), nil)
	expect(t, must(e.Poll(start)).Calls, []Call{{ID: 1, Keys: []string{"a", "b"}}, {ID: 2, Keys: []string{"c"}}})
}

func TestMistakesAreErrors(t *testing.T) {
	e, prices := newEngine(t)
	guest := must(e.StartWorker(""))
	lookup := must(e.Ask(guest, Request{Backend: prices, Key: "a"}, start))

	expect(t, errorOf(e.AddBackend(Settings{})), ErrInvalidSettings)
	expect(t, errorOf(e.AddBackend(Settings{MaxKeys: 1, MaxCalls: -1})), ErrInvalidSettings)
	expect(t, errorOf(e.AddBackend(Settings{MaxKeys: 1, Rest: -time.Nanosecond})), ErrInvalidSettings)
	expect(t, e.SetMaxKeys(prices, 0), ErrInvalidSettings)
	expect(t, e.SetMaxKeys(prices+1, 1), ErrUnknownBackend)
	expect(t, e.NoteWrite(-1), ErrUnknownBackend)
	expect(t, e.Unblock(99), ErrUnknownWorker)
	expect(t, errorOf(e.CallRejected(0, start)), ErrUnknownCall)
	expect(t, errorOf(e.Ask(guest, Request{Backend: prices, Private: true}, start)), ErrNoCustomer)
	expect(t, e.BlockOn(must(e.StartWorker("bo")), lookup), ErrNotOwnLookup)

	e.Close()
	expect(t, errorOf(e.Poll(start)), ErrClosed)
}

func TestRunningOutOfMemoryLosesOnlyTheEngine(t *testing.T) {
	e, prices := newEngine(t)
	e.heap.limit = e.heap.size + 1<<20
	huge := Request{Backend: prices, Key: strings.Repeat("k", 8<<20)}
	_, err := e.Ask(must(e.StartWorker("")), huge, start)
	expect(t, errors.Is(err, ErrStopped), true)
	expect(t, errorOf(e.Poll(start)), err)
}
