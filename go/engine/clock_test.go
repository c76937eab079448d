package engine

import (
	"math/rand/v2"
	"reflect"
	"testing"
	"time"
	"unsafe"
)

// withWallStep returns the same instant, as time.Now would give it if the wall clock had been set
// forward by step. Package time has no way to move one of a Time's two readings without the other.
func withWallStep(instant time.Time, step time.Duration) time.Time {
	stepped := instant.Add(step)
	monotonic := reflect.ValueOf(&stepped).Elem().FieldByName("ext")
	*(*time.Duration)(unsafe.Pointer(monotonic.UnsafeAddr())) -= step
	if stepped.Sub(instant) != 0 || stepped.UTC().Sub(instant) != step {
		panic("a Time's layout has changed")
	}
	return stepped
}

func TestADeadlineFromAHeaderAfterTheClockIsSetBack(t *testing.T) {
	began := time.Now()
	e := must(New(began))
	defer e.Close()
	prices := must(e.AddBackend(Settings{MaxKeys: 1}))

	now := withWallStep(began.Add(time.Hour), -2*time.Second)
	deadline := time.UnixMilli(now.UnixMilli() + 1000)
	must(e.Ask(must(e.StartWorker("")), Request{Backend: prices, Key: "a", Deadline: deadline}, now))
	work := must(e.Poll(now))
	expect(t, work.Answers, []Answer{})
	expect(t, work.Calls, []Call{{Backend: prices, Keys: []string{"a"}}})
}

// However the wall clock has been set since the engine began, a lookup has the time that's left on
// it when it's made, and WakeAt is right by both clocks.
func TestOnlyTheTimeThatsLeftMatters(t *testing.T) {
	const allowance = time.Millisecond
	began := time.Now()
	e := must(New(began))
	defer e.Close()
	prices := must(e.AddBackend(Settings{MaxKeys: 10, MaxWait: time.Hour}))
	worker := must(e.StartWorker(""))

	rng, instant := rand.New(rand.NewPCG(1, 2)), began
	for range 500 {
		step := time.Duration(rng.Int64N(1<<50)-1<<49) >> rng.IntN(50)
		left := time.Duration(2+rng.IntN(5000)) * time.Millisecond
		now := withWallStep(instant, step)
		deadline := now.Add(left)
		if rng.IntN(2) == 0 {
			deadline = deadline.UTC()
		}
		lookup := must(e.Ask(worker, Request{Backend: prices, Deadline: deadline}, now))

		held := must(e.Poll(now))
		if wait := left - allowance; held.WakeAt.Sub(now) != wait || held.WakeAt.UTC().Sub(now) != wait {
			t.Fatalf("with %v left after a step of %v, at %v: got %+v", left, step, now, held)
		}
		sent := must(e.Poll(now.Add(left - time.Microsecond)))
		expect(t, sent.Answers, []Answer{})
		expect(t, len(sent.Calls), 1)
		expect(t, must(e.Poll(now.Add(left))).Answers, []Answer{{Lookup: lookup, Outcome: TimedOut}})

		instant = instant.Add(left)
		must(e.CallUnavailable(sent.Calls[0].ID, instant))
	}
}
