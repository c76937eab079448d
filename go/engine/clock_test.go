package engine

import (
	"reflect"
	"testing"
	"time"
	"unsafe"
)

// withWallStep returns the same instant, as time.Now would give it if the wall clock had been set
// forward by step. Package time has no way to move one of a Time's two readings without the other.
func withWallStep(instant time.Time, step time.Duration) time.Time {
	stepped := instant.Add(step)
	monotonic := reflect.ValueOf(&stepped).Elem().FieldByName("ext")
	*(*time.Duration)(unsafe.Pointer(monotonic.UnsafeAddr())) -= step
	if stepped.Sub(instant) != 0 || stepped.UTC().Sub(instant) != step {
		panic("a Time's layout has changed")
	}
	return stepped
}

func TestADeadlineFromAHeaderAfterTheClockIsSetBack(t *testing.T) {
	began := time.Now()
	e := must(New(began))
	defer e.Close()
	prices := must(e.AddBackend(Settings{MaxKeys: 1}))

	now := withWallStep(began.Add(time.Hour), -2*time.Second)
	deadline := time.UnixMilli(now.UnixMilli() + 1000)
	must(e.Ask(must(e.StartWorker("")), Request{Backend: prices, Key: "a", Deadline: deadline}, now))
	work := must(e.Poll(now))
	expect(t, work.Answers, []Answer{})
	expect(t, work.Calls, []Call{{Backend: prices, Keys: []string{"a"}}})
}
