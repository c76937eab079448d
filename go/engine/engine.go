// Package engine binds the Stet library's exports, one for one. It has no goroutines, timers or
// locks. Most services will want package lookup, which adds those.
package engine

// #cgo LDFLAGS: ${SRCDIR}/lib/libbatcher.a
// #include <stdlib.h>
// #include "lib/batcher.h"
import "C"

import (
	"embed"
	"fmt"
	"math"
	"runtime"
	"time"
	"unsafe"
)

// Embedding the library's files is what makes Go's build cache notice new ones, and go mod vendor copy
// them. The linker leaves this unused copy out of the program.
//
//go:embed lib
var _ embed.FS

// Engine is one batcher. Only one goroutine may use it at a time.
type Engine struct {
	heap    *C.batcher_Heap
	batcher *C.batcher_Batcher
	start   time.Time
	err     error // Why the engine can't be used any more.
}

type status = C.batcher_TryStatus

// New makes an engine whose clock starts at now. Close it to free its memory. Here and in each
// method, now should come straight from time.Now, so that it never goes backward.
func New(now time.Time) (*Engine, error) {
	e := &Engine{
		heap:    (*C.batcher_Heap)(C.calloc(1, C.sizeof_batcher_Heap)),
		batcher: (*C.batcher_Batcher)(C.malloc(C.sizeof_batcher_Batcher)),
		start:   now,
	}
	if err := e.try(func() status { return C.batcher_try_Batcher_new(e.heap, e.batcher) }); err != nil {
		e.Close()
		return nil, err
	}
	return e, nil
}

// Close frees the engine. Pending lookups get no answer from it.
func (e *Engine) Close() {
	if e.heap == nil {
		return
	}
	C.batcher_free_heap(e.heap)
	C.free(unsafe.Pointer(e.heap))
	C.free(unsafe.Pointer(e.batcher))
	*e = Engine{err: ErrClosed}
}

// IsIdle reports whether the engine remembers nothing of any worker, lookup or call.
func (e *Engine) IsIdle() (bool, error) {
	var idle C.bool
	err := e.try(func() status { return C.batcher_try_Batcher_is_idle(e.heap, e.batcher, &idle) })
	return bool(idle), err
}

// AddBackend registers a backend.
func (e *Engine) AddBackend(settings Settings) (BackendID, error) {
	in := C.batcher_Settings{
		max_keys:      C.int64_t(settings.MaxKeys),
		max_wait:      micros(settings.MaxWait),
		latency_guess: micros(settings.LatencyGuess),
		max_calls:     C.int64_t(settings.MaxCalls),
		rest:          microsRoundedUp(settings.Rest),
	}
	var out C.batcher_IntOrMisuse
	err := e.try(func() status {
		return C.batcher_try_Batcher_add_backend(e.heap, e.batcher, &in, &out)
	})
	return unwrap[BackendID](err, out.kind == C.batcher_IntOrMisuse_ok, unsafe.Pointer(&out.anon0))
}

// SetMaxKeys changes the most keys that a backend's calls may have, from the next Poll on. It may
// fill a batch that's being held, so call Poll afterward.
func (e *Engine) SetMaxKeys(backend BackendID, maxKeys int) error {
	return e.tell(func(out *C.batcher_NothingOrMisuse) status {
		return C.batcher_try_Batcher_set_max_keys(e.heap, e.batcher, C.int64_t(backend), C.int64_t(maxKeys), out)
	})
}

// StartWorker registers a running worker. With no customer, it can only ask for public data.
func (e *Engine) StartWorker(customer string) (WorkerID, error) {
	return e.startWorker(customer, false)
}

// StartServingWorker is StartWorker for a worker that makes lookups for a bulk call. Those are never
// held for any call's answers, which may be waiting for them.
func (e *Engine) StartServingWorker(customer string) (WorkerID, error) {
	return e.startWorker(customer, true)
}

func (e *Engine) startWorker(customer string, servesCall bool) (WorkerID, error) {
	var pins runtime.Pinner
	defer pins.Unpin()
	scope := &C.batcher_Scope{kind: C.batcher_Scope_everyone}
	if customer != "" {
		scope.kind = C.batcher_Scope_customer
		*(*C.batcher_U8List)(unsafe.Pointer(&scope.anon0)) = lend(&pins, customer)
	}
	var id C.int64_t
	err := e.try(func() status {
		return C.batcher_try_Batcher_start_worker(e.heap, e.batcher, scope, C.bool(servesCall), &id)
	})
	return WorkerID(id), err
}

// FinishWorker says that a worker will make no more lookups. Those it has made are still answered.
func (e *Engine) FinishWorker(worker WorkerID) error {
	return e.tell(func(out *C.batcher_NothingOrMisuse) status {
		return C.batcher_try_Batcher_finish_worker(e.heap, e.batcher, C.int64_t(worker), out)
	})
}

// BlockOn says that a worker is blocked until a lookup is answered. Any worker with the same
// customer may have made it, and several may wait for it.
func (e *Engine) BlockOn(worker WorkerID, lookup LookupID) error {
	return e.block(worker, C.batcher_IntOrNone{is_some: true, value: C.int64_t(lookup)})
}

// Block says that a worker is blocked on something else, until Unblock.
func (e *Engine) Block(worker WorkerID) error { return e.block(worker, C.batcher_IntOrNone{}) }

func (e *Engine) block(worker WorkerID, on C.batcher_IntOrNone) error {
	return e.tell(func(out *C.batcher_NothingOrMisuse) status {
		return C.batcher_try_Batcher_block(e.heap, e.batcher, C.int64_t(worker), on, out)
	})
}

// Unblock says that a worker is running again.
func (e *Engine) Unblock(worker WorkerID) error {
	return e.tell(func(out *C.batcher_NothingOrMisuse) status {
		return C.batcher_try_Batcher_unblock(e.heap, e.batcher, C.int64_t(worker), out)
	})
}

// Ask makes a lookup, which will get exactly one Answer.
func (e *Engine) Ask(worker WorkerID, request Request, now time.Time) (LookupID, error) {
	var pins runtime.Pinner
	defer pins.Unpin()
	in := C.batcher_Request{
		backend:    C.int64_t(request.Backend),
		key:        lend(&pins, request.Key),
		is_private: C.bool(request.Private),
	}
	if !request.Deadline.IsZero() {
		deadline := micros(request.Deadline.Sub(e.startAsOf(now)))
		in.deadline = C.batcher_DurationOrNone{is_some: true, value: deadline}
	}
	var out C.batcher_IntOrMisuse_
	err := e.try(func() status {
		return C.batcher_try_Batcher_ask(e.heap, e.batcher, C.int64_t(worker), &in, e.clock(now), &out)
	})
	return unwrap[LookupID](err, out.kind == C.batcher_IntOrMisuse__ok, unsafe.Pointer(&out.anon0))
}

// NoteWrite says that a write to a backend has ended. No later lookup will share a call to it
// that's in flight now.
func (e *Engine) NoteWrite(backend BackendID) error {
	return e.tell(func(out *C.batcher_NothingOrMisuse) status {
		return C.batcher_try_Batcher_note_write(e.heap, e.batcher, C.int64_t(backend), out)
	})
}

// Cancel gives up on a lookup. It returns its answer, or nothing if it has already had one.
func (e *Engine) Cancel(lookup LookupID) ([]Answer, error) {
	var out C.batcher_AnswerList
	err := e.try(func() status {
		return C.batcher_try_Batcher_cancel(e.heap, e.batcher, C.int64_t(lookup), &out)
	})
	if err != nil {
		return nil, err
	}
	return e.takeAnswers(&out)
}

// Poll returns the work that's due. Call it after reporting anything, and when WakeAt comes.
func (e *Engine) Poll(now time.Time) (Work, error) {
	var out C.batcher_Work
	err := e.try(func() status {
		return C.batcher_try_Batcher_poll(e.heap, e.batcher, e.clock(now), &out)
	})
	if err != nil {
		return Work{}, err
	}
	work := Work{Calls: copyCalls(&out.calls), Answers: copyAnswers(&out.answers)}
	if out.wake_at.is_some {
		work.WakeAt = e.timeAt(out.wake_at.value, now)
	}
	return work, e.try(func() status { return C.batcher_try_drop_Work(e.heap, &out) })
}

// CallSucceeded ends a call, given the key of each row that came back, in any order.
func (e *Engine) CallSucceeded(call CallID, rowKeys []string, now time.Time) ([]Answer, error) {
	var pins runtime.Pinner
	defer pins.Unpin()
	reply := &C.batcher_Reply{kind: C.batcher_Reply_rows}
	*(*C.batcher_U8ListList)(unsafe.Pointer(&reply.anon0)) = lendAll(&pins, rowKeys)
	return e.finishCall(call, reply, now)
}

// CallRejected ends a call that failed, perhaps because of one key. If it had several, there are
// no answers yet, and Poll has a call for each half, or during a rest, the answers.
func (e *Engine) CallRejected(call CallID, now time.Time) ([]Answer, error) {
	return e.finishCall(call, &C.batcher_Reply{kind: C.batcher_Reply_rejected}, now)
}

// CallUnavailable ends a call that failed through no fault of its keys. If that starts a rest, Poll
// has the answers for the lookups that were unsent.
func (e *Engine) CallUnavailable(call CallID, now time.Time) ([]Answer, error) {
	return e.finishCall(call, &C.batcher_Reply{kind: C.batcher_Reply_unavailable}, now)
}

func (e *Engine) finishCall(call CallID, reply *C.batcher_Reply, now time.Time) ([]Answer, error) {
	var out C.batcher_AnswerListOrMisuse
	err := e.try(func() status {
		id := C.int64_t(call)
		return C.batcher_try_Batcher_finish_call(e.heap, e.batcher, id, reply, e.clock(now), &out)
	})
	ok := out.kind == C.batcher_AnswerListOrMisuse_ok
	answers, err := unwrap[C.batcher_AnswerList](err, ok, unsafe.Pointer(&out.anon0))
	if err != nil {
		return nil, err
	}
	return e.takeAnswers(&answers)
}

func (e *Engine) takeAnswers(list *C.batcher_AnswerList) ([]Answer, error) {
	answers := copyAnswers(list)
	return answers, e.try(func() status { return C.batcher_try_drop_AnswerList(e.heap, list) })
}

func (e *Engine) clock(now time.Time) C.batcher_Duration { return micros(now.Sub(e.start)) }

// startAsOf gives the engine's start by the wall clock as it's set now. Go falls back on that clock
// for a time with no monotonic reading, so other times have to be measured from here.
func (e *Engine) startAsOf(now time.Time) time.Time { return now.Add(e.start.Sub(now)) }

// timeAt undoes clock. The library counts further than a Duration's 292 years, and a time that
// wrapped into the past would have the service poll without pause.
func (e *Engine) timeAt(reading C.batcher_Duration, now time.Time) time.Time {
	return e.startAsOf(now).Add(time.Duration(min(reading, micros(math.MaxInt64))) * time.Microsecond)
}

// tell makes a call that has no result.
func (e *Engine) tell(call func(*C.batcher_NothingOrMisuse) status) error {
	var out C.batcher_NothingOrMisuse
	err := e.try(func() status { return call(&out) })
	_, err = unwrap[struct{}](err, out.kind == C.batcher_NothingOrMisuse_ok, unsafe.Pointer(&out.anon0))
	return err
}

// try makes a call into the library, unless that's closed or has stopped.
func (e *Engine) try(call func() status) error {
	if e.err != nil {
		return e.err
	}
	// The reason for a stop can only be read on the thread that stopped.
	runtime.LockOSThread()
	defer runtime.UnlockOSThread()
	if call() != C.batcher_RETURNED {
		e.err = fmt.Errorf("%w: %s", ErrStopped, C.GoString(C.batcher_stopped()))
	}
	return e.err
}

var misuses = [...]error{
	C.batcher_Misuse_invalid_settings: ErrInvalidSettings,
	C.batcher_Misuse_unknown_backend:  ErrUnknownBackend,
	C.batcher_Misuse_unknown_worker:   ErrUnknownWorker,
	C.batcher_Misuse_unknown_call:     ErrUnknownCall,
	C.batcher_Misuse_no_customer:      ErrNoCustomer,
	C.batcher_Misuse_not_own_lookup:   ErrNotOwnLookup,
}

var outcomes = [...]Outcome{
	C.batcher_Outcome_row:         Found,
	C.batcher_Outcome_missing:     Missing,
	C.batcher_Outcome_rejected:    Rejected,
	C.batcher_Outcome_unavailable: Unavailable,
	C.batcher_Outcome_timed_out:   TimedOut,
	C.batcher_Outcome_canceled:    Canceled,
	C.batcher_Outcome_resting:     Resting,
}

// unwrap reads a union that holds either a T or a misuse, unless the call itself gave err.
func unwrap[T any](err error, ok bool, union unsafe.Pointer) (T, error) {
	var zero T
	if err != nil {
		return zero, err
	}
	if !ok {
		return zero, misuses[*(*C.batcher_Misuse)(union)]
	}
	return *(*T)(union), nil
}

// micros rounds down, so that the library sees any negative time as negative.
func micros(d time.Duration) C.batcher_Duration {
	whole := C.batcher_Duration(d.Microseconds())
	if d%time.Microsecond < 0 {
		whole--
	}
	return whole
}

// microsRoundedUp is for a setting whose zero means off. A negative one stays negative.
func microsRoundedUp(d time.Duration) C.batcher_Duration {
	if d%time.Microsecond > 0 {
		return micros(d) + 1
	}
	return micros(d)
}

// lend lets the library read a string in place, for as long as it's pinned.
func lend(pins *runtime.Pinner, s string) C.batcher_U8List {
	if s == "" {
		return C.batcher_U8List{}
	}
	data := unsafe.StringData(s)
	pins.Pin(data)
	return C.batcher_U8List{data: (*C.uint8_t)(data), size: C.size_t(len(s))}
}

func lendAll(pins *runtime.Pinner, strings []string) C.batcher_U8ListList {
	if len(strings) == 0 {
		return C.batcher_U8ListList{}
	}
	lists := make([]C.batcher_U8List, len(strings))
	for i, s := range strings {
		lists[i] = lend(pins, s)
	}
	pins.Pin(&lists[0])
	return C.batcher_U8ListList{data: &lists[0], size: C.size_t(len(lists))}
}

func copyString(list *C.batcher_U8List) string {
	return string(unsafe.Slice((*byte)(list.data), list.size))
}

func copyCalls(list *C.batcher_CallList) []Call {
	calls := make([]Call, list.size)
	for i := range calls {
		call := &unsafe.Slice(list.data, list.size)[i]
		keys := make([]string, call.keys.size)
		for k := range keys {
			keys[k] = copyString(&unsafe.Slice(call.keys.data, call.keys.size)[k])
		}
		calls[i] = Call{ID: CallID(call.id), Backend: BackendID(call.lane.backend), Keys: keys}
		if scope := &call.lane.scope; scope.kind == C.batcher_Scope_customer {
			calls[i].Customer = copyString((*C.batcher_U8List)(unsafe.Pointer(&scope.anon0)))
		}
	}
	return calls
}

func copyAnswers(list *C.batcher_AnswerList) []Answer {
	answers := make([]Answer, list.size)
	for i := range answers {
		answer := &unsafe.Slice(list.data, list.size)[i]
		answers[i] = Answer{Lookup: LookupID(answer.lookup), Outcome: outcomes[answer.outcome.kind]}
		if answers[i].Outcome == Found {
			answers[i].Row = int(*(*C.int64_t)(unsafe.Pointer(&answer.outcome.anon0)))
		}
	}
	return answers
}
