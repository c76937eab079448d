package engine

import (
	"errors"
	"time"
)

type (
	BackendID int64
	WorkerID  int64
	LookupID  int64
	CallID    int64
)

// Settings is what the library has to know about a backend.
type Settings struct {
	// MaxKeys is the most keys that one call may have, until SetMaxKeys changes it.
	MaxKeys int
	// MaxWait is the longest that a lookup may be held back in the hope of more keys.
	MaxWait time.Duration
	// LatencyGuess is how long a call is assumed to take, until one has been timed.
	LatencyGuess time.Duration
	// MaxCalls is the most calls that may be in flight, or zero for no limit. A batch that finds no
	// room waits in line, even past MaxWait or a deadline.
	MaxCalls int
	// Rest is how long to leave the backend alone once three calls have ended as unavailable, with
	// none returning rows in between. Zero means that it's never left alone.
	Rest time.Duration
}

// Request asks for one key.
type Request struct {
	Backend  BackendID
	Key      string
	Private  bool      // Whether the data belongs to the worker's customer.
	Deadline time.Time // Zero means that there's none.
}

// Call is a bulk call to make.
type Call struct {
	ID       CallID
	Backend  BackendID
	Customer string // Empty for public data.
	Keys     []string
}

// Outcome is how a lookup ended.
type Outcome int

const (
	Found       Outcome = iota // The reply has a row for the key.
	Missing                    // The reply has none.
	Rejected                   // The backend rejected a call that had only this key.
	Unavailable                // The backend was down.
	TimedOut
	Canceled
	Resting // The backend is unavailable and is being left alone, so no call gave this answer.
)

// Answer ends a lookup.
type Answer struct {
	Lookup  LookupID
	Outcome Outcome
	Row     int // If Outcome is Found, the position of the lookup's row in the reply.
}

// Work is what the service has to do next.
type Work struct {
	Calls   []Call    // Each has to end in CallSucceeded, CallRejected or CallUnavailable.
	Answers []Answer  // The lookups that have timed out, or that a rest has turned away.
	WakeAt  time.Time // When to poll again if nothing happens first. Zero means never.
}

// These report a caller's mistake, and nothing has changed.
var (
	ErrInvalidSettings = errors.New("batcher: MaxKeys must be positive, and no setting may be negative")
	ErrUnknownBackend  = errors.New("batcher: unknown backend")
	ErrUnknownWorker   = errors.New("batcher: unknown or finished worker")
	ErrUnknownCall     = errors.New("batcher: that call isn't in flight")
	ErrNoCustomer      = errors.New("batcher: a private lookup needs a customer")
	ErrNotOwnLookup    = errors.New("batcher: a worker can only block on its own customer's lookup")
)

// After either of these, an Engine has lost its lookups and refuses everything.
var (
	ErrClosed  = errors.New("batcher: closed")
	ErrStopped = errors.New("batcher: the library ran out of memory or met a bug")
)
