package engine

import (
	"testing"
	"time"
)

func TestWaitsAndGuessesUnderAMicrosecond(t *testing.T) {
	e, _ := newEngine(t)
	for value, want := range map[time.Duration]error{-999: ErrInvalidSettings, -1: ErrInvalidSettings, 0: nil, 1: nil} {
		expect(t, errorOf(e.AddBackend(Settings{MaxKeys: 100, MaxWait: value})), want)
		expect(t, errorOf(e.AddBackend(Settings{MaxKeys: 100, LatencyGuess: value})), want)
	}
}
