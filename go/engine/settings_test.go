package engine

import (
	"math"
	"reflect"
	"testing"
	"time"
)

func TestWaitsAndGuessesUnderAMicrosecond(t *testing.T) {
	e, _ := newEngine(t)
	for value, want := range map[time.Duration]error{-999: ErrInvalidSettings, -1: ErrInvalidSettings, 0: nil, 1: nil} {
		expect(t, errorOf(e.AddBackend(Settings{MaxKeys: 100, MaxWait: value})), want)
		expect(t, errorOf(e.AddBackend(Settings{MaxKeys: 100, LatencyGuess: value})), want)
	}
}

// This finds the settings by reflection, so that it covers any that's added later.
func TestEachSettingIsRefusedJustWhenItIsNegative(t *testing.T) {
	e, _ := newEngine(t)
	for _, field := range reflect.VisibleFields(reflect.TypeFor[Settings]()) {
		for shift := range 63 {
			size := int64(math.MaxInt64) >> shift
			for value, want := range map[int64]error{size: nil, -size: ErrInvalidSettings, -size - 1: ErrInvalidSettings} {
				settings := Settings{MaxKeys: 1}
				reflect.ValueOf(&settings).Elem().FieldByIndex(field.Index).SetInt(value)
				if _, err := e.AddBackend(settings); err != want {
					t.Fatalf("a %s of %d got %v, want %v", field.Name, value, err, want)
				}
			}
		}
	}
}
