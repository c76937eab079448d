package engine

import (
	"reflect"
	"testing"
	"time"
)

var start = time.Date(2027, 1, 1, 0, 0, 0, 0, time.UTC)

func must[T any](value T, err error) T {
	if err != nil {
		panic(err)
	}
	return value
}

func errorOf[T any](_ T, err error) error { return err }

func expect[T any](t *testing.T, got, want T) {
	t.Helper()
	if !reflect.DeepEqual(got, want) {
		t.Fatalf("got %+v, want %+v", got, want)
	}
}

func newEngine(t *testing.T) (*Engine, BackendID) {
	e := must(New(start))
	t.Cleanup(e.Close)
	return e, must(e.AddBackend(Settings{MaxKeys: 10, MaxWait: time.Millisecond}))
}
