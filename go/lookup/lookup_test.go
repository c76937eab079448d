package lookup

import (
	"context"
	"fmt"
	"strings"
	"testing"
	"testing/synctest"
	"time"

	"batcher/engine"
)

func TestEachStepOfAPageIsOneCall(t *testing.T) {
	inShop(t, func(s *shop, ann *Worker) {
		chain := func(key string) func(*Worker) {
			return func(w *Worker) {
				next := must(s.prices.Ask(w, key).Wait())
				s.expect(s.prices.Ask(w, next), "//"+key, nil)
			}
		}
		ann.Parallel(chain("b"), chain("a"), chain("b"))
		s.expectCalls("0s [a b]", "10ms [/a /b]")
	})
}

func TestAParentAddsToItsPartsBatch(t *testing.T) {
	inShop(t, func(s *shop, ann *Worker) {
		ann.Parallel(func(w *Worker) { s.prices.Ask(w, "a") })
		s.expect(s.prices.Ask(ann, "b"), "/b", nil)
		s.expectCalls("0s [a b]")
	})
}

func TestAPartHasItsParentsCustomerAndContext(t *testing.T) {
	inShop(t, func(s *shop, _ *Worker) {
		ctx, cancel := context.WithCancel(s.Context())
		defer cancel()
		s.Start(ctx, "bo").Parallel(func(w *Worker) {
			s.expect(s.prices.AskPrivate(w, "a"), "bo/a", nil)
			cancel()
			s.expect(s.prices.Ask(w, "b"), "", context.Canceled)
		})
	})
}

func TestOnlyARunningWorkerIsWaitedFor(t *testing.T) {
	inShop(t, func(s *shop, ann *Worker) {
		s.prices.Ask(ann, "a")
		ann.Away(func() { time.Sleep(time.Second) })
		s.prices.Ask(ann, "b")
		time.Sleep(time.Second)
		s.expectCalls("0s [a]", "1.002s [b]")
	})
}

func TestEachKeyGetsItsOwnError(t *testing.T) {
	inShop(t, func(s *shop, ann *Worker) {
		asked := map[string]*Pending[string]{}
		for _, key := range []string{"bad", "a", "panic", "absent", "exit", "recalled"} {
			asked[key] = s.prices.AskPrivate(ann, key)
		}
		s.expect(asked["a"], "ann/a", nil)
		s.expect(asked["bad"], "", errBadKey)
		s.expect(asked["absent"], "", ErrMissing)
		s.expect(asked["recalled"], "", errRecalled)
		for key, want := range map[string]string{"panic": "no such aisle", "exit": "ended its goroutine"} {
			if _, err := asked[key].Wait(); !strings.Contains(fmt.Sprint(err), want) {
				s.Errorf("%s: got %v", key, err)
			}
		}
	})
}

func TestAnOutageIsNotSplit(t *testing.T) {
	inShop(t, func(s *shop, ann *Worker) {
		s.prices.Ask(ann, "down")
		s.expect(s.prices.Ask(ann, "a"), "", ErrUnavailable)
		s.expectCalls("0s [a down]")
	})
}

func TestAWriteEndsSharing(t *testing.T) {
	inShop(t, func(s *shop, ann *Worker) {
		for range 2 {
			s.prices.Ask(ann, "a")
			ann.Away(func() { time.Sleep(time.Millisecond) })
		}
		s.prices.NoteWrite()
		s.expect(s.prices.Ask(ann, "a"), "/a", nil)
		s.expectCalls("0s [a]", "2ms [a]")
	})
}

func TestGivingUpSparesTheOthersInACall(t *testing.T) {
	inShop(t, func(s *shop, ann *Worker) {
		hurried, release := context.WithTimeout(s.Context(), latency/2)
		defer release()
		fickle, cancel := context.WithCancel(s.Context())
		late := s.prices.Ask(s.Start(hurried, "bo"), "a")
		dropped := s.prices.Ask(s.Start(fickle, "cy"), "a")
		kept := s.prices.Ask(ann, "a")

		cancel()
		s.expect(dropped, "", context.Canceled)
		s.expect(kept, "/a", nil)
		s.expect(late, "", context.DeadlineExceeded)
		s.expectCalls("250µs [a]")
	})
}

func TestMistakesReachTheLookup(t *testing.T) {
	inShop(t, func(s *shop, ann *Worker) {
		s.expect(s.prices.AskPrivate(s.Start(s.Context(), ""), "a"), "", engine.ErrNoCustomer)
		ann.Done()
		s.expect(s.prices.Ask(ann, "a"), "", engine.ErrUnknownWorker)
	})
}

func TestCloseAnswersEverything(t *testing.T) {
	inShop(t, func(s *shop, ann *Worker) {
		sent := s.prices.Ask(ann, "a")
		time.Sleep(2 * maxWait)
		held := s.prices.Ask(ann, "b")
		s.Close()
		s.expect(sent, "", ErrClosed)
		s.expect(held, "", ErrClosed)
		s.expect(s.prices.Ask(s.Start(s.Context(), "bo"), "c"), "", ErrClosed)
	})
}

func TestEachBackendKeepsItsOwnLimitValuesAndWrites(t *testing.T) {
	inShop(t, func(s *shop, ann *Worker) {
		stock := must(NewBackend(s.Batcher, Settings{MaxKeys: 1, LatencyGuess: latency},
			func(ctx context.Context, customer string, keys []string) ([]Row[int], error) {
				_, err := s.fetch(ctx, customer, []string{"stock:" + strings.Join(keys, ",")})
				return []Row[int]{{Key: keys[0], Value: len(keys[0])}}, err
			}))
		pause := func() { ann.Away(func() { time.Sleep(time.Millisecond) }) }

		s.prices.Ask(ann, "a")
		s.prices.Ask(ann, "bb")
		pause()
		stock.Ask(ann, "a")
		pause()
		stock.Ask(ann, "bb")
		pause()
		stock.NoteWrite()
		price, left := s.prices.Ask(ann, "bb"), stock.Ask(ann, "bb")

		s.expect(price, "/bb", nil)
		if got := must(left.Wait()); got != 2 {
			s.Errorf("got %d in stock", got)
		}
		s.expectCalls("0s [a bb]", "1ms [stock:a]", "2ms [stock:bb]", "3ms [stock:bb]")
	})
}

func TestCancelingEndsAWaitForACallInFlight(t *testing.T) {
	inShop(t, func(s *shop, ann *Worker) {
		ann.Done()
		ctx, cancel := context.WithCancel(s.Context())
		time.AfterFunc(latency/2, cancel)
		s.expect(s.prices.Ask(s.Start(ctx, "bo"), "a"), "", context.Canceled)
		if waited := time.Since(s.opened); waited != latency/2 {
			s.Errorf("waited for %v", waited)
		}
		s.expectCalls("0s [a]")
	})
}

func TestAWorkerFromAnotherBatcherIsRefused(t *testing.T) {
	inShop(t, func(s *shop, ann *Worker) {
		other := must(New())
		defer other.Close()
		stranger := other.Start(s.Context(), "bo")
		if stranger.id != ann.id {
			s.Fatal("the stranger has to have Ann's id, to be mistaken for her")
		}

		for _, ask := range []func(*Worker, string) *Pending[string]{s.prices.Ask, s.prices.AskPrivate} {
			func() {
				defer func() {
					if reason := recover(); !strings.Contains(fmt.Sprint(reason), "different Batchers") {
						s.Errorf("got the panic %v", reason)
					}
				}()
				ask(stranger, "a")
			}()
		}
		s.expect(s.prices.AskPrivate(ann, "b"), "ann/b", nil)
		s.expectCalls("0s [b]")
	})
}

func TestCloseCancelsEachFetch(t *testing.T) {
	inShop(t, func(s *shop, ann *Worker) {
		ended := false
		stuck := must(NewBackend(s.Batcher, Settings{MaxKeys: 1},
			func(ctx context.Context, _ string, _ []string) ([]Row[string], error) {
				<-ctx.Done()
				ended = true
				return nil, ctx.Err()
			}))
		p := stuck.Ask(ann, "a")
		s.Close()
		synctest.Wait()
		s.expect(p, "", ErrClosed)
		if !ended {
			s.Error("the Fetch is still running")
		}
	})
}
