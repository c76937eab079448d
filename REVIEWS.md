# Reviews

## 2027-01-09, of commit 2546346

### What was tried
All of it ran from Go, against a release built as README.md says. Only the bugs below went wrong.
- 6,000 random services, with and without the race detector: 1.6 million lookups, each answer checked
  for its key, customer, backend and the writes before it. They mixed cancels, deadlines, bad keys,
  panics, outages, `MaxCalls`, `Rest` and changes of `MaxKeys`, with settings up to the largest.
- Keys that are empty, 200 MB, not UTF-8 or nearly alike, and README.md's example in another module.
- Eleven shapes of load, most at 25,000 to 200,000 lookups. Time grew in step, except with 20,000
  calls stuck or 100,000 rejected calls that share a key, which took 5 to 6 s.
- Memory, which stayed at 10 MB through 4 million lookups and 80,000 Batchers.

### Bugs

**1. A lookup that a Fetch makes of another backend is held for that Fetch's own call.**

Input: one Batcher has two backends, each with MaxKeys 100, MaxWait 50 ms and LatencyGuess 10 ms. A
call to `prices` takes 10 ms. The Fetch of `offers` is:

```go
w := batcher.Start(ctx, "")
defer w.Done()
price, err := prices.Ask(w, keys[0]).Wait()
return []lookup.Row[string]{{Key: keys[0], Value: price, Err: err}}, nil
```

Twenty pages run one at a time, 100 ms apart. Each asks `offers` for "tea" and waits. Use the real
clock, or in simulated time have the Fetch sleep for 100 µs first.

Right answer: each page has its value after 10 ms. Both workers are blocked, and the only call in
flight can't end until the price comes, so waiting can't help (rule 6 in NOTES.md). README.md only
warns a Fetch off its own backend. With `prices` in a second Batcher, each page does take 10 ms.

What it did:
- The first page took 41 ms, and 16 of the rest took about 61 ms.
- With a deadline of 35 ms, all 20 pages timed out. With the second Batcher, none did.
- With a larger MaxWait the delay grows from page to page, until it's all of MaxWait. At 1 s, pages
  took 41, 133, 216, 362, 618 and 1,012 ms. At the longest MaxWait, the twentieth took 43 minutes of
  simulated time.

It doesn't show if MaxWait is well under a call's time, as with README.md's 5 ms and 20 ms.

**2. Ask panics on a key whose bytes are inside a struct that has a pointer.** This is minor, as it
takes `unsafe.String`, which a parser that avoids copies might use.

Input: a `struct{ buf [16]byte; next *request }` on the heap, with "tea" in buf and next set. Call
`prices.Ask(worker, unsafe.String(&r.buf[0], 3))`, and leave buf unchanged.

Right answer: the row for "tea". It's a valid string, and keys are compared byte for byte.

What it did: panicked with "argument of cgo function has Go pointer to unpinned Go pointer". The
Batcher still worked afterward. The same key made from a plain `[]byte` is fine.

### For the owner to decide
These follow the rules as written, but could hurt a user. Calls take 10 ms unless it says otherwise.
1. **Just past what `MaxCalls` can serve, every lookup fails, and not only the excess.** With MaxCalls
   4, each page asks for one private key within 100 ms. At 384 pages a second, all were answered. At
   416, none of the 4,167 in the second ten seconds was, though the backend answered 4,040 calls. The
   oldest batch leaves first, with too little time left. README.md says only that the line never clears.
2. **One customer can rest a backend for everyone.** Three of Eve's private calls in a row ended with
   `ErrUnavailable`, as they might if only her shard were down. Ann's public lookup got `ErrResting`.
3. **`WaitAs` outlasts the waiter's own deadline.** A worker with 50 ms waited for the lookup of a
   worker with no deadline, whose call took 5 s. It returned after 5 s, with the value.
4. **A trial call that never returns stops its backend for good.** An hour later, lookups still timed out.
5. **A Fetch can get too many keys just after `SetMaxKeys` returns.** Filling a batch and then lowering
   the limit at once showed it 999 times in 1,000. The backend rejected those calls, and no lookup failed.
6. **A bad key can time out another page's lookups.** Eve's one bad key shared a call with Ann's 99,
   which had 50 ms, and 11 of Ann's timed out. An earlier ticket accepted this.
7. **An outage that isn't marked as unavailable starts no rest.** One call of 100 keys became 199. An
   earlier ticket accepted this too.

### What's called proved
Each of these slips, made in a scratch copy, left all 304 claims proved. The tests in tests/ caught each.
- A rest ends with no trial.
- Each trial call counts as one from before the rest, so that any number can be in flight.
- The newest batch leaves a line first, so that a lookup could wait for ever.
- A call that's rejected after a rest is over gets the rest's error.

## 2027-01-09, a second review, of commit 234386a

The code is the same as in the review above, so its bugs and gaps still stand.

### What was tried
All of it ran from Go, against a release built as README.md says. Only what's listed below went wrong.
- go/engine, from 30,000 random event loops that ask again while they deliver answers, poll late, and
  add backends as they run. Each of 9 million lookups had one right answer, and each engine ended idle.
- Pages of several steps, and deadlines, on the real clock and with response times that vary.
- Nil dereferences in parts and Fetches under the CPU profiler and `cgocheck2`, and a real lack of memory.
- 100,000 open Batchers, 4,000 backends in one, and an hour's hang.
- Contexts with causes, with no cancel, or with extreme deadlines. Negative settings. A vendored build.

### Bugs

**1. After its first step, a page that fills a call can wait for that call before sending the rest.**

Input: `stock` and `prices` each have MaxKeys 100, MaxWait 50 ms and LatencyGuess 10 ms. One page runs
150 parts. As in the demo, each waits for its own key's stock, and then for its price. Each call takes
10 ms, except that the stock call with 50 keys takes 10.1 ms. Time is simulated.

Right answer: the page ends at 20.1 ms. Every price has been asked for by 10.1 ms, and none depends on
another. README.md says that "the calls that a page needs at once go side by side". The wait does fit
its definition of a round, but the same wait in a page's first step was mended as a bug (07e4684).

What it did:
- 100 prices left at 10 ms, and the other 50 at 20 ms. The page took 30 ms, and saved no call. If both
  stock replies come at the same instant, it takes 20 ms.
- With a third step and a deadline of 35 ms, 17 of 20 pages had lookups time out. With MaxWait 5 ms,
  all 20 ended at 30.1 ms.
- On the real clock, with two steps and calls of 9 to 11 ms, 65 of 200 pages took over 27 ms. With
  MaxWait 5 ms, or with only 100 parts, none did.

**2. A service that vendors its modules can't be built.** This is minor, as it shows at once.

Input: build the library and add it to a module, both as README.md says. Then run `go mod vendor` and
`go build`.

Right answer: it builds, as it does without vendor/. README.md names no such limit.

What it did: "fatal error: lib/batcher.h: No such file or directory".

**3. A MaxWait of -1 is accepted, and turns batching off.** This is minor too.

Input: `NewBackend` with `Settings{MaxKeys: 100, MaxWait: -1}`, which a Go programmer might write to mean
no limit. A page then asks for 100 keys.

Right answer: `ErrInvalidSettings`, which says that "no setting may be negative". A Rest of -1 gets it,
and so does a MaxWait of -1 µs.

What it did: gave no error, and made 100 calls of one key each. A LatencyGuess of -1 is accepted too.

### For the owner to decide
These follow the rules as written, but could hurt a user. MaxKeys is 100, calls take 10 ms and time is
simulated, unless it says otherwise.
1. **A page's early lookups can be held for the time that its later ones need.** Each page made three
   lookups in turn, within 100 ms, with MaxWait 50 ms. Alone, it took 30 ms. With one other worker
   running, 100 of 100 timed out. So did pages with 70 ms, at README.md's MaxWait 5 ms and calls of 20 ms.
2. **A lookup that's held up to its deadline fails on a small delay.** On the real clock, with MaxWait
   50 ms and a deadline of 35 ms, 69 of 1,200 timed out while another worker ran, and 1 of 800 otherwise.
   The share went from 1% to 14% between runs. README.md warns only of a call that's "much slower".
3. **A backend that sheds a tenth of its calls can fail over a third of its lookups.** At 1,000 calls a
   second, each unavailable with a chance of 1 in 10, a Rest of 500 ms turned away 17,820 of 60,000
   lookups. Another 4,227 got their call's error. If failures took only 1 ms, it turned away 1,500.
4. **One large page can time out everyone else.** With README.md's settings and calls of 20 ms, Eve asked
   for 200,000 private keys. Ann's one public lookup waited behind them, and timed out after 1 s.
5. **One slow reply lets a stuck call capture its key.** On a quiet backend, one call took 30 s, and the
   next never returned. The backend was well after that, but each lookup of that key timed out for 34 s.
6. **With no real limit on keys, a hang fills memory.** MaxKeys was `math.MaxInt` and MaxCalls 1, with
   1,000 new keys a second that each gave up after 100 ms. An hour took 600 MB, or 6 MB at MaxKeys 100.
7. **A lookup can get `DeadlineExceeded` just before its context ends.** On the real clock, `ctx.Err()`
   was still nil after 57 of 500 timeouts. A handler that checks it would blame the backend.
