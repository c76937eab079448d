# Reviews

## 2027-01-09, of commit 2546346

### What was tried
All of it ran from Go, against a release built as README.md says. Only the bugs below went wrong.
- 6,000 random services, with and without the race detector: 1.6 million lookups, each answer checked
  for its key, customer, backend and the writes before it. They mixed cancels, deadlines, bad keys,
  panics, outages, `MaxCalls`, `Rest` and changes of `MaxKeys`, with settings up to the largest.
- Keys that are empty, 200 MB, not UTF-8 or nearly alike, and README.md's example in another module.
- Eleven shapes of load, most at 25,000 to 200,000 lookups. Time grew in step, except with 20,000
  calls stuck or 100,000 rejected calls that share a key, which took 5 to 6 s.
- Memory, which stayed at 10 MB through 4 million lookups and 80,000 Batchers.

### Bugs

**1. A lookup that a Fetch makes of another backend is held for that Fetch's own call.**

Input: one Batcher has two backends, each with MaxKeys 100, MaxWait 50 ms and LatencyGuess 10 ms. A
call to `prices` takes 10 ms. The Fetch of `offers` is:

```go
w := batcher.Start(ctx, "")
defer w.Done()
price, err := prices.Ask(w, keys[0]).Wait()
return []lookup.Row[string]{{Key: keys[0], Value: price, Err: err}}, nil
```

Twenty pages run one at a time, 100 ms apart. Each asks `offers` for "tea" and waits. Use the real
clock, or in simulated time have the Fetch sleep for 100 µs first.

Right answer: each page has its value after 10 ms. Both workers are blocked, and the only call in
flight can't end until the price comes, so waiting can't help (rule 6 in NOTES.md). README.md only
warns a Fetch off its own backend. With `prices` in a second Batcher, each page does take 10 ms.

What it did:
- The first page took 41 ms, and 16 of the rest took about 61 ms.
- With a deadline of 35 ms, all 20 pages timed out. With the second Batcher, none did.
- With a larger MaxWait the delay grows from page to page, until it's all of MaxWait. At 1 s, pages
  took 41, 133, 216, 362, 618 and 1,012 ms. At the longest MaxWait, the twentieth took 43 minutes of
  simulated time.

It doesn't show if MaxWait is well under a call's time, as with README.md's 5 ms and 20 ms.

**2. Ask panics on a key whose bytes are inside a struct that has a pointer.** This is minor, as it
takes `unsafe.String`, which a parser that avoids copies might use.

Input: a `struct{ buf [16]byte; next *request }` on the heap, with "tea" in buf and next set. Call
`prices.Ask(worker, unsafe.String(&r.buf[0], 3))`, and leave buf unchanged.

Right answer: the row for "tea". It's a valid string, and keys are compared byte for byte.

What it did: panicked with "argument of cgo function has Go pointer to unpinned Go pointer". The
Batcher still worked afterward. The same key made from a plain `[]byte` is fine.

### For the owner to decide
These follow the rules as written, but could hurt a user. Calls take 10 ms unless it says otherwise.
1. **Just past what `MaxCalls` can serve, every lookup fails, and not only the excess.** With MaxCalls
   4, each page asks for one private key within 100 ms. At 384 pages a second, all were answered. At
   416, none of the 4,167 in the second ten seconds was, though the backend answered 4,040 calls. The
   oldest batch leaves first, with too little time left. README.md says only that the line never clears.
2. **One customer can rest a backend for everyone.** Three of Eve's private calls in a row ended with
   `ErrUnavailable`, as they might if only her shard were down. Ann's public lookup got `ErrResting`.
3. **`WaitAs` outlasts the waiter's own deadline.** A worker with 50 ms waited for the lookup of a
   worker with no deadline, whose call took 5 s. It returned after 5 s, with the value.
4. **A trial call that never returns stops its backend for good.** An hour later, lookups still timed out.
5. **A Fetch can get too many keys just after `SetMaxKeys` returns.** Filling a batch and then lowering
   the limit at once showed it 999 times in 1,000. The backend rejected those calls, and no lookup failed.
6. **A bad key can time out another page's lookups.** Eve's one bad key shared a call with Ann's 99,
   which had 50 ms, and 11 of Ann's timed out. An earlier ticket accepted this.
7. **An outage that isn't marked as unavailable starts no rest.** One call of 100 keys became 199. An
   earlier ticket accepted this too.

### What's called proved
Each of these slips, made in a scratch copy, left all 304 claims proved. The tests in tests/ caught each.
- A rest ends with no trial.
- Each trial call counts as one from before the rest, so that any number can be in flight.
- The newest batch leaves a line first, so that a lookup could wait for ever.
- A call that's rejected after a rest is over gets the rest's error.
