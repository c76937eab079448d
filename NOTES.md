# Notes

## Open questions
- **How far does a write reach?** The spec doesn't say. Here a write is reported for a backend, and
  covers all of its keys and customers. A write that changes two backends has to be reported for both.
- **May public keys ride in a customer's private call?** Here they may not, since a backend could
  answer them with that customer's prices.
- **Should a tight deadline turn batching off?** Here it doesn't, since a backend that slowed down
  would then get a call for each key. The price is the twentieth in rule 6.
- **Should a held batch follow a changing estimate?** Here rule 6 goes by the estimate of a backend's
  response time when a lookup joins, or when a wait for a call begins. Thinking again about every
  batch at each reply would cost too much, and `MaxWait` bounds the harm.
- **Should a bad key be remembered?** Here it isn't, so each page that asks for it pays for a whole
  search. With 99 keys and 10 ms calls, that's 80 ms and 15 calls, and a 55 ms deadline times out a
  few good keys. Sending a suspect alone would spare them, but needs a rule for forgetting it.
- **Should canceling a context withdraw all of its lookups at once?** Here Go withdraws one only when
  it's waited for. Until then it's still sent and retried, so a canceled page of 99 keys made 195
  calls to a backend that rejected everything. The alternative is to watch each context.
- **Should a Fetch that times out be split?** Here it is, unless it wraps `ErrUnavailable`, since one
  key may be what's slow. A backend that's stalled then gets 197 calls for 99 keys.
- **Should a large call be allowed more time than a small one?** Here a backend has one estimate. So
  after many small calls, a large batch can be held until it's too late for a deadline. That takes a
  deadline with less than `MaxWait` to spare.
- **Should a part's panic reach the caller of `Parallel`?** Here it ends the process, as in any
  goroutine, even under a server that recovers from a handler's panics.

## Rules that must always hold
1. Each lookup gets exactly one answer or error.
2. That answer or error is for the lookup's own key. Someone else's bad key can only delay it.
3. A lookup made after a write never shares a call that was sent before that write.
4. No call has more keys than its backend allows.
5. No call mixes different customers' private data.
6. A lookup is held back only while waiting could help. It leaves in time for its deadline, or if
   that's too tight, within a twentieth of its time.

## Other rules
- Nothing is cached. A lookup shares a call that's unsent or in flight, and never a finished one.
- A call is allowed its backend's typical time plus four deviations, or plus 1 ms if that's more. After
  that it's overdue, and new lookups neither share it nor wait for it. Once a key has gone to a new
  batch for that reason, the old call isn't shared for it again, even if the allowance grows.
- Only calls that return rows are timed.
- A batch's time to leave is set by the estimate when each lookup joins it. It never moves later, even
  if the lookup that set it gives up. A key that nobody wants takes up room until the batch leaves.
- A batch that's held for a call may keep to the time that the call was allowed then, even if another
  reply changes the estimate.
- Both halves of a rejected call are sent at once, and take no new keys. If all n keys are bad, that's
  2n - 1 calls. Deadlines keep running meanwhile, so a bad key can make another lookup time out.
- A call whose backend is unavailable fails all of its lookups, and isn't retried.
- A row for a key that nobody asked for is ignored. If a key has several rows, the last one counts.
- A lookup that times out or is canceled leaves its call running. If the batch is still unsent, a key
  that nobody else wants is left out.
- In Go, a worker that waits for another's lookup, as a part may for its parent's, still counts as
  running. So that lookup can be held for all of `MaxWait`.
- A reply that's reported after a deadline, but before the next poll, still answers the lookup.
- A deadline is measured when the lookup is made, so setting the wall clock later doesn't move it.
- A lookup with no deadline waits for as long as its call takes.
- A lookup is still answered after its worker has finished.
- The number of calls in flight isn't limited, as the service owns the connections.
- Keys and customers are compared byte for byte. In Go, an empty customer is a guest, whose private
  lookups are refused.
