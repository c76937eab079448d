# Notes

## Open questions
- **How far does a write reach?** The spec doesn't say. Here a write is reported for a backend, and
  covers all of its keys and customers. A write that changes two backends has to be reported for both.
- **May public keys ride in a customer's private call?** Here they may not, since a backend could
  answer them with that customer's prices.
- **Should a tight deadline turn batching off?** Here it doesn't, since a backend that slowed down
  would then get a call for each key. The price is the twentieth in rule 6.
- **Should a held batch follow a changing estimate?** Here rule 6 goes by the estimate of a backend's
  response time when a lookup joins, or when a wait for a call begins. Thinking again about every
  batch at each reply would cost too much, and `MaxWait` bounds the harm.

## Rules that must always hold
1. Each lookup gets exactly one answer or error.
2. That answer or error is for the lookup's own key. Someone else's bad key doesn't fail it.
3. A lookup made after a write never shares a call that was sent before that write.
4. No call has more keys than its backend allows.
5. No call mixes different customers' private data.
6. A lookup is held back only while waiting could help. It leaves in time for its deadline, or if
   that's too tight, within a twentieth of its time.

## Other rules
- Nothing is cached. A lookup shares a call that's unsent or in flight, and never a finished one.
- A call is allowed its backend's typical time plus four deviations, or plus 1 ms if that's more. After
  that it's overdue, and new lookups neither share it nor wait for it. Once a key has gone to a new
  batch for that reason, the old call isn't shared for it again, even if the allowance grows.
- Only calls that return rows are timed. All sizes of call share one estimate for each backend.
- A batch's time to leave is set by the estimate when each lookup joins it. It never moves later, even
  if the lookup that set it gives up. A key that nobody wants takes up room until the batch leaves.
- A batch that's held for a call may keep to the time that the call was allowed then, even if another
  reply changes the estimate.
- Both halves of a rejected call are sent at once, and take no new keys. If all n keys are bad, that's
  2n - 1 calls. Deadlines keep running meanwhile, so a bad key can make another lookup time out.
- A bad key isn't remembered, so it can spoil a later batch too.
- A call whose backend is unavailable fails all of its lookups, and isn't retried.
- A row for a key that nobody asked for is ignored. If a key has several rows, the last one counts.
- A lookup that times out or is canceled leaves its call running. If the batch is still unsent, a key
  that nobody else wants is left out.
- In Go, canceling a context withdraws a lookup only when it's waited for. Until then it can still be
  sent and answered.
- A reply that's reported after a deadline, but before the next poll, still answers the lookup.
- A deadline is measured when the lookup is made, so setting the wall clock later doesn't move it.
- A lookup with no deadline waits for as long as its call takes.
- A lookup is still answered after its worker has finished.
- The number of calls in flight isn't limited, as the service owns the connections.
- Keys and customers are compared byte for byte. In Go, an empty customer is a guest, whose private
  lookups are refused.
