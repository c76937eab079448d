# Notes

## Open questions
None.

## Rules that must always hold
1. Each lookup gets exactly one answer or error, however its page ends.
2. That answer or error is for the lookup's own key. A lookup is never given the error of someone
   else's bad key, though the search for that key may delay it past its deadline.
3. A lookup made after a write never shares a call that was sent before that write.
4. No call has more keys than its backend allows when it's sent, even if its batch was gathered, or
   first tried, under a higher MaxKeys.
5. No call mixes different customers' private data.
6. A lookup is held for more keys only while waiting could help. If its backend has room, it leaves in
   time for its deadline, by the backend's estimate, or if that's too tight, within a twentieth of its
   time.
7. One page's panic or canceling never fails another page's lookup, if the service recovers from its
   handlers' panics.
8. No batch is held for a worker whose context has ended.
9. A backend never has more calls in flight than MaxCalls, and is sent none while it rests.
10. No batch waits in line while its backend could take it, and one with a lookup that has no deadline
    is never passed over.
11. A bad key never starts a rest.
12. One backend's limit or rest never applies to another's calls.
13. A change of MaxKeys never cancels or fails a lookup.
14. A refused change changes nothing, and one backend's change never applies to another.
15. A lookup that's made to serve a call is never held for that call's answers.

## Other rules
- A write covers one whole backend, with all of its keys and customers. One that changes two backends
  has to be reported for both.
- Public keys never ride in a private call, where a backend could give them that customer's prices.
- A tight deadline doesn't turn batching off: its lookup may be held for a twentieth of its time.
- A backend has one estimate of its response time, for all sizes of call.
- Nothing is cached. A lookup shares a call that's unsent or in flight, and never a finished one.
- A call is allowed its backend's typical time plus four deviations, or plus 1 ms if that's more. After
  that it's overdue, and new lookups neither share it nor wait for it. Once a key has gone to a new
  batch for that reason, the old call isn't shared for it again, even if the allowance grows.
- Only calls that return rows are timed.
- A batch's time to leave is set by the estimate when each lookup joins it. It never moves later, even
  if the lookup that set it gives up. A key that nobody wants takes up room until the batch leaves.
- A held batch may keep to an older estimate. If it's held for a call, that's the time that the call
  was allowed when the wait began, even if another reply changes the estimate.
- A worker's step goes up only when it blocks on an unanswered lookup. One that starts, or comes back
  from `Away` or `Parallel`, catches up to the latest step of its customer's workers since none of them
  was running. A guest goes by all workers. So pages that run at the same moment can share a step.
- A call is at the latest step of the lookups that it was sent for. A batch is held for it only if that's
  earlier than the step of each lookup that has joined the batch, leaving out those in a first step.
- A worker serves a call if its context came from any Batcher's Fetch, even one that has ended. A batch
  that it has added to is never again held for answers, even if its lookup gives up.
- Both halves of a rejected call are sent as soon as there's room, and take no new keys. If all n keys
  are bad, that's 2n - 1 calls, or fewer if MaxKeys is lowered meanwhile.
- A bad key isn't remembered, so each page that asks for it pays for a whole search.
- A Fetch that times out is split like any that fails, unless it wraps `ErrUnavailable`.
- A call whose backend is unavailable fails all of its lookups, and isn't retried.
- A row for a key that nobody asked for is ignored. If a key has several rows, the last one counts.
- A lookup that times out or is canceled leaves its call running. A key that nobody else wants is
  neither sent nor retried.
- Go tells of a cancel through another goroutine. Whatever that context's own workers do next sees it
  at once, but a batch that something else sends in those microseconds may still have their keys.
- A worker can block on a lookup that any worker made for the same customer, and all guests count as
  one. `WaitAs` still gives another customer's answer, but its worker counts as running meanwhile.
- A part's panic cancels nothing, and its lookups are still answered.
- The first panic is the first to end one of that Parallel's own parts. So one inside a nested
  Parallel counts from when that Parallel ends.
- A reply that's reported after a deadline, but before the next poll, still answers the lookup.
- A deadline is measured when the lookup is made, so setting the wall clock later doesn't move it.
- A lookup with no deadline waits for as long as its call takes.
- A lookup is still answered after its worker has finished, unless its context ends first.
- A call counts toward MaxCalls until it ends, even if it's private, a half, overdue or unwanted.
- Batches that come due in the same poll all join the line before any of them leaves it.
- A batch in line is judged when there's room and its turn has come. Once it's found too late, it counts
  as too late until a lookup joins it or it's split, even if the estimate falls meanwhile.
- The halves of a half keep its place too, so they leave before the second half of the first call.
- A batch in line that nobody wants is dropped at once, and a later lookup doesn't get its place.
- Time in line isn't response time, and no batch is held for the answers to one that's in line.
- A call that succeeds with no rows, or with an error in each row, counts as returning rows.
- During a rest, a new lookup fails even if a call in flight has its key.
- A call that's rejected during a rest gives the rest's error if it has several keys, and its own if it
  has one. If it's rejected after the rest, it's split as usual, and its halves are new calls.
- A call that was sent before a rest never again starts, lengthens or ends a rest or a trial. Once the
  trial is over, it doesn't count if it's unavailable, and it resets the count if it returns rows.
- A rest's errors come from the next poll, even if the rest is over by then. A lookup whose deadline
  has come by that poll times out instead.
- In Go, Rest is rounded up to a whole microsecond, and MaxWait and LatencyGuess down. A negative setting
  is refused, however small.
- A held batch that has as many keys as a new MaxKeys, or more, is full, and none of it is held any
  longer. A batch that has been full isn't held again after a raise.
- A batch or a half that's too large stays whole until its turn to leave, so a raise before then spares
  it. Its unwanted keys are left out first. If it's still too large, it's cut in two, and so is each
  part in its turn. The first part fills half of the calls that are needed, rounded down.
- Those parts keep the batch's place, take no new keys, and aren't put together again after a raise.
- After a raise, only the newest batch of public keys, or of a customer's, takes more, even if it was
  full and in line. Earlier batches in line aren't topped up or merged.
- Keys and customers are compared byte for byte. In Go, an empty customer is a guest, whose private
  lookups are refused.
