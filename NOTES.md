# Notes

## Open questions
None.

## Rules that must always hold
1. Each lookup gets exactly one answer or error, however its page ends.
2. That answer or error is for the lookup's own key. A lookup is never given the error of someone
   else's bad key, though the search for that key may delay it past its deadline.
3. A lookup made after a write never shares a call that was sent before that write.
4. No call has more keys than its backend allows when it's sent, even if its batch was gathered, or
   first tried, under a higher MaxKeys.
5. No call mixes different customers' private data.
6. A lookup is held for more keys only while waiting could help. If its backend has room, it leaves in
   time for its deadline, by the backend's estimate, or if that's too tight, within a twentieth of its
   time.
7. One page's panic or canceling never fails another page's lookup, if the service recovers from its
   handlers' panics.
8. No batch is held for a worker whose context has ended.
9. A backend never has more calls in flight than MaxCalls, and is sent none while it rests.
10. No batch waits in line while its backend could take it, and one with a lookup that has no deadline
    is never passed over.
11. A bad key never starts a rest.
12. One backend's limit, rest or change of MaxKeys never applies to another's calls.
13. A change of MaxKeys never cancels or fails a lookup, and a refused one changes nothing.
14. A lookup that's made to serve a call is never held for that call's answers.

## Other rules

**Keys, sharing and replies**
- Keys and customers are compared byte for byte. In Go, an empty customer is a guest, whose private
  lookups are refused.
- Public keys never ride in a private call, where a backend could give them that customer's prices.
- A write covers one whole backend, with all of its keys and customers. One that changes two backends
  has to be reported for both.
- Nothing is cached, not even that a key is bad. A lookup shares a call that's unsent or in flight, and
  never a finished one.
- A call that has taken the time that it's allowed is overdue, and new lookups neither share it nor
  wait for it. Once a key has gone to a new batch for that reason, the old call isn't shared for it
  again, even if the allowance grows.
- A row for a key that nobody asked for is ignored.
- Any call that succeeds counts as returning rows, even if it has none, or an error in each. Only those
  calls are timed, and time in line is left out.
- In Go, Rest is rounded up to a whole microsecond, and MaxWait and LatencyGuess down. A negative setting
  is refused, however small.

**Holding**
- A batch's time to leave is set by the estimate when each lookup joins it. It never moves later, even
  if the lookup that set it gives up. A batch that's held for a call keeps to the time that the call was
  allowed when the wait began, even if another reply changes the estimate.
- A worker's step goes up only when it blocks on an unanswered lookup. One that starts, or comes back
  from `Away` or `Parallel`, catches up to the latest step of its customer's workers since none of them
  was running. A guest goes by all workers. So pages that run at the same moment can share a step.
- A call is at the latest step of the lookups that it was sent for. A batch is held for it only if that's
  earlier than the step of each lookup that has joined the batch, leaving out those in a first step.
- A worker serves a call if its context came from any Batcher's Fetch, even one that has ended. A batch
  that it has added to is never again held for answers, even if its lookup gives up.
- A worker can block on a lookup that any worker made for the same customer, and all guests count as
  one. `WaitAs` still gives another customer's answer, but its worker counts as running meanwhile.

**Giving up**
- A lookup is still answered after its worker has finished or panicked, unless its context ends first.
- A key that nobody wants is neither sent nor retried, but takes up room until its batch leaves.
- A deadline is measured when the lookup is made, so setting the wall clock later doesn't move it.
- A reply that's reported after a deadline, but before the next poll, still answers the lookup.
- Go tells of a cancel through another goroutine. Whatever that context's own workers do next sees it
  at once, but a batch that something else sends in those microseconds may still have their keys.
- The first panic is the first to end one of that Parallel's own parts. So one inside a nested
  Parallel counts from when that Parallel ends.

**Lines and splitting**
- Batches that come due in the same poll all join the line before any of them leaves it. No batch is
  held for the answers to one that's in line.
- A batch in line is judged when there's room and its turn has come. Once it's found too late, it counts
  as too late until a lookup joins it or it's split, even if the estimate falls meanwhile.
- A batch in line that nobody wants is dropped at once, and a later lookup doesn't get its place.
- A batch is split in two ways. A rejected call is halved at once, so n bad keys take 2n - 1 calls, or
  fewer if MaxKeys is lowered meanwhile. A batch or a half that's too large stays whole until its turn,
  so a raise before then spares it. Its unwanted keys are left out, and if it's still too large, it's
  cut so that the first part fills half of the calls that are needed, rounded down. Either way, the two
  parts take no new keys and are never put together again. They keep the batch's place, first part
  first, however often they're split in their turn.
- After a raise of MaxKeys, a held batch goes on filling, and keeps its time to leave. Only the newest
  batch of public keys, or of a customer's, takes more, even if it was full and in line. No batches are
  merged, and none that has been full is held again.
- After a lowering, a batch that has that many keys or more is full. Calls in flight run on, and are
  still shared. A value below 1 is refused, and the one that the backend already has changes nothing.

**Rests**
- A call whose backend is unavailable fails all of its lookups, and isn't retried.
- A rest's errors come from the next poll, even if the rest is over by then. A lookup whose deadline
  has come by that poll times out instead.
- A call that was sent before a rest answers its own lookups, and takes no new ones during the rest. If
  it's rejected then, it gives the rest's error if it has several keys, and its own if it has one. If
  it's rejected later, it's split as usual, and its halves are new calls. It never starts, lengthens or
  ends a rest or a trial. Once the trial is over, it doesn't count if it's unavailable, and it resets
  the count if it returns rows.
