# Notes

## Open questions
- **How far does a write reach?** The spec doesn't say. Here a write is reported for a backend, and
  covers all of its keys and customers. A write that changes two backends has to be reported for both.
- **May public keys ride in a customer's private call?** Here they may not, since a backend could
  answer them with that customer's prices.
- **Should a tight deadline turn batching off?** Here it doesn't, since a backend that slowed down
  would then get a call for each key. The price is the twentieth in rule 6.

## Rules that must always hold
1. Each lookup gets exactly one answer or error.
2. That answer or error is for the lookup's own key. Someone else's bad key doesn't fail it.
3. A lookup made after a write never shares a call that was sent before that write.
4. No call has more keys than its backend allows.
5. No call mixes different customers' private data.
6. A lookup is held back only while waiting could help. It leaves in time for its deadline, or if
   that's too tight, within a twentieth of its time.
