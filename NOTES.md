# Notes

## Open questions
- **How far does a write reach?** The spec doesn't say. Here a write is reported for a backend, and
  covers all of its keys and customers. A write that changes two backends has to be reported for both.
- **May public keys ride in a customer's private call?** Here they may not, since a backend could
  answer them with that customer's prices.

## Rules that must always hold
1. Each lookup gets exactly one answer or error.
2. That answer or error is for the lookup's own key. Someone else's bad key doesn't fail it.
3. A lookup made after a write never shares a call that was sent before that write.
4. No call has more keys than its backend allows.
5. No call mixes different customers' private data.
6. A lookup is held back only while waiting could help, and never so long that the wait costs it its
   deadline.
