// What a backend's reply means for each lookup in the call.

import ./batch { Batch }
import ./terms { LookupId, LookupKey }

// How a bulk call ended.
pub type Reply =
  // The key of each row that came back, in any order. The rows themselves stay with the host, so
  // they can hold values or errors of any type.
  | rows(List<LookupKey>)
  // The call failed as a whole, perhaps because of one of its keys.
  | rejected
  // The backend is down or overloaded, so no key is to blame.
  | unavailable

pub type Outcome =
  // The position of the lookup's row in the reply. If its key has several, this is the last.
  | row(Size)
  // The reply had no row for the key.
  | missing
  // The backend rejected a call that had only this key.
  | rejected
  | unavailable
  | timed_out
  | canceled
  // The backend is unavailable, and is being left alone. No call gave this answer.
  | resting

pub data Answer { lookup: LookupId, outcome: Outcome }

// Whether a lookup of this key should get this outcome from the reply.
pub spec fn is_outcome_for(key: [u8], outcome: Outcome, reply: Reply) -> Bool {
  match reply {
    :rows(keys) => match outcome {
      :row(at) => is_last_row_for(key, at, keys)
      :missing => every found in keys { found != key }
      else => false
    }
    :rejected => outcome is :rejected
    :unavailable => outcome is :unavailable
  }
}

spec fn is_last_row_for(key: [u8], at: Size, keys: [LookupKey]) -> Bool {
  at < keys.size and keys[at] == key and every later in at + 1..keys.size { keys[later] != key }
}

// Returns an answer for each lookup in the batch.
pub fn answers_to(batch: Batch, reply: Reply) -> List<Answer> {
  claim every id: LookupId {
    result.count(answer => answer.lookup == id) == if batch.lookups.has(id) { 1 } else { 0 }
  }

  claim every answer in result {
    batch.lookups.get(answer.lookup) is some(lookup)
      and is_outcome_for(lookup.key, answer.outcome, reply)
  }

  match reply {
    :rows(keys) => {
      rows = positions(keys)
      batch.lookups.map((id, lookup) => Answer {
        lookup: id,
        outcome: if rows.get(lookup.key) is some(at) { :row(at) } else { :missing },
      })
    }
    :rejected => batch.lookups.map((id, _) => Answer { lookup: id, outcome: :rejected })
    :unavailable => batch.lookups.map((id, _) => Answer { lookup: id, outcome: :unavailable })
  }
}

fn positions(keys: [LookupKey]) -> Map<LookupKey, Size> {
  claim every key, at in result { is_last_row_for(key, at, keys) }
  claim every key in keys { result.has(key) }

  var found = Map<LookupKey, Size>()
  for at, key in keys { found[key] = at }
  found
}
