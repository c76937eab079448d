// Says which calls are earlier than a batch, since it's held only for the answers to those.
//
// Once every worker is blocked, only an answer can bring a batch more keys. But if it waited for
// any call at all, a page that needs several at once would make one after the other. So a call has
// to be earlier both by round and by step. Neither is enough alone:
//
// - Steps say nothing of a page's first lookups. No step is earlier than theirs, yet it's worth
//   holding them for another page's reply. It's the round that keeps them from also waiting for a
//   call that their own page has just filled or shared.
// - Rounds go wrong after a first step. Its replies come at different times, and each wakes some
//   parts for a round of their own, so the next step is spread over several rounds. It's the step
//   that keeps the last of its keys from waiting for the call that has the first.
//
// The planner keeps track of rounds, and timing/workers.stet of steps.

import ../core/terms { LookupId, Step }

// A round of lookups lasts until none of a scope's workers is running. It's known by its first
// lookup, so those of earlier rounds have lower ids.
pub type Round = LookupId

pub fn is_from_earlier_round(lookup: LookupId, round: Round) -> Bool { lookup < round }

// The steps whose calls a lookup may be held for. A batch goes by the strictest of those that have
// joined it.
pub type StepLimit =
  // It's in a first step, so only its round restricts it.
  | any_step
  | before(Step)
  // It serves a call, and any call at all may be waiting for that one.
  | no_step

pub fn step_limit_for(step: Step, serves_call: Bool) -> StepLimit {
  if serves_call { :no_step } else if step == 0 { :any_step } else { :before(step) }
}

pub fn StepLimit.allows(self, call_step: Step) -> Bool {
  match self {
    :any_step => true
    :before(step) => call_step < step
    :no_step => false
  }
}

pub fn StepLimit.is_stricter_than(self, other: StepLimit) -> Bool {
  match other {
    :any_step => self is not :any_step
    :before(step) => self is :no_step or (self is :before(own) and own < step)
    :no_step => false
  }
}

test "a limit is stricter than another just when it rules out a step that the other allows" {
  limit = step_limit_for(each(0, 1, 2), each(false, true))
  other = step_limit_for(each(0, 1, 2), each(false, true))
  rules_out_more = [0, 1, 2].any(step => other.allows(step) and not limit.allows(step))
  expect limit.is_stricter_than(other) == rules_out_more
}
