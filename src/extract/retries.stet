// Decides whether a function has to be written again, with other calls followed.
//
// A variable may only get its channel further down a loop, or never get one. That isn't known when
// it's passed to a helper. So an attempt notes its guesses, and another is made if it turns out to
// have missed a call, or to have followed one for nothing.
import /src/code { Slot }
import /src/syntax { ExpressionId }
import ./draft { Draft }
import ./escapes
import ./groups

// An argument of a call that wasn't followed, since it didn't seem to be given anything local.
pub data PassedOver { call: ExpressionId, slot: Slot, is_channel: Bool }

// What earlier attempts have shown, and what this one has guessed.
pub data Retries {
  to_follow: Set<ExpressionId> = Set(),  // Calls that an earlier attempt should have followed.
  not_to_follow: Set<ExpressionId> = Set(),  // Those that it shouldn't have.
  on_trial: Map<ExpressionId, List<Slot>> = Map(),  // Each is only followed for these wait groups.
  passed_over: List<PassedOver> = [],
}

// What the next attempt starts from, or none if this draft bears out every guess.
pub fn Retries.next(self, draft: Draft) -> Retries? {
  missed = @missed_calls(draft)
  needless = if missed.is_empty() { @needless_calls(draft) } else { [] }
  if missed.is_empty() and needless.is_empty() { return none }
  Retries {
    to_follow: @to_follow.union(Set.of(missed)),
    not_to_follow: @not_to_follow.union(Set.of(needless)),
  }
}

fn Retries.missed_calls(self, draft: Draft) -> List<ExpressionId> {
  if @passed_over.is_empty() { return [] }
  (is_local, is_set) = (escapes.ever_local(draft), escapes.ever_set(draft))
  @passed_over
    .filter(each => is_local[each.slot] or (each.is_channel and not is_set[each.slot]))
    .map(each => each.call)
}

// The calls that were followed for a wait group that doesn't count as a local one after all.
fn Retries.needless_calls(self, draft: Draft) -> List<ExpressionId> {
  if @on_trial.is_empty() { return [] }
  (is_local, holders) = (escapes.ever_local(draft), groups.holders_of_complete(draft))
  @on_trial.filter((_, slots) => not slots.any(slot => is_local[slot] or holders.has(slot))).keys()
}
