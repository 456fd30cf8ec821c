// Follows the wait groups that the function doesn't make, or says that they're unchecked.
//
// Such a wait group starts out as an unknown value. If the function makes all of the calls that it
// needs, that value becomes a new wait group, just like a local one.
import /src/code { Action, Instruction, Slot }
import /src/flow
import /src/model { Origin, SharedGroup }
import /src/syntax { GroupMethod }
import ./draft { Draft, GroupCall }
import ./escapes

// A slot that's given an unknown value, and the calls that may be on that value.
data Source { slot: Slot, calls: List<GroupCall>, holders: List<Slot> }

fn given_unknown(instruction: Instruction) -> Slot? {
  if instruction.action is :assign(slot, :value(:unknown)) { slot } else { none }
}

// A wait group that only function values use belongs to their own models.
fn sources(draft: Draft) -> List<Source> {
  if draft.group_calls.is_empty() { return [] }
  copies = escapes.copy_graph(draft)
  may_be_called = copies.reversed().reached(draft.group_calls.map(call => Int(call.slot)))
  Set.of(draft.code.filter_map(given_unknown)).keys().filter_map(slot => {
    if not may_be_called[slot] { return none }
    holders = Set.of(copies.reachable([slot]).map(each => Size(each)))
    calls = draft.group_calls.filter(call => holders.has(call.slot))
    if calls.all(call => call.is_passed_on) { return none }
    Source { slot, calls, holders: holders.keys() }
  })
}

fn Source.is_complete(self, draft: Draft) -> Bool {
  draft.variables[@slot].may_follow_group
    and GroupMethod.all.all(method => @calls.any(call => call.method == method))
}

fn Source.leaves(self, draft: Draft) -> Bool {
  @holders.any(slot => draft.variables[slot].lets_value_out())
}

// The slots that may hold a wait group that counts as a local one.
pub fn holders_of_complete(draft: Draft) -> Set<Slot> {
  Set.of(
    sources(draft).filter(source => source.is_complete(draft)).flat_map(source => source.holders)
  )
}

// Follows those that it can. Returns the rest that are waited for, which a report calls shared, in
// the order of the waits.
pub fn follow_from_outside(edit draft: Draft) -> List<SharedGroup> {
  var unchecked = List<SharedGroup>()
  for source in sources(draft) {
    line =
      source.calls.filter(call => call.method is :wait).map(call => call.line).min() else continue
    name = copy draft.variables[source.slot].name
    if source.is_complete(draft) and not source.leaves(draft) {
      follow(edit draft, source, Origin { name, line, is_channel: false })
    } else if source.is_complete(draft) or source.calls.any(call => call.is_known) {
      _ = unchecked.push_unique(SharedGroup { name, line })
    }
  }

  unchecked.sorted_by(group => group.line)
}

fn follow(edit draft: Draft, source: Source, origin: Origin) {
  making = Action.make_group(source.slot, draft.origins.size)
  draft.origins.push(origin)
  draft.inputs.retain(input => input.slot != source.slot)

  // In `p.wg = new(sync.WaitGroup)`, it takes the place of the one that's stored.
  for at in 0..draft.code.size {
    Instruction { action, next, .. } = draft.code[at]
    if action is :make_group(made, _)
        and draft.variables[made].escape is not none
        and given_unknown(draft.code[next]) == source.slot {
      draft.code[at].action = :skip
    }
  }

  for edit instruction in draft.code {
    if given_unknown(instruction) == source.slot { instruction.action = making }
  }

  // A struct that's new in each round of a loop has a new wait group too.
  since = draft.variables[source.slot].holder_assigned else return
  is_per_round =
    draft.loops.any(span => span.has(since) and source.calls.all(call => span.has(call.at)))
  if is_per_round and flow.target(draft.code[since].action) is not none {
    draft.code.push(Instruction { ..draft.code[since], action: making })
    draft.code[since].next = draft.code.size - 1
  }
}
